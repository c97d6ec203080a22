test "in a day, each launched campaign hands in its whole list once" {
  schedule = Schedule(1)
  var sunday = List<Message>()
  for now in 0..ticks_per_day { sunday.append(schedule.new_mail(:quillbox, now)) }
  for campaign in Campaign.all {
    mailboxes =
      sunday.filter(message => message.campaign == campaign).map(message => message.recipient())
    expected = if campaign.kind == :promotion { 0 } else { campaign.per_day * 3 / 10 }
    expect mailboxes.size == expected and Set.of(mailboxes).size == expected
  }
}

test "every week has two customers with bought lists, on different addresses" (seed: u16) {
  schedule = Schedule(seed)
  senders =
    Campaign.all.filter(campaign => schedule.is_bought(campaign)).map(campaign => campaign.sender)
  expect senders.size == 4 and senders[0] == senders[1] and senders[2] == senders[3]
  expect senders[0].home != senders[2].home
}

test "whether a list was bought makes no difference to how much is handed in" (
  seed: u16,
  now: Tick,
) {
  actual = Schedule(seed)
  honest = Schedule { bookings: actual.bookings.map(booking => Booking { start: booking.start }) }
  expect honest.launched_by(now) == actual.launched_by(now)
  for provider in Provider.all {
    expect honest.new_mail(provider, now).map(message => message.campaign)
      == actual.new_mail(provider, now).map(message => message.campaign)
  }
}
