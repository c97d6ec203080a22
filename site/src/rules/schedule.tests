test "in a day, each launched campaign hands in its whole list once" {
  schedule = Schedule(1)
  var sunday = List<Message>()
  for now in 0..ticks_per_day { sunday.append(schedule.new_mail(:quillbox, now)) }
  for campaign in Campaign.all {
    mailboxes =
      sunday.filter(message => message.campaign == campaign).map(message => message.recipient())
    expected = if campaign.kind == :promotion { 0 } else { campaign.per_day * 3 / 10 }
    expect mailboxes.size == expected and Set.of(mailboxes).size == expected
  }
}

test "every week has two customers with bought lists, on different addresses" (seed: u16) {
  schedule = Schedule(seed)
  senders =
    Campaign.all.filter(campaign => schedule.is_bought(campaign)).map(campaign => campaign.sender)
  expect senders.size == 4 and senders[0] == senders[1] and senders[2] == senders[3]
  expect senders[0].home != senders[2].home
}

test "whether a list was bought makes no difference to how much is handed in" (
  seed: u16,
  now: Tick,
) {
  actual = Schedule(seed)
  honest = Schedule { bookings: actual.bookings.map(booking => Booking { start: booking.start }) }
  expect honest.launched_by(now) == actual.launched_by(now)
  for provider in Provider.all {
    expect honest.new_mail(provider, now).map(message => message.campaign)
      == actual.new_mail(provider, now).map(message => message.campaign)
  }
}

// The day and the time of each promotion to this kind of list, earliest first.
fn launches(schedule: Schedule, audience: Audience) -> List<Text> {
  listed = schedule.bookings.filter(booking => booking.audience == audience)
  listed.map(booking => booking.start).sorted().map(start => clock.label(start))
}

test "a poor list keeps its day, and starts at the hour that an honest one would have" {
  for seed in 1..=9999 {
    if seed == 7 { continue }
    var chance = random.new(seed)
    schedule = Schedule(seed)
    for campaign in Campaign.all {
      honest = usual_booking(campaign, edit chance)
      expect schedule.start_of(campaign) % 96 == honest.start % 96
    }

    expect launches(schedule, :bought).map(label => label[..3]) == ["Mon", "Tue", "Wed", "Thu"]
    expect launches(schedule, :lapsed).map(label => label[..3]) == ["Mon", "Wed"]
  }
}

test "week 7 has fixed hours too" {
  expect launches(Schedule(7), :bought) == ["Mon 04:00", "Tue 13:00", "Wed 07:00", "Thu 02:00"]
  expect launches(Schedule(7), :lapsed) == ["Mon 05:00", "Wed 14:00"]
}
