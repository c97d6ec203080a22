test "following the ranking gets more wanted mail through, and less of the rest" {
  seed = each(1..=6)
  (idle, careful) = (unattended(seed), by_the_book(seed))
  expect careful.on_time > idle.on_time and careful.delivered > idle.delivered
  expect careful.unwanted_delivered < idle.unwanted_delivered
    and careful.complaints < idle.complaints
}

test "pausing everything earns no complaints, and no credit" {
  var played = Week(1)
  for campaign in Campaign.all { _ = played.decide(:pause(campaign)) }
  played.advance_to(96)

  // That's one day of every customer's receipts and newsletter.
  expect judge(played)
    == Outcome { wanted: 18_300, on_time: 0, delivered: 0, unwanted_delivered: 0, complaints: 0 }
}
