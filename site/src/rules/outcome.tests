test "following the ranking gets more wanted mail through, and less of the rest" {
  seed = each(1..=6)
  (nobody, book) = (unattended(seed), by_the_book(seed))
  expect book.on_time > nobody.on_time and book.delivered > nobody.delivered
  expect book.unwanted_delivered < nobody.unwanted_delivered and book.complaints < nobody.complaints
}

test "pausing everything earns no complaints, and no credit" {
  var played = Week(1)
  for campaign in Campaign.all { _ = played.decide(:pause(campaign)) }
  played.advance_to(96)

  // That's one day of every customer's receipts and newsletter.
  expect judge(played) == Outcome {
    wanted: 18_300,
    on_time: 0,
    receipts: 7200,
    receipts_on_time: 0,
    delivered: 0,
    unwanted_delivered: 0,
    complaints: 0,
  }
}

test "the report comes with the last tick, and not before" {
  var played = Week.replay(7, [], clock.shift_end - 1)
  expect report(played) is none
  played.advance_to(clock.shift_end)
  told = report(played) else panic("the week is over")
  expect told.bought == [:book_club, :signed_editions, :season_pass, :gala_night]
  expect told.hers == told.nobody and told.opinions.size == 24

  // Nobody has sent from Fir, so each provider still has its first opinion of it.
  expect told.opinions.filter(line => line.address == :fir).map(line => line.opinions)
    == List.filled(4, List.filled(clock.shift_end, 60))
}
