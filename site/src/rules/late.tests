import ./campaigns { Campaign }

// A week in which these campaigns have been paused from the start, and have just been resumed.
fn held_back(held: [Campaign], ticks: Int) -> Week {
  var played = Week(1)
  for campaign in held { _ = played.decide(:pause(campaign)) }
  played.advance_to(ticks)
  for campaign in held { _ = played.decide(:resume(campaign)) }
  played
}

test "a receipt isn't late until it has waited for more than an hour" {
  expect receipts(held_back([:tickets], 5)) == LateReceipts { count: 0, worst: none }

  // The four providers get 3, 3, 2 and 1 tickets in the first tick.
  expect receipts(held_back([:tickets], 6)) == LateReceipts { count: 9, worst: :birch }
}

test "bulk mail doesn't count, however long it has waited" {
  var played = held_back([:on_tonight], 90)
  expect played.count_queued(campaign => campaign == :on_tonight) > 1000

  // Dogwood has spent its first day's allowance, so Juniper's receipts really are late.
  expect receipts(played).worst == :dogwood
  _ = played.decide(:pause(:vet_reminders))
  expect receipts(played).count == 0
}

test "a tie goes to the address that's higher on the map, whoever is on it" {
  // These two hand in just as many.
  var played = held_back([:boarding_passes, :delivery_slots], 20)
  both = receipts(played)
  expect both.worst == :alder
  _ = played.decide(:move(:okapi, :receipts, :fir))
  expect receipts(played) == LateReceipts { ..both, worst: :cedar }
  _ = played.decide(:pause(:delivery_slots))
  expect receipts(played) == LateReceipts { count: both.count / 2, worst: :fir }
}

test "a resent receipt is late at once, unless it's paused" {
  var played = held_back([:tickets], 97)
  before = receipts(played).count

  // These are the nine from the first tick.
  expect played.decide(:resend(:tickets)) and receipts(played).count == before + 9
  _ = played.decide(:pause(:tickets))
  _ = played.decide(:pause(:vet_reminders))
  expect receipts(played).count == 0
}
