import ./rules/books
import ./rules/mail { Tally }

// Only the orders are saved, so if these figures change, so has every week that a browser keeps.
test "a week that was saved earlier still plays out as it did" {
  stored = Saved {
    seed: 7,
    now: clock.shift_end,
    decisions: [
      Decision { at: 140, order: :move(:larkspur, :elm) },
      Decision { at: 200, order: :pause(:book_club) },
      Decision { at: 400, order: :resume(:book_club) },
    ],
  }

  played = stored.restore()
  expect snapshot(played, 0) == stored
  expect books.total(played.entries_since(0), _ => true) == Tally {
    queued: 175_339,
    accepted: 146_141,
    on_time: 124_113,
    refused: 2090,
    bounced: 390,
    complaints: 431,
    withheld: 3984,
    expired: 11_389,
  }
}

test "a save can be read just if she could have given its orders at those times" {
  times = [131, 132, 133, 140, 141]
  (now, ats) =
    (each(132, 140), [each(times), each(times), each(times)][..each(0..=3)].map(at => at))
  orders = ats.map(at => json.encode(Decision { at, order: :pause(:tickets) }))
  found = from_text("\{\"now\":{now},\"decisions\":[{orders.join(",")}]}")
  shift = [132] + ats + [now]
  expect (found is not none) == (shift == shift.sorted())
}
