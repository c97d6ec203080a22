import ./rules/books
import ./rules/mail { Tally }

// Only the orders are saved, so if these figures change, so has every week that a browser keeps.
test "a week that was saved earlier still plays out as it did" {
  stored = Saved {
    seed: 7,
    now: clock.shift_end,
    decisions: [
      Decision { at: 140, order: :move(:larkspur, :elm) },
      Decision { at: 200, order: :pause(:book_club) },
      Decision { at: 400, order: :resume(:book_club) },
    ],
  }

  played = stored.restore()
  expect snapshot(played, 0) == stored
  expect books.total(played.entries_since(0), _ => true) == Tally {
    queued: 175_339,
    accepted: 147_666,
    on_time: 126_632,
    refused: 2174,
    bounced: 388,
    complaints: 440,
    withheld: 3964,
    expired: 11_602,
  }
}

test "a save can be read just if she could have given its orders at those times" {
  times = [131, 132, 133, 140, 141]
  (now, ats) =
    (each(132, 140), [each(times), each(times), each(times)][..each(0..=3)].map(at => at))
  orders = ats.map(at => json.encode(Decision { at, order: :pause(:tickets) }))
  found = from_text("\{\"now\":{now},\"decisions\":[{orders.join(",")}]}")
  shift = [132] + ats + [now]
  expect (found is not none) == (shift == shift.sorted())
}
