import ./rules/books
import ./rules/mail { Tally }

// Only the orders are saved, so if these figures change, so has every week that a browser keeps.
test "a week that was saved earlier still plays out as it did" {
  stored = Saved {
    seed: 7,
    now: clock.shift_end,
    decisions: [
      Decision { at: 140, order: :move(:larkspur, :elm) },
      Decision { at: 200, order: :pause(:book_club) },
      Decision { at: 400, order: :resume(:book_club) },
    ],
  }

  played = stored.restore()
  expect snapshot(played, 0) == stored
  expect books.total(played.entries_since(0), _ => true) == Tally {
    queued: 175_339,
    accepted: 146_141,
    on_time: 124_113,
    refused: 2090,
    bounced: 390,
    complaints: 431,
    withheld: 3984,
    expired: 11_389,
  }
}
