import ./rules/books
import ./rules/mail { Tally }
import ./rules/plan { Order }

// Only the orders are saved, so if these figures change, so has every week that a browser keeps.
test "a week that was saved earlier still plays out as it did" {
  stored = from_text(
    `{"stet_version":2,"seed":7,"now":552,"decisions":[{"at":140,"order":{"move":["larkspur","receipts","elm"]}},{"at":140,"order":{"move":["larkspur","bulk","elm"]}},{"at":200,"order":{"pause":"book_club"}},{"at":400,"order":{"resume":"book_club"}}]}`
  ) else panic("the save is sound")

  played = stored.to_journal().replay()
  expect Saved { seed: played.seed, now: played.now, decisions: played.decisions } == stored
  expect books.total(played.entries_since(0), _ => true) == Tally {
    queued: 175_339,
    accepted: 147_666,
    on_time: 126_632,
    refused: 2174,
    bounced: 388,
    complaints: 440,
    suppressed: 3964,
    expired: 11_602,
  }
}

test "a save can be read just if she could have given its orders at those times" {
  times = [131, 132, 133, 140, 141]
  (now, ats) =
    (each(132, 140), [each(times), each(times), each(times)][..each(0..=3)].map(at => at))
  orders = ats.map(at => json.encode(Decision { at, order: :pause(:tickets) }))
  version = each("", `"stet_version":2,`)
  found = from_text("\{{version}\"now\":{now},\"decisions\":[{orders.join(",")}]}")
  shift = [132] + ats + [now]
  expect (found is not none) == (shift == shift.sorted())
}

test "each move in an older save is one of the receipts and then one of the bulk mail" {
  older = `{"seed":4,"now":180,"revision":9,"decisions":[{"at":136,"order":{"move":["larkspur","elm"]}},{"at":136,"order":{"pause":"tickets"}},{"at":140,"order":{"move":["okapi","cedar"]}},{"at":150,"order":{"resume":"tickets"}}]}`
  expect from_text(older) == Saved {
    seed: 4,
    now: 180,
    revision: 9,
    decisions: [
      Decision { at: 136, order: :move(:larkspur, :receipts, :elm) },
      Decision { at: 136, order: :move(:larkspur, :bulk, :elm) },
      Decision { at: 136, order: :pause(:tickets) },
      Decision { at: 140, order: :move(:okapi, :receipts, :cedar) },
      Decision { at: 140, order: :move(:okapi, :bulk, :cedar) },
      Decision { at: 150, order: :resume(:tickets) },
    ],
  }
}

test "a save reads back with each order as it was given" (given: List<Order>) {
  stored = Saved { decisions: given.map(order => Decision { at: clock.shift_start, order }) }
  expect from_text(json.encode(stored)) == stored
}

test "each kind of week is stored as it always has been" {
  (began, origin) = each(
    (0, Origin.first_visit),
    (900, Origin.started(900)),
    (-1, Origin.stand_in(0)),
    (-3, Origin.stand_in(2)),
  )
  text = `{"stet_version":2,"seed":4,"now":140,"decisions":[{"at":136,"order":{"pause":"tickets"}}],"revision":5,"began":BEGAN,"stamps":[902],"overruled":[{"decision":{"at":136,"order":{"resume":"tickets"}},"stamp":901}]}`.replace(
    "BEGAN",
    "{began}",
  )
  known = Journal {
    seed: 4,
    origin,
    revision: Revision { number: 5 },
    now: 140,
    orders: [Given { decision: Decision { at: 136, order: :pause(:tickets) }, stamp: 902 }],
    overruled: [Given { decision: Decision { at: 136, order: :resume(:tickets) }, stamp: 901 }],
  }

  expect from_text(text).map(found => found.to_journal()) == known
  expect json.encode(Saved(known)) == text
}
