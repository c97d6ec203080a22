import ./mail { Message }

fn attempt_at(sent_at: Tick, address: Address = :alder) -> Attempt {
  Attempt { message: Message(:tickets, 1, 0), address, sent_at }
}

test "mail is on time if it's accepted within an hour" {
  var books = Books()
  books.add_reply(attempt_at(1), :bounced)
  books.add_reply(attempt_at(4), :accepted)
  books.add_reply(attempt_at(5), :accepted)
  expect total(books.since(0), _ => true) == Tally { accepted: 2, on_time: 1, bounced: 1 }
  expect total(books.since(1), _ => true) == Tally { accepted: 2, on_time: 1 }
}

test "a complaint joins the entry of the mail that earned it" {
  var books = Books()
  for attempt in [attempt_at(8), attempt_at(9, :elm), attempt_at(30, :elm)] {
    books.add_reply(attempt, :accepted)
  }

  books.add_complaint(attempt_at(9, :elm))
  expect books.since(0).map(entry => (entry.hour, entry.address, entry.tally.complaints))
    == [(2, :alder, 0), (2, :elm, 1), (7, :elm, 0)]
}
