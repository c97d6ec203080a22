import ./audience { Audience }
import ./gate { Gate }
import ./mail { Message, Tally }

// Offers mail from Alder to these places in a list, all stamped with tick 0.
fn offer(edit receiver: Receiver, to: Audience, first: Int, count: Int) -> Tally {
  var replies = Tally {}, open_gate = Gate(:heronmail)
  for position in first..first + count {
    message = Message(:tickets, to.mailbox(position), 0)
    replies.count(receiver.answer(open_gate.admit(message, :alder) else panic("the gate is open")))
  }

  replies
}

test "a provider refuses what's over its capacity, until the next tick" {
  var receiver = Receiver(:heronmail, 1)

  // At an opinion of 90, that's 1 + 150 * 0.729.
  expect offer(edit receiver, :subscribers, 1, 120) == Tally { accepted: 110, refused: 10 }
  _ = receiver.start_tick(1)
  expect offer(edit receiver, :subscribers, 1, 5) == Tally { accepted: 5 }
}

test "a dead mailbox bounces every time" {
  var receiver = Receiver(:heronmail, 1)
  for _ in 0..3 {
    expect offer(edit receiver, :subscribers, 331, 1) == Tally { bounced: 1 }
  }
}

test "complaints come from two to ten hours after their mail" {
  var receiver = Receiver(:heronmail, 1), arrivals = List<Int>()
  for batch in 0..60 {
    _ = receiver.start_tick(0)
    _ = offer(edit receiver, :bought, batch * 50, 50)
  }

  for now in 1..100 {
    arrivals.append(receiver.start_tick(now).map(complaint => Int(complaint.arrived_at)))
  }

  expect arrivals.size > 50 and arrivals.all(tick => 8 <= tick <= 40)
}

test "a bought list spoils only the address that it's sent from, and clean mail mends it" {
  var receiver = Receiver(:heronmail, 1)
  for now in 0..60 {
    _ = receiver.start_tick(now)
    _ = offer(edit receiver, :bought, now * 40, 40)
  }

  expect receiver.opinion(:alder) < 50 and receiver.opinion(:birch) == 90
  for now in 60..400 {
    _ = receiver.start_tick(now)
    _ = offer(edit receiver, :subscribers, now * 40, 40)
  }

  expect receiver.opinion(:alder) > 80
}
