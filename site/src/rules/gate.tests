import ./campaigns { Campaign }
import ./mail { Mailbox }

fn try_to_send(
  edit gate: Gate,
  campaign: Campaign,
  mailbox: Mailbox,
  address: Address = :alder,
) -> Attempt? {
  pass = try gate.admit(Message(campaign, mailbox, 0), address)
  pass.attempt
}

fn count_passed(edit gate: Gate, address: Address) -> Int {
  var passed = 0
  for _ in 0..1000 {
    if try_to_send(edit gate, :tickets, 1, address) is not none { passed += 1 }
  }

  passed
}

test "an objection stops that sender's other campaigns too, from any address" {
  var gate = Gate(:yonder)
  attempt = try_to_send(edit gate, :flash_sale, 7) else panic("nothing is suppressed yet")
  match each(Reason.bounce, Reason.complaint) {
    :bounce => gate.note_reply(attempt, :bounced)
    :complaint => gate.note_complaint(attempt)
  }

  expect try_to_send(edit gate, :flash_sale, 7) is none
  expect try_to_send(edit gate, :order_receipts, 7, :elm) is none
  expect gate.warmup(:elm).used == 0

  // Other recipients and other senders are left alone.
  expect try_to_send(edit gate, :flash_sale, 8) is not none
  expect try_to_send(edit gate, :staff_picks, 7) is not none
}

test "a temporary refusal suppresses nobody" {
  var gate = Gate(:yonder)
  attempt = try_to_send(edit gate, :flash_sale, 7) else panic("nothing is suppressed yet")
  gate.note_reply(attempt, :refused)
  expect try_to_send(edit gate, :flash_sale, 7) is not none
}

test "a second objection keeps the first one's reason and time" {
  var gate = Gate(:yonder)
  cause = try_to_send(edit gate, :flash_sale, 7) else panic("nothing is suppressed yet")
  gate.note_reply(cause, :bounced)
  gate.tick()
  gate.note_complaint(cause)
  expect gate.suppressed.values() == [Suppression { reason: :bounce, cause, since: 0 }]
}

test "a new address stops at its share until midnight, and an established one has no limit" {
  var gate = Gate(:yonder)
  expect count_passed(edit gate, :alder) == 1000
  expect count_passed(edit gate, :elm) == 120
  for _ in 0..95 { gate.tick() }
  expect count_passed(edit gate, :elm) == 0
  gate.tick()
  expect count_passed(edit gate, :elm) == 240
  expect count_passed(edit gate, :fir) == 120
}
