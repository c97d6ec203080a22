import ./audience { Audience }
import ./campaigns { Campaign }
import ./plan { Order }

// Subscribers 1 to 330 are all alive, and 331 is dead.
fn mail_to(
  lane: Lane,
  campaign: Campaign,
  positions: [Int],
  to: Audience = :subscribers,
) -> List<Message> {
  positions.map(position => Message(campaign, to.mailbox(position), lane.gate.now + 1))
}

fn first(count: Int) -> List<Int> { List.filled_by(count, i => i + 1) }

fn total_of(lane: Lane) -> Tally { books.total(lane.books.since(0), _ => true) }

test "a bounce stops mail that's queued behind it, in the same tick or a later one" {
  var lane = Lane(:heronmail, 1)
  lane.advance(
    Plan(),
    mail_to(lane, :tickets, [331, 331]) + mail_to(lane, :on_tonight, first(20) + [331]),
  )
  expect total_of(lane)
    == Tally { queued: 23, accepted: 11, on_time: 11, bounced: 1, suppressed: 2 }
  expect lane.queue.size == 9
}

test "a complaint takes its recipient's mail out of a paused campaign's queue" {
  var lane = Lane(:heronmail, 1), plan = Plan()
  _ = plan.apply(:pause(:gala_night))
  lane.advance(
    plan,
    mail_to(lane, :season_pass, first(300), :bought)
      + mail_to(lane, :gala_night, first(300), :bought),
  )
  for _ in 0..70 { lane.advance(plan, []) }
  sent = total_of(lane)
  expect sent.complaints > 0 and sent.suppressed == sent.complaints + sent.bounced
  expect lane.queue.size == 300 - sent.suppressed
}

test "a route speeds up until it's refused, backs off, and delivers the refused mail later" {
  var lane = Lane(:tinpost, 1)
  lane.advance(Plan(), mail_to(lane, :tickets, first(150)))
  for _ in 0..7 { lane.advance(Plan(), []) }

  // By the fifth tick Tinpost's opinion has risen to 91, at which it takes 26.
  expect lane.readings_of(:birch).map(reading => Int(reading.pace))
    == [12, 15, 19, 23, 28, 18, 22, 27]
  expect total_of(lane) == Tally { queued: 150, accepted: 150, on_time: 95, refused: 2 }
  expect lane.pace_of(:alder) == 12
}

test "the oldest mail goes first, and refused mail keeps its place" {
  var lane = Lane(:tinpost, 1), handed_in = List<Message>()
  for _ in 0..6 {
    batch = mail_to(lane, :tickets, first(40))
    lane.advance(Plan(), batch)
    handed_in.append(batch)
    expect lane.queue == handed_in[total_of(lane).accepted..]
  }

  expect total_of(lane).refused > 0
}

test "receipts go ahead of older bulk mail, which gets what's left of the same pace" {
  var lane = Lane(:heronmail, 1)
  news = mail_to(lane, :on_tonight, first(40))
  lane.advance(Plan(), news)

  // The pace is now 15, and Fernway's receipts share the route with Marlow's.
  receipts = mail_to(lane, :tickets, first(10)) + mail_to(lane, :class_reminders, first(10))
  lane.advance(Plan(), receipts)
  expect lane.queue == news[12..] + receipts[15..]

  // Of the next 19, the receipts need 5.
  lane.advance(Plan(), [])
  expect lane.queue == news[26..]
}

test "receipts get the last of a new address's allowance" {
  var lane = Lane(:tinpost, 1)
  lane.advance(Plan(), mail_to(lane, :daily_wag, first(100)))
  while lane.gate.warmup(:dogwood).used < 40 { lane.advance(Plan(), []) }
  (used, waiting) = (lane.gate.warmup(:dogwood).used, lane.queue.size)
  lane.advance(Plan(), mail_to(lane, :vet_reminders, first(30)))
  for _ in 0..20 { lane.advance(Plan(), []) }
  expect lane.gate.warmup(:dogwood).used == 60
  expect lane.queue.count(message => message.campaign == :daily_wag) == waiting
  expect books.total(lane.books.since(0), entry => entry.campaign == :vet_reminders).attempts()
    == 60 - used
}

test "paused receipts don't hold up bulk mail" {
  var lane = Lane(:heronmail, 1), plan = Plan()
  _ = plan.apply(:pause(:tickets))
  receipts = mail_to(lane, :tickets, first(20))
  lane.advance(plan, receipts + mail_to(lane, :on_tonight, first(12)))
  expect lane.queue == receipts
}

test "a move takes a stream's queued mail to the new address" {
  var lane = Lane(:heronmail, 1), plan = Plan()
  lane.advance(plan, mail_to(lane, :tickets, first(20)))
  _ = plan.apply(:move(:marlow, :receipts, :elm))
  lane.advance(plan, [])
  expect lane.books.since(0).map(entry => (entry.address, entry.tally.accepted))
    == [(:birch, 12), (:elm, 8)]
}

test "moving one stream leaves the other's queued mail where it was" {
  var lane = Lane(:heronmail, 1), plan = Plan()
  lane.advance(plan, mail_to(lane, :on_tonight, first(5)) + mail_to(lane, :tickets, first(20)))
  (moved, sent) = each(
    (Stream.bulk, [(Campaign.on_tonight, Address.elm, 5), (:tickets, :birch, 20)]),
    (Stream.receipts, [(Campaign.on_tonight, Address.birch, 5), (:tickets, :elm, 8)]),
  )

  _ = plan.apply(:move(:marlow, moved, :elm))
  lane.advance(plan, [])
  expect total_of(lane).accepted == 25
  for (campaign, address, count) in sent {
    own = lane.books.since(0).filter(entry => entry.campaign == campaign)
    expect books.total(own, entry => entry.address == address).accepted == count
  }
}

test "a bounce in either stream stops the other, on its own address" {
  (bounced, queued) =
    each((Campaign.tickets, Campaign.on_tonight), (Campaign.on_tonight, Campaign.tickets))
  var lane = Lane(:heronmail, 1), plan = Plan()
  _ = plan.apply(:move(:marlow, :bulk, :elm))
  lane.advance(plan, mail_to(lane, queued, first(20) + [331]) + mail_to(lane, bounced, [331]))
  expect total_of(lane)
    == Tally { queued: 22, accepted: 12, on_time: 12, bounced: 1, suppressed: 1 }
}

test "paused mail goes when it's resumed, unless it has waited for a day" {
  var lane = Lane(:heronmail, 1), plan = Plan()
  _ = plan.apply(:pause(:tickets))
  lane.advance(plan, mail_to(lane, :tickets, first(3)))
  lane.advance(plan, mail_to(lane, :tickets, first(5)))
  for _ in 0..95 { lane.advance(plan, []) }
  expect total_of(lane) == Tally { queued: 8, expired: 3 }
  lane.advance(Plan(), [])
  expect total_of(lane) == Tally { queued: 8, expired: 3, accepted: 5 }
}

test "expired mail is kept until its hour is no longer one of the last 24" {
  var lane = Lane(:heronmail, 1), plan = Plan()
  _ = plan.apply(:pause(:tickets))
  for _ in 0..2 { lane.advance(plan, []) }
  for count in [2, 3] { lane.advance(plan, mail_to(lane, :tickets, first(count))) }

  // They expire on Monday at 00:45 and 01:00, and the first two are forgotten at midnight.
  for (until, kept) in [(98, 0), (99, 2), (100, 5), (191, 5), (192, 3), (195, 3), (196, 0)] {
    while lane.gate.now < until { lane.advance(plan, []) }
    expect lane.expired.size == kept
  }
}

// Three tickets expire, and then two more along with four of another campaign. Both stay paused.
fn with_expired_mail() -> (Lane, Plan) {
  var lane = Lane(:heronmail, 1), plan = Plan()
  for campaign in [Campaign.tickets, :on_tonight] { _ = plan.apply(:pause(campaign)) }
  lane.advance(plan, mail_to(lane, :tickets, [9, 331, 7]))
  lane.advance(plan, mail_to(lane, :on_tonight, first(4)) + mail_to(lane, :tickets, [2, 1]))
  for _ in 0..96 { lane.advance(plan, []) }
  (lane, plan)
}

fn contacts(messages: [Message]) -> List<mail.Contact> { messages.map(each => each.contact()) }

test "a resend puts back one campaign's mail, once, at the back and in the order that it expired" {
  var (lane, plan) = with_expired_mail()
  lane.advance(plan, mail_to(lane, :tickets, [50]))
  for _ in 0..2 {
    lane.resend(plan, :tickets)
    expect contacts(lane.queue) == contacts(mail_to(lane, :tickets, [50, 9, 331, 7, 2, 1]))
    expect lane.queue.all(message => message.campaign == :tickets) and lane.expired.size == 4
    expect total_of(lane) == Tally { queued: 10, expired: 9, resent: 5 }
  }
}

test "resent mail leaves from its stream's present address, and isn't on time" {
  var (lane, plan) = with_expired_mail()
  lane.resend(plan, :on_tonight)
  for order in [Order.move(:marlow, :bulk, :elm), :resume(:on_tonight)] { _ = plan.apply(order) }
  lane.advance(plan, mail_to(lane, :on_tonight, [50]))
  expect books.total(lane.books.since(0), entry => entry.address == :elm)
    == Tally { queued: 1, accepted: 5, on_time: 1 }
}

test "resent mail waits another day while it's paused, and can then be resent again" {
  var (lane, plan) = with_expired_mail()
  lane.resend(plan, :tickets)
  for _ in 0..95 { lane.advance(plan, []) }
  expect lane.queue.size == 5
  lane.advance(plan, [])
  expect lane.queue.is_empty()
  lane.resend(plan, :tickets)
  expect lane.queue.size == 5 and total_of(lane) == Tally { queued: 9, expired: 14, resent: 10 }
}

test "resent mail doesn't go to a recipient who has bounced since it expired" {
  var (lane, plan) = with_expired_mail()
  lane.advance(plan, mail_to(lane, :season_pass, [331]))
  lane.resend(plan, :tickets)
  lane.advance(Plan(), [])
  expect lane.queue.is_empty()
  expect total_of(lane)
    == Tally { queued: 10, accepted: 4, bounced: 1, suppressed: 1, expired: 9, resent: 5 }
}
