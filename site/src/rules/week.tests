import ./campaigns { Stream }
import ./cast
import ./audience { Audience }
import ./mail { Message }

type Hours = Int where 0 <= it <= 30

// These go by the books, which are kept apart from the gates' own counts.
fn check_books(week: Week) {
  today = week.entries_since(clock.day_of(week.now) * 24)
  for address in Address.all.filter(each => each.is_new) {
    attempts = books.total(today, entry => entry.address == address).attempts()
    expect attempts == week.allowance_used(address) and attempts <= week.allowance(address)
  }

  all = books.total(week.entries_since(0), _ => true)
  waiting = week.lanes.sum(lane => Int(lane.queue.size))
  expect all.queued + all.resent
    == all.accepted + all.bounced + all.suppressed + all.expired + waiting
  expect all.complaints == week.complaints_since(0).size

  // A dead mailbox that was tried again would have bounced twice.
  expect all.bounced
    == week.lanes.sum(lane => Int(lane.gate.suppressed.count((_, why) => why.reason == :bounce)))
}

test "whatever she orders, no mail is lost and the rules hold" (
  seed: u16,
  steps: [(Order, Hours); 6],
) {
  set_time_limit(120s)
  var week = Week(seed)
  for (order, hours) in steps {
    _ = week.decide(order)
    week.advance_to(min(week.now + hours * 4, clock.shift_end))
    check_books(week)
  }
}

fn bulk_delivered(lane: Lane, address: Address, hour: Int) -> Int {
  books.total(
    lane.books.since(hour),
    entry => entry.address == address and entry.campaign.kind != :receipts,
  ).accepted
}

// Bulk mail may be tried behind a receipt that was refused, so this checks that it's refused too.
test "no bulk mail is delivered on a route that leaves a receipt waiting" (
  seed: u16,
  earlier: [Order; 8],
) {
  set_time_limit(120s)
  var week = Week(seed), waited = 0
  for order in earlier { _ = week.decide(order) }
  for stream in Stream.all { _ = week.decide(:move(:pennywhistle, stream, :elm)) }
  _ = week.decide(:resume(:order_receipts))
  for now in 1..=200 {
    before = week.lanes.map(lane => Address.all.map(each => bulk_delivered(lane, each, now / 4)))
    week.advance_to(now)
    for i, lane in week.lanes {
      held = lane.queue
        .filter(each => each.campaign.kind == :receipts and not week.plan.is_paused(each.campaign))
        .map(each => week.plan.address_of(each.campaign.sender, :receipts))
      for address in Set.of(held) {
        waited += 1
        expect bulk_delivered(lane, address, now / 4) == before[i][Int(address)]
      }
    }
  }

  expect waited > 0
}

test "a new address keeps to its allowance with every customer on it, all week" {
  var week = Week(3)
  for sender in cast.Sender.all {
    for stream in Stream.all { _ = week.decide(:move(sender, stream, :elm)) }
  }

  week.advance_to(95)
  expect week.allowance_used(:elm) == 600
  for day in 2..=5 {
    week.advance_to(day * 96 - 1)
    check_books(week)
  }
}

test "a flood of refusals at one provider changes nothing at the others, even on a new address" {
  var calm = Week(1)
  _ = calm.decide(:move(:okapi, :bulk, :elm))
  var stormy = copy calm
  calm.advance_to(1)
  stormy.advance_to(1)

  flood = List.filled_by(
    8000,
    i => Message(if i % 2 == 0 { :winter_sun } else { :flash_sale }, Audience.bought.mailbox(i), 1),
  )

  var flooded = Lane(:heronmail, 1)
  flooded.advance(stormy.plan, flood)
  stormy.lanes[0] = flooded

  calm.advance_to(200)
  stormy.advance_to(200)
  expect refusals(stormy.lanes[0]) > 3 * refusals(calm.lanes[0])
  for i in 1..4 {
    expect stormy.lanes[i].books == calm.lanes[i].books
      and stormy.lanes[i].queue == calm.lanes[i].queue
  }
}

fn refusals(lane: Lane) -> Int { books.total(lane.books.since(0), _ => true).refused }

test "replaying a week's decisions gives the same week" {
  var week = Week(5)
  week.advance_to(130)
  expect week.decide(:move(:marlow, :bulk, :fir)) and not week.decide(:move(:marlow, :bulk, :fir))
  week.advance_to(150)
  expect week.decide(:pause(:daily_deals))
  week.advance_to(220)
  again = Week.replay(5, week.decisions, 220)
  expect again.decisions.size == 2 and again.entries_since(0) == week.entries_since(0)
}

type Quarters = Int where 0 <= it <= 8

test "a replay gives the same week, even with idle orders and several in one quarter hour" (
  seed: u16,
  steps: [(Order, Quarters); 8],
) {
  var week = Week(seed)
  for (order, quarters) in steps {
    _ = week.decide(order)
    week.advance_to(week.now + quarters)
  }

  again = Week.replay(seed, week.decisions, week.now)
  expect (again.now, again.plan, again.decisions) == (week.now, week.plan, week.decisions)
  for i, lane in week.lanes {
    expect again.lanes[i].books == lane.books and again.lanes[i].queue == lane.queue
  }
}

test "no orders are taken once the week is over" {
  var week = Week.replay(1, [], clock.shift_end)
  expect week.is_over() and not week.decide(:pause(:tickets))
  expect Campaign.all.any(campaign => week.count_expired(campaign) > 0)
  for campaign in Campaign.all { expect not week.decide(:resend(campaign)) }
}

test "the expired mail that's kept is just what the last 24 hours of the books count" {
  var week = Week(7), most = 0
  for now in 1..=clock.shift_end by 7 {
    week.advance_to(now)
    recent = week.entries_since(week.first_recent_hour())
    for campaign in Campaign.all {
      expired = books.total(recent, entry => entry.campaign == campaign).expired
      expect week.count_expired(campaign) == expired
      most = max(most, expired)
    }
  }

  expect most > 2000
}

test "a resend with nothing to put back isn't kept" {
  var week = Week.replay(7, [], 252)
  expect not week.decide(:resend(:boarding_passes))
  expect week.decide(:resend(:fare_watch)) and not week.decide(:resend(:fare_watch))
  expect week.decisions == [Decision { at: 252, order: :resend(:fare_watch) }]
}

// Few orders that are drawn at random would find any expired mail. These are about campaigns that
// have been paused since Sunday, two of them the same customer's.
const long_paused: List<Campaign> = [:tickets, :on_tonight, :daily_wag]

type Pick = Int where 0 <= it <= 2
type Step = resend(Pick) | pause(Pick) | resume(Pick) | move(Pick, Address)

fn order_for(step: Step) -> Order {
  match step {
    :resend(i) => :resend(long_paused[i])
    :pause(i) => :pause(long_paused[i])
    :resume(i) => :resume(long_paused[i])
    :move(i, to) => :move(long_paused[i].sender, long_paused[i].stream(), to)
  }
}

test "a resend takes what has expired in 24 hours and since the last one, and replays alike" (
  steps: [(Step, Quarters); 6],
) {
  set_time_limit(120s)
  var week = Week(7)
  for campaign in long_paused { _ = week.decide(:pause(campaign)) }

  // How much of each campaign has expired in each tick since its last resend, going by the books.
  var unsent = List<(Campaign, Tick, Int)>(), counted = List.filled(long_paused.size, 0)
  week.advance_to(96)
  for (step, quarters) in steps {
    for _ in 0..quarters * 5 {
      week.advance_to(week.now + 1)
      entries = week.entries_since(24)
      for i, campaign in long_paused {
        so_far = books.total(entries, entry => entry.campaign == campaign).expired
        unsent.push((campaign, week.now, so_far - replace(edit counted[i], so_far)))
      }
    }

    var expected = Campaign.all.map(campaign => week.count_queued(each => each == campaign))
    order = order_for(step)
    if order is :resend(campaign) {
      due = unsent.filter(((whose, at, _)) => whose == campaign and week.now / 4 - at / 4 < 24)
      expect week.count_expired(campaign) == due.sum(each => each.2)
      expected[Int(campaign)] += due.sum(each => each.2)
      unsent.retain(each => each.0 != campaign)
    }

    _ = week.decide(order)
    expect Campaign.all.map(campaign => week.count_queued(each => each == campaign)) == expected
    check_books(week)
  }

  again = Week.replay(7, week.decisions, week.now)
  for i, lane in week.lanes {
    expect again.lanes[i].books == lane.books and again.lanes[i].queue == lane.queue
    expect again.lanes[i].expired == lane.expired
  }
}
