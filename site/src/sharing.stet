// How tabs that have each gone their own way come to agree on one week.
import json
import ./journal { Given, Journal, Revision }

// What a tab goes on with, once it has heard from another.
pub fn join(ours: Journal, theirs: Journal) -> Journal {
  spec is_joined = ours.seed == theirs.seed and ours.origin == theirs.origin

  // In one week, each tab's orders all stand, but for those that a rival order has overruled.
  claim if is_joined { keeps(result, ours, theirs) and keeps(result, theirs, ours) }

  // An order that was overruled never comes back, so a notice of its loss stays true.
  claim if is_joined {
    every given in ours.overruled + theirs.overruled {
      result.overruled.has(given) and not result.orders.has(given)
    }
  }

  // No order is made up, and none strays into another week.
  claim makes_up_nothing(result, ours, theirs)

  leader = if precedence_of(ours) > precedence_of(theirs) { ours } else { theirs }
  if not ours.is_same_week(theirs) { return leader }

  overruled = in_order(
    (copy ours.overruled)
      + theirs.overruled
      + overruled_in(ours, theirs)
      + overruled_in(theirs, ours)
  )
  orders = in_order((copy ours.orders) + theirs.orders).filter(given => not overruled.has(given))
  now = max(leader.now, orders.last()?.decision.at else leader.now)
  Journal { ..leader, now, orders, overruled }
}

// Whether the other tab was behind, and had nothing new to tell.
pub fn keeps_lead(ours: Journal, theirs: Journal, joined: Journal) -> Bool {
  ours.revision > theirs.revision and joined == ours
}

// Whether she has gone on to another week, or given an order since she last used this tab.
pub fn has_moved_on(ours: Journal, joined: Journal, last_used: Int) -> Bool {
  if joined.only_runs_on_from(ours) { return false }
  not joined.is_same_week(ours) or joined.orders.any(given => given.stamp > last_used)
}

// Which of two tabs leads goes by the first of these in which they differ.
type Precedence {
  is_touched: Bool,
  // A real week leads the stand-ins for its damaged save, and each of those leads the later ones.
  is_real: Bool,
  seniority: Int,
  revision: Revision,
  // The rest break a tie in the same way in every tab.
  started_at: Int,
  seed: Int,
  now: Int,
}

Precedence is Ordered

fn precedence_of(tab: Journal) -> Precedence {
  Precedence {
    is_touched: tab.revision > journal.untouched,
    is_real: tab.origin is not :stand_in(_),
    seniority: if tab.origin is :stand_in(earlier) { -earlier } else { 0 },
    revision: tab.revision,
    started_at: tab.origin.started_at(),
    seed: tab.seed,
    now: tab.now,
  }
}

// One tab's orders that the other hadn't heard of when it gave a rival one, which still stands.
fn overruled_in(own: Journal, other: Journal) -> List<Given> {
  heard = Set.of(other.orders)
  rivals = other.orders.filter(rival => not own.overruled.has(rival))
  own.orders.filter(given => not heard.has(given) and rivals.any(rival => overrules(rival, given)))
}

// Each order once, in the order in which they're replayed.
fn in_order(orders: [Given]) -> List<Given> {
  claim every given: Given { result.has(given) == orders.has(given) }

  var distinct = List<Given>()
  for given in Set.of(orders) { distinct.push(given) }
  distinct.sorted_by(given => place(given))
}

// The text breaks a tie in the same way in every tab.
fn place(given: Given) -> (Int, Int, Text) {
  (Int(given.decision.at), given.stamp, json.encode(given.decision))
}

// Whether the rival would undo the order, without her having changed her mind as the week went on.
// So it's either in the same quarter hour, or she gave it first.
fn overrules(rival: Given, given: Given) -> Bool {
  are_opposed = match (rival.decision.order, given.decision.order) {
    (:move(sender, stream, to), :move(whose, moved, elsewhere)) =>
      sender == whose and stream == moved and to != elsewhere
    (:pause(one), :resume(another)) | (:resume(one), :pause(another)) => one == another
    else => false
  }

  are_opposed
    and place(rival) > place(given)
    and (rival.decision.at == given.decision.at or rival.stamp < given.stamp)
}

spec fn keeps(joined: Journal, own: Journal, other: Journal) -> Bool {
  every given in own.orders {
    joined.orders.has(given)
      or own.overruled.has(given)
      or other.overruled.has(given)
      or (not other.orders.has(given) and any rival in other.orders { overrules(rival, given) })
  }
}

pub spec fn makes_up_nothing(joined: Journal, ours: Journal, theirs: Journal) -> Bool {
  every given in joined.orders {
    (ours.orders.has(given) and joined.is_same_week(ours))
      or (theirs.orders.has(given) and joined.is_same_week(theirs))
  }
}
