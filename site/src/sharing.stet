// How tabs that have each gone their own way come to agree on one week.
import json
import ./rules/clock { Tick }
import ./saved { Given, Saved, WeekNumber }

// What one tab knows of the week. It's a Saved, with each order beside its stamp.
pub data Journal {
  seed: WeekNumber,
  began: Int,
  revision: Int,
  now: Tick,
  orders: List<Given>,
  overruled: List<Given>,
}

// An earlier version of the page saves no stamps, so its orders get the next ones in turn.
pub fn Journal.new(from: Saved) -> Journal {
  var orders = List<Given>()
  for i, decision in from.decisions {
    stamp = from.stamps.get(i) else ((orders.last()?.stamp else 0) + 1)
    orders.push(Given { decision, stamp })
  }

  Journal {
    seed: from.seed,
    began: from.began,
    revision: from.revision,
    now: from.now,
    orders,
    overruled: from.overruled,
  }
}

pub fn Journal.to_saved(self) -> Saved {
  Saved {
    seed: @seed,
    now: @now,
    decisions: @orders.map(given => given.decision),
    revision: @revision,
    began: @began,
    stamps: @orders.map(given => given.stamp),
    overruled: @overruled,
  }
}

// Another tab's save. If an earlier version of the page has carried this week on, and dropped the
// fields that it doesn't know, they're put back.
pub fn Journal.read(self, theirs: Saved) -> Journal {
  ours = @to_saved()
  is_stripped = theirs.stamps.is_empty() and not theirs.decisions.is_empty()
  if is_stripped and theirs.seed == ours.seed and theirs.decisions.starts_with(ours.decisions) {
    return Journal(Saved {
      ..theirs,
      began: ours.began,
      stamps: ours.stamps,
      overruled: ours.overruled,
    })
  }

  Journal(theirs)
}

// What the page opens on, given the save, or none if that's damaged, and the copies beside it.
pub fn opening(stored: Saved?, copies: [Saved]) -> Journal {
  some(sound) = stored else {
    // The damaged week may have been a stand-in too, and this isn't the same one.
    earliest = copies.map(each => each.began).min() else 0
    return Journal(Saved { began: min(earliest, 0) - 1 })
  }

  var known = Journal(copies.first() else sound)
  for theirs in copies + [sound] { known = join(known, known.read(theirs)) }
  known
}

// It's later than all that this tab knows of, even if the browser's clock has been put back.
pub fn Journal.next_stamp(self, now: Moment) -> Int {
  claim result > @began and result > @revision
  claim every given in @orders + @overruled { result > given.stamp }

  latest = (@orders + @overruled).map(given => given.stamp).max() else 0
  max(now.ms(), max(latest, max(@began, @revision)) + 1)
}

pub fn Journal.is_same_week(self, other: Journal) -> Bool {
  @seed == other.seed and @began == other.began
}

// A week that she has played leads one that stands in for its damaged save. Otherwise, the tab that
// she has done more in leads.
fn Journal.rank(self) -> (Bool, Int, Int, Int, Int, Int) {
  (@revision > 0, min(@began, 0), @revision, @began, Int(@seed), Int(@now))
}

// What a tab goes on with, once it has heard from another.
pub fn join(ours: Journal, theirs: Journal) -> Journal {
  spec is_joined = theirs.revision != 0 and ours.seed == theirs.seed and ours.began == theirs.began

  // In one week, each tab's orders all stand, but for those that a rival order has overruled.
  claim if is_joined { keeps(result, ours, theirs) and keeps(result, theirs, ours) }

  // An order that was overruled never comes back, so a notice of its loss stays true.
  claim if is_joined {
    every given in ours.overruled + theirs.overruled {
      result.overruled.has(given) and not result.orders.has(given)
    }
  }

  // No order is made up, and none strays into another week.
  claim every given in result.orders {
    (ours.orders.has(given) and result.is_same_week(ours))
      or (theirs.orders.has(given) and result.is_same_week(theirs))
  }

  // A save with no revision is from an earlier version of the page, and may be the newer one.
  if theirs.revision == 0 { return theirs }
  leader = if ours.rank() > theirs.rank() { ours } else { theirs }
  if not ours.is_same_week(theirs) { return leader }

  overruled = in_order(
    (copy ours.overruled) + theirs.overruled + ours.overruled_by(theirs) + theirs.overruled_by(ours)
  )
  orders = in_order((copy ours.orders) + theirs.orders).filter(given => not overruled.has(given))
  now = max(leader.now, orders.last()?.decision.at else leader.now)
  Journal { ..leader, now, orders, overruled }
}

spec fn keeps(joined: Journal, own: Journal, other: Journal) -> Bool {
  every given in own.orders {
    joined.orders.has(given)
      or own.overruled.has(given)
      or other.overruled.has(given)
      or (not other.orders.has(given) and any rival in other.orders { overrules(rival, given) })
  }
}

// This tab's orders that the other hadn't heard of when it gave a rival one, which still stands.
fn Journal.overruled_by(self, other: Journal) -> List<Given> {
  heard = Set.of(other.orders)
  rivals = other.orders.filter(rival => not @overruled.has(rival))
  @orders.filter(given => not heard.has(given) and rivals.any(rival => overrules(rival, given)))
}

// Each order once, in the order in which they're replayed.
fn in_order(orders: [Given]) -> List<Given> {
  claim every given: Given { result.has(given) == orders.has(given) }

  var distinct = List<Given>()
  for given in Set.of(orders) { distinct.push(given) }
  distinct.sorted_by(given => place(given))
}

// The text breaks a tie in the same way in every tab.
fn place(given: Given) -> (Int, Int, Text) {
  (Int(given.decision.at), given.stamp, json.encode(given.decision))
}

// Whether the rival would undo the order, without her having changed her mind as the week went on.
// So it's either in the same quarter hour, or she gave it first.
fn overrules(rival: Given, given: Given) -> Bool {
  are_opposed = match (rival.decision.order, given.decision.order) {
    (:move(sender, stream, to), :move(whose, moved, elsewhere)) =>
      sender == whose and stream == moved and to != elsewhere
    (:pause(one), :resume(another)) | (:resume(one), :pause(another)) => one == another
    else => false
  }

  are_opposed
    and place(rival) > place(given)
    and (rival.decision.at == given.decision.at or rival.stamp < given.stamp)
}

pub fn Journal.standing_of(self, confirmed: [Given]) -> List<Given> {
  claim result == confirmed.filter(given => @orders.has(given))

  kept = Set.of(@orders)
  confirmed.filter(given => kept.has(given))
}

// Those of a tab's confirmed orders that it has to say were lost. An order that she gave before
// she started this week went with her consent.
pub fn Journal.lost_of(self, confirmed: [Given]) -> List<Given> {
  claim every given in confirmed {
    result.has(given) == (not @orders.has(given) and given.stamp >= @began)
  }

  kept = Set.of(@orders)
  confirmed.filter(given => not kept.has(given) and given.stamp >= @began)
}
