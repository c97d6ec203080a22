// How tabs that have each gone their own way come to agree on one week.
import json { Json }
import ./rules/clock { Tick }
import ./rules/week { Decision }
import ./saved { Saved, WeekNumber }

// An order that the page has confirmed. Its stamp says when, by the browser's clock.
pub data Given { decision: Decision, stamp: Int }
pub Given is Json

// What one tab knows of the week. It's a Saved, with each order beside its stamp.
pub data Journal { seed: WeekNumber, began: Int, revision: Int, now: Tick, orders: List<Given> }

// An earlier version of the page saves no stamps, so its orders get the next ones in turn.
pub fn Journal.new(from: Saved) -> Journal {
  var orders = List<Given>()
  for i, decision in from.decisions {
    stamp = from.stamps.get(i) else ((orders.last()?.stamp else 0) + 1)
    orders.push(Given { decision, stamp })
  }

  Journal { seed: from.seed, began: from.began, revision: from.revision, now: from.now, orders }
}

pub fn Journal.to_saved(self) -> Saved {
  Saved {
    seed: @seed,
    now: @now,
    decisions: @orders.map(given => given.decision),
    revision: @revision,
    began: @began,
    stamps: @orders.map(given => given.stamp),
  }
}

// Another tab's save. If an earlier version of the page has carried this week on, and dropped the
// fields that it doesn't know, they're put back.
pub fn Journal.read(self, theirs: Saved) -> Journal {
  ours = @to_saved()
  is_stripped = theirs.stamps.is_empty() and not theirs.decisions.is_empty()
  if is_stripped and theirs.seed == ours.seed and theirs.decisions.starts_with(ours.decisions) {
    return Journal(Saved { ..theirs, began: ours.began, stamps: ours.stamps })
  }

  Journal(theirs)
}

// What the page opens on, given the save, or none if that's damaged, and the copies beside it.
pub fn opening(stored: Saved?, copies: [Saved]) -> Journal {
  some(sound) = stored else {
    // The damaged week may have been a stand-in too, and this isn't the same one.
    earliest = copies.map(each => each.began).min() else 0
    return Journal(Saved { began: min(earliest, 0) - 1 })
  }

  var known = Journal(copies.first() else sound)
  for theirs in copies + [sound] { known = join(known, known.read(theirs)) }
  known
}

// It's later than all that this tab knows of, even if the browser's clock has been put back.
pub fn Journal.next_stamp(self, now: Moment) -> Int {
  claim result > @began and result > @revision
  claim every given in @orders { result > given.stamp }

  latest = @orders.map(given => given.stamp).max() else 0
  max(now.ms(), max(latest, max(@began, @revision)) + 1)
}

pub fn Journal.is_same_week(self, other: Journal) -> Bool {
  @seed == other.seed and @began == other.began
}

// A week that she has played leads one that stands in for its damaged save. Otherwise, the tab that
// she has done more in leads.
fn Journal.rank(self) -> (Bool, Int, Int, Int, Int, Int) {
  (@revision > 0, min(@began, 0), @revision, @began, Int(@seed), Int(@now))
}

// What a tab goes on with, once it has heard from another.
pub fn join(ours: Journal, theirs: Journal) -> Journal {
  // In one week, each tab's orders all stand, but for those that the other's overrule.
  claim if theirs.revision != 0 and ours.seed == theirs.seed and ours.began == theirs.began {
    keeps(result.orders, ours.orders, theirs.orders)
      and keeps(result.orders, theirs.orders, ours.orders)
  }

  // No order is made up, and none strays into another week.
  claim every given in result.orders {
    (ours.orders.has(given) and result.is_same_week(ours))
      or (theirs.orders.has(given) and result.is_same_week(theirs))
  }

  // A save with no revision is from an earlier version of the page, and may be the newer one.
  if theirs.revision == 0 { return theirs }
  leader = if ours.rank() > theirs.rank() { ours } else { theirs }
  if not ours.is_same_week(theirs) { return leader }

  orders = merge(ours.orders, theirs.orders)
  now = max(leader.now, orders.last()?.decision.at else leader.now)
  Journal { ..leader, now, orders }
}

spec fn keeps(merged: [Given], own: [Given], others: [Given]) -> Bool {
  every given in own {
    merged.has(given) or (not others.has(given) and any other in others { other.overrules(given) })
  }
}

fn merge(ours: [Given], theirs: [Given]) -> List<Given> {
  known = Set.of(theirs)
  shared = ours.filter(given => known.has(given))
  (shared + unheard(ours, theirs) + unheard(theirs, ours)).sorted_by(given => given.place())
}

// One tab's orders that the other hasn't heard of, less any that it overrules.
fn unheard(own: [Given], others: [Given]) -> List<Given> {
  known = Set.of(others)
  own.filter(given => not known.has(given) and not others.any(other => other.overrules(given)))
}

// The text breaks a tie in the same way in every tab.
fn Given.place(self) -> (Int, Int, Text) { (Int(@decision.at), @stamp, json.encode(@decision)) }

// Whether this order would undo the other one, without her having changed her mind as the week went
// on. So it's either in the same quarter hour, or she gave it first.
fn Given.overrules(self, other: Given) -> Bool {
  are_opposed = match (@decision.order, other.decision.order) {
    (:move(sender, stream, to), :move(whose, moved, elsewhere)) =>
      sender == whose and stream == moved and to != elsewhere
    (:pause(one), :resume(another)) | (:resume(one), :pause(another)) => one == another
    else => false
  }

  are_opposed
    and @place() > other.place()
    and (@decision.at == other.decision.at or @stamp < other.stamp)
}

pub fn Journal.standing_of(self, confirmed: [Given]) -> List<Given> {
  claim result == confirmed.filter(given => @orders.has(given))

  kept = Set.of(@orders)
  confirmed.filter(given => kept.has(given))
}

// Those of a tab's confirmed orders that it has to say were lost. An order that she gave before
// she started this week went with her consent.
pub fn Journal.lost_of(self, confirmed: [Given]) -> List<Given> {
  claim every given in confirmed {
    result.has(given) == (not @orders.has(given) and given.stamp >= @began)
  }

  kept = Set.of(@orders)
  confirmed.filter(given => not kept.has(given) and given.stamp >= @began)
}
