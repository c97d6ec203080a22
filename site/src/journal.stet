// What one tab knows of a week: its number, the time and her orders. The rest is worked out again.
import json { Json }
import ./rules/clock { Tick }
import ./rules/week { Decision, Week }

pub const last_week = 9999

pub type WeekNumber = Int where 1 <= it <= last_week, "Choose a week from 1 to 9999."

// An order that the page has confirmed. Its stamp says when, by the browser's clock.
pub data Given { decision: Decision, stamp: Int }
pub Given is Json

// How a week came to be open, which tells one playing of it from another.
pub type Origin =
  | first_visit
  | started(stamp: Int)
  // It stands in for a damaged save, as this many weeks did before it.
  | stand_in(earlier: Int)

// A week that she didn't start is older than any stamp.
pub fn Origin.started_at(self) -> Int {
  claim if self is :started(stamp) { result == stamp } else { result == 0 }

  if self is :started(stamp) { stamp } else { 0 }
}

// This says which of two tabs is ahead. The ticks of a running clock don't change it.
pub data Revision { number: Int }
pub Revision is Ordered

pub const untouched = Revision { number: 0 }

// It goes up with each thing that she does.
pub fn Revision.next(self) -> Revision { Revision { number: @number + 1 } }

// A stamp goes up every millisecond, so this is ahead of all that she can do in an older week, in a
// tab that has yet to hear of the new one.
pub fn ahead_of_older_weeks(stamp: Int) -> Revision { Revision { number: stamp } }

// The defaults are what a first visit shows.
pub data Journal {
  seed: WeekNumber = 7,
  origin: Origin = :first_visit,
  revision: Revision = untouched,
  now: Tick = clock.shift_start,
  orders: List<Given> = [],
  // Orders that gave way to another tab's. They're kept so that a third tab can't bring them back.
  overruled: List<Given> = [],
}

// The week that opens in place of a damaged save. That may have been a stand-in too, as its copies
// would show, and this mustn't be taken for the same one.
pub fn stand_in(copies: [Journal]) -> Journal {
  counts = copies.map(each => if each.origin is :stand_in(earlier) { earlier + 1 } else { 0 })
  Journal { origin: :stand_in(counts.max() else 0) }
}

pub fn Journal.decisions(self) -> List<Decision> { @orders.map(given => given.decision) }

// Whether she could have given these orders at these times.
pub fn are_in_order(decisions: [Decision], now: Tick) -> Bool {
  decisions.all(decision => clock.shift_start <= decision.at <= now)
    and decisions.is_sorted_by(decision => decision.at)
}

pub fn Journal.replay(self) -> Week {
  require are_in_order(@decisions(), @now)
  claim identical(result, Week.replay(@seed, @decisions(), @now))

  // Any save that can be read opens at its own time, and no order moves to another time or lands
  // before her shift.
  claim result.now == @now
  claim every decision in result.decisions {
    @decisions().has(decision) and decision.at >= clock.shift_start
  }

  Week.replay(@seed, @decisions(), @now)
}

pub fn Journal.is_same_week(self, other: Journal) -> Bool {
  @seed == other.seed and @origin == other.origin
}

// Whether running the clock is all that it takes to get here from `before`.
pub fn Journal.only_runs_on_from(self, before: Journal) -> Bool {
  @seed == before.seed and @orders == before.orders and @now >= before.now
}

// It's later than all that this tab knows of, even if the browser's clock has been put back.
pub fn Journal.next_stamp(self, now: Moment) -> Int {
  claim result > @origin.started_at() and result > @revision.number
  claim every given in @orders + @overruled { result > given.stamp }

  latest = (@orders + @overruled).map(given => given.stamp).max() else 0
  max(now.ms(), max(latest, max(@origin.started_at(), @revision.number)) + 1)
}

pub fn Journal.standing_of(self, confirmed: [Given]) -> List<Given> {
  claim result == confirmed.filter(given => @orders.has(given))

  kept = Set.of(@orders)
  confirmed.filter(given => kept.has(given))
}

// Those of a tab's confirmed orders that it has to say were lost. An order that she gave before
// she started this week went with her consent.
pub fn Journal.lost_without_consent(self, confirmed: [Given]) -> List<Given> {
  claim every given in confirmed {
    result.has(given) == (not @orders.has(given) and given.stamp >= @origin.started_at())
  }

  kept = Set.of(@orders)
  confirmed.filter(given => not kept.has(given) and given.stamp >= @origin.started_at())
}
