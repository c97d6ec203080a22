// What one tab knows of a week: its number, the time and her orders. The rest is worked out again.
import json { Json }
import ./rules/clock { Tick }
import ./rules/week { Decision, Week }

pub const last_week = 9999

pub type WeekNumber = Int where 1 <= it <= last_week, "Choose a week from 1 to 9999."

// An order that the page has confirmed. Its stamp says when, by the browser's clock.
pub data Given { decision: Decision, stamp: Int }
pub Given is Json

// The defaults are a week that she has yet to touch.
pub data Journal {
  seed: WeekNumber = 7,
  began: Int = 0,
  revision: Int = 0,
  now: Tick = clock.shift_start,
  orders: List<Given> = [],
  // Orders that gave way to another tab's. They're kept so that a third tab can't bring them back.
  overruled: List<Given> = [],
}

pub fn Journal.decisions(self) -> List<Decision> { @orders.map(given => given.decision) }

// Whether she could have given these orders at these times.
pub fn are_in_order(decisions: [Decision], now: Tick) -> Bool {
  decisions.all(decision => clock.shift_start <= decision.at <= now)
    and decisions.is_sorted_by(decision => decision.at)
}

pub fn Journal.replay(self) -> Week {
  require are_in_order(@decisions(), @now)
  claim identical(result, Week.replay(@seed, @decisions(), @now))

  // Any save that can be read opens at its own time, and no order moves to another time or lands
  // before her shift.
  claim result.now == @now
  claim every decision in result.decisions {
    @decisions().has(decision) and decision.at >= clock.shift_start
  }

  Week.replay(@seed, @decisions(), @now)
}

pub fn Journal.is_same_week(self, other: Journal) -> Bool {
  @seed == other.seed and @began == other.began
}

// It's later than all that this tab knows of, even if the browser's clock has been put back.
pub fn Journal.next_stamp(self, now: Moment) -> Int {
  claim result > @began and result > @revision
  claim every given in @orders + @overruled { result > given.stamp }

  latest = (@orders + @overruled).map(given => given.stamp).max() else 0
  max(now.ms(), max(latest, max(@began, @revision)) + 1)
}

pub fn Journal.standing_of(self, confirmed: [Given]) -> List<Given> {
  claim result == confirmed.filter(given => @orders.has(given))

  kept = Set.of(@orders)
  confirmed.filter(given => kept.has(given))
}

// Those of a tab's confirmed orders that it has to say were lost. An order that she gave before
// she started this week went with her consent.
pub fn Journal.lost_of(self, confirmed: [Given]) -> List<Given> {
  claim every given in confirmed {
    result.has(given) == (not @orders.has(given) and given.stamp >= @began)
  }

  kept = Set.of(@orders)
  confirmed.filter(given => not kept.has(given) and given.stamp >= @began)
}
