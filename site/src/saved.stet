// What the browser keeps of a week. The rest is worked out again when the page opens.
import json { Json }
import ./rules/campaigns { Campaign }
import ./rules/cast { Address, Sender }
import ./rules/clock { Tick }
import ./rules/week { Decision, Week }

pub const last_week = 9999

pub type WeekNumber = Int where 1 <= it <= last_week, "Choose a week from 1 to 9999."

// An order that the page has confirmed. Its stamp says when, by the browser's clock.
pub data Given { decision: Decision, stamp: Int }
pub Given is Json

// The defaults are what a first visit shows.
pub data Saved {
  seed: WeekNumber = 7,
  now: Tick = clock.shift_start,
  decisions: List<Decision> = [],
  // This goes up with each thing that she does, and not with the ticks of a running clock.
  revision: Int = 0,
  // This tells one playing of a week from another. It's the stamp of her starting it, or 0 for a
  // first visit's week, or less for one that stands in for a damaged save.
  began: Int = 0,
  // When she gave each of the decisions, in milliseconds by the browser's clock.
  stamps: List<Int> = [],
  // Orders that gave way to another tab's. They're kept so that a third tab can't bring them back.
  overruled: List<Given> = [],
} where now >= clock.shift_start

pub Saved is Json {
  is_saved = true
  version = 2
  fn upgrade(take old: SavedV1) -> Saved {
    Saved {
      seed: old.seed,
      now: old.now,
      decisions: old.decisions.flat_map(decision => with_streams(decision)),
      revision: old.revision,
    }
  }
}

// A save from when each customer had one address.
data SavedV1 {
  seed: WeekNumber = 7,
  now: Tick = clock.shift_start,
  decisions: List<DecisionV1> = [],
  revision: Int = 0,
} where now >= clock.shift_start

pub SavedV1 is Json

data DecisionV1 { at: Tick, order: OrderV1 }
pub DecisionV1 is Json

type OrderV1 = move(sender: Sender, to: Address) | pause(Campaign) | resume(Campaign)

fn with_streams(decision: DecisionV1) -> List<Decision> {
  at = decision.at
  match decision.order {
    :move(sender, to) => [
      Decision { at, order: :move(sender, :receipts, to) },
      Decision { at, order: :move(sender, :bulk, to) },
    ]
    :pause(campaign) => [Decision { at, order: :pause(campaign) }]
    :resume(campaign) => [Decision { at, order: :resume(campaign) }]
  }
}

// Returns none if the save is damaged.
pub fn from_text(text: Str) -> Saved? {
  claim if result is some(found) { found.is_in_order() }

  found = try json.try_decode<Saved>(text)
  if found.is_in_order() { found } else { none }
}

// Whether she could have given these orders at these times.
fn Saved.is_in_order(self) -> Bool {
  @decisions.all(decision => clock.shift_start <= decision.at <= @now)
    and @decisions.is_sorted_by(decision => decision.at)
}

pub fn Saved.restore(self) -> Week {
  require @is_in_order()
  claim identical(result, Week.replay(@seed, @decisions, @now))

  // Any save that can be read opens at its own time, and no order moves to another time or lands
  // before her shift.
  claim result.now == @now
  claim every decision in result.decisions {
    @decisions.has(decision) and decision.at >= clock.shift_start
  }

  Week.replay(@seed, @decisions, @now)
}
