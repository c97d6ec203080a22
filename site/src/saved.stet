// A journal as the browser stores it, and all that's owed to earlier versions of the page.
import json { Json }
import ./journal { Given, Journal, WeekNumber }
import ./rules/campaigns { Campaign }
import ./rules/cast { Address, Sender }
import ./rules/clock { Tick }
import ./rules/week { Decision }
import ./sharing

// The defaults are what a first visit shows.
pub data Saved {
  seed: WeekNumber = 7,
  now: Tick = clock.shift_start,
  decisions: List<Decision> = [],
  // This goes up with each thing that she does, and not with the ticks of a running clock.
  revision: Int = 0,
  // This tells one playing of a week from another. It's the stamp of her starting it, or 0 for a
  // first visit's week, or less for one that stands in for a damaged save.
  began: Int = 0,
  // When she gave each of the decisions, in milliseconds by the browser's clock.
  stamps: List<Int> = [],
  // Orders that gave way to another tab's. They're kept so that a third tab can't bring them back.
  overruled: List<Given> = [],
} where now >= clock.shift_start

pub Saved is Json {
  is_saved = true
  version = 2
  fn upgrade(take old: SavedV1) -> Saved {
    Saved {
      seed: old.seed,
      now: old.now,
      decisions: old.decisions.flat_map(decision => with_streams(decision)),
      revision: old.revision,
    }
  }
}

pub fn Saved.new(from: Journal) -> Saved {
  Saved {
    seed: from.seed,
    now: from.now,
    decisions: from.decisions(),
    revision: from.revision,
    began: from.began,
    stamps: from.orders.map(given => given.stamp),
    overruled: from.overruled,
  }
}

pub fn Saved.to_journal(self) -> Journal {
  claim result.seed == @seed and result.now == @now and result.decisions() == @decisions

  var orders = List<Given>()
  for i, decision in @decisions {
    orders.push(Given { decision, stamp: @stamps.get(i) else missing_stamp(orders) })
  }

  Journal {
    seed: @seed,
    began: @began,
    revision: @revision,
    now: @now,
    orders,
    overruled: @overruled,
  }
}

// Returns none if the save is damaged.
pub fn from_text(text: Str) -> Saved? {
  claim if result is some(found) { journal.are_in_order(found.decisions, found.now) }

  found = try json.try_decode<Saved>(text)
  if journal.are_in_order(found.decisions, found.now) { found } else { none }
}

// What the page opens on, given the save, or none if that's damaged, and the copies beside it.
pub fn opening(stored: Saved?, copies: [Journal]) -> Journal {
  some(sound) = stored else {
    // The damaged week may have been a stand-in too, and this isn't the same one.
    earliest = copies.map(each => each.began).min() else 0
    return Journal { began: min(earliest, 0) - 1 }
  }

  var known = copies.first() else sound.to_journal()
  for theirs in copies { known = take_in(known, theirs) }
  take_in(known, sound.read_beside(known))
}

// The rest of this file is for saves from earlier versions, which another tab may still be running.

// What a tab goes on with, once it has heard from another of any version.
pub fn take_in(ours: Journal, theirs: Journal) -> Journal {
  claim if theirs.revision != 0 { result == sharing.join(ours, theirs) }
  claim sharing.makes_up_nothing(result, ours, theirs)

  // This version never saves a week that she hasn't touched. So such a save is from before there
  // were revisions, and may be the newer one.
  is_from_before_revisions = theirs.revision == 0
  if is_from_before_revisions { theirs } else { sharing.join(ours, theirs) }
}

// If a version from before the stamps has carried our week on, the fields that it dropped are put
// back.
pub fn Saved.read_beside(self, ours: Journal) -> Journal {
  is_from_before_stamps = @stamps.is_empty() and not @decisions.is_empty()
  if is_from_before_stamps and @seed == ours.seed and @decisions.starts_with(ours.decisions()) {
    mended = Saved { ..Saved(ours), now: @now, decisions: @decisions, revision: @revision }
    return mended.to_journal()
  }

  @to_journal()
}

// An order that was saved with no stamp gets the next one in turn.
fn missing_stamp(earlier: [Given]) -> Int { (earlier.last()?.stamp else 0) + 1 }

// A save from when each customer had one address.
data SavedV1 {
  seed: WeekNumber = 7,
  now: Tick = clock.shift_start,
  decisions: List<DecisionV1> = [],
  revision: Int = 0,
} where now >= clock.shift_start

pub SavedV1 is Json

data DecisionV1 { at: Tick, order: OrderV1 }
pub DecisionV1 is Json

type OrderV1 = move(sender: Sender, to: Address) | pause(Campaign) | resume(Campaign)

fn with_streams(decision: DecisionV1) -> List<Decision> {
  at = decision.at
  match decision.order {
    :move(sender, to) => [
      Decision { at, order: :move(sender, :receipts, to) },
      Decision { at, order: :move(sender, :bulk, to) },
    ]
    :pause(campaign) => [Decision { at, order: :pause(campaign) }]
    :resume(campaign) => [Decision { at, order: :resume(campaign) }]
  }
}
