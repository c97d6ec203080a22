// A journal as the browser stores it, and all that's owed to earlier versions of the page.
import json { Json }
import ./journal { Given, Journal, Origin, Revision, WeekNumber }
import ./rules/campaigns { Campaign }
import ./rules/cast { Address, Sender }
import ./rules/clock { Tick }
import ./rules/week { Decision }
import ./sharing

// Browsers already hold this shape, so it can't follow changes to a Journal's.
pub data Saved {
  seed: WeekNumber = 7,
  now: Tick = clock.shift_start,
  decisions: List<Decision> = [],
  revision: Int = 0,
  // The origin, as `began_of` codes it.
  began: Int = 0,
  // There's one for each of the decisions.
  stamps: List<Int> = [],
  overruled: List<Given> = [],
} where now >= clock.shift_start

pub Saved is Json {
  is_saved = true
  version = 2
  fn upgrade(take old: SavedV1) -> Saved {
    Saved {
      seed: old.seed,
      now: old.now,
      decisions: old.decisions.flat_map(decision => with_streams(decision)),
      revision: old.revision,
    }
  }
}

pub fn Saved.new(from: Journal) -> Saved {
  Saved {
    seed: from.seed,
    now: from.now,
    decisions: from.decisions(),
    revision: from.revision.number,
    began: began_of(from.origin),
    stamps: from.orders.map(given => given.stamp),
    overruled: from.overruled,
  }
}

pub fn Saved.to_journal(self) -> Journal {
  claim result.seed == @seed and result.now == @now and result.decisions() == @decisions

  var orders = List<Given>()
  for i, decision in @decisions {
    orders.push(Given { decision, stamp: @stamps.get(i) else missing_stamp(orders) })
  }

  Journal {
    seed: @seed,
    origin: origin_of(@began),
    revision: Revision { number: @revision },
    now: @now,
    orders,
    overruled: @overruled,
  }
}

fn began_of(origin: Origin) -> Int {
  match origin {
    :first_visit => 0
    :started(stamp) => stamp
    :stand_in(earlier) => -1 - earlier
  }
}

fn origin_of(began: Int) -> Origin {
  claim began_of(result) == began

  if began == 0 {
    :first_visit
  } else if began > 0 {
    :started(began)
  } else {
    :stand_in(-1 - began)
  }
}

// Returns none if the save is damaged.
pub fn from_text(text: Str) -> Saved? {
  claim if result is some(found) { journal.are_in_order(found.decisions, found.now) }

  found = try json.try_decode<Saved>(text)
  if journal.are_in_order(found.decisions, found.now) { found } else { none }
}

// What the page opens on, given the save, or none if that's damaged, and the copies beside it.
pub fn opening(stored: Saved?, copies: [Journal]) -> Journal {
  sound = stored else return journal.stand_in(copies)
  var known = copies.first() else sound.to_journal()
  for theirs in copies { known = take_in(known, theirs) }
  take_in(known, sound.read_beside(known))
}

// The rest of this file is for saves from earlier versions, which another tab may still be running.

// What a tab goes on with, once it has heard from another of any version.
pub fn take_in(ours: Journal, theirs: Journal) -> Journal {
  claim if theirs.revision != journal.untouched { result == sharing.join(ours, theirs) }
  claim sharing.makes_up_nothing(result, ours, theirs)

  // This version never saves a week that she hasn't touched. So such a save is from before there
  // were revisions, and may be the newer one.
  is_from_before_revisions = theirs.revision == journal.untouched
  if is_from_before_revisions { theirs } else { sharing.join(ours, theirs) }
}

// If a version from before the stamps has carried our week on, the fields that it dropped are put
// back.
pub fn Saved.read_beside(self, ours: Journal) -> Journal {
  is_from_before_stamps = @stamps.is_empty() and not @decisions.is_empty()
  if is_from_before_stamps and @seed == ours.seed and @decisions.starts_with(ours.decisions()) {
    mended = Saved { ..Saved(ours), now: @now, decisions: @decisions, revision: @revision }
    return mended.to_journal()
  }

  @to_journal()
}

// An order that was saved with no stamp gets the next one in turn.
fn missing_stamp(earlier: [Given]) -> Int { (earlier.last()?.stamp else 0) + 1 }

// A save from when each customer had one address.
data SavedV1 {
  seed: WeekNumber = 7,
  now: Tick = clock.shift_start,
  decisions: List<DecisionV1> = [],
  revision: Int = 0,
} where now >= clock.shift_start

pub SavedV1 is Json

data DecisionV1 { at: Tick, order: OrderV1 }
pub DecisionV1 is Json

type OrderV1 = move(sender: Sender, to: Address) | pause(Campaign) | resume(Campaign)

fn with_streams(decision: DecisionV1) -> List<Decision> {
  at = decision.at
  match decision.order {
    :move(sender, to) => [
      Decision { at, order: :move(sender, :receipts, to) },
      Decision { at, order: :move(sender, :bulk, to) },
    ]
    :pause(campaign) => [Decision { at, order: :pause(campaign) }]
    :resume(campaign) => [Decision { at, order: :resume(campaign) }]
  }
}
