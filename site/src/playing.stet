// A journal beside the simulated week that it gives. Each change is made to both, since a replay is
// too slow for every tick.
import ./journal { Given, Journal }
import ./rules/clock { Tick }
import ./rules/plan { Order }
import ./rules/week { Decision, Week }

pub type Playing { pub readonly journal: Journal, pub readonly week: Week }
  // What's saved has the number and the time that she sees, and each order that has taken effect.
  claim @week.seed == @journal.seed and @week.now == @journal.now
  claim every decision in @week.decisions { @journal.decisions().has(decision) }

pub fn Playing.new(from: Journal) -> Playing { Playing { journal: from, week: from.replay() } }

pub fn Playing.advance_to(edit self, until: Tick) {
  @week.advance_to(until)
  @journal.now = @week.now
}

// Returns none if the order changes nothing.
pub fn Playing.decide(edit self, order: Order, given_at: Moment) -> Given? {
  if not @week.decide(order) { return none }
  given = Given {
    decision: Decision { at: @week.now, order },
    stamp: @journal.next_stamp(given_at),
  }

  @journal.orders.push(given)
  given
}

pub fn Playing.count_revision(edit self) { @journal.revision = @journal.revision.next() }

// Goes on with a journal that has another tab's changes in it.
pub fn Playing.follow(edit self, take joined: Journal) {
  claim @journal == old joined

  if joined.only_runs_on_from(@journal) {
    @week.advance_to(joined.now)
  } else {
    @week = joined.replay()
  }

  @journal = joined
}
