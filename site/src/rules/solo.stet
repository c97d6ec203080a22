// A week that has only one provider, for the claims in week.stet to compare a real one with.
// Nothing here can see another provider, so whatever is proved to equal it can't depend on one.
import ./cast { Provider }
import ./clock { Tick }
import ./lane { Lane }
import ./plan { Order, Plan }
import ./schedule { Schedule }
import ./week { Decision }

pub data Solo { lane: Lane, plan: Plan, schedule: Schedule }

// These give none only if the code that they call would panic.
pub spec fn replayed(provider: Provider, seed: Int, decisions: [Decision]) -> Solo? {
  last = decisions.last() else return started(provider, seed)
  earlier = replayed(provider, seed, decisions[..decisions.size - 1])
  ordered(run_to(earlier, last.at), last.order)
}

pub spec fn run_to(start: Solo?, until: Tick) -> Solo? {
  decreases until

  if until <= (try start).lane.gate.now { start } else { ticked(run_to(start, until - 1)) }
}

pub fn started(provider: Provider, seed: Int) -> Solo? {
  Solo { lane: Lane(provider, seed), plan: Plan(), schedule: Schedule(seed) }
}

pub fn ordered(before: Solo?, order: Order) -> Solo? {
  var solo = try before
  if solo.lane.gate.now < clock.shift_end {
    _ = solo.plan.apply(order)
    if order is :resend(campaign) { solo.lane.resend(solo.plan, campaign) }
  }

  solo
}

pub fn ticked(before: Solo?) -> Solo? {
  var solo = try before
  new_mail = solo.schedule.new_mail(solo.lane.provider, solo.lane.gate.now + 1)
  solo.lane.advance(solo.plan, new_mail)
  solo
}
