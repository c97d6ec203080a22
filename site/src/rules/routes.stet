// What the desk can tell about a route, which is one address sending to one provider.
import ./cast { Address, Provider }
import ./clock
import ./lane { Lane, Reading }
import ./mail { Tally }
import ./plan { Plan }

pub table State | label: Str {
  idle          | "Idle"
  steady        | "Steady"
  speeding_up   | "Speeding up"
  backing_off   | "Backing off"
  spent         | "Allowance spent"
}

pub data Route {
  address: Address,
  provider: Provider,
  state: State,
  pace_per_hour: Int,
  last_hour: Tally,
  waiting: Int,
}

pub fn survey(lane: Lane, plan: Plan, address: Address) -> Route {
  readings = latest(lane, address, clock.ticks_per_hour)
  var last_hour = Tally {}
  for reading in readings { last_hour.add(reading.replies) }
  pace = lane.pace_of(address)
  has_sped_up = readings.any(reading => reading.pace < pace)

  Route {
    address,
    provider: lane.provider,
    state: state_of(
      lane.gate.has_allowance(address),
      last_hour.refused > 0,
      has_sped_up,
      last_hour.attempts() > 0,
    ),
    pace_per_hour: pace * clock.ticks_per_hour,
    last_hour,
    waiting: lane.queue.count(
      message => plan.address_for(message.campaign) == address
        and not plan.is_paused(message.campaign)
    ),
  }
}

pub fn latest(lane: Lane, address: Address, ticks: Int) -> List<Reading> {
  readings = lane.readings_of(address)
  readings[max(readings.size - ticks, 0)..]
}

table state_of(has_allowance: Bool, was_refused: Bool, has_sped_up: Bool, has_sent: Bool) -> State {
  false | _    | _    | _    => :spent
  _     | true | _    | _    => :backing_off
  _     | _    | true | _    => :speeding_up
  _     | _    | _    | true => :steady
  _     | _    | _    | _    => :idle
}

pub fn waiting_on(address: Address, all_routes: [Route]) -> Int {
  all_routes.filter(route => route.address == address).sum(route => route.waiting)
}
