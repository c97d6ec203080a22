// The page's state: the week that's being played, and its clock.
import ./rules/advice
import ./rules/campaigns { Campaign }
import ./rules/cast { Address, Sender }
import ./rules/clock
import ./rules/plan { Order }
import ./rules/ranking
import ./rules/routes
import ./rules/week { Week }

const first_week = 7

pub table Speed | label: Str | tick: Duration {
  normal        | "1×"       | 1s
  fast          | "3×"       | 333ms
  fastest       | "8×"       | 125ms
}

pub var week = Week.replay(first_week, [], clock.shift_start)
pub var is_running = false
pub var speed = Speed.normal

// The customer whose file is open.
pub var reading: Sender? = none

// The campaigns that have stopped the clock, which each does only once.
var caught = Set<Campaign>()

pub live recent = @week.entries_since(@week.first_recent_hour())
pub live complaints = @week.complaints_since(@week.first_recent_hour())
pub live standings = ranking.rank(@recent, @week.now)

pub live offenders = advice.offenders(@recent, @week.plan, @week.now)

pub live all_routes =
  Address.all.flat_map(address => @week.lanes.map(lane => routes.survey(lane, @week.plan, address)))

task run_clock {
  run while @is_running and @reading is none
  restart on @speed

  loop {
    await sleep(@speed.tick)
    advance(1)
  }
}

pub fn toggle_clock() { @is_running = not @is_running and not @week.is_over() }

pub fn set_speed(chosen: Speed) { @speed = chosen }

pub fn skip_hour() { advance(clock.ticks_per_hour) }

fn advance(ticks: Int) {
  @week.advance_to(min(@week.now + ticks, clock.shift_end))
  if @week.is_over() or @offenders.any(campaign => not @caught.has(campaign)) {
    @is_running = false
  }

  for campaign in @offenders { @caught.add(campaign) }
}

// Returns false if the order changes nothing.
pub fn decide(order: Order) -> Bool { @week.decide(order) }

pub fn open_file(sender: Sender) { @reading = sender }

pub fn close_file() { @reading = none }
