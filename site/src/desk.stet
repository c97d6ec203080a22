// What she does at the desk: the clock, her orders and the dialogs. keeper.stet has the week.
import ./journal { WeekNumber }
import ./keeper
import ./rules/advice
import ./rules/cast { Address, Sender }
import ./rules/clock
import ./rules/outcome
import ./rules/plan { Order }
import ./rules/ranking
import ./rules/routes

pub table Speed | label: Str | tick: Duration {
  normal        | "1×"       | 1s
  fast          | "3×"       | 333ms
  fastest       | "8×"       | 125ms
}

pub type Dialog = file(Sender) | new_week | help

pub var is_running = false
pub var speed = Speed.normal
pub var dialog: Dialog? = none

pub live recent = keeper.played.week.entries_since(keeper.played.week.first_recent_hour())
pub live complaints = keeper.played.week.complaints_since(keeper.played.week.first_recent_hour())
pub live standings = ranking.rank(@recent, keeper.played.week.now)

pub live all_routes = Address.all.flat_map(
  address => keeper.played.week.lanes.map(
    lane => routes.survey(lane, keeper.played.week.plan, address)
  )
)

pub live report = outcome.report(keeper.played.week)

task run_clock {
  run while @is_running and @dialog is none
  restart on @speed

  loop {
    await sleep(@speed.tick)
    advance(1)
    keeper.save()
  }
}

pub fn toggle_clock() {
  @is_running = not @is_running and not keeper.played.week.is_over()
  keeper.take_lead()
}

pub fn stop_clock() { @is_running = false }

pub fn set_speed(chosen: Speed) { @speed = chosen }

pub fn skip_hour() {
  advance(clock.ticks_per_hour)
  keeper.take_lead()
}

fn advance(ticks: Int) {
  before = keeper.played.week.now
  keeper.advance_to(min(before + ticks, clock.shift_end))
  week = keeper.played.week
  if week.is_over() or advice.has_new_offender(week.catches, week.plan, before) { stop_clock() }
}

// Returns false if the order changes nothing.
pub fn decide(order: Order) -> Bool {
  has_changed = keeper.decide(order)
  keeper.take_lead()
  has_changed
}

pub fn start_week(seed: WeekNumber) {
  (@is_running, @dialog) = (false, none)
  keeper.start_week(seed)
  keeper.take_lead()
}

pub fn open(chosen: Dialog) {
  @dialog = chosen

  // The damaged save is left in place, so that a reload still tells her of it. No other tab can be
  // running the clock, or it would have saved over it.
  if not keeper.has_damaged_save { keeper.take_lead() }
}

pub fn close_dialog() { @dialog = none }
