// The page's state: the week that's being played, and its clock.
import storage
import ./rules/advice
import ./rules/cast { Address, Sender }
import ./rules/clock
import ./rules/outcome
import ./rules/plan { Order }
import ./rules/ranking
import ./rules/routes
import ./saved { Saved }

pub table Speed | label: Str | tick: Duration {
  normal        | "1×"       | 1s
  fast          | "3×"       | 333ms
  fastest       | "8×"       | 125ms
}

pub type Dialog = file(Sender) | new_week | help

live store =
  storage.slot("week", Saved {}, from_text: saved.from_text, on.outside_change: follow_other_tab())

pub var week = @store.value.restore()
var revision = @store.value.revision

// Whether this week stands in for a damaged save, and she has yet to do anything in it.
pub var has_lost_week = @store.is_unreadable
pub var is_running = false
pub var speed = Speed.normal
pub var dialog: Dialog? = none

pub live recent = @week.entries_since(@week.first_recent_hour())
pub live complaints = @week.complaints_since(@week.first_recent_hour())
pub live standings = ranking.rank(@recent, @week.now)

pub live all_routes =
  Address.all.flat_map(address => @week.lanes.map(lane => routes.survey(lane, @week.plan, address)))

pub live report = outcome.report(@week)

task run_clock {
  run while @is_running and @dialog is none
  restart on @speed

  loop {
    await sleep(@speed.tick)
    advance(1)
    save()
  }
}

pub fn toggle_clock() {
  @is_running = not @is_running and not @week.is_over()
  take_lead()
}

pub fn set_speed(chosen: Speed) { @speed = chosen }

pub fn skip_hour() {
  advance(clock.ticks_per_hour)
  take_lead()
}

fn advance(ticks: Int) {
  before = @week.now
  @week.advance_to(min(@week.now + ticks, clock.shift_end))
  if @week.is_over() or advice.has_new_offender(@week.catches, @week.plan, before) {
    @is_running = false
  }
}

// Returns false if the order changes nothing.
pub fn decide(order: Order) -> Bool {
  has_changed = @week.decide(order)
  take_lead()
  has_changed
}

pub fn start_week(seed: saved.WeekNumber) {
  load(Saved { seed })
  take_lead()
}

fn save() { @store.set(saved.snapshot(@week, @revision)) }

// Tabs share one week, so the one that was used last leads, and the others stop and follow it.
fn take_lead() {
  @has_lost_week = false
  @revision += 1
  save()
}

fn follow_other_tab() {
  theirs = @store.value

  // A tab that hadn't yet heard what she did here has saved a tick on top of it. A save with no
  // revision is from an earlier version of the page, and may be the newer of the two.
  if 0 < theirs.revision < @revision {
    save()
    return
  }

  (@revision, @is_running, @has_lost_week) = (theirs.revision, false, false)
  if theirs.seed == @week.seed and theirs.decisions == @week.decisions and theirs.now >= @week.now {
    @week.advance_to(theirs.now)
  } else {
    load(theirs)
  }
}

fn load(from: Saved) {
  (@week, @is_running, @dialog) = (from.restore(), false, none)
}

pub fn open(chosen: Dialog) {
  @dialog = chosen

  // The damaged save is left in place, so that a reload still tells her of it. No other tab can be
  // running the clock, or it would have saved over it.
  if not @has_lost_week { take_lead() }
}

pub fn close_dialog() { @dialog = none }
