// The page's state: the week that's being played, and its clock.
import storage
import ./copies
import ./journal { Given, Journal, WeekNumber }
import ./playing { Playing }
import ./rules/advice
import ./rules/cast { Address, Sender }
import ./rules/clock
import ./rules/outcome
import ./rules/plan { Order }
import ./rules/ranking
import ./rules/routes
import ./saved { Saved }

pub table Speed | label: Str | tick: Duration {
  normal        | "1×"       | 1s
  fast          | "3×"       | 333ms
  fastest       | "8×"       | 125ms
}

pub type Dialog = file(Sender) | new_week | help

live store =
  storage.slot("week", Saved {}, from_text: saved.from_text, on.outside_change: follow_save())

live other_tabs = storage.watch(
  copies.prefix,
  on.outside_change: for theirs in copies.read_new() { follow_other_tab(theirs) },
)

var played = opening_week()
pub live week = @played.week

// The stamp of the last thing that she did in this tab.
var last_used = 0

// The orders that this tab has confirmed, which it remembers through a reload.
live confirmed = storage.slot("confirmed", List<Given>(), area: :session, shows_notice: false)
live still_standing = @played.journal.standing_of(@confirmed.value)
pub live is_missing_orders = @still_standing != @confirmed.value

// Whether this week stands in for a damaged save, and she has yet to do anything in it.
pub var has_lost_week = @store.is_unreadable
pub var is_running = false
pub var speed = Speed.normal
pub var dialog: Dialog? = none

pub live recent = @week.entries_since(@week.first_recent_hour())
pub live complaints = @week.complaints_since(@week.first_recent_hour())
pub live standings = ranking.rank(@recent, @week.now)

pub live all_routes =
  Address.all.flat_map(address => @week.lanes.map(lane => routes.survey(lane, @week.plan, address)))

pub live report = outcome.report(@week)

fn opening_week() -> Playing {
  Playing(saved.opening(if @store.is_unreadable { none } else { @store.value }, copies.all()))
}

task run_clock {
  run while @is_running and @dialog is none
  restart on @speed

  loop {
    await sleep(@speed.tick)
    advance(1)
    save()
  }
}

pub fn toggle_clock() {
  @is_running = not @is_running and not @week.is_over()
  take_lead()
}

pub fn set_speed(chosen: Speed) { @speed = chosen }

pub fn skip_hour() {
  advance(clock.ticks_per_hour)
  take_lead()
}

fn advance(ticks: Int) {
  before = @week.now
  @played.advance_to(min(before + ticks, clock.shift_end))
  if @week.is_over() or advice.has_new_offender(@week.catches, @week.plan, before) {
    @is_running = false
  }
}

// Returns false if the order changes nothing.
pub fn decide(order: Order) -> Bool {
  outcome = @played.decide(order, Clock.now())
  if outcome is some(given) { @confirmed.set(@confirmed.value + [given]) }
  take_lead()
  outcome is not none
}

// The orders that she has yet to be told were lost. A damaged save has a notice of its own.
pub fn take_lost_orders() -> List<Order> {
  lost = if @has_lost_week { [] } else { @played.journal.lost_of(@confirmed.value) }
  @confirmed.set(@still_standing)
  lost.map(given => given.decision.order)
}

pub fn start_week(seed: WeekNumber) {
  stamp = next_stamp()

  // She hasn't chosen to replace a week that was hidden from her by a damaged save.
  revision = if @has_lost_week { journal.untouched } else { journal.ahead_of_older_weeks(stamp) }
  @played = Playing(Journal { seed, origin: :started(stamp), revision })
  (@is_running, @dialog) = (false, none)
  take_lead()
}

fn next_stamp() -> Int { @played.journal.next_stamp(Clock.now()) }

fn save() {
  // What another tab has saved may be here already, though word of it is still on its way.
  @store.read_again()
  @store.set(Saved(@played.journal))
}

// Tabs share one week, so the one that was used last leads, and the others stop and follow it.
fn take_lead() {
  (@has_lost_week, @last_used) = (false, next_stamp())
  @played.count_revision()
  save()
  copies.leave(@played.journal)
}

fn follow_save() {
  theirs = @store.value.read_beside(@played.journal)
  follow_other_tab(theirs)

  // A tab that hadn't yet heard what she did here has saved on top of it.
  if @played.journal != theirs { save() }
}

fn follow_other_tab(theirs: Journal) {
  ours = @played.journal
  joined = saved.take_in(ours, theirs)
  if theirs.revision >= ours.revision or joined != ours {
    (@is_running, @has_lost_week) = (false, false)
  }

  // A dialog stays open for orders that she gave before she opened it.
  is_catching_up =
    joined.is_same_week(ours) and joined.orders.all(given => given.stamp <= @last_used)
  if not joined.only_runs_on_from(ours) and not is_catching_up { @dialog = none }
  @played.follow(joined)
}

pub fn open(chosen: Dialog) {
  @dialog = chosen

  // The damaged save is left in place, so that a reload still tells her of it. No other tab can be
  // running the clock, or it would have saved over it.
  if not @has_lost_week { take_lead() }
}

pub fn close_dialog() { @dialog = none }
