// Keeps the week in the browser, and the same in every tab. The tab that she used last leads, and
// the others follow it.
import storage
import ./copies
import ./desk
import ./journal { Given, Journal, WeekNumber }
import ./playing { Playing }
import ./rules/clock { Tick }
import ./rules/plan { Order }
import ./saved { Saved }
import ./sharing

live store =
  storage.slot("week", Saved {}, from_text: saved.from_text, on.outside_change: follow_save())

live other_tabs = storage.watch(
  copies.prefix,
  on.outside_change: for theirs in copies.read_new() { follow_other_tab(theirs) },
)

// Views read the week straight from here. A live value of it would slow the page noticeably.
pub var played = opening_week()

// Whether this week stands in for a damaged save, and she has yet to do anything in it.
pub var has_damaged_save = @store.is_unreadable

// The stamp of the last thing that she did in this tab.
var last_used = 0

// The orders that this tab has confirmed, which it remembers through a reload. One that's no
// longer in the journal is lost.
live confirmed = storage.slot("confirmed", List<Given>(), area: :session, shows_notice: false)
live still_standing = @played.journal.standing_of(@confirmed.value)
pub live has_lost_orders = @still_standing != @confirmed.value

fn opening_week() -> Playing {
  Playing(saved.opening(if @store.is_unreadable { none } else { @store.value }, copies.all()))
}

// These three change the week, and leave it to `save` or `take_lead` to store it.

pub fn advance_to(until: Tick) { @played.advance_to(until) }

// Returns false if the order changes nothing.
pub fn decide(order: Order) -> Bool {
  given = @played.decide(order, Clock.now()) else return false
  @confirmed.set(@confirmed.value + [given])
  true
}

pub fn start_week(seed: WeekNumber) {
  stamp = next_stamp()

  // She hasn't chosen to replace a week that was hidden from her by a damaged save.
  revision = if @has_damaged_save { journal.untouched } else { journal.ahead_of_older_weeks(stamp) }
  @played = Playing(Journal { seed, origin: :started(stamp), revision })
}

fn next_stamp() -> Int { @played.journal.next_stamp(Clock.now()) }

pub fn save() {
  // What another tab has saved may be here already, though word of it is still on its way.
  @store.read_again()
  @store.set(Saved(@played.journal))
}

// Saves something that she did herself, which puts this tab ahead of the others.
pub fn take_lead() {
  (@has_damaged_save, @last_used) = (false, next_stamp())
  @played.count_revision()
  save()
  copies.leave(@played.journal)
}

fn follow_save() {
  theirs = @store.value.read_beside(@played.journal)
  follow_other_tab(theirs)

  // A tab that hadn't yet heard what she did here has saved on top of it.
  if @played.journal != theirs { save() }
}

fn follow_other_tab(theirs: Journal) {
  ours = @played.journal
  joined = saved.take_in(ours, theirs)
  @played.follow(joined)
  if sharing.keeps_lead(ours, theirs, joined) { return }

  @has_damaged_save = false
  desk.stop_clock()
  if sharing.has_moved_on(ours, joined, @last_used) { desk.close_dialog() }
}

// Forgets the lost orders, and returns those that she has to be told of. A damaged save has a
// notice of its own.
pub fn take_lost_orders() -> List<Order> {
  lost = if @has_damaged_save { [] } else { @played.journal.lost_without_consent(@confirmed.value) }
  @confirmed.set(@still_standing)
  lost.map(given => given.decision.order)
}
