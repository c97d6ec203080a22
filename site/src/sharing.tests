import json
import random
import test_tabs { BrowserTab, css, open_blank_tab, open_tab, wait }
import ./helpers {
  buttons, close_any_dialog, decisions_of, diary_orders, in_queue, move, open_at, open_file,
  open_stored, placement_of, run_to, saved_by, tick_at,
}
import ./rules/cast { Address }
import ./rules/plan { Order }
import ./rules/week { Decision }
import ./saved { Saved }
import ./views/orders { describe }

// Each of these tabs has a browser to itself, so it hears of the other only through `pass_on`.
fn two_tabs_at(time: Str) -> (BrowserTab, BrowserTab) {
  (open_at(time, browser: "first"), open_at(time, browser: "second"))
}

// What one tab has stored lands on top of what the other has.
fn pass_on(from: BrowserTab, to: BrowserTab) {
  for key in from.stored_keys(:local) {
    text = from.stored(:local, key)
    if text != to.stored(:local, key) { to.store(:local, key, text) }
  }

  wait(100ms)
}

// The browser keeps the save that was written last, and the tabs go on until they agree.
fn settle(overwritten: BrowserTab, last_to_save: BrowserTab) {
  for _ in 0..2 {
    pass_on(last_to_save, overwritten)
    pass_on(overwritten, last_to_save)
  }

  expect overwritten.stored(:local, "week") == last_to_save.stored(:local, "week")
}

const isolated = "Alone on Elm, receipts from Alder"

const lost = "Another tab changed the week, so this order was lost: "

fn lost_orders(tab: BrowserTab) -> List<Text> {
  tab.texts(css(".toast"))
    .filter(words => words.starts_with(lost))
    .map(words => words.replace(lost, "").replace(" ×", ""))
}

fn pause_and_resend(first: BrowserTab, second: BrowserTab, hears_of_pause: Bool) {
  open_file(first, "Pennywhistle Deals")
  first.click("Pause Flash sale")
  if hears_of_pause { pass_on(first, second) }
  first.click("Resend 2,984 of Daily deals")
  wait(1s)
}

fn expect_paused_and_resent(tab: BrowserTab) {
  open_file(tab, "Pennywhistle Deals")
  expect buttons(tab, "Flash sale") == ["Resend 1,516", "Resume"]
  expect buttons(tab, "Daily deals") == ["Pause"] and in_queue(tab, "Daily deals") == "6,622"
  expect lost_orders(tab).is_empty()
}

test "opening a file in a tab that hasn't caught up takes no order away" with test_tabs {
  set_time_limit(300s)
  (first, second) = two_tabs_at("Fri 12:00")
  pause_and_resend(first, second, each(true, false))
  open_file(second, "Okapi Travel")
  settle(first, second)
  expect second.texts(css("dialog h2")) == ["Okapi Travel"]
  for tab in [first, second] {
    expect_paused_and_resent(tab)
    tab.reload()
    expect_paused_and_resent(tab)
  }
}

test "orders that two tabs give before hearing from each other all stand" with test_tabs {
  set_time_limit(300s)
  (first, second) = two_tabs_at("Fri 12:00")
  pause_and_resend(first, second, each(true, false))
  second.click("Isolate Okapi Travel")
  settle(first, second)
  for tab in [first, second] {
    for reloads in [false, true] {
      if reloads { tab.reload() }
      expect_paused_and_resent(tab)
      expect placement_of(tab, :okapi) == isolated
    }
  }
}

test "a resend that both tabs give counts once" with test_tabs {
  set_time_limit(300s)
  (first, second) = two_tabs_at("Fri 12:00")
  for tab in [first, second] {
    open_file(tab, "Pennywhistle Deals")
    tab.click("Resend 2,984 of Daily deals")
  }

  settle(first, second)
  for tab in [first, second] {
    open_file(tab, "Pennywhistle Deals")
    expect in_queue(tab, "Daily deals") == "6,622" and lost_orders(tab).is_empty()
  }

  run_to(first, "Fri 18:00")
  expect diary_orders(first) == ["Fri 12:00 Resent “Daily deals” by Pennywhistle Deals."]
}

test "an order that's given after a damaged save is reported lost when the real week comes back"
    with test_tabs {
  set_time_limit(300s)
  first = open_at("Wed 03:00", seed: each(12, 7), browser: "first")
  open_file(first, "Juniper Pets")
  first.click("Pause Vet reminders")
  first.type("Bulk mail from", "fir")
  first.click("Close")
  real_week = first.texts(css(".time, main"))
  first.store(:local, "week", "damaged")

  second = open_blank_tab(browser: "second")
  pass_on(first, second)
  second.visit("/")
  expect second.is_visible("Week 7 ends Fri 18:00") and second.texts(css("#clock")) == ["Mon 09:00"]
  second.click("Isolate Okapi Travel")
  for _ in 0..each(0, 4) { open_file(second, "Juniper Pets") }
  settle(first, second)
  wait(1m)
  for tab in [first, second] { expect tab.texts(css(".time, main")) == real_week }
  expect lost_orders(second) == ["Moved bulk mail for Okapi Travel to Elm."]
  expect lost_orders(first).is_empty()
}

type Act = pause_or_resume | move | skip_hour | open_help | hear | replay_week

// Gives the order that the tab confirmed, if it did.
fn perform(act: Act, tab: BrowserTab, other: BrowserTab, to: Address) -> Order? {
  close_any_dialog(tab)
  match act {
    :pause_or_resume => {
      open_file(tab, "Marlow Playhouse")
      is_paused = buttons(tab, "Your tickets") == ["Resume"]
      tab.click(if is_paused { "Resume Your tickets" } else { "Pause Your tickets" })
      return if is_paused { Order.resume(:tickets) } else { Order.pause(:tickets) }
    }
    :move => {
      open_file(tab, "Okapi Travel")
      if tab.value("Bulk mail from") == to.name { return none }
      tab.type("Bulk mail from", to.name)
      return Order.move(:okapi, :bulk, to)
    }
    :skip_hour => tab.click("+1 hour")
    :open_help => tab.click("Help")
    :hear => pass_on(other, tab)
    :replay_week => {
      tab.click("New week")
      tab.click("Replay week 7")
    }
  }

  none
}

fn is_move(decision: Decision) -> Bool { decision.order is :move(_, _, _) }

test "whatever she does in two tabs, and however late they hear, each order stands or is reported"
    with test_tabs {
  set_time_limit(300s)
  var chance = random.new(each(1..=24))
  (first, second) = two_tabs_at("Mon 09:00")
  tabs = [first, second]

  // These are each tab's orders since she last started a week on purpose.
  var confirmed = List.filled(2, List<Decision>()), has_started = false
  for _ in 0..8 {
    (i, to) = (chance.below(2), Address.all[chance.below(3)])
    act = if chance.below(2) == 0 { Act.all[chance.below(2)] } else { Act.all[chance.below(6)] }
    if perform(act, tabs[i], tabs[1 - i], to) is some(order) {
      confirmed[i].push(Decision { at: tick_at(tabs[i].texts(css("#clock"))[0]), order })
    }

    if act == :replay_week { (confirmed, has_started) = (List.filled(2, []), true) }
    wait(500ms)
  }

  settle(first, second)
  expect first.texts(css(".time, main")) == second.texts(css(".time, main"))
  kept = saved_by(first).decisions
  expect kept.all(decision => confirmed.any(own => own.has(decision)))
  for i, own in confirmed {
    for decision in own {
      is_told = lost_orders(tabs[i]).has(describe(decision.order))
      expect is_told or kept.count(it => it == decision) >= own.count(it => it == decision)

      // Only a new week, or the other tab's order about the same mail, is a reason to lose one.
      expect not is_told
        or has_started
        or confirmed[1 - i].any(it => is_move(it) == is_move(decision))
    }
  }
}

test "a save that's here, but hasn't been heard of yet, is read before this tab saves"
    with test_tabs {
  (first, second) = two_tabs_at("Mon 10:00")
  first.click("Isolate Okapi Travel")
  second.store(:local, "week", first.stored(:local, "week"), is_heard: false)
  wait(1s)
  second.click("Help")
  expect placement_of(second, :okapi) == isolated
  expect second.is_visible("How the desk works")
  second.reload()
  expect placement_of(second, :okapi) == isolated
}

fn start_week_12(tab: BrowserTab) {
  tab.click("New week")
  tab.type(css("dialog input"), "12")
  tab.click("Start")
  wait(1s)
}

test "of two rival moves the later stands, and the other's tab says so, even after a reload"
    with test_tabs {
  (first, second) = two_tabs_at("Mon 10:00")
  move(first, "Okapi Travel", :bulk, :cedar)
  wait(1s)
  move(second, "Okapi Travel", :bulk, :elm)
  wait(1s)
  match each(0..3) {
    0 => settle(first, second)
    1 => settle(second, first)
    else => {
      second.store(:local, "week", first.stored(:local, "week"))
      wait(100ms)
      first.store(:local, "week", second.stored(:local, "week"), is_heard: false)
      first.reload()
    }
  }

  expect placement_of(first, :okapi) == isolated and placement_of(second, :okapi) == isolated
  expect lost_orders(first) == ["Moved bulk mail for Okapi Travel to Cedar."]
  expect lost_orders(second).is_empty()
  first.reload()
  expect lost_orders(first).is_empty()
}

test "an order stands though its tab is closed before another saves over it" with test_tabs {
  (first, second) = two_tabs_at("Mon 10:00")
  first.click("Isolate Okapi Travel")
  copy_keys = first.stored_keys(:local).filter(key => key != "week")
  second.click("Help")

  // The second tab's save has landed on the first's, so only the copy reaches it.
  for key in copy_keys { second.store(:local, key, first.stored(:local, key)) }
  first.close()
  wait(100ms)
  for reloads in [false, true] {
    if reloads { second.reload() }
    expect placement_of(second, :okapi) == isolated
  }

  // The next thing that she does clears away the older copies.
  second.click("+1 hour")
  expect second.stored_keys(:local).size == 2
}

test "an order from a tab whose clock is behind keeps its own time" with test_tabs {
  (first, second) = two_tabs_at("Mon 10:00")
  first.click("+1 hour")
  move(first, "Okapi Travel", :bulk, :cedar)
  wait(1s)
  second.click("Isolate Larkspur Books")
  settle(first, second)
  expect saved_by(first).decisions == decisions_of([
    ("Mon 10:00", :move(:larkspur, :bulk, :elm)),
    ("Mon 11:00", :move(:okapi, :bulk, :cedar)),
  ])
  for tab in [first, second] {
    expect tab.texts(css("#clock")) == ["Mon 11:00"] and lost_orders(tab).is_empty()
  }
}

test "a week that she starts outlasts dialogs in a tab that's behind, and needs no notice"
    with test_tabs {
  (first, second) = two_tabs_at("Mon 10:00")
  move(second, "Okapi Travel", :bulk, :cedar)
  wait(1s)
  if each(true, false) { pass_on(second, first) }
  start_week_12(first)
  move(first, "Okapi Travel", :bulk, :elm)
  wait(1s)
  for _ in 0..8 { open_file(second, "Juniper Pets") }
  settle(first, second)
  for tab in [first, second] {
    expect tab.is_visible("Week 12 ends Fri 18:00") and placement_of(tab, :okapi) == isolated
    expect lost_orders(tab).is_empty() and tab.count(css("dialog")) == 0
  }
}

test "an order in a week that she has already replaced is reported lost" with test_tabs {
  (first, second) = two_tabs_at("Mon 10:00")
  start_week_12(first)
  match each(0..3) {
    0 => {}
    1 => second.store(:local, "week", first.stored(:local, "week"), is_heard: false)
    else => second.set_storage_full(true)
  }

  second.click("Isolate Okapi Travel")
  second.set_storage_full(false)
  settle(first, second)
  expect second.is_visible("Week 12 ends Fri 18:00")
    and placement_of(second, :okapi) == "Shares Alder"
  expect lost_orders(second) == ["Moved bulk mail for Okapi Travel to Elm."]
}

test "a damaged save isn't blamed on another tab, and its orders stay out of each fresh week"
    with test_tabs {
  tab = open_tab("/")
  for _ in 0..2 {
    tab.click("Isolate Okapi Travel")
    tab.store(:local, "week", "damaged")
    tab.reload()
    expect tab.is_visible("Your saved week couldn't be read, so this is a new one.")
    tab.click("+1 hour")
    tab.reload()
    expect placement_of(tab, :okapi) == "Shares Alder" and lost_orders(tab).is_empty()
  }
}

test "a week that's started after a damaged save gives way to the real one" with test_tabs {
  (first, second) = (open_tab("/", browser: "first"), open_stored("damaged", browser: "second"))
  move(first, "Okapi Travel", :bulk, :elm)
  wait(1s)
  start_week_12(second)
  settle(first, second)
  expect second.is_visible("Week 7 ends Fri 18:00") and placement_of(second, :okapi) == isolated
}

test "an earlier version of the page can carry the week on" with test_tabs {
  tab = open_tab("/")
  start_week_12(tab)
  move(tab, "Okapi Travel", :bulk, :cedar)
  wait(1s)
  known = saved_by(tab)
  theirs = json.encode(Saved {
    seed: 12,
    decisions: known.decisions + [Decision { at: known.now, order: :move(:okapi, :bulk, :elm) }],
    revision: known.revision + 1,
  })

  tab.store(:local, "week", theirs)
  wait(100ms)
  for reloads in [false, true] {
    if reloads { tab.reload() }
    expect placement_of(tab, :okapi) == isolated and lost_orders(tab).is_empty()
    expect tab.stored(:local, "week") == theirs
  }
}

test "a dialog closes when she goes on to give an order in another tab" with test_tabs {
  (first, second) = two_tabs_at("Mon 10:00")
  second.click("Help")
  pass_on(second, first)
  first.click("Isolate Okapi Travel")
  pass_on(first, second)
  expect second.count(css("dialog")) == 0
}

// With so few choices, orders often clash, and stamps often tie.
type Choice = Int where 0 <= it <= 2
type Step = give(Choice, Choice) | skip | hear(Choice)

test "tabs that have all heard from each other agree, and hearing again changes nothing" (
  steps: List<(Choice, Step)>,
) {
  var tabs = List.filled(3, Journal(Saved { revision: 1 }))
  for (i, step) in steps {
    match step {
      :give(kind, delay) => {
        order = [Order.pause(:tickets), :resume(:tickets), :resend(:tickets)][kind]
        stamp = tabs[i].next_stamp(Moment.from_ms(0)) + delay
        tabs[i].orders.push(Given { decision: Decision { at: tabs[i].now, order }, stamp })
        tabs[i].revision += 1
      }
      :skip => tabs[i].now = min(tabs[i].now + 1, clock.shift_end)
      :hear(other) => tabs[i] = join(tabs[i], tabs[other])
    }

    expect saved.from_text(json.encode(tabs[i].to_saved())).map(found => Journal(found)) == tabs[i]
  }

  for _ in 0..3 {
    for i in 0..3 { tabs[i] = join(tabs[i], tabs[(i + 2) % 3]) }
  }

  expect tabs.all(tab => tab == tabs[0] and join(tab, tab) == tab)
}

fn tab_that_gave(order: Order, stamp: Int) -> Journal {
  decisions: List<Decision> = [Decision { at: clock.shift_start, order }]
  Journal(Saved { decisions, stamps: [stamp], revision: 1 })
}

test "an order that was overruled doesn't come back once its rival is overruled too" {
  first = tab_that_gave(:move(:okapi, :bulk, :elm), 1)
  second = tab_that_gave(:move(:okapi, :bulk, :fir), 2)
  third = tab_that_gave(:move(:okapi, :bulk, :elm), 3)
  told = join(first, second)
  expect told.lost_of(first.orders) == first.orders
  expect join(join(told, third), first).orders == third.orders
}
