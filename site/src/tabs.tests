// The page in two tabs, which first share a browser, and further down hear from each other late.
import json
import random
import test_tabs { BrowserTab, css, open_blank_tab, open_tab, role, wait }
import ./helpers {
  buttons, close_any_dialog, damaged_notice, decisions_of, diary_orders, in_queue, move, open_at,
  open_file, open_stored, placement_of, run_to, saved_by, tick_at,
}
import ./rules/cast { Address }
import ./rules/plan { Order }
import ./rules/week { Decision }
import ./saved { Saved }
import ./views/orders { describe }

with test_tabs

const isolated = "Alone on Elm, receipts from Alder"

fn week_shown(tab: BrowserTab) -> List<Text> { tab.texts(css(".time, main")) }

type Act =
  | isolate
  | pause_from_list
  | pause_or_resume
  | move
  | skip_hour
  | run
  | open_file
  | open_help
  | start_week_12
  | replay_week

// Gives the order that the tab confirmed, if it did. A move is to `to`. Any dialog is left open.
fn perform(tab: BrowserTab, act: Act, to: Address = :cedar) -> ignorable Order? {
  match act {
    :isolate => {
      tab.click("Isolate Okapi Travel")
      return Order.move(:okapi, :bulk, :elm)
    }
    :pause_from_list => {
      tab.click(role(:tab, "Campaigns"))
      tab.click("Pause Daily deals")
      tab.click(role(:tab, "Routes"))
      return Order.pause(:daily_deals)
    }
    :pause_or_resume => {
      open_file(tab, "Marlow Playhouse")
      is_paused = buttons(tab, "Your tickets") == ["Resume"]
      tab.click(if is_paused { "Resume Your tickets" } else { "Pause Your tickets" })
      return if is_paused { Order.resume(:tickets) } else { Order.pause(:tickets) }
    }
    :move => {
      open_file(tab, "Okapi Travel")
      if tab.value("Bulk mail from") == to.name { return none }
      tab.type("Bulk mail from", to.name)
      return Order.move(:okapi, :bulk, to)
    }
    :skip_hour => tab.click("+1 hour")
    :run => tab.click("Run")
    :open_file => tab.click(role(:button, "Okapi Travel"))
    :open_help => tab.click("Help")
    :start_week_12 => {
      tab.click("New week")
      tab.type(css("dialog input"), "12")
      tab.click("Start")
    }
    :replay_week => {
      tab.click("New week")
      tab.click("Replay week 7")
    }
  }

  none
}

test "two tabs share one week, and the one that's used last leads" {
  (first, second) = (open_tab("/"), open_tab("/"))
  first.click("Run")
  wait(500ms)
  second.click("Run")
  wait(1700ms)
  expect second.texts(css("#clock")) == ["Mon 09:15"] and first.is_visible("Run")
  first.click("Isolate Okapi Travel")
  wait(5s)
  expect first.texts(css("main")) == second.texts(css("main"))
  expect second.texts(css("#clock")) == ["Mon 09:15"] and second.is_disabled("Isolate Okapi Travel")
}

// What another tab would save at its next tick. A browser takes a moment to tell it of this tab's
// saves, so that one can land on top of them.
fn next_tick_elsewhere(tab: BrowserTab) -> Text {
  known = saved_by(tab)
  json.encode(Saved { ..known, now: known.now + 1 })
}

test "an order isn't lost when it crosses with a tick of another tab's clock" {
  tab = open_tab("/")
  tab.click("+1 hour")
  crossing = next_tick_elsewhere(tab)
  tab.click("Isolate Okapi Travel")
  tab.store(:local, "week", crossing)
  wait(100ms)
  tab.reload()
  expect placement_of(tab, :okapi) == "Alone on Elm, receipts from Alder"
}

test "the clock waits while a file is open, even if another tab was running it" {
  (first, second) = (open_tab("/"), open_tab("/"))
  first.click("Run")
  wait(1500ms)
  second.click(role(:button, "Okapi Travel"))
  wait(10s)
  expect second.texts(css("#clock")) == ["Mon 09:15"] and second.count(css("dialog")) == 1
}

test "a clock that's racing in another tab can be stopped from this one" {
  (first, second) = (open_tab("/"), open_tab("/"))
  first.click("8×")
  first.click("Run")
  wait(200ms)
  second.click("Run")
  wait(500ms)
  second.click("Stop")
  wait(10s)
  expect first.texts(css("#clock")) == ["Mon 09:15"] and first.is_visible("Run")
}

test "whatever she does goes as it would with one tab, though another was running the clock" {
  set_time_limit(120s)
  act = each(Act.all)
  (other, tab, alone) = (open_tab("/"), open_tab("/"), open_tab("/", browser: "another"))
  for each_tab in [other, alone] { each_tab.click("+1 hour") }
  other.click("Run")
  wait(500ms)
  crossing = next_tick_elsewhere(tab)
  for each_tab in [tab, alone] { perform(each_tab, act) }
  tab.store(:local, "week", crossing)
  wait(2200ms)
  expect week_shown(tab) == week_shown(alone) and week_shown(other) == week_shown(alone)
  expect tab.count(css("dialog")) == alone.count(css("dialog")) and other.is_visible("Run")
  (kept, right) = (saved_by(tab), saved_by(alone))
  expect (kept.seed, kept.now, kept.decisions) == (right.seed, right.now, right.decisions)
}

test "a tab doesn't fight with another version of the page over the save" {
  (theirs, time) = each(
    (`{"seed":7,"now":140}`, "Mon 11:00"),
    ("unreadable", "Mon 10:00"),
    (`{"seed":7,"now":140,"decisions":[{"at":400,"order":{"pause":"book_club"}}]}`, "Mon 10:00"),
  )

  tab = open_tab("/")
  tab.click("+1 hour")
  tab.store(:local, "week", theirs)
  wait(100ms)
  expect tab.stored(:local, "week") == theirs and tab.texts(css("#clock")) == [time]
  expect not tab.is_visible(damaged_notice)
}

test "word of a damaged save stays, in every tab and after a reload, until she has done something" {
  set_time_limit(120s)
  act = each(Act.all)
  (tab, other) = (open_stored(`{"seed":4,"now":`), open_tab("/"))
  tab.click("3×")
  tab.click("Help")
  tab.click("Close")
  wait(1m)
  tab.reload()
  expect tab.is_visible(damaged_notice) and other.is_visible(damaged_notice)

  perform(tab, act)
  wait(100ms)
  stays = act is :open_file | :open_help
  expect tab.has_text(css("main"), damaged_notice) == stays
    and other.is_visible(damaged_notice) == stays
  tab.reload()
  expect tab.is_visible(damaged_notice) == stays
}

// Each of these tabs has a browser to itself, so it hears of the other only through `pass_on`.
fn two_tabs_at(time: Str) -> (BrowserTab, BrowserTab) {
  (open_at(time, browser: "first"), open_at(time, browser: "second"))
}

// What one tab has stored lands on top of what the other has.
fn pass_on(from: BrowserTab, to: BrowserTab) {
  for key in from.stored_keys(:local) {
    text = from.stored(:local, key)
    if text != to.stored(:local, key) { to.store(:local, key, text) }
  }

  wait(100ms)
}

// The browser keeps the save that was written last, and the tabs go on until they agree.
fn settle(overwritten: BrowserTab, last_to_save: BrowserTab) {
  for _ in 0..2 {
    pass_on(last_to_save, overwritten)
    pass_on(overwritten, last_to_save)
  }

  expect overwritten.stored(:local, "week") == last_to_save.stored(:local, "week")
}

const lost = "Another tab changed the week, so this order was lost: "

fn lost_orders(tab: BrowserTab) -> List<Text> {
  tab.texts(css(".toast"))
    .filter(words => words.starts_with(lost))
    .map(words => words.replace(lost, "").replace(" ×", ""))
}

fn pause_and_resend(first: BrowserTab, second: BrowserTab, hears_of_pause: Bool) {
  open_file(first, "Pennywhistle Deals")
  first.click("Pause Flash sale")
  if hears_of_pause { pass_on(first, second) }
  first.click("Resend 2,984 of Daily deals")
  wait(1s)
}

fn expect_paused_and_resent(tab: BrowserTab) {
  open_file(tab, "Pennywhistle Deals")
  expect buttons(tab, "Flash sale") == ["Resend 1,516", "Resume"]
  expect buttons(tab, "Daily deals") == ["Pause"] and in_queue(tab, "Daily deals") == "6,622"
  expect lost_orders(tab).is_empty()
}

test "opening a file in a tab that hasn't caught up takes no order away" {
  set_time_limit(300s)
  (first, second) = two_tabs_at("Fri 12:00")
  pause_and_resend(first, second, each(true, false))
  open_file(second, "Okapi Travel")
  settle(first, second)
  expect second.texts(css("dialog h2")) == ["Okapi Travel"]
  for tab in [first, second] {
    expect_paused_and_resent(tab)
    tab.reload()
    expect_paused_and_resent(tab)
  }
}

test "orders that two tabs give before hearing from each other all stand" {
  set_time_limit(300s)
  (first, second) = two_tabs_at("Fri 12:00")
  pause_and_resend(first, second, each(true, false))
  second.click("Isolate Okapi Travel")
  settle(first, second)
  for tab in [first, second] {
    for reloads in [false, true] {
      if reloads { tab.reload() }
      expect_paused_and_resent(tab)
      expect placement_of(tab, :okapi) == isolated
    }
  }
}

test "a resend that both tabs give counts once" {
  set_time_limit(300s)
  (first, second) = two_tabs_at("Fri 12:00")
  for tab in [first, second] {
    open_file(tab, "Pennywhistle Deals")
    tab.click("Resend 2,984 of Daily deals")
  }

  settle(first, second)
  for tab in [first, second] {
    open_file(tab, "Pennywhistle Deals")
    expect in_queue(tab, "Daily deals") == "6,622" and lost_orders(tab).is_empty()
  }

  run_to(first, "Fri 18:00")
  expect diary_orders(first) == ["Fri 12:00 Resent “Daily deals” by Pennywhistle Deals."]
}

test "an order that's given after a damaged save is reported lost when the real week comes back" {
  set_time_limit(300s)
  first = open_at("Wed 03:00", seed: each(12, 7), browser: "first")
  open_file(first, "Juniper Pets")
  first.click("Pause Vet reminders")
  first.type("Bulk mail from", "fir")
  first.click("Close")
  real_week = week_shown(first)
  first.store(:local, "week", "damaged")

  second = open_blank_tab(browser: "second")
  pass_on(first, second)
  second.visit("/")
  expect second.is_visible("Week 7 ends Fri 18:00") and second.texts(css("#clock")) == ["Mon 09:00"]
  second.click("Isolate Okapi Travel")
  for _ in 0..each(0, 4) { open_file(second, "Juniper Pets") }
  settle(first, second)
  wait(1m)
  for tab in [first, second] { expect week_shown(tab) == real_week }
  expect lost_orders(second) == ["Moved bulk mail for Okapi Travel to Elm."]
  expect lost_orders(first).is_empty()
}

// With none, the tab hears from the other. The first two give orders, and are drawn most often.
const drawn_acts: List<Act?> = [:pause_or_resume, :move, :skip_hour, :open_help, none, :replay_week]

fn is_move(decision: Decision) -> Bool { decision.order is :move(_, _, _) }

test "whatever she does in two tabs, and however late they hear, each order stands or is reported" {
  set_time_limit(300s)
  var chance = random.new(each(1..=24))
  (first, second) = two_tabs_at("Mon 09:00")
  tabs = [first, second]

  // These are each tab's orders since she last started a week on purpose.
  var confirmed = List.filled(2, List<Decision>()), has_started = false
  for _ in 0..8 {
    (i, to) = (chance.below(2), Address.all[chance.below(3)])
    drawn = drawn_acts[if chance.below(2) == 0 { chance.below(2) } else { chance.below(6) }]
    close_any_dialog(tabs[i])
    if drawn is none { pass_on(tabs[1 - i], tabs[i]) }
    if drawn is some(act) and perform(tabs[i], act, to: to) is some(order) {
      confirmed[i].push(Decision { at: tick_at(tabs[i].texts(css("#clock"))[0]), order })
    }

    if drawn == :replay_week { (confirmed, has_started) = (List.filled(2, []), true) }
    wait(500ms)
  }

  settle(first, second)
  expect week_shown(first) == week_shown(second)
  kept = saved_by(first).decisions
  expect kept.all(decision => confirmed.any(own => own.has(decision)))
  for i, own in confirmed {
    for decision in own {
      is_told = lost_orders(tabs[i]).has(describe(decision.order))
      expect is_told or kept.count(it => it == decision) >= own.count(it => it == decision)

      // Only a new week, or the other tab's order about the same mail, is a reason to lose one.
      expect not is_told
        or has_started
        or confirmed[1 - i].any(it => is_move(it) == is_move(decision))
    }
  }
}

test "a save that's here, but hasn't been heard of yet, is read before this tab saves" {
  (first, second) = two_tabs_at("Mon 10:00")
  first.click("Isolate Okapi Travel")
  second.store(:local, "week", first.stored(:local, "week"), is_heard: false)
  wait(1s)
  second.click("Help")
  expect placement_of(second, :okapi) == isolated
  expect second.is_visible("How the desk works")
  second.reload()
  expect placement_of(second, :okapi) == isolated
}

test "of two rival moves the later stands, and the other's tab says so, even after a reload" {
  (first, second) = two_tabs_at("Mon 10:00")
  move(first, "Okapi Travel", :bulk, :cedar)
  wait(1s)
  move(second, "Okapi Travel", :bulk, :elm)
  wait(1s)
  match each(0..3) {
    0 => settle(first, second)
    1 => settle(second, first)
    else => {
      second.store(:local, "week", first.stored(:local, "week"))
      wait(100ms)
      first.store(:local, "week", second.stored(:local, "week"), is_heard: false)
      first.reload()
    }
  }

  expect placement_of(first, :okapi) == isolated and placement_of(second, :okapi) == isolated
  expect lost_orders(first) == ["Moved bulk mail for Okapi Travel to Cedar."]
  expect lost_orders(second).is_empty()
  first.reload()
  expect lost_orders(first).is_empty()
}

test "an order stands though its tab is closed before another saves over it" {
  (first, second) = two_tabs_at("Mon 10:00")
  first.click("Isolate Okapi Travel")
  copy_keys = first.stored_keys(:local).filter(key => key != "week")
  second.click("Help")

  // The second tab's save has landed on the first's, so only the copy reaches it.
  for key in copy_keys { second.store(:local, key, first.stored(:local, key)) }
  first.close()
  wait(100ms)
  for reloads in [false, true] {
    if reloads { second.reload() }
    expect placement_of(second, :okapi) == isolated
  }

  // The next thing that she does clears away the older copies.
  second.click("+1 hour")
  expect second.stored_keys(:local).size == 2
}

test "an order from a tab whose clock is behind keeps its own time" {
  (first, second) = two_tabs_at("Mon 10:00")
  first.click("+1 hour")
  move(first, "Okapi Travel", :bulk, :cedar)
  wait(1s)
  second.click("Isolate Larkspur Books")
  settle(first, second)
  expect saved_by(first).decisions == decisions_of([
    ("Mon 10:00", :move(:larkspur, :bulk, :elm)),
    ("Mon 11:00", :move(:okapi, :bulk, :cedar)),
  ])
  for tab in [first, second] {
    expect tab.texts(css("#clock")) == ["Mon 11:00"] and lost_orders(tab).is_empty()
  }
}

test "a move from a tab whose clock is behind is lost only if she gave it after its rival" {
  (ahead, behind) = two_tabs_at("Mon 10:00")
  ahead.click("+1 hour")
  is_birch_last = each(true, false)
  var moves = [(behind, Address.birch), (ahead, Address.cedar)]
  if is_birch_last { moves.reverse() }
  for (tab, to) in moves {
    move(tab, "Okapi Travel", :bulk, to)
    wait(1s)
  }

  if each(true, false) { settle(ahead, behind) } else { settle(behind, ahead) }
  both = decisions_of([
    ("Mon 10:00", :move(:okapi, :bulk, :birch)),
    ("Mon 11:00", :move(:okapi, :bulk, :cedar)),
  ])
  for tab in [ahead, behind] {
    expect tab.texts(css("#clock")) == ["Mon 11:00"]
    expect placement_of(tab, :okapi) == "Shares Cedar, receipts from Alder"
  }

  expect lost_orders(ahead).is_empty()
  if is_birch_last {
    expect saved_by(ahead).decisions == both[1..]
    expect lost_orders(behind) == ["Moved bulk mail for Okapi Travel to Birch."]
  } else {
    expect saved_by(ahead).decisions == both and lost_orders(behind).is_empty()
  }
}

test "two tabs' Isolates can share an address" {
  (first, second) = two_tabs_at("Mon 10:00")
  first.click("Isolate Okapi Travel")
  second.click("Isolate Marlow Playhouse")
  settle(first, second)
  for tab in [first, second] {
    expect placement_of(tab, :okapi) == "Shares Elm, receipts from Alder"
    expect placement_of(tab, :marlow) == "Shares Elm, receipts from Birch"
    expect not tab.is_disabled("Isolate Okapi Travel") and lost_orders(tab).is_empty()
  }
}

test "a week that she starts outlasts dialogs in a tab that's behind, and needs no notice" {
  (first, second) = two_tabs_at("Mon 10:00")
  move(second, "Okapi Travel", :bulk, :cedar)
  wait(1s)
  if each(true, false) { pass_on(second, first) }
  perform(first, :start_week_12)
  wait(1s)
  move(first, "Okapi Travel", :bulk, :elm)
  wait(1s)
  for _ in 0..8 { open_file(second, "Juniper Pets") }
  settle(first, second)
  for tab in [first, second] {
    expect tab.is_visible("Week 12 ends Fri 18:00") and placement_of(tab, :okapi) == isolated
    expect lost_orders(tab).is_empty() and tab.count(css("dialog")) == 0
  }
}

test "an order in a week that she has already replaced is reported lost" {
  (first, second) = two_tabs_at("Mon 10:00")
  perform(first, :start_week_12)
  wait(1s)
  match each(0..3) {
    0 => {}
    1 => second.store(:local, "week", first.stored(:local, "week"), is_heard: false)
    else => second.set_storage_full(true)
  }

  second.click("Isolate Okapi Travel")
  second.set_storage_full(false)
  settle(first, second)
  expect second.is_visible("Week 12 ends Fri 18:00")
    and placement_of(second, :okapi) == "Shares Alder"
  expect lost_orders(second) == ["Moved bulk mail for Okapi Travel to Elm."]
}

test "a damaged save isn't blamed on another tab, and its orders stay out of each fresh week" {
  tab = open_tab("/")
  for _ in 0..2 {
    tab.click("Isolate Okapi Travel")
    tab.store(:local, "week", "damaged")
    tab.reload()
    expect tab.is_visible(damaged_notice)
    tab.click("+1 hour")
    tab.reload()
    expect placement_of(tab, :okapi) == "Shares Alder" and lost_orders(tab).is_empty()
  }
}

test "a week that's started after a damaged save gives way to the real one" {
  (first, second) = (open_tab("/", browser: "first"), open_stored("damaged", browser: "second"))
  move(first, "Okapi Travel", :bulk, :elm)
  wait(1s)
  perform(second, :start_week_12)
  wait(1s)
  settle(first, second)
  expect second.is_visible("Week 7 ends Fri 18:00") and placement_of(second, :okapi) == isolated
}

test "an earlier version of the page can carry the week on" {
  tab = open_tab("/")
  perform(tab, :start_week_12)
  wait(1s)
  move(tab, "Okapi Travel", :bulk, :cedar)
  wait(1s)
  known = saved_by(tab)
  theirs = json.encode(Saved {
    seed: 12,
    decisions: known.decisions + [Decision { at: known.now, order: :move(:okapi, :bulk, :elm) }],
    revision: known.revision + 1,
  })

  tab.store(:local, "week", theirs)
  wait(100ms)
  for reloads in [false, true] {
    if reloads { tab.reload() }
    expect placement_of(tab, :okapi) == isolated and lost_orders(tab).is_empty()
    expect tab.stored(:local, "week") == theirs
  }
}

test "a dialog closes when she goes on to give an order in another tab" {
  (first, second) = two_tabs_at("Mon 10:00")
  second.click("Help")
  pass_on(second, first)
  first.click("Isolate Okapi Travel")
  pass_on(first, second)
  expect second.count(css("dialog")) == 0
}
