import json
import random
import test_tabs { BrowserTab, css, open_blank_tab, role, wait }
import ./rules/cast { Address }
import ./rules/plan { Order }
import ./rules/week { Decision }
import ./saved { Saved }
import ./views/orders { buttons, describe, in_queue, open_file, run_to, tick_at }

with test_tabs

// Each of these tabs has a browser to itself, so it hears of another only through `pass_on`.
fn open_apart(name: Str, stored: Str?) -> BrowserTab {
  tab = open_blank_tab(browser: name)
  tab.store(:local, "week", stored)
  tab.visit("/")
  tab
}

fn two_tabs_at(time: Str) -> (BrowserTab, BrowserTab) {
  stored = json.encode(Saved { now: tick_at(time) })
  (open_apart("first", stored), open_apart("second", stored))
}

// What one tab has stored lands on top of what the other has.
fn pass_on(from: BrowserTab, to: BrowserTab) {
  for key in from.stored_keys(:local) {
    text = from.stored(:local, key)
    if text != to.stored(:local, key) { to.store(:local, key, text) }
  }

  wait(100ms)
}

// The browser keeps the save that was written last, and the tabs go on until they agree.
fn settle(overwritten: BrowserTab, last_to_save: BrowserTab) {
  for _ in 0..2 {
    pass_on(last_to_save, overwritten)
    pass_on(overwritten, last_to_save)
  }

  expect overwritten.stored(:local, "week") == last_to_save.stored(:local, "week")
}

const lost = "Another tab changed the week, so this order was lost: "

fn lost_orders(tab: BrowserTab) -> List<Text> {
  tab.texts(css(".toast"))
    .filter(words => words.starts_with(lost))
    .map(words => words.replace(lost, "").replace(" ×", ""))
}

fn pause_and_resend(first: BrowserTab, second: BrowserTab, hears_of_pause: Bool) {
  open_file(first, "Pennywhistle Deals")
  first.click("Pause Flash sale")
  if hears_of_pause { pass_on(first, second) }
  first.click("Resend 2,984 of Daily deals")
  wait(1s)
}

fn expect_paused_and_resent(tab: BrowserTab) {
  open_file(tab, "Pennywhistle Deals")
  expect buttons(tab, "Flash sale") == ["Resend 1,516", "Resume"]
  expect buttons(tab, "Daily deals") == ["Pause"] and in_queue(tab, "Daily deals") == "6,622"
  expect lost_orders(tab).is_empty()
}

test "opening a file in a tab that hasn't caught up takes no order away" {
  set_time_limit(120s)
  (first, second) = two_tabs_at("Fri 12:00")
  pause_and_resend(first, second, each(true, false))
  open_file(second, "Okapi Travel")
  settle(first, second)
  expect second.texts(css("dialog h2")) == ["Okapi Travel"]
  for tab in [first, second] {
    expect_paused_and_resent(tab)
    tab.reload()
    expect_paused_and_resent(tab)
  }
}

test "orders that two tabs give before hearing from each other all stand" {
  set_time_limit(120s)
  (first, second) = two_tabs_at("Fri 12:00")
  pause_and_resend(first, second, each(true, false))
  second.click("Isolate Okapi Travel")
  settle(first, second)
  for tab in [first, second] {
    for reloads in [false, true] {
      if reloads { tab.reload() }
      expect_paused_and_resent(tab)
      expect tab.has_text(css(".suspects .sender-okapi"), "Alone on Elm, receipts from Alder")
    }
  }
}

test "a resend that both tabs give counts once" {
  set_time_limit(120s)
  (first, second) = two_tabs_at("Fri 12:00")
  for tab in [first, second] {
    open_file(tab, "Pennywhistle Deals")
    tab.click("Resend 2,984 of Daily deals")
  }

  settle(first, second)
  for tab in [first, second] {
    open_file(tab, "Pennywhistle Deals")
    expect in_queue(tab, "Daily deals") == "6,622" and lost_orders(tab).is_empty()
  }

  run_to(first, "Fri 18:00")
  expect first.texts(css(".diary li:not(.launch)"))
    == ["Fri 12:00 Resent “Daily deals” by Pennywhistle Deals."]
}

test "an order that's given after a damaged save is reported lost when the real week comes back" {
  set_time_limit(120s)
  first = open_apart("first", json.encode(Saved { seed: each(12, 7), now: tick_at("Wed 03:00") }))
  open_file(first, "Juniper Pets")
  first.click("Pause Vet reminders")
  first.type("Bulk mail from", "fir")
  first.click("Close")
  real_week = first.texts(css(".time, main"))
  first.store(:local, "week", "damaged")

  second = open_blank_tab(browser: "second")
  pass_on(first, second)
  second.visit("/")
  expect second.is_visible("Week 7 ends Fri 18:00") and second.texts(css("#clock")) == ["Mon 09:00"]
  second.click("Isolate Okapi Travel")
  settle(first, second)
  wait(1m)
  for tab in [first, second] { expect tab.texts(css(".time, main")) == real_week }
  expect lost_orders(second) == ["Moved bulk mail for Okapi Travel to Elm."]
  expect lost_orders(first).is_empty()
}

type Act = pause_or_resume | move | skip_hour | open_help | hear | replay_week

// Gives the order that the tab confirmed, if it did.
fn perform(act: Act, tab: BrowserTab, other: BrowserTab, to: Address) -> Order? {
  if tab.count(css("dialog")) > 0 { tab.click("Close") }
  match act {
    :pause_or_resume => {
      open_file(tab, "Marlow Playhouse")
      is_paused = buttons(tab, "Your tickets") == ["Resume"]
      tab.click(if is_paused { "Resume Your tickets" } else { "Pause Your tickets" })
      return if is_paused { Order.resume(:tickets) } else { Order.pause(:tickets) }
    }
    :move => {
      open_file(tab, "Okapi Travel")
      if tab.value("Bulk mail from") == to.name { return none }
      tab.type("Bulk mail from", to.name)
      return Order.move(:okapi, :bulk, to)
    }
    :skip_hour => tab.click("+1 hour")
    :open_help => tab.click("Help")
    :hear => pass_on(other, tab)
    :replay_week => {
      tab.click("New week")
      tab.click("Replay week 7")
    }
  }

  none
}

fn is_move(decision: Decision) -> Bool { decision.order is :move(_, _, _) }

test "whatever she does in two tabs, and however late they hear, each order stands or is reported" {
  set_time_limit(120s)
  var chance = random.new(each(1..=24))
  (first, second) = two_tabs_at("Mon 09:00")
  tabs = [first, second]

  // These are each tab's orders since she last started a week on purpose.
  var confirmed = List.filled(2, List<Decision>()), has_started = false
  for _ in 0..8 {
    (i, to) = (chance.below(2), Address.all[chance.below(3)])
    act = if chance.below(2) == 0 { Act.all[chance.below(2)] } else { Act.all[chance.below(6)] }
    if perform(act, tabs[i], tabs[1 - i], to) is some(order) {
      confirmed[i].push(Decision { at: tick_at(tabs[i].texts(css("#clock"))[0]), order })
    }

    if act == :replay_week { (confirmed, has_started) = (List.filled(2, []), true) }
    wait(500ms)
  }

  settle(first, second)
  expect first.texts(css(".time, main")) == second.texts(css(".time, main"))
  kept = json.decode<Saved>(first.stored(:local, "week") else "").decisions
  expect kept.all(decision => confirmed.any(own => own.has(decision)))
  for i, own in confirmed {
    for decision in own {
      is_told = lost_orders(tabs[i]).has(describe(decision.order))
      expect is_told or kept.count(it => it == decision) >= own.count(it => it == decision)

      // Only a new week, or the other tab's order about the same mail, is a reason to lose one.
      expect not is_told
        or has_started
        or confirmed[1 - i].any(it => is_move(it) == is_move(decision))
    }
  }
}
