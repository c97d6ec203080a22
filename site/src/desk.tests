import json
import test_tabs { BrowserTab, css, open_blank_tab, open_tab, role, wait }

with test_tabs

test "a reload brings back the same week, with her orders in it" {
  tab = open_tab("/")
  tab.click("+1 hour")
  tab.click("Isolate Larkspur Books")
  tab.click("+1 hour")
  tab.click("Isolate Okapi Travel")
  before = tab.texts(css("main"))
  tab.reload()
  expect tab.texts(css("main")) == before and tab.texts(css("#clock")) == ["Mon 11:00"]

  // The campaign that had already been caught doesn't stop the clock again.
  tab.click("Run")
  wait(2100ms)
  expect tab.texts(css("#clock")) == ["Mon 11:30"]
}

test "two tabs share one week, and the one that's used last leads" {
  (first, second) = (open_tab("/"), open_tab("/"))
  first.click("Run")
  wait(500ms)
  second.click("Run")
  wait(1700ms)
  expect second.texts(css("#clock")) == ["Mon 09:30"] and second.is_visible("Run")
  second.click("Isolate Okapi Travel")
  wait(5s)
  expect first.texts(css("main")) == second.texts(css("main"))
  expect first.texts(css("#clock")) == ["Mon 09:30"] and first.is_disabled("Isolate Okapi Travel")
}

// What another tab would save at its next tick. A browser takes a moment to tell it of this tab's
// saves, so that one can land on top of them.
fn next_tick_elsewhere(tab: BrowserTab) -> Text {
  known = json.decode<Saved>(tab.stored(:local, "week") else panic("the week has been saved"))
  json.encode(Saved { ..known, now: known.now + 1 })
}

test "an order isn't lost when it crosses with a tick of another tab's clock" {
  tab = open_tab("/")
  tab.click("+1 hour")
  crossing = next_tick_elsewhere(tab)
  tab.click("Isolate Okapi Travel")
  tab.store(:local, "week", crossing)
  wait(100ms)
  tab.reload()
  expect tab.has_text(css(".suspects .sender-okapi"), "Alone on Elm")
}

test "the clock waits while a file is open, even if another tab was running it" {
  (first, second) = (open_tab("/"), open_tab("/"))
  first.click("Run")
  wait(1500ms)
  second.click(role(:button, "Okapi Travel"))
  wait(10s)
  expect second.texts(css("#clock")) == ["Mon 09:15"] and second.count(css("dialog")) == 1
}

test "a clock that's racing in another tab can be stopped from this one" {
  (first, second) = (open_tab("/"), open_tab("/"))
  first.click("8×")
  first.click("Run")
  wait(200ms)
  second.click("Run")
  wait(500ms)
  second.click("Stop")
  wait(10s)
  expect first.texts(css("#clock")) == ["Mon 09:15"] and first.is_visible("Run")
}

test "a save that makes no sense gives a fresh week" {
  tab = open_blank_tab()
  tab.store(:local, "week", each("nonsense", `{"seed":7,"now":9000}`, `{"seed":7,"now":3}`))
  tab.visit("/")
  expect tab.texts(css("#clock")) == ["Mon 09:00"]
}
