import test_tabs { css, open_blank_tab, open_tab, wait }

with test_tabs

test "a reload brings back the same week, with her orders in it" {
  tab = open_tab("/")
  tab.click("+1 hour")
  tab.click("Isolate Larkspur Books")
  tab.click("+1 hour")
  tab.click("Isolate Okapi Travel")
  before = tab.texts(css("main"))
  tab.reload()
  expect tab.texts(css("main")) == before and tab.texts(css("#clock")) == ["Mon 11:00"]

  // The campaign that had already been caught doesn't stop the clock again.
  tab.click("Run")
  wait(2100ms)
  expect tab.texts(css("#clock")) == ["Mon 11:30"]
}

test "two tabs share one week, and the one that's used last leads" {
  (first, second) = (open_tab("/"), open_tab("/"))
  first.click("Run")
  wait(500ms)
  second.click("Run")
  wait(1700ms)
  expect second.texts(css("#clock")) == ["Mon 09:30"] and second.is_visible("Run")
  second.click("Isolate Okapi Travel")
  wait(5s)
  expect first.texts(css("main")) == second.texts(css("main"))
  expect first.texts(css("#clock")) == ["Mon 09:30"] and first.is_disabled("Isolate Okapi Travel")
}

test "a save that makes no sense gives a fresh week" {
  tab = open_blank_tab()
  tab.store(:local, "week", each("nonsense", `{"seed":7,"now":9000}`, `{"seed":7,"now":3}`))
  tab.visit("/")
  expect tab.texts(css("#clock")) == ["Mon 09:00"]
}
