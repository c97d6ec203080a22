import test_tabs { css, open_tab, wait }

with test_tabs

test "the clock only moves while it runs, at the chosen speed" {
  tab = open_tab("/")
  wait(5s)
  expect tab.texts(css("#clock")) == ["Mon 09:00"]

  // This gets past the catch at 10:00, which would stop the clock.
  tab.click("+1 hour")
  tab.click("Run")
  wait(2100ms)
  expect tab.texts(css("#clock")) == ["Mon 10:30"]
  tab.click("8×")
  wait(300ms)
  tab.click("Stop")
  wait(5s)
  expect tab.texts(css("#clock")) == ["Mon 11:00"]
  tab.click("+1 hour")
  expect tab.texts(css("#clock")) == ["Mon 12:00"]
}
