import test_tabs { css, open_tab, wait }

with test_tabs

test "the clock stops once for a campaign that's caught, and the banner follows her orders" {
  tab = open_tab("/")
  expect tab.has_text(css(".banner"), "Good morning.")
  tab.click("Run")
  wait(30s)
  expect tab.texts(css("#clock")) == ["Mon 10:15"]
  expect tab.texts(css(".banner p")) == [
    "Larkspur Books is spoiling Alder. The complaints lead back to “Join the book club”, and everyone on that address pays for it.",
  ]

  tab.click("Run")
  wait(3100ms)
  expect tab.texts(css("#clock")) == ["Mon 11:00"]
  tab.click("Isolate Larkspur Books")
  expect tab.has_text(css(".banner"), "their own wanted mail queues with it")
  tab.click("Open their file")
  tab.click("Pause Join the book club")
  tab.click("Close")
  expect tab.has_text(css(".banner"), "Mail is flowing.")
  wait(20s)
  expect tab.has_text(css(".banner"), "Mail is backing up on Alder.")
}
