import test_tabs { css, open_tab, role, wait }
import ./helpers { campaign_cell, placement_of, saved_by }
import ./saved { Saved }

with test_tabs

test "the README's example runs as shown" {
  set_time_limit(120s)
  tab = open_tab("/")
  tab.click("Run")
  wait(10s)
  expect tab.texts(css("#clock, .banner strong"))
    == ["Mon 10:00", "Larkspur Books is spoiling Alder."]
  expect tab.texts(css(".suspects li"))[0]
    == "1 Larkspur Books Bouncing 0.44% Shares Alder · 7 complaints · 110 bounced Isolate"

  tab.click("Open their file")
  expect ["Complaints", "Rate", "Verdict"].map(
    heading => campaign_cell(tab, "Join the book club", heading)
  ) == ["6", "2.31%", "Spoiling Caught"]
  tab.click("Pause Join the book club")
  tab.click(css("dialog button", text: "Isolate"))
  tab.click("Close")
  expect tab.texts(css(".banner strong")) == ["Mail is flowing."]
  expect placement_of(tab, :larkspur) == "Alone on Elm, receipts from Alder"

  tab.click("8×")
  tab.click("Run")
  wait(1m)
  expect tab.texts(css("#clock, .banner strong"))
    == ["Tue 19:15", "Larkspur Books is spoiling Elm."]
  expect tab.has_text(css(".banner"), "“Signed editions”")
}

test "each shortcut does what the help says" {
  tab = open_tab("/")
  for _ in 0..3 { tab.press("h") }
  tab.press("r")
  wait(1100ms)
  tab.press("r")
  wait(3s)
  expect tab.texts(css("#clock")) == ["Mon 12:15"]
  tab.press("f")
  expect tab.texts(css("dialog h2")) == ["Larkspur Books"]
  tab.press("escape")
  tab.press("?")
  expect tab.is_visible("How the desk works")
}

test "the help mentions Resend" {
  tab = open_tab("/")
  tab.click("Help")
  expect tab.has_text(css("dialog"), "In a customer's file, Resend puts")
}

test "typing in the search doesn't move the clock" {
  tab = open_tab("/")
  tab.click("Suppressions")
  tab.press_in(css("input[type=search]"), "h")
  expect tab.texts(css("#clock")) == ["Mon 09:00"]
}

test "random use never breaks the page" {
  set_time_limit(120s)
  open_tab("/").run_random_steps(60)
}

test "every tab fits a phone" {
  tab = open_tab("/")
  tab.resize(375, 800)
  for topic in ["Routes", "Campaigns", "New addresses", "Suppressions"] {
    tab.click(role(:tab, topic))
    expect not tab.overflows_horizontally(css("html"))
  }
}

test "wherever the focus is, no run of Enters takes her week or an order away" {
  set_time_limit(120s)
  key = each("enter", "shift+enter")
  tab = open_tab("/")
  tab.click("+1 hour")
  tab.click("Isolate Okapi Travel")
  tab.reload()
  var before = Saved {}, has_tried_new_week = false, has_tried_last = false
  for _ in 0..60 {
    tab.press("tab")
    has_tried_new_week = has_tried_new_week or tab.is_focused("New week")
    has_tried_last = tab.is_focused(role(:tab, "Routes"))
    for _ in 0..4 {
      tab.press(key)
      after = saved_by(tab)
      expect after.seed == 7 and after.now >= before.now
      expect after.decisions.starts_with(before.decisions)
      before = after
    }

    if tab.count(css("dialog")) > 0 { tab.press("escape") }
    if has_tried_last { break }
  }

  expect has_tried_new_week and has_tried_last
}
