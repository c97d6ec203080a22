import test_tabs { css, open_tab, wait }
import ../helpers { open_at, skip_hours }

with test_tabs

test "a chosen week starts on Monday morning, with none of the old orders" {
  tab = open_tab("/")
  tab.click("+1 hour")
  tab.click("Isolate Okapi Travel")
  tab.click("New week")
  tab.type(css("dialog input"), "12")
  tab.click("Start")
  tab.reload()
  expect tab.is_visible("Week 12 ends Fri 18:00") and tab.texts(css("#clock")) == ["Mon 09:00"]
  expect not tab.is_disabled("Isolate Okapi Travel")
}

test "a bad number can't be started, and canceling leaves the week alone" {
  tab = open_tab("/")
  tab.click("+1 hour")
  tab.click("New week")
  for entry in ["", "0", "10000", "soon"] {
    tab.type(css("dialog input"), entry)
    tab.press("enter")
    expect tab.is_disabled("Start")
  }

  tab.click("Cancel")
  expect tab.is_visible("Week 7 ends Fri 18:00") and tab.texts(css("#clock")) == ["Mon 10:00"]
}

test "in a replay, the same campaign stops the clock again" {
  tab = open_tab("/")
  skip_hours(tab, 3)
  tab.click("New week")
  tab.click("Replay week 7")
  tab.click("Run")
  wait(10s)
  expect tab.texts(css("#clock")) == ["Mon 10:00"]
}

test "presses of Enter alone leave the week as it is" {
  set_time_limit(120s)
  (button, time) = each(("New week", "Thu 13:00"), ("Play again", "Fri 18:00"))
  tab = open_at(time, [("Mon 10:00", :pause(:book_club))])
  for presses in 2..=4 {
    tab.focus(button)
    for _ in 0..presses {
      tab.press("enter")
      wait(150ms)
    }

    tab.reload()
    expect tab.is_visible("Week 7 ends Fri 18:00") and tab.texts(css("#clock")) == [time]
    expect tab.has_text(css(".suspects .sender-larkspur"), "1 paused")
  }
}

test "Enter starts a week whose number she has typed, even the one that was offered" {
  tab = open_tab("/")
  tab.click("+1 hour")
  tab.click("New week")
  number = each(Text("12"), tab.value(css("dialog input")))
  tab.type(css("dialog input"), number)
  tab.press("enter")
  expect tab.is_visible("Week {number} ends Fri 18:00")
    and tab.texts(css("#clock")) == ["Mon 09:00"]
}

test "Start can be chosen by keyboard, with the number that was offered" {
  tab = open_tab("/")
  tab.click("New week")
  number = tab.value(css("dialog input"))
  tab.press_in("Start", "enter")
  expect tab.is_visible("Week {number} ends Fri 18:00") and tab.count(css("dialog")) == 0
}
