import test_tabs { css, open_tab, role, wait }
import ../helpers { in_queue, placement_of, skip_hours, week_at }
import ../rules/books

with test_tabs

test "a customer's file lists the campaigns launched so far, worst first" {
  tab = open_tab("/")
  skip_hours(tab, 3)
  tab.click(role(:button, "Larkspur Books"))
  expect tab.count(css("dialog tbody tr")) == 3

  week = week_at("Mon 12:00")
  own = week.entries_since(0).filter(entry => entry.campaign == :book_club)
  sent = books.total(own, _ => true)
  sample = own.sum(entry => entry.tally.accepted * max(34 - entry.hour, 0)) / 8
  expect tab.texts(css("dialog tbody tr:first-child > *")) == [
    "Join the book club",
    "Mon 04:00",
    sent.accepted.with_commas(),
    "{1800 - sent.accepted - sent.bounced}",
    "{sent.bounced}",
    "{sent.complaints}",
    "{(F64(sent.complaints * 10_000 / sample) / 100.0).to_fixed(2)}%",
    "Spoiling Caught",
    "Pause",
  ]
  expect tab.count(css("dialog .thread")) == tab.count(css(".panel .thread.sender-larkspur"))
}

test "a paused campaign's mail waits, and goes once it's resumed" {
  tab = open_tab("/")
  tab.click(role(:button, "Juniper Pets"))
  tab.click("Pause Vet reminders")
  tab.click("Close")
  skip_hours(tab, 3)

  // Three hours are an eighth of its 400 a day.
  expect tab.is_visible("and 50 paused")
  expect tab.has_text(css(".suspects .sender-juniper"), "1 paused")
  tab.click(role(:button, "Juniper Pets"))
  expect in_queue(tab, "Vet reminders") == "50"
  waiting = tab.texts(css(".figures .count"))[1].to_int() else panic("it's a small number")
  tab.click("Resume Vet reminders")
  expect tab.texts(css(".figures .count"))[1] == "{waiting + 50}"
  tab.press("escape")
  expect tab.is_visible("and 0 paused") and tab.count(css("dialog")) == 0
}

test "a customer can be moved to any address, which frees the one that they were isolated on" {
  tab = open_tab("/")
  tab.click("Isolate Okapi Travel")
  tab.click(role(:button, "Okapi Travel"))
  expect tab.value("Bulk mail from") == "elm"
  tab.type("Bulk mail from", "Birch (with 2 others)")
  tab.click("Close")
  expect placement_of(tab, :okapi) == "Shares Birch, receipts from Alder"
  expect tab.count(css("#flow .unused")) == 2
}

test "the clock waits while a file is open" {
  tab = open_tab("/")
  tab.click("Run")
  tab.click(css("#flow .sender-okapi rect"))
  wait(10s)
  tab.click("Close")
  wait(1100ms)
  expect tab.texts(css("#clock")) == ["Mon 09:15"]
}

test "a file opens from the map by keyboard too" {
  tab = open_tab("/")
  tab.press_in("Open the file on Okapi Travel", "enter")
  expect tab.texts(css("dialog h2")) == ["Okapi Travel"]
}
