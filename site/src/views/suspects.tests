import test_tabs { css, open_tab }
import ../rules/week { Week }

with test_tabs

test "by noon, the complaints about its morning's mail put Larkspur at the top" {
  tab = open_tab("/")
  expect tab.count(css(".suspects .spoiling")) == 0
  for _ in 0..3 { tab.click("+1 hour") }
  expect tab.texts(css(".suspects li:first-child .who > *")) == ["Larkspur Books", "Spoiling"]
  expect tab.count(css(".suspects .spoiling")) == 1 and tab.count(css(".suspects li")) == 8

  // It's now hour 36. Mail from hour 26 or before counts in full, and none from hour 34 on.
  week = Week.replay(7, [], 144)
  own = week.entries_since(13).filter(entry => entry.campaign.sender == :larkspur)
  sample = own.sum(entry => entry.tally.accepted * (34 - entry.hour).clamp(0, 8)) / 8
  complaints =
    week.complaints_since(13).count(each => each.about.message.campaign.sender == :larkspur)
  rate = complaints * 10_000 / sample
  expect tab.texts(css(".spoiling .rate")) == ["{(F64(rate) / 100.0).to_fixed(2)}%"]
  expect tab.attribute(css(".spoiling .fill"), "style") == "width: {rate / 2}%;"
  expect tab.texts(css(".spoiling .hint"))
    == ["Shares Alder · {complaints} complaints · {own.sum(entry => entry.tally.bounced)} bounced"]
}

test "isolating takes one spare address for each customer, even on a double click, until none is left" {
  tab = open_tab("/")
  tab.double_click("Isolate Okapi Travel")
  expect tab.is_visible("Moved Okapi Travel to Elm.") and tab.is_disabled("Isolate Okapi Travel")
  expect tab.has_text(css(".suspects .sender-okapi"), "Alone on Elm")
  tab.click("Isolate Marlow Playhouse")
  tab.click("Isolate Saffron Kitchen")
  expect tab.is_visible("No new address is free. Move a customer off one first.")
  expect tab.has_text(css(".suspects .sender-marlow"), "Alone on Fir")
  expect tab.has_text(css(".suspects .sender-saffron"), "Shares Cedar")
}

test "Undo sends an isolated customer back, unless they've been moved again" {
  tab = open_tab("/")
  tab.click("Isolate Okapi Travel")
  tab.click("Undo")
  expect tab.has_text(css(".suspects .sender-okapi"), "Shares Alder")

  tab.click("Isolate Okapi Travel")
  tab.click("Open the file on Okapi Travel")
  tab.type("Sends from", "Cedar (with 2 others)")
  tab.click("Close")
  tab.click("Undo")
  expect tab.has_text(css(".suspects .sender-okapi"), "Shares Cedar")
}

test "an Undo that's left over from another week does nothing to this one" {
  tab = open_tab("/")
  tab.click("Open the file on Okapi Travel")
  tab.type("Sends from", "cedar")
  tab.click("Close")
  tab.click("Isolate Okapi Travel")
  tab.click("New week")
  tab.click("Start")
  tab.click("Open the file on Okapi Travel")
  tab.type("Sends from", "elm")
  tab.click("Close")
  tab.click("Undo")
  expect tab.has_text(css(".suspects .sender-okapi"), "Alone on Elm")
}

test "Undo doesn't take back a later move to the same address" {
  tab = open_tab("/")
  tab.click("Isolate Okapi Travel")
  tab.click("Open the file on Okapi Travel")
  for address in ["cedar", "elm"] { tab.type("Sends from", address) }
  tab.click("Close")
  tab.click("Undo")
  expect tab.has_text(css(".suspects .sender-okapi"), "Alone on Elm")
}
