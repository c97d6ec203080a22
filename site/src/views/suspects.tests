import test_tabs { BrowserTab, css, open_tab, role, wait }
import ../helpers { open_at, week_at }

with test_tabs

test "by noon, the complaints about its morning's mail put Larkspur at the top" {
  tab = open_tab("/")
  expect tab.count(css(".suspects .spoiling")) == 0
  for _ in 0..3 { tab.click("+1 hour") }
  expect tab.texts(css(".suspects li:first-child .who > *")) == ["Larkspur Books", "Spoiling"]
  expect tab.count(css(".suspects .spoiling")) == 1 and tab.count(css(".suspects li")) == 8

  // It's now hour 36. Mail from hour 26 or before counts in full, and none from hour 34 on.
  week = week_at("Mon 12:00")
  own = week.entries_since(13).filter(entry => entry.campaign.sender == :larkspur)
  sample = own.sum(entry => entry.tally.accepted * (34 - entry.hour).clamp(0, 8)) / 8
  complaints =
    week.complaints_since(13).count(each => each.about.message.campaign.sender == :larkspur)
  rate = complaints * 10_000 / sample
  expect tab.texts(css(".spoiling .rate")) == ["{(F64(rate) / 100.0).to_fixed(2)}%"]
  expect tab.attribute(css(".spoiling .fill"), "style") == "width: {rate / 2}%;"
  expect tab.texts(css(".spoiling .hint"))
    == ["Shares Alder · {complaints} complaints · {own.sum(entry => entry.tally.bounced)} bounced"]
}

test "isolating takes one spare address for each customer, even on a double click, until none is left" {
  tab = open_tab("/")
  tab.double_click("Isolate Okapi Travel")
  expect tab.is_visible("Moved bulk mail for Okapi Travel to Elm.")
    and tab.is_disabled("Isolate Okapi Travel")
  expect tab.has_text(css(".suspects .sender-okapi"), "Alone on Elm")
  tab.click("Isolate Marlow Playhouse")
  tab.click("Isolate Saffron Kitchen")
  expect tab.is_visible("No new address is free. Move a customer off one first.")
  expect tab.has_text(css(".suspects .sender-marlow"), "Alone on Fir")
  expect tab.has_text(css(".suspects .sender-saffron"), "Shares Cedar")
}

test "Undo sends an isolated customer back, unless they've been moved again" {
  tab = open_tab("/")
  tab.click("Isolate Okapi Travel")
  tab.click("Undo")
  expect tab.has_text(css(".suspects .sender-okapi"), "Shares Alder")

  tab.click("Isolate Okapi Travel")
  tab.click("Open the file on Okapi Travel")
  tab.type("Bulk mail from", "Cedar (with 2 others)")
  tab.click("Close")
  tab.click("Undo")
  expect tab.has_text(css(".suspects .sender-okapi"), "Shares Cedar")
}

test "an Undo that's left over from another week does nothing to this one" {
  tab = open_tab("/")
  tab.click("Open the file on Okapi Travel")
  tab.type("Bulk mail from", "cedar")
  tab.click("Close")
  tab.click("Isolate Okapi Travel")
  tab.click("New week")
  tab.click("Start")
  tab.click("Open the file on Okapi Travel")
  tab.type("Bulk mail from", "elm")
  tab.click("Close")
  tab.click("Undo")
  expect tab.has_text(css(".suspects .sender-okapi"), "Alone on Elm")
}

test "Undo doesn't take back a later move to the same address" {
  tab = open_tab("/")
  tab.click("Isolate Okapi Travel")
  tab.click("Open the file on Okapi Travel")
  for address in ["cedar", "elm"] { tab.type("Bulk mail from", address) }
  tab.click("Close")
  tab.click("Undo")
  expect tab.has_text(css(".suspects .sender-okapi"), "Alone on Elm")
}

// What can happen between isolating Okapi Travel on Elm and pressing Undo. Each leaves their bulk
// mail on Elm.
table Meanwhile     | can_undo: Bool {
  an_hour_passes    | true
  another_is_moved  | true
  moved_and_back    | false
  moved_in_a_tab    | false
  receipts_moved    | false
  week_is_replayed  | false
  week_is_different | false
}

fn move(tab: BrowserTab, sender: Str, addresses: [Text], picker: Str = "Bulk mail from") {
  tab.click("Open the file on {sender}")
  for address in addresses { tab.type(picker, address) }
  tab.click("Close")
}

test "Undo takes back its own move or does nothing, whatever has happened since" {
  set_time_limit(120s)
  meanwhile = each(Meanwhile.all)
  tab = open_tab("/")
  tab.click("Isolate Okapi Travel")
  match meanwhile {
    :an_hour_passes => tab.click("+1 hour")
    :another_is_moved => move(tab, "Marlow Playhouse", ["fir"])
    :moved_and_back => move(tab, "Okapi Travel", ["alder", "elm"])
    :moved_in_a_tab => move(open_tab("/"), "Okapi Travel", ["birch", "elm"])
    :receipts_moved => move(tab, "Okapi Travel", ["cedar", "alder"], picker: "Receipts from")
    :week_is_replayed => {
      tab.click("New week")
      tab.click("Replay week 7")
      move(tab, "Okapi Travel", ["birch", "elm"])
    }
    :week_is_different => {
      tab.click("New week")
      tab.click("Start")
      move(tab, "Okapi Travel", ["elm"])
    }
  }

  wait(100ms)
  tab.click("Undo")
  place = if meanwhile.can_undo { "Shares Alder" } else { "Alone on Elm" }
  expect tab.has_text(css(".suspects .sender-okapi"), place)
  expect tab.is_visible("It's too late to undo that move.") == not meanwhile.can_undo
}

test "Undo says so if the week has ended" {
  set_time_limit(120s)
  tab = open_at("Fri 17:45")
  for label in ["Isolate Okapi Travel", "+1 hour", "Undo"] { tab.click(label) }
  expect tab.is_visible("It's too late to undo that move.")
}

fn row_of(tab: BrowserTab, sender: Sender) -> Text {
  tab.texts(css(".suspects .sender-{sender.name} .hint"))[0]
}

test "isolating moves just the bulk mail, so the receipts aren't held to the allowance" {
  tab = open_tab("/")
  tab.click("+1 hour")
  tab.click("Isolate Larkspur Books")
  expect tab.is_visible("Moved bulk mail for Larkspur Books to Elm.")
  expect row_of(tab, :larkspur) == "Alone on Elm, receipts from Alder · 7 complaints · 110 bounced"
  expect tab.is_disabled("Isolate Larkspur Books")
  expect tab.texts(css(".banner p")) == [
    "Larkspur Books spoiled Alder. The complaints lead back to “Join the book club”, which isn't paused and now sends from Elm.",
  ]

  for _ in 0..8 { tab.click("+1 hour") }
  for _ in 0..2 {
    tab.click(role(:tab, "Campaigns"))
    expect tab.texts(css("#address-elm .usage")) == ["New: 600/600"]
    expect ["Staff picks", "Shipping notices"].map(
      title => tab.texts(css("tr:has([aria-label='Pause {title}']) > *"))[4]
    ) == ["220", "8"]
    tab.reload()
  }
}

test "an address with only receipts on it isn't spare, and nobody else is alone there" {
  (tab, other) = (open_tab("/"), open_tab("/"))
  tab.click("+1 hour")
  move(tab, "Larkspur Books", ["elm"], picker: "Receipts from")
  expect tab.is_visible("Moved receipts for Larkspur Books to Elm.")
  expect tab.texts(css(".banner strong")) == ["Larkspur Books is spoiling Alder."]
  tab.click("Isolate Larkspur Books")
  expect row_of(tab, :larkspur).starts_with("Alone on Fir, receipts from Elm · ")
  tab.click("Isolate Okapi Travel")
  expect tab.is_visible("No new address is free. Move a customer off one first.")
  expect tab.is_disabled("Isolate Juniper Pets")
  move(tab, "Okapi Travel", ["dogwood"], picker: "Receipts from")
  expect not tab.is_disabled("Isolate Juniper Pets")
  expect row_of(tab, :juniper).starts_with("Shares Dogwood · ")
  wait(100ms)
  expect other.texts(css("main")) == tab.texts(css("main"))

  tab.click(role(:tab, "New addresses"))
  expect tab.texts(css("tbody tr > :nth-child(2) .hint"))
    == ["2 customers", "Larkspur Books", "Larkspur Books"]
  tab.click("Open the file on Juniper Pets")
  offers = tab.texts(css("dialog option"))
  expect offers[..6] == offers[6..]
    and offers[..6] == [
      "Alder (with 2 others)", "Birch (with 2 others)", "Cedar (with 2 others)",
      "Dogwood (with 1 other, 1,200 a day)", "Elm (with 1 other, 600 a day)",
      "Fir (with 1 other, 600 a day)",
    ]
}

test "Undo brings the bulk mail back to its own address, and not to the receipts'" {
  tab = open_tab("/")
  move(tab, "Okapi Travel", ["cedar"], picker: "Receipts from")
  tab.click("Isolate Okapi Travel")
  tab.click("Undo")
  expect row_of(tab, :okapi).starts_with("Shares Alder, receipts from Cedar · ")
}
