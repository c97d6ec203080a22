import test_tabs { BrowserTab, css, open_tab, role, wait }
import ../helpers {
  campaign_cell, in_queue, move, open_at, placement_of, run_to, skip_hours, week_at,
}
import ../rules/campaigns { Campaign }
import ../rules/cast { Address }
import ../rules/plan { Order }

with test_tabs

// Each customer's whole row, from the top.
fn ranking_rows(tab: BrowserTab) -> List<Text> { tab.texts(css(".suspects li")) }

test "on Monday morning there are bounces and a high rate, but nothing is caught" {
  tab = open_tab("/")
  expect ranking_rows(tab)[0]
    == "1 Larkspur Books Bouncing 0.41% Shares Alder · 6 complaints · 92 bounced Isolate"
  tab.click(role(:tab, "Campaigns"))
  expect ["Verdict", "Accepted", "Bounced", "Rate"].map(
    heading => campaign_cell(tab, "Meal kit trial", heading)
  ) == ["Bouncing", "759", "36", "–"]
  expect ["Verdict", "Rate"].map(heading => campaign_cell(tab, "Room ideas", heading))
    == ["Watch", "0.36%"]
}

test "by noon, the complaints about its morning's mail put Larkspur at the top" {
  tab = open_tab("/")
  expect tab.count(css(".suspects .spoiling")) == 0
  skip_hours(tab, 3)
  expect tab.texts(css(".suspects li:first-child .who > *")) == ["Larkspur Books", "Spoiling"]
  expect tab.count(css(".suspects .spoiling")) == 1 and tab.count(css(".suspects li")) == 8

  // It's now hour 36. Mail from hour 26 or before counts in full, and none from hour 34 on.
  week = week_at("Mon 12:00")
  own = week.entries_since(13).filter(entry => entry.campaign.sender == :larkspur)
  sample = own.sum(entry => entry.tally.accepted * (34 - entry.hour).clamp(0, 8)) / 8
  complaints =
    week.complaints_since(13).count(each => each.about.message.campaign.sender == :larkspur)
  rate = complaints * 10_000 / sample
  expect tab.texts(css(".spoiling .rate")) == ["{(F64(rate) / 100.0).to_fixed(2)}%"]
  expect tab.attribute(css(".spoiling .fill"), "style") == "width: {rate / 2}%;"
  expect tab.texts(css(".spoiling .hint"))
    == ["Shares Alder · {complaints} complaints · {own.sum(entry => entry.tally.bounced)} bounced"]
}

test "six complaints put a customer with no rate above one who has a rate" {
  pauses = [Campaign.shipping_notices, :staff_picks, :book_club].map(
    each => ("Mon 09:00", Order.pause(each))
  )
  tab = open_at("Tue 12:15", pauses + [("Tue 09:00", Order.resume(:book_club))])
  expect tab.texts(css(".suspects .sender-larkspur :is(.badge, .rate)"))
    == ["Bouncing", "2 paused", "–"]
  expect tab.has_text(css(".suspects .sender-larkspur"), " · 4 complaints · ")

  run_to(tab, "Tue 12:30")
  expect ranking_rows(tab)[0]
    .starts_with("1 Larkspur Books Spoiling 2 paused – Shares Alder · 6 complaints · ")
  expect ranking_rows(tab)[1].starts_with("2 Saffron Kitchen Clean 0.13% ")
}

test "isolating takes one spare address for each customer, even on a double click, until none is left" {
  tab = open_tab("/")
  tab.double_click("Isolate Okapi Travel")
  expect tab.is_visible("Moved bulk mail for Okapi Travel to Elm.")
    and tab.is_disabled("Isolate Okapi Travel")
  expect placement_of(tab, :okapi) == "Alone on Elm, receipts from Alder"
  tab.click("Isolate Marlow Playhouse")
  tab.click("Isolate Saffron Kitchen")
  expect tab.is_visible("No new address is free. Move a customer off one first.")
  expect placement_of(tab, :marlow) == "Alone on Fir, receipts from Birch"
  expect placement_of(tab, :saffron) == "Shares Cedar"
}

test "Undo sends an isolated customer back, unless they've been moved again" {
  tab = open_tab("/")
  tab.click("Isolate Okapi Travel")
  tab.click("Undo")
  expect placement_of(tab, :okapi) == "Shares Alder"

  tab.click("Isolate Okapi Travel")
  tab.click("Open the file on Okapi Travel")
  tab.type("Bulk mail from", "Cedar (with 2 others)")
  tab.click("Close")
  tab.click("Undo")
  expect placement_of(tab, :okapi) == "Shares Cedar, receipts from Alder"
}

test "an Undo that's left over from another week does nothing to this one" {
  tab = open_tab("/")
  move(tab, "Okapi Travel", :bulk, :cedar)
  tab.click("Isolate Okapi Travel")
  tab.click("New week")
  tab.click("Start")
  move(tab, "Okapi Travel", :bulk, :elm)
  tab.click("Undo")
  expect placement_of(tab, :okapi) == "Alone on Elm, receipts from Alder"
}

test "Undo doesn't take back a later move to the same address" {
  tab = open_tab("/")
  tab.click("Isolate Okapi Travel")
  tab.click("Open the file on Okapi Travel")
  for address in ["cedar", "elm"] { tab.type("Bulk mail from", address) }
  tab.click("Close")
  tab.click("Undo")
  expect placement_of(tab, :okapi) == "Alone on Elm, receipts from Alder"
}

// What can happen between isolating Okapi Travel on Elm and pressing Undo. Each leaves their bulk
// mail on Elm.
table Meanwhile     | can_undo: Bool {
  an_hour_passes    | true
  another_is_moved  | true
  moved_and_back    | false
  moved_in_a_tab    | false
  receipts_moved    | false
  week_is_replayed  | false
  week_is_different | false
}

test "Undo takes back its own move or does nothing, whatever has happened since" {
  set_time_limit(120s)
  meanwhile = each(Meanwhile.all)
  tab = open_tab("/")
  tab.click("Isolate Okapi Travel")
  match meanwhile {
    :an_hour_passes => tab.click("+1 hour")
    :another_is_moved => move(tab, "Marlow Playhouse", :bulk, :fir)
    :moved_and_back => for to in [Address.alder, :elm] { move(tab, "Okapi Travel", :bulk, to) }
    :moved_in_a_tab => {
      other = open_tab("/")
      for to in [Address.birch, :elm] { move(other, "Okapi Travel", :bulk, to) }
    }
    :receipts_moved => for to in [Address.cedar, :alder] {
      move(tab, "Okapi Travel", :receipts, to)
    }
    :week_is_replayed => {
      tab.click("New week")
      tab.click("Replay week 7")
      for to in [Address.birch, :elm] { move(tab, "Okapi Travel", :bulk, to) }
    }
    :week_is_different => {
      tab.click("New week")
      tab.click("Start")
      move(tab, "Okapi Travel", :bulk, :elm)
    }
  }

  wait(100ms)
  tab.click("Undo")
  place = if meanwhile.can_undo { "Shares Alder" } else { "Alone on Elm, receipts from Alder" }
  expect placement_of(tab, :okapi) == place
  expect tab.is_visible("It's too late to undo that move.") == not meanwhile.can_undo
}

test "Undo says so if the week has ended" {
  set_time_limit(120s)
  tab = open_at("Fri 17:45")
  for label in ["Isolate Okapi Travel", "+1 hour", "Undo"] { tab.click(label) }
  expect tab.is_visible("It's too late to undo that move.")
}

test "isolating moves just the bulk mail, so the receipts aren't held to the allowance" {
  tab = open_tab("/")
  tab.click("+1 hour")
  tab.click("Isolate Larkspur Books")
  expect tab.is_visible("Moved bulk mail for Larkspur Books to Elm.")
  expect tab.texts(css(".suspects .sender-larkspur .hint"))
    == ["Alone on Elm, receipts from Alder · 7 complaints · 110 bounced"]
  expect tab.is_disabled("Isolate Larkspur Books")
  expect tab.texts(css(".banner p")) == [
    "Larkspur Books spoiled Alder. The complaints lead back to “Join the book club”, which isn't paused and now sends from Elm.",
  ]

  skip_hours(tab, 8)
  for _ in 0..2 {
    tab.click(role(:tab, "Campaigns"))
    expect tab.texts(css("#address-elm .usage")) == ["New: 600/600"]
    expect ["Staff picks", "Shipping notices"].map(title => in_queue(tab, title)) == ["220", "8"]
    tab.reload()
  }
}

test "an address with only receipts on it isn't spare, and nobody else is alone there" {
  (tab, other) = (open_tab("/"), open_tab("/"))
  tab.click("+1 hour")
  move(tab, "Larkspur Books", :receipts, :elm)
  expect tab.is_visible("Moved receipts for Larkspur Books to Elm.")
  expect tab.texts(css(".banner strong")) == ["Larkspur Books is spoiling Alder."]
  tab.click("Isolate Larkspur Books")
  expect placement_of(tab, :larkspur) == "Alone on Fir, receipts from Elm"
  tab.click("Isolate Okapi Travel")
  expect tab.is_visible("No new address is free. Move a customer off one first.")
  expect tab.is_disabled("Isolate Juniper Pets")
  move(tab, "Okapi Travel", :receipts, :dogwood)
  expect not tab.is_disabled("Isolate Juniper Pets")
  expect placement_of(tab, :juniper) == "Shares Dogwood"
  wait(100ms)
  expect other.texts(css("main")) == tab.texts(css("main"))

  tab.click(role(:tab, "New addresses"))
  expect tab.texts(css("tbody tr > :nth-child(2) .hint"))
    == ["2 customers", "Larkspur Books", "Larkspur Books"]
  tab.click("Open the file on Juniper Pets")
  offers = tab.texts(css("dialog option"))
  expect offers[..6] == offers[6..]
    and offers[..6] == [
      "Alder (with 2 others)", "Birch (with 2 others)", "Cedar (with 2 others)",
      "Dogwood (with 1 other, 1,200 a day)", "Elm (with 1 other, 600 a day)",
      "Fir (with 1 other, 600 a day)",
    ]
}

test "Undo brings the bulk mail back to its own address, and not to the receipts'" {
  tab = open_tab("/")
  move(tab, "Okapi Travel", :receipts, :cedar)
  tab.click("Isolate Okapi Travel")
  tab.click("Undo")
  expect placement_of(tab, :okapi) == "Shares Alder, receipts from Cedar"
}
