import test_tabs { BrowserTab, css, open_tab, role }
import ../helpers { campaign_cell, campaign_row, open_at, open_file, skip_hours }
import ../rules/plan { Order }

with test_tabs

// The titles of the campaigns that have this mark, in the tab or in the file.
fn marked(tab: BrowserTab, mark: Str) -> List<Text> {
  Campaign.all
    .map(campaign => Text(campaign.title))
    .filter(title => tab.texts(css("{campaign_row(tab, title)} .badge")).has(mark))
}

test "both tables mark each customer's receipts" {
  tab = open_tab("/")
  tab.click(role(:tab, "Campaigns"))
  expect marked(tab, "Receipts") == [
    "Order receipts", "Shipping notices", "Boarding passes", "Class reminders", "Your tickets",
    "Delivery slots", "Table bookings", "Vet reminders",
  ]
  tab.click(role(:button, "Larkspur Books"))
  expect marked(tab, "Receipts") == ["Shipping notices"]
}

test "a caught campaign is still marked after a day's pause leaves too little to say" {
  set_time_limit(120s)
  tab = open_tab("/")
  tab.click(role(:tab, "Campaigns"))
  expect marked(tab, "Caught").is_empty()
  tab.click("+1 hour")
  tab.click("Pause Join the book club")
  skip_hours(tab, 28)
  expect tab.texts(css("#clock")) == ["Tue 14:00"]
  for within in ["main", "dialog"] {
    if within == "dialog" { tab.click(role(:button, "Larkspur Books")) }
    expect tab.texts(css("{within} tr:has([aria-label='Resume Join the book club']) .badge"))
      == ["Too little to say", "Caught"]
    expect marked(tab, "Caught") == ["Join the book club"]
  }
}

test "the mark goes when a false alarm is cleared" {
  tab = open_at("Wed 10:00", seed: 1573)
  tab.click(role(:tab, "Campaigns"))
  expect marked(tab, "Caught").has("Sofa clearance")
  tab.click("+1 hour")
  expect campaign_cell(tab, "Sofa clearance", "Verdict") == "Clean"
}

test "the marks leave room for Resume in the file" {
  tab = open_at("Tue 14:00", [("Mon 10:00", :pause(:book_club))])
  tab.click(role(:button, "Larkspur Books"))
  for width in [390, 1024, 1440] {
    tab.resize(width, 900)
    frame = tab.bounding_box(css("dialog"))
    for target in [Text("Resume Join the book club"), css("dialog .badge", text: "Caught")] {
      part = tab.bounding_box(target)
      expect part.x + part.width <= frame.x + frame.width
    }
  }
}

// Each row's figures and buttons show, and all lie within the table's box, which doesn't scroll.
fn expect_all_in_sight(tab: BrowserTab, within: Str, columns: Int, width: Int) {
  scroller = "{within} div:has(> table)"
  expect not tab.overflows_horizontally(css(scroller))
  (box, rows) = (tab.bounding_box(css(scroller)), tab.count(css("{scroller} tbody tr")))
  expect 0.0 <= box.x and box.x + box.width <= F64(width)
  cells = tab.bounding_boxes(css("{scroller} tbody tr > *"))
  expect cells.size == rows * columns
  for part in cells + tab.bounding_boxes(css("{scroller} tbody :is(button, .badge)")) {
    expect box.x - 0.5 <= part.x and part.x + part.width <= box.x + box.width + 0.5
  }
}

test "at every width, each campaign's buttons and figures are in sight without scrolling sideways" {
  set_time_limit(300s)

  // These make the widest rows, with Resume, a Resend of five digits and "Too little to say".
  pauses =
    [Campaign.daily_deals, :daily_workout, :book_club].map(each => ("Mon 10:00", Order.pause(each)))
  resends = ["Tue 21:00", "Wed 21:00"].map(at => (at, Order.resend(:daily_deals)))
  tab = open_at("Thu 21:00", pauses + resends)
  customer = each(none, some("Pennywhistle Deals"), some("Fernway Fitness"), some("Larkspur Books"))
  if customer is some(name) { open_file(tab, name) } else { tab.click(role(:tab, "Campaigns")) }
  (within, columns) = if customer is none { ("main", 10) } else { ("dialog", 9) }

  // A style sheet's breakpoints are whole rems, so this tries one every two, and the pixel after
  // it.
  for step in 320..=1344 by 32 {
    for width in [step, step + 1] {
      tab.resize(width, 900)
      expect_all_in_sight(tab, within, columns, width)
    }
  }
}
