import test_tabs { BrowserTab, css, open_tab, role }
import ../helpers { campaign_cell, campaign_row, open_at, open_file, skip_hours }
import ../rules/plan { Order }

with test_tabs

// The titles of the campaigns that have this mark, in the tab or in the file.
fn marked(tab: BrowserTab, mark: Str) -> List<Text> {
  Campaign.all
    .map(campaign => Text(campaign.title))
    .filter(title => tab.texts(css("{campaign_row(tab, title)} .badge")).has(mark))
}

test "both tables mark each customer's receipts" {
  tab = open_tab("/")
  tab.click(role(:tab, "Campaigns"))
  expect marked(tab, "Receipts") == [
    "Order receipts", "Shipping notices", "Boarding passes", "Class reminders", "Your tickets",
    "Delivery slots", "Table bookings", "Vet reminders",
  ]
  tab.click(role(:button, "Larkspur Books"))
  expect marked(tab, "Receipts") == ["Shipping notices"]
}

test "a caught campaign is still marked after a day's pause leaves too little to say" {
  set_time_limit(120s)
  tab = open_tab("/")
  tab.click(role(:tab, "Campaigns"))
  expect marked(tab, "Caught").is_empty()
  tab.click("+1 hour")
  tab.click("Pause Join the book club")
  skip_hours(tab, 28)
  expect tab.texts(css("#clock")) == ["Tue 14:00"]
  for within in ["main", "dialog"] {
    if within == "dialog" { tab.click(role(:button, "Larkspur Books")) }
    expect tab.texts(css("{within} tr:has([aria-label='Resume Join the book club']) .badge"))
      == ["Too little to say", "Caught"]
    expect marked(tab, "Caught") == ["Join the book club"]
  }
}

test "the mark goes when a false alarm is cleared" {
  tab = open_at("Wed 10:00", seed: 1573)
  tab.click(role(:tab, "Campaigns"))
  expect marked(tab, "Caught").has("Sofa clearance")
  tab.click("+1 hour")
  expect campaign_cell(tab, "Sofa clearance", "Verdict") == "Clean"
}

test "the marks leave room for Resume in the file" {
  tab = open_at("Tue 14:00", [("Mon 10:00", :pause(:book_club))])
  tab.click(role(:button, "Larkspur Books"))
  for width in [390, 1024, 1440] {
    tab.resize(width, 900)
    frame = tab.bounding_box(css("dialog"))
    for target in [Text("Resume Join the book club"), css("dialog .badge", text: "Caught")] {
      part = tab.bounding_box(target)
      expect part.x + part.width <= frame.x + frame.width
    }
  }
}

// A cell cuts off what doesn't fit it, and the table scrolls what doesn't fit the file.
fn expect_whole(tab: BrowserTab, title: Str, labels: [Str]) {
  (frame, cell) = (
    tab.bounding_box(css("dialog")),
    tab.bounding_box(css("{campaign_row(tab, title)} > :last-child")),
  )
  expect not tab.overflows_horizontally(css("dialog div:has(> table)"))
  for label in labels {
    part = tab.bounding_box(label)
    for around in [frame, cell] {
      expect around.x <= part.x and part.x + part.width <= around.x + around.width
    }
  }
}

test "a disabled Resend fits beside Pause" {
  set_time_limit(120s)
  tab = open_at("Fri 18:00")
  open_file(tab, "Pennywhistle Deals")
  for width in [390, 1024, 1280] {
    tab.resize(width, 900)
    expect_whole(tab, "Daily deals", ["Resend 2,665 of Daily deals", "Pause Daily deals"])
  }
}

test "a Resend of five digits fits beside Resume" {
  set_time_limit(120s)
  resends = ["Tue 21:00", "Wed 21:00"].map(at => (at, Order.resend(:daily_deals)))
  tab = open_at("Thu 21:00", [("Mon 09:00", Order.pause(:daily_deals))] + resends)
  open_file(tab, "Pennywhistle Deals")

  // That's three days of 4,200, less the mail for suppressed recipients.
  for width in [390, 1024, 1280] {
    tab.resize(width, 900)
    expect_whole(tab, "Daily deals", ["Resend 12,547 of Daily deals", "Resume Daily deals"])
  }
}

test "Resend and Pause are whole on a tablet, and on a phone on its side" {
  set_time_limit(120s)
  tab = open_at("Fri 12:00")
  open_file(tab, "Pennywhistle Deals")
  upright = [320, 390, 768, 800, 900, 1024, 1280].map(width => (width, 900))
  for (width, height) in upright + [(844, 390)] {
    tab.resize(width, height)
    expect_whole(tab, "Daily deals", ["Resend 2,984 of Daily deals", "Pause Daily deals"])
    expect_whole(tab, "Flash sale", ["Resend 1,516 of Flash sale", "Pause Flash sale"])
  }
}

// Each row's figures and buttons show, and all lie within the table's box, which doesn't scroll.
fn expect_all_in_sight(tab: BrowserTab, within: Str, columns: Int, width: Int) {
  scroller = "{within} div:has(> table)"
  expect not tab.overflows_horizontally(css(scroller))
  (box, rows) = (tab.bounding_box(css(scroller)), tab.count(css("{scroller} tbody tr")))
  expect 0.0 <= box.x and box.x + box.width <= F64(width)
  cells = tab.bounding_boxes(css("{scroller} tbody tr > *"))
  expect cells.size == rows * columns
  for part in cells + tab.bounding_boxes(css("{scroller} tbody :is(button, .badge)")) {
    expect box.x - 0.5 <= part.x and part.x + part.width <= box.x + box.width + 0.5
  }
}

test "at every width, each campaign's buttons and figures are in sight without scrolling sideways" {
  set_time_limit(300s)

  // These make the widest rows, with Resume, a Resend of five digits and "Too little to say".
  pauses =
    [Campaign.daily_deals, :daily_workout, :book_club].map(each => ("Mon 10:00", Order.pause(each)))
  resends = ["Tue 21:00", "Wed 21:00"].map(at => (at, Order.resend(:daily_deals)))
  tab = open_at("Thu 21:00", pauses + resends)
  customer = each(none, some("Pennywhistle Deals"), some("Fernway Fitness"), some("Larkspur Books"))
  if customer is some(name) { open_file(tab, name) } else { tab.click(role(:tab, "Campaigns")) }
  (within, columns) = if customer is none { ("main", 10) } else { ("dialog", 9) }

  // A style sheet's breakpoints are whole rems, so this tries one every two, and the pixel after
  // it.
  for step in 320..=1344 by 32 {
    for width in [step, step + 1] {
      tab.resize(width, 900)
      expect_all_in_sight(tab, within, columns, width)
    }
  }
}
