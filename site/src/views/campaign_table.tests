import test_tabs { BrowserTab, css, open_blank_tab, open_tab, role }

with test_tabs

// The titles of the campaigns that have this mark, in the tab or in the file.
fn marked(tab: BrowserTab, mark: Str, within: Str) -> List<Text> {
  Campaign.all
    .map(campaign => Text(campaign.title))
    .filter(title => tab.texts(css("{within} tr:has([aria-label$=' {title}']) .badge")).has(mark))
}

test "both tables mark each customer's receipts" {
  tab = open_tab("/")
  tab.click(role(:tab, "Campaigns"))
  expect marked(tab, "Receipts", "main") == [
    "Order receipts", "Shipping notices", "Boarding passes", "Class reminders", "Your tickets",
    "Delivery slots", "Table bookings", "Vet reminders",
  ]
  tab.click(role(:button, "Larkspur Books"))
  expect marked(tab, "Receipts", "dialog") == ["Shipping notices"]
}

test "a caught campaign is still marked after a day's pause leaves too little to say" {
  set_time_limit(120s)
  tab = open_tab("/")
  tab.click(role(:tab, "Campaigns"))
  expect marked(tab, "Caught", "main").is_empty()
  tab.click("+1 hour")
  tab.click("Pause Join the book club")
  for _ in 0..28 { tab.click("+1 hour") }
  expect tab.texts(css("#clock")) == ["Tue 14:00"]
  for within in ["main", "dialog"] {
    if within == "dialog" { tab.click(role(:button, "Larkspur Books")) }
    expect tab.texts(css("{within} tr:has([aria-label='Resume Join the book club']) .badge"))
      == ["Too little to say", "Caught"]
    expect marked(tab, "Caught", within) == ["Join the book club"]
  }
}

test "the mark goes when a false alarm is cleared" {
  tab = open_blank_tab()
  tab.store(:local, "week", `{"seed":1573,"now":328}`)
  tab.visit("/")
  tab.click(role(:tab, "Campaigns"))
  expect marked(tab, "Caught", "main").has("Sofa clearance")
  tab.click("+1 hour")
  expect tab.texts(css("tr:has([aria-label='Pause Sofa clearance']) .badge")) == ["Clean"]
}

test "the marks leave room for Resume in the file" {
  tab = open_blank_tab()
  tab.store(
    :local,
    "week",
    `{"seed":7,"now":248,"decisions":[{"at":136,"order":{"pause":"book_club"}}]}`,
  )
  tab.visit("/")
  tab.click(role(:button, "Larkspur Books"))
  for width in [390, 1024, 1440] {
    tab.resize(width, 900)
    frame = tab.bounding_box(css("dialog"))
    for target in [Text("Resume Join the book club"), css("dialog .badge", text: "Caught")] {
      part = tab.bounding_box(target)
      expect part.x + part.width <= frame.x + frame.width
    }
  }
}
