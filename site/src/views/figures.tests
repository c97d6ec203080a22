import test_tabs { BrowserTab, css, open_tab, role }
import ../helpers { tick_at, week_at }
import ../rules/cast { Address }
import ../rules/mail { Tally }

with test_tabs

// The page goes by the hourly books, and this adds up each route's readings instead.
test "the figures cover Sunday 10:00 to Monday 09:00" {
  week = week_at("Mon 09:00")
  first_tick = tick_at("Sun 10:00")
  var replies = Tally {}, waiting = 0
  for lane in week.lanes {
    waiting += lane.queue.size
    replies.complaints += lane.complaints.count(complaint => complaint.about.sent_at >= first_tick)
    for address in Address.all {
      for reading in lane.readings_of(address)[39..] { replies.add(reading.replies) }
    }
  }

  expected = [replies.accepted, waiting, replies.refused, replies.bounced, replies.complaints]
  expect open_tab("/").texts(css(".figures .count"))[..5]
    == expected.map(count => count.with_commas())
}

fn late_receipts(tab: BrowserTab) -> List<Text> { tab.texts(css(".figures div:nth-child(7) > *")) }

fn in_queue(tab: BrowserTab, title: Str) -> Text {
  tab.texts(css("tr:has([aria-label='Pause {title}']) > *"))[4]
}

test "bulk mail backs up on Alder by Monday afternoon, and no receipt waits behind it" {
  tab = open_tab("/")
  for _ in 0..6 { tab.click("+1 hour") }
  tab.click(role(:tab, "Campaigns"))
  expect tab.texts(css("#address-alder .waiting")) == ["1,408 waiting"]
  for title in ["Order receipts", "Shipping notices", "Boarding passes"] {
    expect in_queue(tab, title) == "0"
  }

  expect late_receipts(tab) == ["Late receipts", "0", "none over an hour"]
}

test "late receipts leave out those that are paused, and go once they're moved" {
  set_time_limit(120s)
  tab = open_tab("/")
  for _ in 0..24 { tab.click("+1 hour") }
  expect late_receipts(tab) == ["Late receipts", "472", "most on Alder"]
  tab.click(role(:button, "Pennywhistle Deals"))
  tab.click("Pause Order receipts")
  expect late_receipts(tab)[1] == "253"
  tab.click("Resume Order receipts")
  expect late_receipts(tab)[1] == "472"
  tab.type("Receipts from", "cedar")
  tab.click("Close")
  expect tab.texts(css(".suspects .sender-pennywhistle .hint"))[0]
    .starts_with("Shares Alder, receipts from Cedar · ")
  tab.click("+1 hour")
  tab.click(role(:tab, "Campaigns"))
  expect in_queue(tab, "Order receipts") == "0" and late_receipts(tab)[1] == "255"
}
