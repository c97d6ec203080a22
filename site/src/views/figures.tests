import test_tabs { css, open_tab, role }
import ../helpers { figure, in_queue, placement_of, skip_hours, tick_at, week_at }
import ../rules/cast { Address }
import ../rules/mail { Tally }

with test_tabs

// The page goes by the hourly books, and this adds up each route's readings instead.
test "the figures cover Sunday 10:00 to Monday 09:00" {
  week = week_at("Mon 09:00")
  first_tick = tick_at("Sun 10:00")
  var replies = Tally {}, waiting = 0
  for lane in week.lanes {
    waiting += lane.queue.size
    replies.complaints += lane.complaints.count(complaint => complaint.about.sent_at >= first_tick)
    for address in Address.all {
      for reading in lane.readings_of(address)[39..] { replies.add(reading.replies) }
    }
  }

  expected = [replies.accepted, waiting, replies.refused, replies.bounced, replies.complaints]
  expect open_tab("/").texts(css(".figures .count"))[..5]
    == expected.map(count => count.with_commas())
}

test "bulk mail backs up on Alder by Monday afternoon, and no receipt waits behind it" {
  tab = open_tab("/")
  skip_hours(tab, 6)
  tab.click(role(:tab, "Campaigns"))
  expect tab.texts(css("#address-alder .waiting")) == ["1,408 waiting"]
  for title in ["Order receipts", "Shipping notices", "Boarding passes"] {
    expect in_queue(tab, title) == "0"
  }

  expect tab.texts(css(".figures dt"))[6] == "Late receipts"
  expect figure(tab, "Late receipts") == ["0", "none over an hour"]
}

test "late receipts leave out those that are paused, and go once they're moved" {
  set_time_limit(120s)
  tab = open_tab("/")
  skip_hours(tab, 24)
  expect figure(tab, "Late receipts") == ["472", "most on Alder"]
  tab.click(role(:button, "Pennywhistle Deals"))
  tab.click("Pause Order receipts")
  expect figure(tab, "Late receipts")[0] == "253"
  tab.click("Resume Order receipts")
  expect figure(tab, "Late receipts")[0] == "472"
  tab.type("Receipts from", "cedar")
  tab.click("Close")
  expect placement_of(tab, :pennywhistle) == "Shares Alder, receipts from Cedar"
  tab.click("+1 hour")
  tab.click(role(:tab, "Campaigns"))
  expect in_queue(tab, "Order receipts") == "0" and figure(tab, "Late receipts")[0] == "255"
}
