import test_tabs { css, open_tab }
import ../rules/cast { Address }
import ../rules/mail { Tally }
import ../rules/week { Week }

with test_tabs

// The page goes by the hourly books, and this adds up each route's readings instead.
test "the figures cover Sunday 10:00 to Monday 09:00" {
  week = Week.replay(7, [], 132)
  var replies = Tally {}, waiting = 0
  for lane in week.lanes {
    waiting += lane.queue.size
    replies.complaints += lane.complaints.count(complaint => complaint.about.sent_at >= 40)
    for address in Address.all {
      for reading in lane.readings_of(address)[39..] { replies.add(reading.replies) }
    }
  }

  expected = [replies.accepted, waiting, replies.refused, replies.bounced, replies.complaints]
  expect open_tab("/").texts(css(".figures .count"))[..5]
    == expected.map(count => count.with_commas())
}
