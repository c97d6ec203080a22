import test_tabs { css, open_tab }
import ../helpers { open_at, skip_hours, tick_at, week_at }
import ../rules/plan { Order }
import ../rules/week { Week }

test "an hour's counts are added up by customer, and stacked in a fixed order" {
  blocks =
    stack([(3, :okapi, 5), (3, :larkspur, 2), (4, :okapi, 1), (3, :okapi, 4), (4, :marlow, 0)])
  expect blocks.map(block => (block.hour, block.sender, block.below, block.count))
    == [(3, :larkspur, 0, 2), (3, :okapi, 2, 9), (4, :okapi, 0, 1)]
  expect tallest(blocks) == 11
}

test "each thread runs from when its mail was sent to when its complaint came" with test_tabs {
  tab = open_tab("/")
  skip_hours(tab, 3)
  complaints = week_at("Mon 12:00").complaints_since(13)
  expect tab.count(css(".thread")) == complaints.size and complaints.size > 20
  start = tick_at("Sun 13:00")
  for i, complaint in complaints {
    // The middle of the picture's first tick is 40 from the left.
    (from, to) =
      (40 + (complaint.about.sent_at - start) * 9, 40 + (complaint.arrived_at - start) * 9)
    thread =
      css(".thread.sender-{complaint.about.message.campaign.sender.name}:nth-of-type({i + 1})")
    expect tab.attribute(thread, "d") == "M{from} 84 C{from} 127 {to} 127 {to} 170"

    bar_x = 37 + (complaint.arrived_at / 4 - 13) * 36
    expect tab.count(css(".arrived .sender-{complaint.sender().name}[x='{bar_x}']")) == 1
  }

  expect tab.texts(css(".hour"))
    == ["15:00", "18:00", "21:00", "Mon 00:00", "03:00", "06:00", "09:00", "12:00"]
}

test "the trail can be narrowed to one address" with test_tabs {
  tab = open_tab("/")
  tab.type("Address to trace", "Birch")
  expect tab.count(css(".trail .sender-larkspur")) == 0
    and tab.count(css(".sent .sender-marlow")) == 24
  tab.type("Address to trace", "Elm")
  expect tab.texts(css(".caption"))
    == ["Mail accepted, up to 0 an hour", "No complaints about that mail"]
}

test "the upper bars are of mail that was accepted, and not of what's still waiting"
    with test_tabs {
  tab = open_tab("/")
  skip_hours(tab, 9)
  var by_hour = List.filled(43, 0)
  for lane in week_at("Mon 18:00").lanes {
    for address in Address.all {
      for i, reading in lane.readings_of(address) {
        by_hour[(i + 1) / 4] += reading.replies.accepted
      }
    }
  }

  busiest = by_hour[19..].max() else 0
  expect tab.texts(css(".caption"))[0] == "Mail accepted, up to {busiest.with_commas()} an hour"
}

const early_pause = [("Mon 10:15", Order.pause(:book_club))]

test "the timeline doesn't pass off its complaints as all that arrived" with test_tabs {
  // All but one of these are about mail from before the picture starts.
  start = tick_at("Mon 13:00")
  arrived = week_at("Tue 12:00", early_pause)
    .complaints_since(0)
    .count(complaint => complaint.sender() == :larkspur and complaint.arrived_at >= start)
  expect arrived == 24

  tab = open_at("Tue 12:00", early_pause)
  tab.click("Open the file on Larkspur Books")
  expect tab.texts(css("dialog .caption"))[1] == "Complaints about that mail, up to 1 an hour"
}

// This goes by the lanes' own complaints, and not by the list that the page draws.
fn right_caption(week: Week, is_shown: fn(Complaint) -> Bool) -> Text {
  hours = week.lanes
    .flat_map(lane => lane.complaints)
    .filter(complaint => is_shown(complaint) and complaint.about.sent_at / 4 > week.now / 4 - 24)
    .map(complaint => complaint.arrived_at / 4)
  most = hours.map(hour => hours.count(other => other == hour)).max()
    else return "No complaints about that mail"
  "Complaints about that mail, up to {most} an hour"
}

test "every timeline's caption is true of the complaints that it names" with test_tabs {
  set_time_limit(120s)
  time = each("Mon 16:00", "Tue 12:00", "Wed 11:45")
  week = week_at(time, early_pause)
  tab = open_at(time, early_pause)
  for address in Address.all {
    tab.type("Address to trace", address.label)
    expect tab.texts(css(".caption"))[1]
      == right_caption(week, complaint => complaint.about.address == address)
  }

  for sender in Sender.all {
    tab.click("Open the file on {sender.label}")
    expect tab.texts(css("dialog .caption"))[1]
      == right_caption(week, complaint => complaint.sender() == sender)
    tab.click("Close")
  }
}

test "at any width, the timeline and its words fit, and no thread or bar meets a caption"
    with test_tabs {
  set_time_limit(120s)

  // At these times, "Tue 00:00" is the last label and then the first.
  tab = open_at(each("Tue 00:00", "Tue 23:00"))
  for within in ["main", "dialog"] {
    if within == "dialog" { tab.click("Open the file on Larkspur Books") }
    for width in [320, 390, 600, 1280] {
      tab.resize(width, 800)
      drawing = tab.bounding_box(css("{within} .trail"))
      upper = tab.bounding_box(css("{within} .caption:first-child"))
      lower = tab.bounding_box(css("{within} .caption:last-child"))
      expect upper.y + upper.height <= drawing.y + 0.01
        and drawing.y + drawing.height <= lower.y + 0.01
      expect [drawing, upper, lower].all(
        part => part.x >= 0.0 and part.x + part.width <= F64(width)
      )
      expect not tab.overflows_horizontally(css(if within == "main" { "html" } else { "dialog" }))

      var reached = drawing.x
      for i in 1..=tab.count(css("{within} .hour")) {
        words = tab.bounding_box(css("{within} .hour:nth-of-type({i})"))
        expect words.x >= reached and words.height >= 9.0
        reached = words.x + words.width
      }

      expect drawing.x < reached <= drawing.x + drawing.width
    }
  }
}
