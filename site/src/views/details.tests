import test_tabs { css, open_tab, role }
import ../helpers { skip_hours, week_at }
import ../rules/clock

with test_tabs

test "a spoiled route shows its pace, its queue and each of its refusals" {
  tab = open_tab("/")
  skip_hours(tab, 7)
  week = week_at("Mon 16:00")
  lane = week.lanes[1]
  waiting = lane.queue.count(message => message.campaign.sender.home == :alder)
  expect tab.texts(css("#pace-alder-quillbox p"))
    == ["{lane.pace_of(:alder) * 4} an hour", "Backing off", "{waiting} waiting"]
  expect tab.texts(css("#pace-fir-quillbox p"))[..2] == ["48 an hour", "Idle"]

  day = lane.readings_of(:alder)[64..]
  expect tab.count(css("#pace-alder-quillbox rect"))
    == day.count(reading => reading.replies.refused > 0)

  // The line touches the top of its chart where the pace was highest.
  peak = day.find_where(reading => day.all(other => other.pace <= reading.pace))
    else panic("there are readings")
  points = tab.attribute(css("#pace-alder-quillbox polyline"), "points") else ""
  expect points.split(' ').list()[peak] == "{peak},2"
}

test "any launched campaign can be paused from the list of them all" {
  tab = open_tab("/")
  tab.click(role(:tab, "Campaigns"))
  expect tab.is_visible("Join the book club") and not tab.is_visible("Signed editions")
  tab.click("Pause Daily deals")
  expect tab.is_visible("Resume Daily deals")
}

test "a large customer on a new address stops at its allowance, which doubles overnight" {
  tab = open_tab("/")
  tab.click("Isolate Pennywhistle Deals")
  tab.click(role(:tab, "New addresses"))
  skip_hours(tab, 14)
  elm = css("tbody tr:nth-child(2) .usage p:first-child")
  expect tab.texts(elm) == ["600 of 600", "240 of 240", "180 of 180", "120 of 120", "60 of 60"]
  expect tab.texts(css("tbody tr:nth-child(2) .hint"))[..2]
    == ["Pennywhistle Deals", "480 earned for tomorrow"]
  expect tab.count(css("[data-route^=elm].route-spent")) == 4
  tab.click("+1 hour")
  expect tab.texts(elm)[1].ends_with(" of 480")
}

test "a dead mailbox can be looked up, with the mail that bounced" {
  tab = open_tab("/")
  tab.click(role(:tab, "Suppressions"))

  // The book club's list starts at mailbox 20,600, and the first dead one is 20,605, whose alias
  // is 17,305.
  tab.type(css("input[type=search]"), "cleo1573@heronmail")
  expect tab.texts(css("tbody tr > *")) == [
    "cleo1573@heronmail.example", "Larkspur Books", "Bounced", "Join the book club", "Alder",
    "Mon 04:00", "Mon 04:00",
  ]
}

test "a complainer is listed with when the mail went and when they complained" {
  tab = open_tab("/")
  tab.click(role(:tab, "Suppressions"))
  tab.type(css("input[type=search]"), "complained")
  newest = week_at("Mon 09:00").complaints_since(0).sorted_by(each => -each.arrived_at)[0]
  expect tab.texts(css("tbody tr:first-child > *"))[5..]
    == [clock.label(newest.about.sent_at), clock.label(newest.arrived_at)]
}

test "a recipient's number doesn't give away that their list was bought" {
  tab = open_tab("/")
  tab.click(role(:tab, "Suppressions"))
  [bought, honest] = ["Join the book club", "Daily deals"].map(title => {
    tab.type(css("input[type=search]"), title)
    tab.texts(css("tbody tr > :first-child")).map(recipient => number_in(recipient)).sorted()
  }) else panic("there are two searches")

  expect bought.size >= 10 and honest.size >= 10
  expect bought[0] < honest[honest.size / 2] and honest[honest.size - 1] > bought[bought.size / 2]
  expect honest[0] < bought[bought.size / 2] and bought[bought.size - 1] > honest[honest.size / 2]
}

fn number_in(recipient: Str) -> Int {
  recipient.bytes.filter(byte => byte.is_digit()).utf8_lossy().to_int()
    else panic("each has a number")
}
