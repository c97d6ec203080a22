import json
import random
import test_tabs { BrowserTab, css, open_tab, role, wait }
import ../helpers {
  campaign_cell, move, open_at, open_file, open_stored, run_to, skip_hours, week_at,
}
import ../rules/campaigns { Campaign, Stream }
import ../rules/plan { Order }
import ../rules/week { Week }
import ../saved { Saved }

with test_tabs

test "the clock stops once for a campaign that's caught, and the banner follows her orders" {
  tab = open_tab("/")
  expect tab.has_text(css(".banner"), "Good morning.")
  tab.click("Run")
  wait(30s)
  expect tab.texts(css("#clock")) == ["Mon 10:00"]
  expect tab.texts(css(".banner p")) == [
    "Larkspur Books is spoiling Alder. The complaints lead back to “Join the book club”, and everyone on that address pays for it.",
  ]

  tab.click("Run")
  wait(4100ms)
  expect tab.texts(css("#clock")) == ["Mon 11:00"]
  tab.click("Isolate Larkspur Books")
  expect_warning(tab, "Mon 11:00", spoiled_alder)
  tab.click("Open their file")
  tab.click("Pause Join the book club")
  tab.click("Close")
  expect tab.has_text(css(".banner"), "Mail is flowing.")
  wait(20s)
  expect tab.has_text(css(".banner"), "Mail is backing up on Alder.")
}

test "a queue on a new address waits first for trust, and then for tomorrow's allowance" {
  tab = open_tab("/")
  open_file(tab, "Larkspur Books")
  for label in ["Pause Join the book club", "Close", "Isolate Pennywhistle Deals"] {
    tab.click(label)
  }

  run_to(tab, "Mon 13:00")
  expect tab.texts(css("#address-elm .waiting")) == ["341 waiting"]
  expect tab.texts(css(".banner p")) == [
    "Mail is backing up on Elm. Providers take more as clean mail wins their trust, or you can move a customer elsewhere.",
  ]

  run_to(tab, "Mon 14:00")
  expect tab.texts(css("#address-elm text.small")) == ["New: 592/600", "605 waiting"]
  expect tab.texts(css(".banner p")) == [
    "Mail is backing up on Elm. It's waiting for tomorrow's allowance. An established address has no such limit.",
  ]
}

const spoiled_alder = "Larkspur Books spoiled Alder. The complaints lead back to “Join the book club”, which isn't paused and now sends from Elm."

fn run_one_tick(tab: BrowserTab) {
  tab.press("r")
  wait(1100ms)
  tab.press("r")
}

fn expect_warning(tab: BrowserTab, time: Str, words: Str) {
  expect tab.texts(css("#clock")) == [time] and tab.texts(css(".banner.urgent p")) == [words]
}

test "isolating a customer leaves the blame on the address that they spoiled" {
  tab = open_tab("/")
  tab.click("Run")
  wait(30s)
  tab.click("Isolate Larkspur Books")
  expect_warning(tab, "Mon 10:00", spoiled_alder)
  tab.reload()
  expect_warning(tab, "Mon 10:00", spoiled_alder)
}

test "once an isolation is undone, they're spoiling their old address again" {
  tab = open_at("Mon 10:15")
  tab.click("Isolate Larkspur Books")
  tab.click("Undo")
  expect_warning(
    tab,
    "Mon 10:15",
    "Larkspur Books is spoiling Alder. The complaints lead back to “Join the book club”, and everyone on that address pays for it.",
  )
}

test "the new address is only blamed once the campaign's mail from it earns a complaint" {
  tab = open_at("Mon 22:00", [("Mon 12:00", :move(:larkspur, :bulk, :elm))])
  expect tab.texts(css("#address-elm .usage")) == ["New: 600/600"]
  expect_warning(tab, "Mon 22:00", spoiled_alder)
  skip_hours(tab, 8)
  for _ in 0..2 { run_one_tick(tab) }
  expect_warning(tab, "Tue 06:30", spoiled_alder)
  run_one_tick(tab)
  expect_warning(
    tab,
    "Tue 06:45",
    "Larkspur Books is spoiling Elm. The complaints lead back to “Join the book club”, and their own wanted mail queues with it.",
  )
}

test "a move to a shared address doesn't blame that one either" {
  tab = open_at("Mon 12:00")
  move(tab, "Larkspur Books", :bulk, :birch, button: "Open their file")
  expect_warning(
    tab,
    "Mon 12:00",
    "Larkspur Books spoiled Alder. The complaints lead back to “Join the book club”, which isn't paused and now sends from Birch.",
  )
}

test "the warning goes by the named campaign's stream, and counts a neighbor's receipts" {
  tab = open_at("Mon 10:00")
  move(tab, "Larkspur Books", :receipts, :elm, button: "Open their file")
  shared = "Larkspur Books is spoiling Alder. The complaints lead back to “Join the book club”, and everyone on that address pays for it."
  expect_warning(tab, "Mon 10:00", shared)
  alone =
    shared.replace("everyone on that address pays for it", "their own wanted mail queues with it")
  for (stream, words) in [(Stream.bulk, shared), (Stream.receipts, alone)] {
    for name in ["Okapi Travel", "Pennywhistle Deals"] { move(tab, name, stream, :birch) }

    expect_warning(tab, "Mon 10:00", words)
  }
}

test "of two earlier addresses, the one with more complaints in the last 24 hours is named" {
  tab = open_at("Tue 09:00", [("Mon 12:00", :move(:larkspur, :bulk, :birch))])
  move(tab, "Larkspur Books", :bulk, :elm, button: "Open their file")
  expect_warning(tab, "Tue 09:00", spoiled_alder)
  for _ in 0..8 { run_one_tick(tab) }
  expect_warning(
    tab,
    "Tue 11:00",
    "Larkspur Books spoiled Birch. The complaints lead back to “Join the book club”, which isn't paused and now sends from Elm.",
  )
}

test "a tie goes to the address that's higher on the map" {
  given = [("Mon 18:00", Order.move(:brightloom, :bulk, :birch))]
  sources = sources_of(:sofa_clearance, week_at("Tue 07:15", given, seed: 4), 0)
  expect sources.sorted_by(each => Int(each))
    == List.filled(30, Address.birch) + List.filled(30, Address.cedar)
  tab = open_at("Tue 07:15", given, seed: 4)
  move(tab, "Brightloom Home", :bulk, :elm, button: "Open their file")
  expect_warning(
    tab,
    "Tue 07:15",
    "Brightloom Home spoiled Birch. The complaints lead back to “Sofa clearance”, which isn't paused and now sends from Elm.",
  )
}

fn run_until_it_stops(tab: BrowserTab) {
  tab.click("8×")
  tab.click("Run")
  wait(1m)
  tab.click("1×")
}

fn expect_stop(tab: BrowserTab, time: Str, first_words: Str) {
  run_until_it_stops(tab)
  expect tab.texts(css("#clock")) == [time]
  expect tab.texts(css(".banner.urgent strong")) == [first_words]
}

test "left alone, week 7 stops once for each campaign, and names that one first" {
  set_time_limit(300s)
  tab = open_tab("/")
  expect_stop(tab, "Mon 10:00", "Larkspur Books is spoiling Alder.")
  expect_stop(tab, "Wed 04:30", "Larkspur Books is spoiling Alder.")
  expect tab.has_text(css(".banner"), "lead back to “Signed editions”")
  run_until_it_stops(tab)
  expect_warning(
    tab,
    "Wed 13:00",
    "Marlow Playhouse is spoiling Birch. The complaints lead back to “Season pass”, and everyone on that address pays for it. Also caught and not paused: “Signed editions” by Larkspur Books, “Join the book club” by Larkspur Books.",
  )

  tab.click("Open their file")
  expect tab.texts(css("dialog h2")) == ["Marlow Playhouse"]
  tab.click("Close")
  expect_stop(tab, "Thu 10:00", "Marlow Playhouse is spoiling Birch.")
  expect tab.has_text(css(".banner"), "lead back to “Gala night”")
  run_until_it_stops(tab)
  expect tab.texts(css("#clock")) == ["Fri 18:00"] and tab.count(css(".banner")) == 0
  expect tab.texts(css(".debrief tbody tr > *"))[6..] == [
    "By the book", "91%", "97%", "96%", "3,555", "277", "Nobody", "66%", "89%", "76%", "9,112",
    "470",
  ]
}

test "an isolated offender stays in the warning, after a reload and in another tab too" {
  set_time_limit(120s)
  tab = open_at("Mon 10:15")
  tab.click("Isolate Larkspur Books")
  other = open_tab("/")
  for _ in 0..3 { run_one_tick(tab) }
  for (hours, time) in [(25, "Tue 12:00"), (14, "Wed 02:00")] {
    skip_hours(tab, hours)
    expect_warning(tab, time, spoiled_alder)
    expect_warning(other, time, spoiled_alder)
    tab.reload()
    expect_warning(tab, time, spoiled_alder)
  }

  for _ in 0..3 { run_one_tick(tab) }
  expect_warning(tab, "Wed 02:45", spoiled_alder)
  run_one_tick(tab)
  expect_warning(
    tab,
    "Wed 03:00",
    "Larkspur Books is spoiling Elm. The complaints lead back to “Join the book club”, and their own wanted mail queues with it.",
  )
}

test "a campaign that's caught while it's paused stops nothing, and is named once it's resumed" {
  set_time_limit(120s)
  tab = open_tab("/")
  tab.click(role(:button, "Larkspur Books"))
  tab.click("Pause Join the book club")
  tab.click("Close")
  tab.click("8×")
  tab.click("Run")
  always(() => tab.count(css(".banner.urgent")) == 0, () => wait(13_550ms))
  tab.click("Stop")
  tab.reload()
  tab.click(role(:button, "Larkspur Books"))
  tab.click("Resume Join the book club")
  tab.click("Close")
  still = "Larkspur Books spoiled Alder. The complaints lead back to “Join the book club”, which isn't paused and still sends from Alder."
  expect_warning(tab, "Tue 12:00", still)
  tab.click("Run")
  wait(9100ms)
  expect_warning(tab, "Tue 14:15", still)
  wait(1s)
  expect_warning(
    tab,
    "Tue 14:30",
    "Larkspur Books is spoiling Alder. The complaints lead back to “Join the book club”, and everyone on that address pays for it.",
  )
}

test "week 4 first stops in the evening" {
  expect_stop(open_at("Mon 09:00", seed: 4), "Mon 20:15", "Brightloom Home is spoiling Cedar.")
}

test "a campaign that was caught before her shift stops the clock at 09:15, and only then" {
  tab = open_at("Mon 09:00", seed: 24)
  expect tab.has_text(css(".banner"), "Good morning.") and tab.count(css(".banner.urgent")) == 0
  expect_stop(tab, "Mon 09:15", "Larkspur Books is spoiling Alder.")
  tab.reload()
  tab.click("Run")
  wait(2100ms)
  expect tab.texts(css("#clock")) == ["Mon 09:45"]
}

test "a catch in an hour that she skips stops a running clock too" {
  tab = open_tab("/")
  tab.click("Run")
  tab.click("+1 hour")
  wait(5s)
  expect tab.texts(css("#clock")) == ["Mon 10:00"]
}

test "two campaigns that are caught together go by title, though one's customer is alone" {
  set_time_limit(120s)
  tab = open_at("Mon 09:00", seed: 602)
  expect_stop(tab, "Mon 15:45", "Saffron Kitchen is spoiling Cedar.")
  tab.click("Isolate Saffron Kitchen")
  move(tab, "Saffron Kitchen", :receipts, :elm, button: "Open their file")
  run_until_it_stops(tab)
  expect_warning(
    tab,
    "Wed 08:45",
    "Saffron Kitchen is spoiling Elm. The complaints lead back to “Gift cards”, and their own wanted mail queues with it. Also caught and not paused: “Join the book club” by Larkspur Books, “Meal kit trial” by Saffron Kitchen.",
  )
}

test "a false alarm lasts until the campaign is Clean" {
  tab = open_at("Tue 20:45", seed: 1573)
  expect_stop(tab, "Tue 21:00", "Brightloom Home is spoiling Cedar.")
  expect tab.has_text(css(".banner"), "lead back to “Sofa clearance”")
  run_to(tab, "Wed 10:45")
  expect tab.has_text(css(".banner"), "“Sofa clearance”")
  run_one_tick(tab)
  expect tab.texts(css("#clock")) == ["Wed 11:00"]
    and not tab.has_text(css(".banner"), "“Sofa clearance”")
}

test "a warning about receipts goes by the receipts' address, and isolating doesn't move them" {
  set_time_limit(120s)

  // With this pause, "Boarding passes" raises a false alarm on Thursday at 18:00.
  tab = open_at("Thu 18:00", [("Mon 09:00", :pause(:daily_deals))], seed: 1197)
  tab.click("Isolate Okapi Travel")
  expect tab.texts(css(".banner p"))[0].starts_with(
    "Okapi Travel is spoiling Alder. The complaints lead back to “Boarding passes”, and everyone on that address pays for it."
  )
  move(tab, "Okapi Travel", :receipts, :cedar, button: "Open their file")
  expect tab.texts(css(".banner p"))[0].starts_with(
    "Okapi Travel spoiled Alder. The complaints lead back to “Boarding passes”, which isn't paused and now sends from Cedar."
  )
}

// The campaigns that the warning has to name, in order.
fn warned_of(week: Week) -> List<Campaign> {
  by_title =
    Campaign.all.filter(each => not week.plan.is_paused(each)).sorted_by(each => each.title)
  var named = List<Campaign>()
  for at in reverse 0..=week.now {
    named.append(by_title.filter(each => week.catches.since(each) == at))
  }

  named
}

// This goes by the complaints themselves, and not by the books that the page counts them in.
fn sources_of(campaign: Campaign, week: Week, first_hour: Int) -> List<Address> {
  week.complaints_since(first_hour)
    .filter(complaint => complaint.about.message.campaign == campaign)
    .map(complaint => complaint.about.address)
}

fn right_blame(campaign: Campaign, week: Week) -> Text {
  recent = sources_of(campaign, week, week.now / 4 - 23)
  stream: Stream = if campaign.kind == :receipts { :receipts } else { :bulk }
  (name, present) = (campaign.sender.label, week.plan.address_of(campaign.sender, stream))
  lead = "The complaints lead back to “{campaign.title}”"
  if recent.has(present) {
    cost = if week.plan.is_alone(campaign.sender, stream) {
      "their own wanted mail queues with it"
    } else {
      "everyone on that address pays for it"
    }

    return "{name} is spoiling {present.label}. {lead}, and {cost}."
  }

  sources = if recent.is_empty() { sources_of(campaign, week, 0) } else { recent }
  worst = sources.sorted_by(address => (-sources.count(each => each == address), Int(address)))[0]
  sends = if worst == present { "still sends" } else { "now sends" }
  "{name} spoiled {worst.label}. {lead}, which isn't paused and {sends} from {present.label}."
}

fn right_warning(named: [Campaign], week: Week) -> Text {
  if named.size == 1 { return right_blame(named[0], week) }
  others = named[1..].map(each => "“{each.title}” by {each.sender.label}").join(", ")
  "{right_blame(named[0], week)} Also caught and not paused: {others}."
}

test "wherever an offender has been, and wherever they go, the warning follows the complaints" {
  set_time_limit(120s)
  seed = each(1..=12)
  var chance = random.new(seed), week = week_at("Tue 00:00", seed: seed)
  for _ in 0..3 {
    to = Address.all[chance.below(Address.all.size)]
    stream = Stream.all[chance.below(2)]
    if warned_of(week).first() is some(campaign) {
      _ = week.decide(:move(campaign.sender, stream, to))
    }

    week.advance_to(week.now + chance.below(60))
  }

  tab = open_stored(json.encode(Saved { seed, now: week.now, decisions: week.decisions }))
  named = warned_of(week)
  for address in Address.all {
    move(tab, named[0].sender.label, :bulk, address, button: "Open their file")
    _ = week.decide(:move(named[0].sender, :bulk, address))
    expect_warning(tab, clock.label(week.now), right_warning(named, week))
  }
}

// The campaign's verdict and the figures behind it, as the customer's file has them.
fn judged(tab: BrowserTab, campaign: Campaign) -> List<Text> {
  open_file(tab, campaign.sender.label)
  cells = ["Accepted", "Complaints", "Rate", "Verdict"].map(
    heading => campaign_cell(tab, campaign.title, heading)
  )
  tab.click("Close")
  cells
}

test "six complaints catch a bought list that a jam keeps too small for a rate" {
  set_time_limit(120s)
  tab = open_at("Wed 11:15", seed: 7802)
  expect judged(tab, :signed_editions) == ["193", "5", "–", "Too little to say"]
  run_until_it_stops(tab)
  expect judged(tab, :signed_editions) == ["193", "6", "–", "Spoiling Caught"]
  expect_warning(
    tab,
    "Wed 11:30",
    "Larkspur Books is spoiling Alder. The complaints lead back to “Signed editions”, and everyone on that address pays for it. Also caught and not paused: “Join the book club” by Larkspur Books.",
  )

  run_to(tab, "Thu 14:00")
  expect judged(tab, :signed_editions) == ["209", "13", "–", "Spoiling Caught"]
}

test "in week 7, the sixth complaint catches “Gala night”" {
  set_time_limit(120s)
  tab = open_at("Thu 09:45")
  before = judged(tab, :gala_night)
  expect before[1] == "5" and not before[3].contains("Caught")
  run_one_tick(tab)
  expect judged(tab, :gala_night) == ["494", "6", "–", "Spoiling Caught"]
}
