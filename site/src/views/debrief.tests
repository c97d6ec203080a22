import random
import test_tabs { css, open_tab, role, wait }
import ../helpers {
  campaign_cell, diary_orders, figure, in_queue, move, open_at, open_file, open_stored, run_to,
  saved_by, week_at,
}
import ../rules/books
import ../rules/campaigns { Stream }
import ../rules/cast { Address, Sender }
import ../rules/plan { Order }

expect verdict(81, 80, 60) == "You beat the book."
  and verdict(80, 80, 60).starts_with("You matched")

expect verdict(61, 80, 60).starts_with("You helped") and verdict(60, 80, 60).starts_with("An empty")

test "the week ends on Friday evening, with her score and what was hidden" with test_tabs {
  set_time_limit(120s)
  given = [("Mon 11:00", Order.move(:larkspur, :bulk, :elm))]
  tab = open_at("Fri 17:30", given)
  expect tab.count(css(".opinions")) == 0
  tab.click("Run")
  wait(5s)
  expect tab.texts(css("#clock")) == ["Fri 18:00"]
  expect ["Run", "+1 hour", "Isolate Okapi Travel"].all(label => tab.is_disabled(label))

  played = week_at("Fri 18:00", given)
  bought = [Campaign.book_club, :signed_editions, :season_pass, :gala_night]
  good = books.total(played.entries_since(0), entry => not bought.has(entry.campaign))
  bad = books.total(played.entries_since(0), entry => bought.has(entry.campaign))
  wanted = good.accepted + good.expired + played.count_queued(campaign => not bought.has(campaign))
  receipts = books.total(played.entries_since(0), entry => entry.campaign.kind == :receipts)
  owed = receipts.accepted
    + receipts.expired
    + played.count_queued(campaign => campaign.kind == :receipts)
  on_time = "{good.on_time * 100 / wanted}%"
  expect tab.texts(css(".debrief h2")) == ["{on_time} of the wanted mail arrived within an hour"]
  expect tab.texts(css(".debrief thead th"))[1..4]
    == ["Wanted, on time", "Receipts, on time", "Wanted, at all"]
  expect tab.texts(css(".debrief tbody tr:first-child > *")) == [
    "You",
    on_time,
    "{receipts.on_time * 100 / owed}%",
    "{good.accepted * 100 / wanted}%",
    bad.accepted.with_commas(),
    "{played.complaints_since(0).size}",
  ]
  expect tab.texts(css(".debrief tbody tr > :last-child"))[1..]
    == ["{outcome.by_the_book(7).complaints}", "{outcome.unattended(7).complaints}"]
  expect tab.is_visible("You helped, though the book did better.")

  expect tab.texts(css(".diary li")) == [
    "Mon 04:00 Larkspur Books launched “Join the book club” to a bought list.",
    "Mon 11:00 Moved bulk mail for Larkspur Books to Elm.",
    "Tue 13:00 Larkspur Books launched “Signed editions” to a bought list.",
    "Wed 07:00 Marlow Playhouse launched “Season pass” to a bought list.",
    "Thu 02:00 Marlow Playhouse launched “Gala night” to a bought list.",
  ]

  expect tab.texts(css("figcaption")) == ["Alder", "Birch", "Cedar", "Dogwood", "Elm"]
  line = tab.attribute(css("#opinions-birch .provider-yonder"), "points") else ""
  last = played.lanes[2].opinions_of(:birch)[551]
  expect line.starts_with("1,20 ") and line.ends_with(" 552,{200 - 2 * last}")

  all = books.total(played.entries_since(115), _ => true)
  expect figure(tab, "Dropped, 24 h") == [
    (all.suppressed + all.expired).with_commas(),
    "{all.suppressed.with_commas()} suppressed, {all.expired.with_commas()} expired",
  ]
  expect tab.is_visible("{all.on_time * 100 / all.accepted}% within an hour")

  tab.click("Play again")
  tab.click("Start")
  expect tab.texts(css("#clock")) == ["Mon 09:00"] and tab.count(css(".debrief")) == 0
}

test "week 31 is scored after every kind of order" with test_tabs {
  set_time_limit(120s)
  tab = open_at("Mon 14:00", seed: 31)
  open_file(tab, "Pennywhistle Deals")
  tab.type("Bulk mail from", "elm")
  tab.click("Pause Flash sale")
  run_to(tab, "Wed 09:00")
  tab.click("Pause Mystery box")
  tab.type("Bulk mail from", "alder")
  tab.click("Resend 1,503 of Daily deals")
  run_to(tab, "Wed 10:00")
  move(tab, "Saffron Kitchen", :receipts, :birch)
  run_to(tab, "Thu 09:00")
  open_file(tab, "Pennywhistle Deals")
  tab.click("Resume Flash sale")
  tab.click("Close")
  run_to(tab, "Fri 18:00")
  expect tab.texts(css(".debrief tbody tr")) == [
    "You 68% 97% 86% 7,974 385",
    "By the book 88% 99% 97% 2,818 207",
    "Nobody 65% 99% 80% 9,910 454",
  ]
}

test "Friday's table fits beside the diary" with test_tabs {
  set_time_limit(120s)
  tab = open_at("Fri 18:00")
  tab.resize(1220, 800)
  comparison = tab.bounding_box(css(".debrief table"))
  expect comparison.x + comparison.width < tab.bounding_box(css(".diary")).x
}

test "in week 4, the poor lists start at that week's own hours" with test_tabs {
  set_time_limit(120s)
  tab = open_at("Fri 18:00", seed: 4)
  expect tab.texts(css(".diary li")) == [
    "Mon 15:00 Brightloom Home launched “Sofa clearance” to a bought list.",
    "Tue 03:00 Brightloom Home launched “Spring catalog” to a bought list.",
    "Wed 09:00 Okapi Travel launched “Winter sun” to a bought list.",
    "Thu 12:00 Okapi Travel launched “City breaks” to a bought list.",
  ]

  tab.click(role(:tab, "Campaigns"))
  expect campaign_cell(tab, "Season pass", "Started") == "Mon 09:00"
  expect campaign_cell(tab, "Gala night", "Started") == "Wed 12:00"
}

test "the diary leaves out moves that never carried mail" with test_tabs {
  set_time_limit(120s)
  tab = open_tab("/")
  tab.click(role(:button, "Larkspur Books"))
  for address in ["birch", "cedar", "dogwood", "elm"] { tab.type("Bulk mail from", address) }
  tab.click("Close")
  tab.click("+1 hour")
  tab.click("Isolate Okapi Travel")
  tab.click("Undo")
  expect saved_by(tab).decisions.size == 6
  run_to(tab, "Fri 18:00")
  expect diary_orders(tab) == ["Mon 09:00 Moved bulk mail for Larkspur Books to Elm."]
}

test "the diary keeps each stream's last move in a quarter hour" with test_tabs {
  set_time_limit(120s)
  tab = open_tab("/")
  tab.click(role(:button, "Larkspur Books"))
  tab.type("Bulk mail from", "birch")
  tab.type("Receipts from", "cedar")
  tab.type("Bulk mail from", "elm")
  tab.click("Close")
  tab.click("+1 hour")
  tab.click("Isolate Okapi Travel")
  tab.click("Undo")
  tab.click("+1 hour")
  tab.click("Isolate Marlow Playhouse")
  move(tab, "Marlow Playhouse", :receipts, :cedar)
  tab.click("Undo")
  expect tab.is_visible("It's too late to undo that move.")
  run_to(tab, "Fri 18:00")
  expect diary_orders(tab) == [
    "Mon 09:00 Moved receipts for Larkspur Books to Cedar.",
    "Mon 09:00 Moved bulk mail for Larkspur Books to Elm.",
    "Mon 11:00 Moved bulk mail for Marlow Playhouse to Fir.",
    "Mon 11:00 Moved receipts for Marlow Playhouse to Cedar.",
  ]
}

test "an older save opens with both streams moved, and the diary has a move for each"
    with test_tabs {
  set_time_limit(120s)
  tab = open_stored(
    `{"seed":7,"now":180,"decisions":[{"at":136,"order":{"move":["larkspur","elm"]}}]}`
  )
  expect tab.texts(css("#clock")) == ["Mon 21:00"]
    and not tab.has_text(css("main"), "couldn't be read")
  expect tab.texts(css(".suspects .sender-larkspur .hint"))
    == ["Alone on Elm · 65 complaints · 139 bounced"]
  expect figure(tab, "Late receipts") == ["152", "most on Elm"]
  move(tab, "Larkspur Books", :receipts, :cedar)
  expect figure(tab, "Late receipts") == ["152", "most on Cedar"]
  tab.click("+1 hour")
  tab.reload()
  tab.click(role(:tab, "Campaigns"))
  expect figure(tab, "Late receipts") == ["0", "none over an hour"]
  expect in_queue(tab, "Staff picks") == "728"
  run_to(tab, "Fri 18:00")
  expect diary_orders(tab) == [
    "Mon 10:00 Moved receipts for Larkspur Books to Elm.",
    "Mon 10:00 Moved bulk mail for Larkspur Books to Elm.",
    "Mon 21:00 Moved receipts for Larkspur Books to Cedar.",
  ]
}

// With so few choices, moves often overtake each other, and end where they began.
type Choice = Int where 0 <= it <= 2
type Step = move(Choice, Stream, Choice) | toggle_pause

test "each quarter hour, the diary has her pauses, and a move for just those whose mail moved" (
  quarters: [[Step; 5]; 4],
) {
  var played = Week(7), expected = List<(Int, Text)>()
  for steps in quarters {
    before = copy played.plan
    var given = List<Order>()
    for step in steps {
      order: Order = match step {
        :move(who, stream, to) =>
          :move([Sender.larkspur, :okapi, :marlow][who], stream, [Address.alder, :birch, :elm][to])
        :toggle_pause => if played.plan.is_paused(:tickets) {
          :resume(:tickets)
        } else {
          :pause(:tickets)
        }
      }

      if not played.decide(order) { continue }
      if order is :move(sender, stream, _) {
        given.retain(
          each => not (each is :move(whose, moved, _) and whose == sender and moved == stream)
        )
      }

      given.push(order)
    }

    for order in given {
      if order is :move(sender, stream, _)
          and played.plan.address_of(sender, stream) == before.address_of(sender, stream) {
        continue
      }

      expected.push((played.now, orders.describe(order)))
    }

    played.advance_to(played.now + 1)
  }

  expect diary(played, []).map(line => (line.at, line.words)) == expected
}

test "the diary has a launch before the orders that answered it" with test_tabs {
  set_time_limit(120s)
  tab = open_at("Tue 13:00", [("Tue 12:45", :pause(:book_club))])
  open_file(tab, "Larkspur Books")
  tab.click("Pause Signed editions")
  tab.click(css("dialog [aria-label='Isolate Larkspur Books']"))
  run_to(tab, "Fri 18:00")
  expect tab.texts(css(".diary li")).filter(line => line.starts_with("Tue")) == [
    "Tue 12:45 Paused “Join the book club” by Larkspur Books.",
    "Tue 13:00 Larkspur Books launched “Signed editions” to a bought list.",
    "Tue 13:00 Paused “Signed editions” by Larkspur Books.",
    "Tue 13:00 Moved bulk mail for Larkspur Books to Elm.",
  ]
}

test "the diary tells the week in the order in which she saw it happen" {
  set_time_limit(120s)
  seed = each(1..=8)
  var played = Week(seed), chance = random.new(seed), seen = List<Text>()
  bought = Campaign.all.filter(campaign => played.schedule.is_bought(campaign))
  while not played.is_over() {
    running = played.schedule.launched_by(played.now)
    played.advance_to(played.now + 1)
    for campaign in played.schedule.launched_by(played.now) {
      if running.has(campaign) or not bought.has(campaign) { continue }
      seen.push("{campaign.sender.label} launched “{campaign.title}” to a bought list.")
    }

    // Launches are on the hour, and she gives orders in most hours.
    if played.now % 4 != 0 { continue }
    for _ in 0..chance.below(4) {
      campaign = bought[chance.below(bought.size)]
      order = [Order.pause(campaign), :resume(campaign), :resend(campaign)][chance.below(3)]
      if played.decide(order) { seen.push(orders.describe(order)) }
    }
  }

  expect diary(played, bought).map(line => line.words) == seen
}
