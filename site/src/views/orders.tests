import test_tabs { css, open_tab, role, wait }
import ../helpers {
  buttons, campaign_cell, campaign_row, diary_orders, figure, in_queue, move, open_at, open_file,
  run_to,
}

with test_tabs

test "there's nothing to resend on Monday morning" {
  tab = open_tab("/")
  for sender in Sender.all {
    open_file(tab, sender.label)
    expect Set.of(tab.texts(css("dialog tbody button"))) == Set.of(["Pause"])
  }
}

test "Resend puts one campaign's expired mail back, and the dropped mail is still counted" {
  tab = open_at("Tue 15:00")
  open_file(tab, "Okapi Travel")
  expect buttons(tab, "Fare watch") == ["Resend 104", "Pause"]
  expect buttons(tab, "Boarding passes") == ["Pause"]
  expect in_queue(tab, "Fare watch") == "445" and figure(tab, "Waiting now")[0] == "5,333"
  dropped = figure(tab, "Dropped, 24 h")

  tab.click("Resend 104 of Fare watch")
  expect tab.is_visible("Resent “Fare watch” by Okapi Travel.")
  expect in_queue(tab, "Fare watch") == "549" and figure(tab, "Waiting now")[0] == "5,437"
  expect figure(tab, "Dropped, 24 h") == dropped and dropped[0] == "1,218"
  expect buttons(tab, "Fare watch") == ["Pause"]

  open_file(tab, "Pennywhistle Deals")
  expect buttons(tab, "Daily deals") == ["Resend 624", "Pause"]
  expect in_queue(tab, "Daily deals") == "2,345"

  // The button is only in the file.
  tab.click("Close")
  tab.click(role(:tab, "Campaigns"))
  expect buttons(tab, "Daily deals") == ["Pause"]
}

test "resent mail follows a move, and is kept across a reload and in another tab" {
  set_time_limit(120s)
  tab = open_at("Tue 15:00")
  other = open_tab("/")
  open_file(tab, "Okapi Travel")
  tab.click("Resend 104 of Fare watch")
  wait(100ms)
  expect figure(other, "Waiting now")[0] == "5,437"
  tab.type("Bulk mail from", "cedar")
  tab.click("Close")
  tab.click("+1 hour")
  for _ in 0..2 {
    open_file(tab, "Okapi Travel")
    expect in_queue(tab, "Fare watch") == "85" and buttons(tab, "Fare watch") == ["Pause"]
    tab.reload()
  }

  other.click("+1 hour")
  open_file(other, "Okapi Travel")
  expect (in_queue(other, "Fare watch"), campaign_cell(other, "Fare watch", "Accepted"))
    == ("0", "1,006")
}

test "expired mail that isn't resent stays undelivered, and leaves the button after 24 hours" {
  set_time_limit(120s)
  tab = open_at("Tue 17:00", [("Tue 15:00", :move(:okapi, :bulk, :cedar))])
  open_file(tab, "Okapi Travel")
  expect campaign_cell(tab, "Fare watch", "Accepted") == "902"
  run_to(tab, "Wed 11:00")
  expect buttons(tab, "Fare watch") == ["Resend 104", "Pause"]
  run_to(tab, "Wed 12:00")
  expect buttons(tab, "Fare watch") == ["Resend 78", "Pause"]
  run_to(tab, "Wed 15:00")
  expect buttons(tab, "Fare watch") == ["Pause"]
}

test "resent receipts are late at once" {
  tab = open_at("Tue 15:00", [("Mon 09:00", :pause(:tickets)), ("Tue 10:00", :resume(:tickets))])
  open_file(tab, "Marlow Playhouse")
  expect in_queue(tab, "Your tickets") == "0" and figure(tab, "Late receipts")[0] == "185"
  tab.click("Resend 34 of Your tickets")
  expect figure(tab, "Late receipts")[0] == "219"
  run_to(tab, "Tue 16:00")
  expect in_queue(tab, "Your tickets") == "0" and figure(tab, "Late receipts")[0] == "166"
}

test "resent mail stays paused, and expires after another day" {
  set_time_limit(120s)
  tab = open_at("Tue 12:00", [("Mon 09:00", :pause(:vet_reminders))])
  open_file(tab, "Juniper Pets")
  expect figure(tab, "Waiting now")[1] == "and 400 paused"
  tab.click("Resend 50 of Vet reminders")
  expect buttons(tab, "Vet reminders") == ["Resume"]
  expect figure(tab, "Waiting now")[1] == "and 450 paused"
  expect figure(tab, "Late receipts")[0] == "556"
  run_to(tab, "Wed 11:45")
  expect in_queue(tab, "Vet reminders") == "450"
  run_to(tab, "Wed 12:00")
  expect in_queue(tab, "Vet reminders") == "400"
}

test "on Friday, resent mail has arrived but wasn't on time, and the diary has the resend" {
  set_time_limit(120s)
  tab = open_at("Wed 04:00", [
    ("Mon 09:00", :pause(:class_reminders)), ("Wed 00:00", :resume(:class_reminders)),
  ])
  open_file(tab, "Fernway Fitness")
  tab.click("Resend 686 of Class reminders")
  tab.click("Close")
  run_to(tab, "Fri 18:00")
  expect tab.texts(css(".debrief tbody tr > *"))[..12] == [
    "You", "65%", "84%", "77%", "9,271", "466", "By the book", "91%", "97%", "96%", "3,555", "277",
  ]
  expect diary_orders(tab) == [
    "Mon 09:00 Paused “Class reminders” by Fernway Fitness.",
    "Wed 00:00 Resumed “Class reminders” by Fernway Fitness.",
    "Wed 04:00 Resent “Class reminders” by Fernway Fitness.",
  ]
}

test "Resend is disabled on Friday evening" {
  set_time_limit(120s)
  tab = open_at("Fri 18:00")
  open_file(tab, "Pennywhistle Deals")
  expect buttons(tab, "Daily deals") == ["Resend 2,665", "Pause"]
  expect tab.is_disabled("Resend 2,665 of Daily deals")
}

test "a second press doesn't resend again or pause the campaign" {
  set_time_limit(120s)
  (width, uses_keys) = (each(390, 1280), each(false, true))
  tab = open_at("Tue 15:00")
  tab.resize(width, 900)
  open_file(tab, "Okapi Travel")
  if uses_keys {
    tab.press_in("Resend 104 of Fare watch", "enter")
    expect tab.is_focused(css("{campaign_row(tab, "Fare watch")} .orders"))
    tab.press("enter")
  } else {
    tab.double_click("Resend 104 of Fare watch")
  }

  expect buttons(tab, "Fare watch") == ["Pause"] and in_queue(tab, "Fare watch") == "549"
}
