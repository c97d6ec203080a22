import json
import test_tabs { BrowserTab, css, open_tab, role, wait }
import ./helpers { open_stored, placement_of, saved_by }

with test_tabs

test "a reload brings back the same week, with her orders in it" {
  tab = open_tab("/")
  tab.click("+1 hour")
  tab.click("Isolate Larkspur Books")
  tab.click("+1 hour")
  tab.click("Isolate Okapi Travel")
  before = tab.texts(css("main"))
  tab.reload()
  expect tab.texts(css("main")) == before and tab.texts(css("#clock")) == ["Mon 11:00"]

  // The campaign that had already been caught doesn't stop the clock again.
  tab.click("Run")
  wait(2100ms)
  expect tab.texts(css("#clock")) == ["Mon 11:30"]
}

test "two tabs share one week, and the one that's used last leads" {
  (first, second) = (open_tab("/"), open_tab("/"))
  first.click("Run")
  wait(500ms)
  second.click("Run")
  wait(1700ms)
  expect second.texts(css("#clock")) == ["Mon 09:15"] and first.is_visible("Run")
  first.click("Isolate Okapi Travel")
  wait(5s)
  expect first.texts(css("main")) == second.texts(css("main"))
  expect second.texts(css("#clock")) == ["Mon 09:15"] and second.is_disabled("Isolate Okapi Travel")
}

// What another tab would save at its next tick. A browser takes a moment to tell it of this tab's
// saves, so that one can land on top of them.
fn next_tick_elsewhere(tab: BrowserTab) -> Text {
  known = saved_by(tab)
  json.encode(Saved { ..known, now: known.now + 1 })
}

test "an order isn't lost when it crosses with a tick of another tab's clock" {
  tab = open_tab("/")
  tab.click("+1 hour")
  crossing = next_tick_elsewhere(tab)
  tab.click("Isolate Okapi Travel")
  tab.store(:local, "week", crossing)
  wait(100ms)
  tab.reload()
  expect placement_of(tab, :okapi) == "Alone on Elm, receipts from Alder"
}

test "the clock waits while a file is open, even if another tab was running it" {
  (first, second) = (open_tab("/"), open_tab("/"))
  first.click("Run")
  wait(1500ms)
  second.click(role(:button, "Okapi Travel"))
  wait(10s)
  expect second.texts(css("#clock")) == ["Mon 09:15"] and second.count(css("dialog")) == 1
}

test "a clock that's racing in another tab can be stopped from this one" {
  (first, second) = (open_tab("/"), open_tab("/"))
  first.click("8×")
  first.click("Run")
  wait(200ms)
  second.click("Run")
  wait(500ms)
  second.click("Stop")
  wait(10s)
  expect first.texts(css("#clock")) == ["Mon 09:15"] and first.is_visible("Run")
}

type Act = isolate | pause | move | skip_hour | run | open_file | start_week | replay_week

fn perform(tab: BrowserTab, act: Act) {
  match act {
    :isolate => tab.click("Isolate Okapi Travel")
    :pause => {
      tab.click(role(:tab, "Campaigns"))
      tab.click("Pause Daily deals")
      tab.click(role(:tab, "Routes"))
    }
    :move => {
      tab.click(role(:button, "Okapi Travel"))
      tab.type("Bulk mail from", "cedar")
    }
    :skip_hour => tab.click("+1 hour")
    :run => tab.click("Run")
    :open_file => tab.click(role(:button, "Okapi Travel"))
    :start_week => {
      tab.click("New week")
      tab.type(css("dialog input"), "12")
      tab.click("Start")
    }
    :replay_week => {
      tab.click("New week")
      tab.click("Replay week 7")
    }
  }
}

fn week_shown(tab: BrowserTab) -> List<Text> { tab.texts(css(".time, main")) }

test "whatever she does goes as it would with one tab, though another was running the clock" {
  set_time_limit(120s)
  act = each(Act.all)
  (other, tab, alone) = (open_tab("/"), open_tab("/"), open_tab("/", browser: "another"))
  for each_tab in [other, alone] { each_tab.click("+1 hour") }
  other.click("Run")
  wait(500ms)
  crossing = next_tick_elsewhere(tab)
  for each_tab in [tab, alone] { perform(each_tab, act) }
  tab.store(:local, "week", crossing)
  wait(2200ms)
  expect week_shown(tab) == week_shown(alone) and week_shown(other) == week_shown(alone)
  expect tab.count(css("dialog")) == alone.count(css("dialog")) and other.is_visible("Run")
  (kept, right) = (saved_by(tab), saved_by(alone))
  expect (kept.seed, kept.now, kept.decisions) == (right.seed, right.now, right.decisions)
}

test "a tab doesn't fight with another version of the page over the save" {
  (theirs, time) = each(
    (`{"seed":7,"now":140}`, "Mon 11:00"),
    ("unreadable", "Mon 10:00"),
    (`{"seed":7,"now":140,"decisions":[{"at":400,"order":{"pause":"book_club"}}]}`, "Mon 10:00"),
  )

  tab = open_tab("/")
  tab.click("+1 hour")
  tab.store(:local, "week", theirs)
  wait(100ms)
  expect tab.stored(:local, "week") == theirs and tab.texts(css("#clock")) == [time]
  expect not tab.is_visible(notice)
}

const notice = "Your saved week couldn't be read, so this is a new one."

test "a damaged save gives a fresh week 7, and says so until she goes on" {
  tab = open_stored(
    each(
      `{"seed":4,"now":140,"decisions":[{"at":400,"order":{"pause":"book_club"}}]}`,
      `{"seed":4,"now":`,
      `{"seed":4,"now":200,"decisions":[{"at":100,"order":{"pause":"book_club"}}]}`,
      `{"seed":4,"now":200,"decisions":[{"at":150,"order":{"pause":"book_club"}},{"at":140,"order":{"pause":"tickets"}}]}`,
      "nonsense",
      "",
      `{"seed":7,"now":9000}`,
      `{"seed":7,"now":3}`,
    )
  )

  expect tab.texts(css("#clock")) == ["Mon 09:00"] and tab.is_visible("Week 7 ends Fri 18:00")
  expect tab.is_visible(notice) and tab.has_text(css(".banner"), "Good morning.")
  tab.click("+1 hour")
  expect not tab.is_visible(notice)
  tab.reload()
  expect tab.texts(css("#clock")) == ["Mon 10:00"] and not tab.is_visible(notice)
}

test "neither a first visit nor a sound save says that anything was lost" {
  expect not open_tab("/", browser: "another").is_visible(notice)
  tab = open_stored(
    `{"seed":4,"now":140,"decisions":[{"at":140,"order":{"pause":"daily_deals"}},{"at":140,"order":{"pause":"tickets"}}]}`
  )

  expect tab.texts(css("#clock")) == ["Mon 11:00"] and not tab.is_visible(notice)
  expect ["pennywhistle", "marlow"].all(
    name => tab.has_text(css(".suspects .sender-{name}"), "1 paused")
  )
}

test "word of a lost week stays, in every tab and after a reload, until she has done something" {
  set_time_limit(120s)
  act = each(Act.all)
  (tab, other) = (open_stored(`{"seed":4,"now":`), open_tab("/"))
  tab.click("3×")
  tab.click("Help")
  tab.click("Close")
  wait(1m)
  tab.reload()
  expect tab.is_visible(notice) and other.is_visible(notice)

  perform(tab, act)
  wait(100ms)
  stays = act == :open_file
  expect tab.has_text(css("main"), notice) == stays and other.is_visible(notice) == stays
  tab.reload()
  expect tab.is_visible(notice) == stays
}
