// What the page tests share. A time is written as the page shows it, such as "Tue 15:00".
import json
import test_tabs { BrowserTab, css, open_blank_tab, wait }
import ./rules/clock { Tick }
import ./rules/plan { Order }
import ./rules/week { Decision, Week }
import ./saved { Saved }

pub fn tick_at(time: Str) -> Tick {
  List.filled_by(clock.shift_end + 1, tick => clock.label(tick)).find(time)
    else panic("no such time")
}

pub fn decisions_of(given: [(Str, Order)]) -> List<Decision> {
  given.map(((at, order)) => Decision { at: tick_at(at), order })
}

// The simulated week, to compare with what the page shows.
pub fn week_at(time: Str, given: [(Str, Order)] = [], seed: Int = 7) -> Week {
  Week.replay(seed, decisions_of(given), tick_at(time))
}

// Opens the page on that week.
pub fn open_at(
  time: Str,
  given: [(Str, Order)] = [],
  seed: Int = 7,
  browser: Str = "tab",
) -> BrowserTab {
  stored = Saved { seed, now: tick_at(time), decisions: decisions_of(given) }
  open_stored(json.encode(stored), browser: browser)
}

// Opens the page with any text for its save.
pub fn open_stored(text: Str, browser: Str = "tab") -> BrowserTab {
  tab = open_blank_tab(browser: browser)
  tab.store(:local, "week", text)
  tab.visit("/")
  tab
}

pub fn saved_by(tab: BrowserTab) -> Saved {
  json.decode<Saved>(tab.stored(:local, "week") else panic("the week has been saved"))
}

// Another tab runs the clock.
pub fn run_to(tab: BrowserTab, time: Str) {
  tab.store(:local, "week", json.encode(Saved { ..saved_by(tab), now: tick_at(time) }))
  wait(100ms)
  expect tab.texts(css("#clock")) == [time]
}

// Her orders, as Friday's diary lists them.
pub fn diary_orders(tab: BrowserTab) -> List<Text> { tab.texts(css(".diary li:not(.launch)")) }
