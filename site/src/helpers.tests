// What the page tests share. A time is written as the page shows it, such as "Tue 15:00".
import json
import test_tabs { BrowserTab, css, open_blank_tab, wait }
import ./rules/campaigns { Stream }
import ./rules/cast { Address, Sender }
import ./rules/clock { Tick }
import ./rules/plan { Order }
import ./rules/week { Decision, Week }
import ./saved { Saved }

pub const damaged_notice = "Your saved week couldn't be read, so this is a new one."

pub fn tick_at(time: Str) -> Tick {
  List.filled_by(clock.shift_end + 1, tick => clock.label(tick)).find(time)
    else panic("no such time")
}

pub fn decisions_of(given: [(Str, Order)]) -> List<Decision> {
  given.map(((at, order)) => Decision { at: tick_at(at), order })
}

// The simulated week, to compare with what the page shows.
pub fn week_at(time: Str, given: [(Str, Order)] = [], seed: Int = 7) -> Week {
  Week.replay(seed, decisions_of(given), tick_at(time))
}

// Opens the page on that week.
pub fn open_at(
  time: Str,
  given: [(Str, Order)] = [],
  seed: Int = 7,
  browser: Str = "tab",
) -> BrowserTab {
  stored = Saved { seed, now: tick_at(time), decisions: decisions_of(given) }
  open_stored(json.encode(stored), browser: browser)
}

// Opens the page with any text for its save.
pub fn open_stored(text: Str, browser: Str = "tab") -> BrowserTab {
  tab = open_blank_tab(browser: browser)
  tab.store(:local, "week", text)
  tab.visit("/")
  tab
}

pub fn saved_by(tab: BrowserTab) -> Saved {
  json.decode<Saved>(tab.stored(:local, "week") else panic("the week has been saved"))
}

// Another tab runs the clock.
pub fn run_to(tab: BrowserTab, time: Str) {
  tab.store(:local, "week", json.encode(Saved { ..saved_by(tab), now: tick_at(time) }))
  wait(100ms)
  expect tab.texts(css("#clock")) == [time]
}

pub fn skip_hours(tab: BrowserTab, hours: Int) {
  for _ in 0..hours { tab.click("+1 hour") }
}

pub fn close_any_dialog(tab: BrowserTab) {
  if tab.count(css("dialog")) > 0 { tab.click("Close") }
}

// It's opened from the map, unless another button is named.
pub fn open_file(tab: BrowserTab, customer: Str, button: Str? = none) {
  close_any_dialog(tab)
  if button is some(label) { tab.click(label) } else { tab.click("Open the file on {customer}") }
  expect tab.texts(css("dialog h2")) == [customer]
}

// Opens the customer's file, moves the stream, and closes the file again.
pub fn move(tab: BrowserTab, customer: Str, stream: Stream, to: Address, button: Str? = none) {
  open_file(tab, customer, button: button)
  tab.type(if stream == :bulk { "Bulk mail from" } else { "Receipts from" }, to.name)
  tab.click("Close")
}

// Where the ranking says that a customer sends from, such as "Shares Alder".
pub fn placement_of(tab: BrowserTab, sender: Sender) -> Text {
  tab.texts(css(".suspects .sender-{sender.name} .hint"))[0].cut_text(" · ").0
}

// The count of one of the figures above the map, and then its note.
pub fn figure(tab: BrowserTab, label: Str) -> List<Text> {
  i = tab.texts(css(".figures dt")).find(label) else panic("no such figure")
  tab.texts(css(".figures div:nth-child({i + 1}) dd"))
}

// This selects the campaign's row in the file if one is open, and otherwise in the Campaigns tab.
pub fn campaign_row(tab: BrowserTab, title: Str) -> Text {
  within = if tab.count(css("dialog")) > 0 { "dialog" } else { "main" }
  "{within} tr:has([aria-label$=' {title}'])"
}

pub fn campaign_cell(tab: BrowserTab, title: Str, heading: Str) -> Text {
  tab.texts(css("{campaign_row(tab, title)} > [data-label='{heading}']"))[0]
}

pub fn in_queue(tab: BrowserTab, title: Str) -> Text { campaign_cell(tab, title, "In queue") }

pub fn buttons(tab: BrowserTab, title: Str) -> List<Text> {
  tab.texts(css("{campaign_row(tab, title)} button"))
}

// Her orders, as Friday's diary lists them.
pub fn diary_orders(tab: BrowserTab) -> List<Text> { tab.texts(css(".diary li:not(.launch)")) }
