import test_tabs { css, open_tab, wait }
import ./helpers { damaged_notice, open_at, open_stored, placement_of }

with test_tabs

test "a reload brings back the same week, with her orders in it" {
  tab = open_tab("/")
  tab.click("+1 hour")
  tab.click("Isolate Larkspur Books")
  tab.click("+1 hour")
  tab.click("Isolate Okapi Travel")
  before = tab.texts(css("main"))
  tab.reload()
  expect tab.texts(css("main")) == before and tab.texts(css("#clock")) == ["Mon 11:00"]

  // The campaign that had already been caught doesn't stop the clock again.
  tab.click("Run")
  wait(2100ms)
  expect tab.texts(css("#clock")) == ["Mon 11:30"]
}

test "a damaged save gives a fresh week 7, and says so until she goes on" {
  tab = open_stored(
    each(
      `{"seed":4,"now":140,"decisions":[{"at":400,"order":{"pause":"book_club"}}]}`,
      `{"seed":4,"now":`,
      `{"seed":4,"now":200,"decisions":[{"at":100,"order":{"pause":"book_club"}}]}`,
      `{"seed":4,"now":200,"decisions":[{"at":150,"order":{"pause":"book_club"}},{"at":140,"order":{"pause":"tickets"}}]}`,
      "nonsense",
      "",
      `{"seed":7,"now":9000}`,
      `{"seed":7,"now":3}`,
    )
  )

  expect tab.texts(css("#clock")) == ["Mon 09:00"] and tab.is_visible("Week 7 ends Fri 18:00")
  expect tab.is_visible(damaged_notice) and tab.has_text(css(".banner"), "Good morning.")
  tab.click("+1 hour")
  expect not tab.is_visible(damaged_notice)
  tab.reload()
  expect tab.texts(css("#clock")) == ["Mon 10:00"] and not tab.is_visible(damaged_notice)
}

test "neither a first visit nor a sound save is said to be damaged" {
  expect not open_tab("/", browser: "another").is_visible(damaged_notice)
  tab = open_stored(
    `{"seed":4,"now":140,"decisions":[{"at":140,"order":{"pause":"daily_deals"}},{"at":140,"order":{"pause":"tickets"}}]}`
  )

  expect tab.texts(css("#clock")) == ["Mon 11:00"] and not tab.is_visible(damaged_notice)
  expect ["pennywhistle", "marlow"].all(
    name => tab.has_text(css(".suspects .sender-{name}"), "1 paused")
  )
}

test "an order that's given while the storage is full is saved once there's room" {
  notice = "Your changes couldn't be saved on this device."
  tab = open_at("Mon 10:00")
  tab.set_storage_full(true)
  tab.click("Isolate Okapi Travel")
  expect placement_of(tab, :okapi) == "Alone on Elm, receipts from Alder"
  expect tab.is_visible(notice)
  tab.click("+1 hour")
  tab.set_storage_full(false)
  tab.click("+1 hour")
  expect not tab.is_visible(notice)
  tab.reload()
  expect tab.texts(css("#clock")) == ["Mon 12:00"]
  expect placement_of(tab, :okapi) == "Alone on Elm, receipts from Alder"
}
