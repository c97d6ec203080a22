import test_tabs { css, open_tab }
import ../helpers { move, skip_hours, week_at }
import ../rules/mail { Tally }

with test_tabs

test "each provider shows its replies of the last four ticks" {
  var expected = List<Text>()
  for lane in week_at("Mon 09:00").lanes {
    var sum = Tally {}
    for address in Address.all {
      for reading in lane.readings_of(address)[128..] { sum.add(reading.replies) }
    }

    expected.append([
      lane.provider.label,
      "{sum.accepted} accepted",
      "{sum.refused} refused, {sum.bounced} bounced",
    ])
  }

  expect open_tab("/").texts(css("#flow .provider text")) == expected
}

test "lines join the right boxes, and an address that sends nothing has none" {
  tab = open_tab("/")

  // Birch's middle is at 88, Yonder's at 220, Juniper's at 330 and Dogwood's at 205.
  expect tab.attribute(css("[data-route=birch-yonder] .pipe"), "d")
    == "M510 92.5 C609 92.5 609 206.5 709 206.5"
  expect tab.attribute(css("#flow .sender-juniper .pipe"), "d")
    == "M171 330 C230 330 230 205 290 205"
  expect tab.count(css("#flow .route")) == 16 and tab.count(css("[data-route^=elm]")) == 0
  expect tab.texts(css("#flow .unused .usage")) == ["New: 0/600", "New: 0/600"]
}

test "a customer is joined to each address that they use, with a line of its own for receipts" {
  tab = open_tab("/")
  expect tab.count(css("#flow .sender .pipe")) == 8 and tab.count(css("#flow .receipts")) == 0
  tab.click("Open the file on Juniper Pets")
  tab.type("Receipts from", "fir")

  // Fir's middle is at 323.
  expect tab.attribute(css("#flow .sender-juniper > .pipe"), "d")
    == "M171 330 C230 330 230 205 290 205"
  expect tab.attribute(css("#flow .sender-juniper .receipts .pipe"), "d")
    == "M171 330 C230 330 230 323 290 323"
  expect tab.texts(css(".legend .receipts")) == ["Receipts, sent apart"]
  expect tab.count(css("#flow .unused")) == 1
  tab.type("Bulk mail from", "fir")
  expect tab.count(css("#flow .sender .pipe")) == 8 and tab.count(css("#flow .receipts")) == 0
}

test "an address shows its use of the allowance, and the mail that's waiting for it" {
  tab = open_tab("/")
  tab.click("Isolate Pennywhistle Deals")
  skip_hours(tab, 14)
  played = week_at("Mon 23:00", [("Mon 09:00", :move(:pennywhistle, :bulk, :elm))])
  waiting =
    played.count_queued(campaign => campaign.sender == :pennywhistle and campaign.kind != :receipts)
  expect tab.texts(css("#address-elm text.small"))
    == ["New: 600/600", "{waiting.with_commas()} waiting"]
}

test "the map fits a phone or a tablet, and its words stay in their boxes, large enough to read" {
  set_time_limit(120s)
  tab = open_tab("/")
  tab.click("Isolate Pennywhistle Deals")
  skip_hours(tab, 9)
  for (width, least_height) in [(390, 11.5), (320, 8.5), (600, 11.5), (800, 9.5)] {
    tab.resize(width, 800)
    expect not tab.overflows_horizontally(css("html"))
    expect tab.texts(css("#flow .provider .name")) == ["Heronmail", "Quillbox", "Yonder", "Tinpost"]
    for group in 1..=tab.count(css("#flow > g")) {
      within = "#flow > g:nth-of-type({group})"
      for line in 1..=tab.count(css("{within} text")) {
        frame = tab.bounding_box(css("{within} rect"))
        words = tab.bounding_box(css("{within} text:nth-of-type({line})"))
        expect 0.0 <= frame.x <= words.x and words.height >= least_height
        expect words.x + words.width <= frame.x + frame.width <= F64(width)
      }
    }
  }
}
