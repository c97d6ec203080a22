// Sends what the share allows of `wanted`, ends the day, and returns the next day's share.
fn next_share(
  edit warmup: Warmup,
  wanted: Int,
  refused: Int = 0,
  bounced: Int = 0,
  complaints: Int = 0,
) -> Int {
  for _ in 0..wanted { _ = warmup.spend() }
  for _ in 0..refused { warmup.note_reply(:refused) }
  for _ in 0..bounced { warmup.note_reply(:bounced) }
  for _ in 0..complaints { warmup.note_complaint() }
  warmup.start_day()
  warmup.share()
}

// The share that follows a second day, on which it's 120.
fn third_share(wanted: Int, refused: Int = 0, bounced: Int = 0, complaints: Int = 0) -> Int {
  var warmup = Warmup(10)
  _ = next_share(edit warmup, 60)
  next_share(edit warmup, wanted, refused, bounced, complaints)
}

test "a provider's share of the first day is its percentage of 600" {
  var warmup = Warmup(30)
  for _ in 0..180 { expect warmup.spend() }
  expect not warmup.spend() and warmup.used == 180
}

test "clean, busy days double the share up to the top of the ladder" {
  var warmup = Warmup(10)
  shares = List.filled_by(7, _ => next_share(edit warmup, 5000))
  expect shares == [120, 240, 480, 960, 1920, 1920, 1920]
}

test "the share only grows if half of it was used" {
  expect third_share(0) == 120 and third_share(59) == 120 and third_share(60) == 240
}

test "some trouble holds the share, and more halves it" {
  expect third_share(120, refused: 20) == 240 and third_share(120, refused: 21) == 120
  expect third_share(120, bounced: 20) == 120 and third_share(120, bounced: 21) == 60
  expect third_share(120, complaints: 4) == 120 and third_share(120, complaints: 5) == 60
}

test "the share never falls below the first day's" {
  var warmup = Warmup(10)
  expect next_share(edit warmup, 60, complaints: 60) == 60
}
