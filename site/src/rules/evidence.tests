fn sent(hour: Int, accepted: Int, complaints: Int = 0, bounced: Int = 0) -> Entry {
  Entry {
    hour,
    campaign: :tickets,
    address: :birch,
    tally: Tally { accepted, complaints, bounced },
  }
}

const hour_20 = 80

test "mail counts as far as its complaints have had time to arrive" {
  // All of the first counts, half of the second and none of the third.
  found = weigh([sent(5, 1000, 4), sent(14, 1000, 2), sent(19, 9000)], hour_20)
  expect found.sample == 1500 and found.rate() == 40 and found.tally.accepted == 11_000
}

test "the same rate only convicts when there's enough of it" {
  expect weigh([sent(0, 400, 4)], hour_20).verdict() == :watch
  expect weigh([sent(0, 1600, 16)], hour_20).verdict() == :spoiling
  expect weigh([sent(0, 1600, 16)], hour_20).cautious_rate() == 50
}

test "a rate at the limit is clean" {
  expect weigh([sent(0, 10_000, 30)], hour_20).verdict() == :clean
  expect weigh([sent(0, 10_000, 31)], hour_20).verdict() == :watch
}

test "bounces come at once, and are worth watching but never convict" {
  expect weigh([sent(20, 980, bounced: 20)], hour_20).verdict() == :too_little_mail
  expect weigh([sent(20, 979, bounced: 21)], hour_20).verdict() == :watch
  expect weigh([sent(0, 500, bounced: 500)], hour_20).verdict() == :watch
}

test "nothing is said of no mail, or of very little with under six complaints" {
  expect weigh([], hour_20).verdict() == :too_little_mail
  expect weigh([sent(0, 199, 5)], hour_20).verdict() == :too_little_mail
}

test "six complaints convict very little mail, even if it's bouncing, and it still has no rate" {
  found = weigh([sent(0, each(6, 199), each(6, 50), bounced: each(0, 300))], hour_20)
  expect found.verdict() == :spoiling and found.rate() is none
}

test "complaints that convict some mail would convict less of it" (
  complaints: u8,
  samples: [u16; 2],
  bounced: u8,
) {
  tally = Tally { accepted: 1000, complaints, bounced }
  (less, more) = (min(samples[0], samples[1]), max(samples[0], samples[1]))
  if (Evidence { tally, sample: more }).verdict() == :spoiling {
    expect (Evidence { tally, sample: less }).verdict() == :spoiling
  }
}
