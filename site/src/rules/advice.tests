import ./mail { Tally }

fn sent(campaign: Campaign, complaints: Int) -> Entry {
  Entry {
    hour: 0,
    campaign,
    address: :alder,
    provider: :yonder,
    tally: Tally { accepted: 1000, complaints },
  }
}

fn route(address: Address, state: routes.State, waiting: Int) -> Route {
  Route { address, provider: :yonder, state, pace_per_hour: 8, last_hour: Tally {}, waiting }
}

test "a spoiler's clean campaigns and paused ones aren't offenders" {
  recent = [sent(:book_club, 40), sent(:staff_picks, 1), sent(:gala_night, 60)]
  var orders = Plan()
  expect offenders(recent, orders, 80) == [:gala_night, :book_club]
  _ = orders.apply(:pause(:gala_night))
  expect offenders(recent, orders, 80) == [:book_club]
}

test "an offender who shares an address comes first" {
  var orders = Plan()
  expect advise([:gala_night, :book_club], [], orders) == :spoiling(:gala_night)
  _ = orders.apply(:move(:marlow, :elm))
  expect advise([:gala_night, :book_club], [], orders) == :spoiling(:book_club)
}

test "without an offender, the advice is about the longest queue, if it's long" {
  expect advise([], [route(:alder, :backing_off, 299)], Plan()) == :calm
  busy = [route(:alder, :backing_off, 200), route(:alder, :steady, 200), route(:elm, :spent, 300)]
  expect advise([], busy, Plan()) == :backed_up(:alder, false)
  expect advise([], busy[1..], Plan()) == :backed_up(:elm, true)
}
