import ./mail { Tally }

fn sent(campaign: Campaign, complaints: Int, from: Address = :alder) -> Entry {
  Entry {
    hour: 0,
    campaign,
    address: from,
    provider: :yonder,
    tally: Tally { accepted: 1000, complaints },
  }
}

fn route(address: Address, state: routes.State, waiting: Int) -> Route {
  Route { address, provider: :yonder, state, pace_per_hour: 8, last_hour: Tally {}, waiting }
}

test "a spoiler's clean campaigns and paused ones aren't offenders" {
  recent = [sent(:book_club, 40), sent(:staff_picks, 1), sent(:gala_night, 60)]
  var orders = Plan()
  expect offenders(recent, orders, 80) == [:gala_night, :book_club]
  _ = orders.apply(:pause(:gala_night))
  expect offenders(recent, orders, 80) == [:book_club]
}

test "an offender who shares an address comes first" {
  recent = [sent(:book_club, 40), sent(:gala_night, 60, from: :birch)]
  var orders = Plan()
  expect advise(recent, [], orders, 80) == :spoiling(:gala_night, :birch)
  _ = orders.apply(:move(:marlow, :elm))
  expect advise(recent, [], orders, 80) == :spoiling(:book_club, :alder)
}

test "the blame goes by all of the campaign's complaints, and none about the customer's other mail" {
  recent = [
    sent(:book_club, 30), sent(:book_club, 20, from: :cedar), sent(:book_club, 20, from: :cedar),
    sent(:book_club, 0, from: :elm), sent(:staff_picks, 3, from: :elm),
  ]
  var orders = Plan()
  _ = orders.apply(:move(:larkspur, :elm))
  expect advise(recent, [], orders, 80) == :spoiling(:book_club, :cedar)
}

test "without an offender, the advice is about the longest queue, if it's long" {
  expect advise([], [route(:alder, :backing_off, 299)], Plan(), 80) == :calm
  busy = [route(:alder, :backing_off, 200), route(:alder, :steady, 200), route(:elm, :spent, 300)]
  expect advise([], busy, Plan(), 80) == :backed_up(:alder, false)
  expect advise([], busy[1..], Plan(), 80) == :backed_up(:elm, true)
}
