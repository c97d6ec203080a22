import ./evidence
import ./mail { Tally }

fn sent(campaign: Campaign, complaints: Int, from: Address = :alder) -> Entry {
  Entry { hour: 0, campaign, address: from, tally: Tally { accepted: 1000, complaints } }
}

fn route(address: Address, state: routes.State, waiting: Int) -> Route {
  Route { address, provider: :yonder, state, pace_per_hour: 8, last_hour: Tally {}, waiting }
}

// Each of these is caught at the tick that's given with it.
fn caught(times: [(Campaign, Tick)]) -> Catches {
  var catches = Catches()
  for (campaign, at) in times {
    recent = [sent(campaign, 40)]
    catches.review(Campaign.all.map(each => evidence.on_campaign(each, recent, 80)), at)
  }

  catches
}

test "the latest catch comes first, even if its customer is alone, and a paused one is left out" {
  catches = caught([(:gala_night, 140), (:book_club, 150), (:winter_sun, 160)])
  var plan = Plan()
  _ = plan.apply(:move(:okapi, :bulk, :elm))
  expect offenders(catches, plan) == [:winter_sun, :book_club, :gala_night]
  _ = plan.apply(:pause(:book_club))
  expect offenders(catches, plan) == [:winter_sun, :gala_night]
}

test "campaigns that are caught together go by title, from A to Z" {
  titles = offenders(caught(Campaign.all.map(each => (each, 140))), Plan())
    .map(each => each.title.lower_ascii())
  expect titles.size == 30 and titles == titles.sorted()
}

test "a catch is new once, or as her shift begins, and never while it's paused" {
  var plan = Plan()
  (early, late) = (caught([(:book_club, 120)]), caught([(:book_club, 140)]))
  expect has_new_offender(late, plan, 139) and not has_new_offender(late, plan, 140)
  expect has_new_offender(early, plan, 132) and not has_new_offender(early, plan, 133)
  _ = plan.apply(:pause(:book_club))
  expect not has_new_offender(late, plan, 139) and not has_new_offender(early, plan, 132)
}

test "the blame goes by all of the campaign's complaints, and none about the customer's other mail" {
  recent = [
    sent(:book_club, 30), sent(:book_club, 20, from: :cedar), sent(:book_club, 20, from: :cedar),
    sent(:book_club, 0, from: :elm), sent(:staff_picks, 3, from: :elm),
  ]
  var plan = Plan()
  _ = plan.apply(:move(:larkspur, :bulk, :elm))
  expect address_to_blame(:book_club, recent, plan) == :cedar
}

test "a receipts campaign's present address is that of the receipts" {
  recent = [sent(:tickets, 30), sent(:tickets, 1, from: :birch), sent(:tickets, 1, from: :elm)]
  var plan = Plan()
  _ = plan.apply(:move(:marlow, :receipts, :elm))
  expect address_to_blame(:tickets, recent, plan) == :elm
}

test "without an offender, the advice is about the longest queue, if it's long" {
  expect advise(Week(1), [route(:alder, :backing_off, 299)]) == :calm
  busy = [route(:alder, :backing_off, 200), route(:alder, :steady, 200), route(:elm, :spent, 300)]
  expect advise(Week(1), busy) == :backed_up(:alder, false)
  expect advise(Week(1), busy[1..]) == :backed_up(:elm, true)
}
