import ./campaigns { Campaign }
import ./mail { Tally }
import ./week { Week }

fn sent(campaign: Campaign, hour: Int, accepted: Int, complaints: Int) -> Entry {
  Entry { hour, campaign, address: :alder, tally: Tally { accepted, complaints } }
}

test "the top isn't whoever has the most complaints, or whoever is sending as they arrive" {
  entries = [
    sent(:daily_deals, 1, 30_000, 30), sent(:winter_sun, 2, 500, 20),
    sent(:staff_picks, 19, 9000, 0), sent(:tickets, 3, 1000, 2),
  ]
  expect rank(entries, 80)[..4].map(standing => standing.sender)
    == [:okapi, :marlow, :pennywhistle, :larkspur]
}

test "with no mail, everyone is listed" {
  expect rank([], 0).map(standing => standing.sender) == Sender.all
}

test "over a week, the ranking accuses both customers who bought lists, and nobody else" {
  var week = Week(each(1..=20)), accused = Set<Sender>()
  for now in 4..=clock.shift_end by 4 {
    week.advance_to(now)
    for standing in rank(week.entries_since(week.first_recent_hour()), now) {
      if standing.evidence.verdict() == :spoiling { accused.add(standing.sender) }
    }
  }

  bought = Campaign.all.filter(campaign => week.schedule.is_bought(campaign))
  expect accused == Set.of(bought.map(campaign => campaign.sender))
}

test "a rate that's certain comes before a higher one that may be bad luck" {
  entries = [sent(:winter_sun, 1, 200, 3), sent(:tickets, 1, 10_000, 80)]
  expect rank(entries, 80)[..2].map(standing => standing.sender) == [:marlow, :okapi]
}
