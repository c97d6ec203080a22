// What most needs the specialist's attention. It goes only by what the desk can see.
import ./books { Entry, Scope }
import ./campaigns { Campaign, Stream }
import ./cast { Address, Sender }
import ./catches { Catches }
import ./clock { Tick }
import ./plan { Plan }
import ./routes { Route }
import ./week { Week }

const long_queue = 300

pub data Warning {
  campaign: Campaign,
  blamed: Address,
  // Whether any of the campaign's complaints is about the last 24 hours of mail.
  is_recent: Bool,
  others: List<Campaign>,
}

pub type Advice = spoiling(Warning) | backed_up(address: Address, is_spent: Bool) | calm

spec fn is_offender(campaign: Campaign, catches: Catches, plan: Plan) -> Bool {
  catches.since(campaign) is not none and not plan.is_paused(campaign)
}

// The campaigns that are caught and aren't paused. The latest catch is first, and a tie goes by
// title.
pub fn offenders(catches: Catches, plan: Plan) -> List<Campaign> {
  claim every campaign: Campaign { result.has(campaign) == is_offender(campaign, catches, plan) }
  claim every i in 1..result.size {
    (above, below) = (result[i - 1], result[i])
    catches.since(above) is some(later)
      and catches.since(below) is some(earlier)
      and (later > earlier or (later == earlier and above.title <= below.title))
  }

  running = Campaign.all.filter(
    campaign => catches.since(campaign) is not none and not plan.is_paused(campaign)
  )
  prove every campaign: Campaign {
    running.has(campaign) == is_offender(campaign, catches, plan)
  }

  running.sorted_by(campaign => (-caught_at(campaign, catches), campaign.title))
}

fn caught_at(campaign: Campaign, catches: Catches) -> Tick {
  catches.since(campaign) else panic("an offender is caught")
}

// Whether a clock that has just run on from `before` has to stop. Nothing could stop it before her
// shift, so all that was caught by then is new to her.
pub fn has_new_offender(catches: Catches, plan: Plan, before: Tick) -> Bool {
  claim result == any campaign: Campaign {
    not plan.is_paused(campaign)
      and catches.since(campaign) is some(at)
      and (at > before or before == clock.shift_start)
  }

  offenders(catches, plan)
    .any(campaign => before == clock.shift_start or caught_at(campaign, catches) > before)
}

pub fn advise(played: Week, all_routes: [Route]) -> Advice {
  // There's a warning just when there's an offender. It names them all in order, and nothing else.
  claim named_by(result) == offenders(played.catches, played.plan)

  // No address is blamed unless a provider has reported a complaint about the campaign's mail from
  // it. That's mail from the last 24 hours, if the warning says that it's recent.
  claim if result is :spoiling(warning) { rests_on_a_complaint(warning, played) } by {
    if result is :spoiling(warning) { right_blame_rests_on_a_complaint(warning, played) }
  }

  claim if result is :spoiling(warning) { blames_rightly(warning, played) }

  offending = offenders(played.catches, played.plan)
  if offending.first() is some(latest) { return :spoiling(warn_of(latest, offending[1..], played)) }

  fullest = Address.all.max_by(address => routes.waiting_on(address, all_routes)) else return :calm
  waiting = routes.waiting_on(fullest, all_routes)
  if waiting < long_queue { return :calm }
  held = routes.waiting_on(fullest, all_routes.filter(route => route.state == :spent))
  :backed_up(fullest, held * 2 > waiting)
}

spec fn named_by(given: Advice) -> [Campaign] {
  if given is :spoiling(warning) { [warning.campaign] + warning.others } else { [] }
}

spec fn rests_on_a_complaint(warning: Warning, played: Week) -> Bool {
  any lane in played.lanes {
    any complaint in lane.complaints {
      complaint.about.message.campaign == warning.campaign
        and complaint.about.address == warning.blamed
        and (not warning.is_recent or played.now - complaint.about.sent_at < clock.ticks_per_day)
    }
  }
}

proof fn right_blame_rests_on_a_complaint(warning: Warning, played: Week) {
  require played.catches.since(warning.campaign) is not none and blames_rightly(warning, played)
  claim rests_on_a_complaint(warning, played)

  prove every lane in played.lanes {
    every complaint in lane.complaints {
      reported(played, complaint.about.message.campaign, complaint.about.address, 0) > 0
    }
  }

  if warning.is_recent {
    prove reported(played, warning.campaign, warning.blamed, played.first_recent_hour()) > 0
  } else {
    prove reported(played, warning.campaign, warning.blamed, 0) > 0
  }
}

// How many complaints the providers have reported about this mail, sent since this hour.
spec fn reported(played: Week, campaign: Campaign, address: Address, first_hour: Int) -> Int {
  week.reported_by(played.lanes, books.from_hour(first_hour, campaign, address))
}

// It's the present address of the campaign's stream, if that earned a recent complaint. Otherwise
// it's the one that earned the most of those, or with none the most all week, and the highest of
// any that tie.
spec fn blames_rightly(warning: Warning, played: Week) -> Bool {
  (campaign, blamed) = (warning.campaign, warning.blamed)
  (present, hour) = (played.plan.address_for(campaign), played.first_recent_hour())
  from = if warning.is_recent { hour } else { 0 }
  warning.is_recent == (any address: Address { reported(played, campaign, address, hour) > 0 })
    and if reported(played, campaign, present, hour) > 0 {
      blamed == present
    } else {
      every other: Address {
        lead = reported(played, campaign, blamed, from) - reported(played, campaign, other, from)
        lead > 0 or (lead == 0 and Int(blamed) <= Int(other))
      }
    }
}

fn warn_of(campaign: Campaign, others: [Campaign], played: Week) -> Warning {
  claim result.campaign == campaign and result.others == others and blames_rightly(result, played)

  recent = played.entries_since(played.first_recent_hour())
  is_recent = Address.all.any(address => complaints_about(campaign, address, recent) > 0)
  blamed = if is_recent {
    address_to_blame(campaign, recent, played.plan)
  } else {
    worst_address(campaign, played.entries_since(0))
  }

  Warning { campaign, blamed, is_recent, others }
}

fn address_to_blame(campaign: Campaign, recent: [Entry], plan: Plan) -> Address {
  present = plan.address_for(campaign)
  if complaints_about(campaign, present, recent) > 0 {
    present
  } else {
    worst_address(campaign, recent)
  }
}

// A tie goes to the first, which is the higher on the map.
fn worst_address(campaign: Campaign, entries: [Entry]) -> Address {
  Address.all.max_by(address => complaints_about(campaign, address, entries))
    else panic("there is always an address")
}

fn complaints_about(campaign: Campaign, address: Address, entries: [Entry]) -> Int {
  claim every hour: Int {
    if entries.all(entry => entry.hour >= hour) {
      result == books.figure_in(entries, books.from_hour(hour, campaign, address), :complaints)
    }
  }

  books.total(entries, entry => entry.campaign == campaign and entry.address == address).complaints
}

// The warning names the same campaigns after a move as before it, whatever it does to the routes.
pub fn a_move_never_silences_the_warning(
  take played: Week,
  routes_before: [Route],
  routes_after: [Route],
  sender: Sender,
  stream: Stream,
  to: Address,
) -> ProofOnly<Bool> {
  claim result

  before = advise(played, routes_before)
  _ = played.decide(:move(sender, stream, to))
  after = advise(played, routes_after)
  proof_only(
    every campaign: Campaign {
      named_by(before).has(campaign) == named_by(after).has(campaign)
    }
  )
}
