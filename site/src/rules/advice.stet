// What most needs the specialist's attention. It goes only by what the desk can see.
import ./books { Entry, Scope }
import ./campaigns { Campaign }
import ./cast { Address, Sender }
import ./clock { Tick }
import ./evidence
import ./plan { Plan }
import ./ranking { Standing }
import ./routes { Route }
import ./week { Week }

const long_queue = 300

pub type Advice =
  | spoiling(campaign: Campaign, blamed: Address)
  | backed_up(address: Address, is_spent: Bool)
  | calm

// Whether the ranking shows this customer as spoiling.
spec fn is_accused(sender: Sender, standings: [Standing]) -> Bool {
  any standing in standings {
    standing.sender == sender and standing.evidence.verdict() == :spoiling
  }
}

// The campaigns that are caught and aren't paused, in the order of the ranking. One is caught once
// both it and its customer's mail as a whole earn too many complaints.
pub fn offenders(recent: [Entry], plan: Plan, now: Tick) -> List<Campaign> {
  claim every campaign in result {
    is_accused(campaign.sender, ranking.rank(recent, now))
      and evidence.on_campaign(campaign, recent, now).verdict() == :spoiling
  }

  // None is overlooked.
  claim every campaign in campaigns_of_accused(ranking.rank(recent, now)) {
    if not plan.is_paused(campaign)
        and evidence.on_campaign(campaign, recent, now).verdict() == :spoiling {
      result.has(campaign)
    }
  }

  claim every campaign in result {
    any entry in recent { entry.campaign == campaign and entry.tally.complaints > 0 }
  }

  campaigns_of_accused(ranking.rank(recent, now)).filter(campaign => {
    not plan.is_paused(campaign)
      and evidence.on_campaign(campaign, recent, now).verdict() == :spoiling
  })
}

fn campaigns_of_accused(standings: [Standing]) -> List<Campaign> {
  claim every campaign: Campaign {
    result.has(campaign) == is_accused(campaign.sender, standings)
  }

  accused = standings.filter(each => each.evidence.verdict() == :spoiling)
  accused.flat_map(each => campaigns.of_sender(each.sender))
}

pub fn advise(recent: [Entry], all_routes: [Route], plan: Plan, now: Tick) -> Advice {
  // No address is blamed unless the campaign's mail from it earned a complaint.
  claim if result is :spoiling(campaign, blamed) { earned(campaign, blamed, recent) > 0 }

  // It's the customer's present address if that earned one. Otherwise it's the one that earned the
  // most, and the highest on the map of any that tie.
  claim if result is :spoiling(campaign, blamed) {
    present = plan.address_of(campaign.sender)
    if earned(campaign, present, recent) > 0 {
      blamed == present
    } else {
      earned_most(campaign, blamed, recent)
    }
  }

  // There's a warning whenever there's an offender, and never about a paused campaign.
  claim (result is :spoiling(_, _)) == not offenders(recent, plan, now).is_empty()
  claim if result is :spoiling(campaign, _) { not plan.is_paused(campaign) }

  // It names an offender, and one who has neighbors to hurt comes before one who's isolated.
  claim if result is :spoiling(campaign, _) {
    offenders(recent, plan, now).has(campaign) and every other in offenders(recent, plan, now) {
      if plan.is_alone(campaign.sender) { plan.is_alone(other.sender) }
    }
  }

  if offenders(recent, plan, now).min_by(campaign => plan.is_alone(campaign.sender))
      is some(worst) {
    return :spoiling(worst, address_to_blame(worst, recent, plan))
  }

  fullest = Address.all.max_by(address => routes.waiting_on(address, all_routes)) else return :calm
  waiting = routes.waiting_on(fullest, all_routes)
  if waiting < long_queue { return :calm }
  held = routes.waiting_on(fullest, all_routes.filter(route => route.state == :spent))
  :backed_up(fullest, held * 2 > waiting)
}

spec fn earned(campaign: Campaign, address: Address, recent: [Entry]) -> Int {
  claim (result > 0) == any entry in recent {
    entry.campaign == campaign and entry.address == address and entry.tally.complaints > 0
  }

  recent
    .filter(entry => entry.campaign == campaign and entry.address == address)
    .sum(entry => entry.tally.complaints)
}

spec fn earned_most(campaign: Campaign, address: Address, recent: [Entry]) -> Bool {
  every other: Address {
    lead = earned(campaign, address, recent) - earned(campaign, other, recent)
    lead > 0 or (lead == 0 and Int(address) <= Int(other))
  }
}

fn address_to_blame(campaign: Campaign, recent: [Entry], plan: Plan) -> Address {
  present = plan.address_of(campaign.sender)
  if complaints_about(campaign, present, recent) > 0 { return present }

  // A tie goes to the first, which is the higher on the map.
  Address.all.max_by(address => complaints_about(campaign, address, recent))
    else panic("there is always an address")
}

fn complaints_about(campaign: Campaign, address: Address, recent: [Entry]) -> Int {
  claim result == earned(campaign, address, recent)

  books.total(recent, entry => entry.campaign == campaign and entry.address == address).complaints
}

// In any week, the address that's blamed sent mail for that campaign within the last 24 hours, and
// a provider reported a complaint about it.
pub fn blame_rests_on_a_real_complaint(played: Week, all_routes: [Route]) -> ProofOnly<Bool> {
  claim result

  recent = played.entries_since(played.first_recent_hour())
  :spoiling(campaign, address) =
    advise(recent, all_routes, played.plan, played.now) else return proof_only(true)
  prove every entry in recent {
    scope = Scope {
      first_hour: entry.hour,
      last_hour: entry.hour,
      campaign: entry.campaign,
      address: entry.address,
    }

    if entry.tally.complaints > 0 {
      books.figure_in(recent, scope, :complaints) > 0 and week.reported_by(played.lanes, scope) > 0
    }
  }

  proof_only(has_recent_complaint(played, campaign, address))
}

spec fn has_recent_complaint(played: Week, campaign: Campaign, address: Address) -> Bool {
  any lane in played.lanes {
    any complaint in lane.complaints {
      complaint.about.message.campaign == campaign
        and complaint.about.address == address
        and played.now - complaint.about.sent_at < clock.ticks_per_day
    }
  }
}

// There's a warning after a move just when there was one before it, whatever it does to the routes.
pub fn a_move_never_silences_the_warning(
  recent: [Entry],
  routes_before: [Route],
  routes_after: [Route],
  take plan: Plan,
  now: Tick,
  sender: Sender,
  to: Address,
) -> ProofOnly<Bool> {
  claim result

  before = advise(recent, routes_before, plan, now)
  _ = plan.apply(:move(sender, to))
  after = advise(recent, routes_after, plan, now)
  proof_only((before is :spoiling(_, _)) == (after is :spoiling(_, _)))
}
