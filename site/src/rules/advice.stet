// What most needs the specialist's attention. It goes only by what the desk can see.
import ./books { Entry }
import ./campaigns { Campaign }
import ./cast { Address }
import ./clock { Tick }
import ./evidence
import ./plan { Plan }
import ./ranking
import ./routes { Route }

const long_queue = 300

pub type Advice = spoiling(Campaign) | backed_up(address: Address, is_spent: Bool) | calm

// The campaigns that earn too many complaints and aren't paused, in the order of the ranking.
pub fn offenders(recent: [Entry], plan: Plan, now: Tick) -> List<Campaign> {
  accused = ranking.rank(recent, now).filter(each => each.evidence.verdict() == :spoiling)
  accused.flat_map(each => campaigns.of_sender(each.sender)).filter(campaign => {
    not plan.is_paused(campaign)
      and evidence.on_campaign(campaign, recent, now).verdict() == :spoiling
  })
}

pub fn advise(offending: [Campaign], all_routes: [Route], plan: Plan) -> Advice {
  // An offender who has neighbors to hurt comes before one who's isolated.
  if offending.min_by(campaign => plan.is_alone(campaign.sender)) is some(worst) {
    return :spoiling(worst)
  }

  fullest = Address.all.max_by(address => routes.waiting_on(address, all_routes)) else return :calm
  waiting = routes.waiting_on(fullest, all_routes)
  if waiting < long_queue { return :calm }
  held = routes.waiting_on(fullest, all_routes.filter(route => route.state == :spent))
  :backed_up(fullest, held * 2 > waiting)
}
