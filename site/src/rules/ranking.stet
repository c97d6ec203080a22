// The customers in order of suspicion.
import ./books { Entry }
import ./cast { Sender }
import ./clock { Tick }
import ./evidence { Evidence }

pub data Standing { key sender: Sender, evidence: Evidence }

pub fn rank(entries: [Entry], now: Tick) -> List<Standing> {
  Sender.all.map(sender => standing_of(sender, entries, now)).sorted_by(worst_first)
}

fn standing_of(sender: Sender, entries: [Entry], now: Tick) -> Standing {
  own = entries.filter(entry => entry.campaign.sender == sender)
  Standing { sender, evidence: evidence.weigh(own, now) }
}

fn worst_first(standing: Standing) -> (Int, Int, Int) {
  found = standing.evidence
  (-Int(found.verdict()), -found.cautious_rate(), -(found.rate() else 0))
}
