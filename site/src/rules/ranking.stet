// The customers in order of suspicion.
import ./books { Entry }
import ./cast { Sender }
import ./clock { Tick }
import ./evidence { Evidence }

pub data Standing { key sender: Sender, evidence: Evidence }

pub fn rank(entries: [Entry], now: Tick) -> List<Standing> {
  // Everyone is listed, and nobody is charged with another customer's complaints.
  claim result.size == Sender.all.size
  claim every sender: Sender {
    any standing in result { standing.sender == sender }
  }

  claim every standing in result { is_fair(standing, entries) }

  // The worst verdict comes first, and within a verdict, the highest rate.
  claim every i in 1..result.size {
    (above, below) = (result[i - 1].evidence, result[i].evidence)
    Int(above.verdict()) > Int(below.verdict())
      or (above.verdict() == below.verdict() and (above.rate() else 0) >= (below.rate() else 0))
  }

  ranked = Sender.all.map(sender => standing_of(sender, entries, now)).sorted_by(worst_first)
  prove every i in 1..ranked.size { worst_first(ranked[i - 1]) <= worst_first(ranked[i]) }
  ranked
}

spec fn is_fair(standing: Standing, entries: [Entry]) -> Bool {
  own = entries.filter(entry => entry.campaign.sender == standing.sender)
  standing.evidence.tally.complaints == own.sum(entry => entry.tally.complaints)
}

fn standing_of(sender: Sender, entries: [Entry], now: Tick) -> Standing {
  claim result.sender == sender and is_fair(result, entries)

  own = entries.filter(entry => entry.campaign.sender == sender)
  Standing { sender, evidence: evidence.weigh(own, now) }
}

fn worst_first(standing: Standing) -> (Int, Int) {
  claim result == (-Int(standing.evidence.verdict()), -(standing.evidence.rate() else 0))

  found = standing.evidence
  (-Int(found.verdict()), -(found.rate() else 0))
}
