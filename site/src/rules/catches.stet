// Which campaigns are caught, and since when. It goes only by what the desk can see.
import ./campaigns { Campaign }
import ./clock { Tick }
import ./evidence { Evidence, Verdict }

pub type Catches { times: List<Tick?> }
  claim @times.size == Campaign.all.size

pub fn Catches.new() -> Catches {
  claim every campaign: Campaign { result.since(campaign) is none }

  Catches { times: Campaign.all.map(_ => none) }
}

// When the campaign was caught, or none if it isn't caught now.
pub fn Catches.since(self, campaign: Campaign) -> Tick? { @times[Int(campaign)] }

// A campaign is caught when it's first Spoiling, and keeps that time until it's Clean.
pub spec fn follows(before: Tick?, verdict: Verdict, now: Tick, after: Tick?) -> Bool {
  if before is none {
    after == if verdict == :spoiling { some(now) } else { none }
  } else {
    after == if verdict == :clean { none } else { before }
  }
}

// Judges each campaign on its own figures, at the end of a tick.
pub fn Catches.review(edit self, found: [Evidence], now: Tick) {
  proved require found.size == Campaign.all.size
  claim every campaign: Campaign {
    follows(old @since(campaign), found[Int(campaign)].verdict(), now, @since(campaign))
  }

  for i, own in found {
    match own.verdict() {
      :spoiling => @times[i] = @times[i] else now
      :clean => @times[i] = none
      :watch | :too_little_mail => {}
    }
  }
}
