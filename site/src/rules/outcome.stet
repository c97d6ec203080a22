// How a week went, judged with the hidden truth about which lists were bought.
import ./advice
import ./books
import ./campaigns { Campaign }
import ./cast { Address, Provider }
import ./clock
import ./mail { Tally }
import ./week { Week }

// `wanted` is the mail that wasn't for a bought list, less what bounced or was suppressed.
// `receipts` is the part of it that was receipts.
pub data Outcome {
  wanted: Int,
  on_time: Int,
  receipts: Int,
  receipts_on_time: Int,
  delivered: Int,
  unwanted_delivered: Int,
  complaints: Int,
}

// What a provider thought of an address after each tick, from 0 to 100.
pub data OpinionLine { address: Address, provider: Provider, opinions: List<Int> }

// All that was hidden while the week ran, and the scores that go by it.
pub data Report {
  hers: Outcome,
  by_the_book: Outcome,
  nobody: Outcome,
  bought: List<Campaign>,
  opinions: List<OpinionLine>,
}

// This is the page's only way to those secrets, as app.stet claims.
pub fn report(played: Week) -> Report? {
  claim (result is none) == (played.now < clock.shift_end)

  if not played.is_over() { return none }
  Report {
    hers: judge(played),
    by_the_book: by_the_book(played.seed),
    nobody: unattended(played.seed),
    bought: bought_campaigns(played),
    opinions: Address.all.flat_map(address => played.lanes.map(lane => OpinionLine {
      address,
      provider: lane.provider,
      opinions: lane.opinions_of(address),
    })),
  }
}

fn judge(played: Week) -> Outcome {
  entries = played.entries_since(0)
  wanted = books.total(entries, entry => not played.schedule.is_bought(entry.campaign))
  unwanted = books.total(entries, entry => played.schedule.is_bought(entry.campaign))
  receipts = books.total(entries, entry => entry.campaign.stream() == :receipts)
  Outcome {
    wanted: deliverable(wanted),
    on_time: wanted.on_time,
    receipts: deliverable(receipts),
    receipts_on_time: receipts.on_time,
    delivered: wanted.accepted,
    unwanted_delivered: unwanted.accepted,
    complaints: wanted.complaints + unwanted.complaints,
  }
}

fn deliverable(tally: Tally) -> Int { tally.queued - tally.bounced - tally.suppressed }

// The same week with nobody at the desk.
pub fn unattended(seed: Int) -> Outcome { judge(Week.replay(seed, [], clock.shift_end)) }

// The same week, worked by someone who looks once an hour, and pauses and isolates each offender.
pub fn by_the_book(seed: Int) -> Outcome {
  claim before Week.decide(_, order) { order is not :resend(_) }

  var played = Week(seed)
  for now in clock.shift_start..=clock.shift_end by clock.ticks_per_hour {
    played.advance_to(now)
    for campaign in advice.offenders(played.catches, played.plan) {
      pause_and_isolate(edit played, campaign)
    }
  }

  judge(played)
}

fn pause_and_isolate(edit played: Week, campaign: Campaign) {
  _ = played.decide(:pause(campaign))
  if played.plan.is_alone(campaign.sender, :bulk) { return }
  spare = played.plan.spare_address() else return
  _ = played.decide(:move(campaign.sender, :bulk, spare))
}

// In the order that they were launched.
fn bought_campaigns(played: Week) -> List<Campaign> {
  bought = Campaign.all.filter(campaign => played.schedule.is_bought(campaign))
  bought.sorted_by(campaign => played.schedule.start_of(campaign))
}
