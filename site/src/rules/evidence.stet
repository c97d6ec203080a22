// What the complaints so far say about some mail.
//
// Complaints come late, so dividing them by all that was sent would flatter whoever has just
// started. Each hour's mail counts only as far as its complaints have had time to arrive.
import ./books { Entry }
import ./campaigns { Campaign }
import ./clock { Tick, ticks_per_hour }
import ./mail { Column, Tally }

// Rates are in complaints for each 10,000 messages, so this is 0.3%.
pub const tolerated_rate = 30
const tolerated_bounce_percent = 2
const least_sample = 200

// This many complaints convict the least sample, so they convict any less mail too.
const damning_complaints = 6

const first_complaint_tick = mail.first_complaint_hour * ticks_per_hour
const complaint_ticks = mail.last_complaint_hour * ticks_per_hour - first_complaint_tick

// These are in order, from the mildest.
pub type Verdict = too_little_mail | clean | watch | spoiling

// `sample` is the accepted mail, with each message weighed by the chance that a complaint about it
// would be here by now.
pub data Evidence { tally: Tally, sample: Int }

pub fn weigh(entries: [Entry], now: Tick) -> Evidence {
  claim every column: Column {
    result.tally.figure(column) == entries.sum(entry => entry.tally.figure(column))
  }

  // This follows from the claim above, but the prover needs it spelled out for ranking.stet.
  claim result.tally.complaints == entries.sum(entry => entry.tally.complaints)

  claim result.sample == entries.sum(entry => weight(entry, now)) / complaint_ticks

  weighted = entries.sum(entry => entry.tally.accepted * ticks_heard(entry.hour, now))
  Evidence { tally: books.total(entries, _ => true), sample: weighted / complaint_ticks }
}

spec fn weight(entry: Entry, now: Tick) -> Int {
  age = now - entry.hour * ticks_per_hour
  entry.tally.accepted * min(max(age - first_complaint_tick, 0), complaint_ticks)
}

pub spec fn figure_of(campaign: Campaign, column: Column, entries: [Entry]) -> Int {
  entries.sum(entry => if entry.campaign == campaign { entry.tally.figure(column) } else { 0 })
}

spec fn weight_of(campaign: Campaign, entries: [Entry], now: Tick) -> Int {
  entries.sum(entry => if entry.campaign == campaign { weight(entry, now) } else { 0 })
}

// Whether this is the evidence in just that campaign's entries.
pub spec fn is_about(found: Evidence, campaign: Campaign, entries: [Entry], now: Tick) -> Bool {
  found.sample == weight_of(campaign, entries, now) / complaint_ticks and every column: Column {
    found.tally.figure(column) == figure_of(campaign, column, entries)
  }
}

pub fn on_campaign(campaign: Campaign, entries: [Entry], now: Tick) -> Evidence {
  claim is_about(result, campaign, entries, now)

  // No campaign is convicted without a complaint of its own.
  claim if result.verdict() == :spoiling {
    any entry in entries { entry.campaign == campaign and entry.tally.complaints > 0 }
  }

  weigh(entries.filter(entry => entry.campaign == campaign), now)
}

// The evidence on all the campaigns, in one pass, since a replay needs it for every tick.
pub fn on_each_campaign(pieces: [[Entry]], now: Tick) -> List<Evidence> {
  claim result.size == Campaign.all.size
  claim every campaign: Campaign {
    is_about(result[Int(campaign)], campaign, pieces.flat_map(entries => entries), now)
  }

  var tallies = List.filled(Campaign.all.size, Tally {})
  var weighted = List.filled(Campaign.all.size, 0)
  for done, entries in pieces {
    invariant are_totals(tallies, weighted, pieces[..done].flat_map(each => each), now)

    for at, entry in entries {
      invariant are_totals(
        tallies,
        weighted,
        pieces[..done].flat_map(each => each) + entries[..at],
        now,
      )

      prove weight(entry, now) == entry.tally.accepted * ticks_heard(entry.hour, now)
      tallies[Int(entry.campaign)].add(entry.tally)
      weighted[Int(entry.campaign)] += entry.tally.accepted * ticks_heard(entry.hour, now)
    }
  }

  List.filled_by(Campaign.all.size, i => Evidence {
    tally: tallies[i],
    sample: weighted[i] / complaint_ticks,
  })
}

spec fn are_totals(tallies: [Tally], weighted: [Int], entries: [Entry], now: Tick) -> Bool {
  tallies.size == Campaign.all.size
    and weighted.size == Campaign.all.size
    and every campaign: Campaign {
      weighted[Int(campaign)] == weight_of(campaign, entries, now) and every column: Column {
        tallies[Int(campaign)].figure(column) == figure_of(campaign, column, entries)
      }
    }
}

fn ticks_heard(hour: Int, now: Tick) -> Int {
  (now - hour * ticks_per_hour - first_complaint_tick).clamp(0, complaint_ticks)
}

// It's none while the sample is too small to say.
pub fn Evidence.rate(self) -> Int? {
  if @sample < least_sample { none } else { @tally.complaints * 10_000 / @sample }
}

// The rate less two standard deviations, so that a few unlucky complaints convict nobody.
fn Evidence.cautious_rate(self) -> Int {
  proved require @rate() is not none
  claim if @tally.complaints == 0 { result == 0 }

  complaints = F64(@tally.complaints)
  rate = (complaints - 2.0 * complaints.sqrt()) * 10_000.0 / F64(@sample)
  rate.to_int_clamped(0, 10_000)
}

pub fn Evidence.has_many_bounces(self) -> Bool {
  answered = @tally.accepted + @tally.bounced
  answered >= least_sample and @tally.bounced * 100 > answered * tolerated_bounce_percent
}

pub fn Evidence.verdict(self) -> Verdict {
  // However little mail got through, six complaints are never too little to say.
  claim if @tally.complaints >= 6 { result != :too_little_mail }

  // Without a rate, it takes just that many to convict.
  claim if @rate() is none { (result == :spoiling) == (@tally.complaints >= 6) }

  rate = @rate() else return @verdict_without_rate()
  if @cautious_rate() > tolerated_rate { return :spoiling }
  if rate > tolerated_rate or @has_many_bounces() { :watch } else { :clean }
}

fn Evidence.verdict_without_rate(self) -> Verdict {
  if @tally.complaints >= damning_complaints { return :spoiling }
  if @has_many_bounces() { :watch } else { :too_little_mail }
}
