// A week at the desk: four lanes that run side by side, under one plan.
import json { Json }
import ./books { Entry, Scope }
import ./campaigns { Campaign }
import ./cast { Address, Provider }
import ./catches { Catches }
import ./clock { Tick }
import ./evidence { Evidence }
import ./gate
import ./lane { Lane }
import ./mail { Complaint }
import ./plan { Order, Plan }
import ./schedule { Schedule }
import ./solo { Solo }

part week_specs

// An order that was given when the clock showed `at`. The first mail that it affects goes in the
// tick after.
pub data Decision { at: Tick, order: Order }
pub Decision is Json

pub type Week {
  pub readonly seed: Int,
  pub readonly now: Tick = 0,
  pub readonly schedule: Schedule,
  pub readonly plan: Plan = Plan(),
  pub readonly decisions: List<Decision> = [],
  pub readonly lanes: List<Lane>,
  pub readonly catches: Catches = Catches(),
}
  claim every lane in @lanes { lane.gate.now == @now }
  claim @lanes.size == Provider.all.size
  claim every i, lane in @lanes { Int(lane.provider) == i }
  // All that was handed in has been accepted, bounced, suppressed or expired, or is still queued.
  claim every lane in @lanes {
    every campaign: Campaign { lane.unexplained(campaign) == 0 }
  }
  // No campaign is caught unless a provider has reported a complaint about its mail.
  claim every campaign: Campaign {
    if @catches.since(campaign) is not none { has_complaint(@lanes, campaign) }
  }
  // Only the clock changes what's caught, so no move or pause can.
  claim every method except [advance_to, advance] { @catches == old @catches }

pub fn Week.new(seed: Int) -> Week {
  claim every address: Address { result.allowance(address) == 600 } by {
    sum_of_four(result.lanes, lane => lane.gate.warmup(address).share())
  }

  claim every provider: Provider {
    identical(result.solo(provider), solo.started(provider, seed))
  }

  Week { seed, schedule: Schedule(seed), lanes: Provider.all.map(provider => Lane(provider, seed)) }
}

pub fn Week.advance_to(edit self, until: Tick) {
  // However long the clock runs, no lane is affected by another, and the plan stays as it is.
  claim every provider: Provider {
    identical(@solo(provider), solo.run_to(old @solo(provider), until))
  }

  claim identical(self, Week {
    ..old self,
    lanes: @lanes,
    catches: @catches,
    now: max(old @now, until),
  })

  // It's the same as going a tick at a time, so no catch depends on how the clock is worked.
  claim identical(some(self), ticked_to(old self, until))

  while @now < until {
    invariant identical(some(self), ticked_to(old self, @now))
    invariant every provider: Provider {
      identical(@solo(provider), solo.run_to(old @solo(provider), @now))
    }

    @advance()
  }
}

// Runs the next tick in each lane, and then judges the campaigns.
fn Week.advance(edit self) {
  require @now < clock.shift_end

  // Each lane does just what it would have done if it were the only one.
  claim every provider: Provider { identical(@solo(provider), solo.ticked(old @solo(provider))) }

  // No reply changes anything that the lanes have in common. They never see the catches.
  claim identical(self, Week { ..old self, lanes: @lanes, catches: @catches, now: old @now + 1 })

  // The catches follow each campaign's own verdict.
  claim @has_reviewed(old @catches)

  @now += 1
  for i, edit lane in @lanes {
    invariant every j in i..@lanes.size { identical(@lanes[j], old @lanes[j]) }
    invariant every j in 0..i {
      identical(
        some(Solo { lane: @lanes[j], plan: @plan, schedule: @schedule }),
        solo.ticked(Solo { lane: old @lanes[j], plan: @plan, schedule: @schedule }),
      )
    }

    lane.advance(@plan, @schedule.new_mail(lane.provider, @now))
  }

  @catches.review(evidence_since(@lanes, @first_recent_hour(), @now), @now)
}

// The evidence on each campaign, in the mail since this hour.
fn evidence_since(lanes: [Lane], hour: Int, now: Tick) -> List<Evidence> {
  proved require 0 <= hour <= clock.shift_end
  claim result.size == Campaign.all.size
  claim every campaign: Campaign {
    evidence.is_about(result[Int(campaign)], campaign, listed_since(lanes, hour), now)
  }

  claim every campaign: Campaign {
    if result[Int(campaign)].tally.complaints > 0 { has_complaint(lanes, campaign) }
  } by {
    booked_complaints_are_real(lanes, hour, campaign)
  }

  var pieces = List<[Entry]>()
  for done, lane in lanes {
    invariant pieces.flat_map(entries => entries) == listed_since(lanes[..done], hour)

    pieces.append(lane.books.hours_since(hour))
  }

  evidence.on_each_campaign(pieces, now)
}

// Returns false if the order changes nothing.
pub fn Week.decide(edit self, order: Order) -> Bool {
  claim order is :resend(_) or identical(@lanes, old @lanes)
  claim every provider: Provider {
    identical(@solo(provider), solo.ordered(old @solo(provider), order))
  }

  // A resend puts that campaign's expired mail behind each provider's queue, and leaves the plan.
  claim if order is :resend(campaign) and not @is_over() {
    @plan == old @plan and @has_put_back(campaign, old @lanes)
  }

  // Just the orders that changed the plan or put mail back are kept for a replay.
  claim result
    == (@plan != old @plan or any i in 0..@lanes.size { @lanes[i].queue != old @lanes[i].queue })
  claim @decisions
    == if result { old @decisions + [Decision { at: @now, order }] } else { old @decisions }

  if @is_over() { return false }
  has_changed = if order is :resend(campaign) { @resend(campaign) } else { @plan.apply(order) }
  if has_changed { @decisions.push(Decision { at: @now, order }) }
  has_changed
}

// Returns false if there's nothing to put back.
fn Week.resend(edit self, campaign: Campaign) -> Bool {
  proved require not @is_over()
  claim @has_put_back(campaign, old @lanes)
  claim result == any i in 0..@lanes.size { @lanes[i].queue != old @lanes[i].queue }
  claim identical(self, Week { ..old self, lanes: @lanes })
  claim every provider: Provider {
    identical(@solo(provider), solo.ordered(old @solo(provider), :resend(campaign)))
  }

  has_expired = @count_expired(campaign) > 0
  for i, edit lane in @lanes {
    invariant every j in i..@lanes.size { identical(@lanes[j], old @lanes[j]) }
    invariant every j in 0..i {
      identical(
        some(Solo { lane: @lanes[j], plan: @plan, schedule: @schedule }),
        solo.ordered(
          Solo { lane: old @lanes[j], plan: @plan, schedule: @schedule },
          :resend(campaign),
        ),
      )
    }

    lane.resend(@plan, campaign)
  }

  has_expired
}

// A week depends only on its seed and its decisions, so those are all that it takes to rebuild one.
pub fn Week.replay(seed: Int, decisions: [Decision], until: Tick) -> Week {
  claim result.seed == seed

  // Each provider's mail goes just as it would in a week that had no other provider.
  claim every provider: Provider {
    identical(result.solo(provider), solo.run_to(solo.replayed(provider, seed, decisions), until))
  }

  // It stops on time, and each order keeps its own time, unless they're dated wrongly.
  claim if decisions.all(decision => decision.at <= until) { result.now == until }
  claim if decisions.is_sorted_by(decision => decision.at) {
    every kept in result.decisions { decisions.has(kept) }
  }

  var week = Week(seed)
  for done, decision in decisions {
    invariant if decisions.all(each => each.at <= until) { week.now <= until }
    invariant if decisions.is_sorted_by(each => each.at) {
      week.now == (if done == 0 { 0 } else { decisions[done - 1].at })
        and every kept in week.decisions { decisions.has(kept) }
    }

    invariant every provider: Provider {
      identical(week.solo(provider), solo.replayed(provider, seed, decisions[..done]))
    }

    week.advance_to(decision.at)
    _ = week.decide(decision.order)
  }

  week.advance_to(until)
  week
}

pub fn Week.is_over(self) -> Bool { @now == clock.shift_end }

pub fn Week.lane(self, provider: Provider) -> read Lane { @lanes[Int(provider)] }

// A new address's allowance for today, at all the providers together.
pub fn Week.allowance(self, address: Address) -> Int {
  // The address hasn't made more attempts than that today.
  claim if address.is_new { @passed_today(address) <= result }

  @lanes.sum(lane => lane.gate.warmup(address).share())
}

pub fn Week.allowance_used(self, address: Address) -> Int {
  claim result <= @allowance(address)
  claim if address.is_new { result == @passed_today(address) }

  @lanes.sum(lane => Int(lane.gate.warmup(address).used))
}

pub fn Week.first_recent_hour(self) -> Int { clock.first_recent_hour(@now) }

pub fn Week.entries_since(self, hour: Int) -> List<Entry> {
  claim result == listed_since(@lanes, hour)

  // These have just the complaints about mail since that hour, each under the mail that earned it.
  claim every entry in result { entry.hour >= hour }
  claim every scope: Scope {
    if scope.first_hour >= hour {
      books.figure_in(result, scope, :complaints) == reported_by(@lanes, scope)
    }
  }

  @lanes.flat_map(lane => lane.books.since(hour))
}

// The complaints about mail that was sent since this hour.
pub fn Week.complaints_since(self, hour: Int) -> List<Complaint> {
  @lanes.flat_map(
    lane => lane.complaints.filter(complaint => clock.hour_of(complaint.about.sent_at) >= hour)
  )
}

pub fn Week.count_queued(self, counts: fn(Campaign) -> Bool) -> Int {
  @lanes.sum(lane => Int(lane.queue.count(message => counts(message.campaign))))
}

// How many of the campaign's messages a resend would put back.
pub fn Week.count_expired(self, campaign: Campaign) -> Int {
  claim result == @lanes.sum(each => lane.put_back(each.expired, campaign, @now).size)

  @lanes.sum(lane => Int(lane.expired.count(expiry => expiry.message.campaign == campaign)))
}
