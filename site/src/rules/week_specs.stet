// The terms and lemmas of week.stet's claims. None of this runs.
part of week

// Take two weeks that agree about one provider, and differ in any way about the rest, which may be
// refusing everything. However long they run, they still agree about that provider's mail.
pub fn other_providers_make_no_difference(
  take calm: Week,
  take stormy: Week,
  provider: Provider,
  until: Tick,
) -> ProofOnly<Bool> {
  proved require identical(calm.lane(provider), stormy.lane(provider))
  proved require calm.plan == stormy.plan and calm.schedule == stormy.schedule
  claim result

  calm.advance_to(until)
  stormy.advance_to(until)
  proof_only(identical(calm.lane(provider), stormy.lane(provider)))
}

spec fn Week.solo(self, provider: Provider) -> Solo? {
  Solo { lane: @lanes[Int(provider)], plan: @plan, schedule: @schedule }
}

// Each campaign is caught or cleared by the verdict that the Campaigns tab now shows for it.
spec fn Week.has_reviewed(self, before: Catches) -> Bool {
  every campaign: Campaign {
    every found: Evidence {
      if evidence.is_about(found, campaign, listed_since(@lanes, @first_recent_hour()), @now) {
        catches.follows(before.since(campaign), found.verdict(), @now, @catches.since(campaign))
      }
    }
  }
}

// These give none only if the code that they call would panic.
spec fn ticked_to(start: Week, until: Tick) -> Week? {
  decreases until

  if until <= start.now { some(start) } else { ticked(ticked_to(start, until - 1)) }
}

fn ticked(before: Week?) -> Week? {
  var week = try before
  week.advance()
  week
}

spec fn Week.has_put_back(self, campaign: Campaign, before: [Lane]) -> Bool {
  every i, was in before {
    @lanes[i].queue == was.queue + lane.put_back(was.expired, campaign, @now)
  }
}

spec fn Week.passed_today(self, address: Address) -> Int {
  @lanes.sum(lane => gate.passed_on(lane.gate.history, address, clock.day_of(@now)))
}

proof fn sum_of_four(lanes: [Lane], part: fn(Lane) -> Int) {
  require lanes.size == 4
  claim lanes.sum(part) == part(lanes[0]) + part(lanes[1]) + part(lanes[2]) + part(lanes[3])
}

spec fn listed_since(lanes: [Lane], hour: Int) -> [Entry] {
  lanes.flat_map(lane => lane.books.listed_since(hour))
}

spec fn has_complaint(lanes: [Lane], campaign: Campaign) -> Bool {
  any lane in lanes {
    any complaint in lane.complaints { complaint.about.message.campaign == campaign }
  }
}

// How many complaints the providers have reported about this mail.
pub spec fn reported_by(lanes: [Lane], scope: Scope) -> Int {
  claim (result > 0) == any lane in lanes {
    any complaint in lane.complaints { scope.has(complaint.about) }
  }

  lanes.sum(lane => lane.complaints.count(complaint => scope.has(complaint.about)))
}

proof fn booked_complaints_are_real(lanes: [Lane], hour: Int, campaign: Campaign) {
  require 0 <= hour <= clock.shift_end
  claim if evidence.figure_of(campaign, :complaints, listed_since(lanes, hour)) > 0 {
    has_complaint(lanes, campaign)
  }

  scope = books.from_hour(hour, campaign, none)
  prove every lane in lanes {
    books.figure_in(lane.books.listed_since(hour), scope, :complaints)
      <= lane.complaints.count(complaint => scope.has(complaint.about))
  } by {
    lane.books.lists_truly(hour, scope)
  }
}
