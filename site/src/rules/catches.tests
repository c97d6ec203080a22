import ./campaigns { Stream }
import ./cast { Address }
import ./mail { Tally }
import ./plan { Order }
import ./week { Week }

fn figures(sample: Int, complaints: Int, bounced: Int = 0) -> Evidence {
  Evidence { tally: Tally { accepted: sample, complaints, bounced }, sample }
}

test "only a Spoiling verdict catches a campaign, and only a Clean one clears it" {
  (too_little_mail, clean) = (figures(199, 5), figures(1000, 3))
  (watch, bouncing, spoiling) = (figures(1000, 4), figures(1000, 0, bounced: 99), figures(1000, 40))
  var catches = Catches(), seen = List<Int?>()
  for now, found in [
    watch,
    spoiling,
    spoiling,
    too_little_mail,
    watch,
    bouncing,
    spoiling,
    clean,
    watch,
    spoiling,
  ] {
    catches.review(Campaign.all.map(each => if each == :book_club { found } else { clean }), now)
    seen.push(catches.since(:book_club))
    expect catches.since(:staff_picks) is none
  }

  expect seen == [none, 1, 1, 1, 1, 1, 1, none, none, 9]
}

test "a campaign is caught on its own figures, even if it's paused or her shift hasn't begun" {
  var played = Week.replay(7, [], clock.shift_start)
  if each(false, true) { _ = played.decide(:pause(:book_club)) }
  played.advance_to(140)
  expect played.catches.since(:book_club).map(at => clock.label(at)) == "Mon 10:00"
  expect Week.replay(24, [], 140).catches.since(:book_club).map(at => clock.label(at))
    == "Mon 07:30"
}

type Act = pause | resume | move(Stream, Address)
type Culprit = Int where 0 <= it <= 3
type Quarters = Int where 0 <= it <= 100

// The slow way, from the verdicts that the Campaigns tab shows at each quarter hour.
fn run_and_note(edit played: Week, until: Tick, edit caught: Map<Campaign, Int>) {
  while played.now < until {
    played.advance_to(played.now + 1)
    recent = played.entries_since(played.first_recent_hour())
    for campaign in Campaign.all {
      verdict = evidence.on_campaign(campaign, recent, played.now).verdict()
      if verdict == :spoiling and not caught.has(campaign) { caught[campaign] = played.now }
      if verdict == :clean { _ = caught.swap_remove(campaign) }
      expect played.catches.since(campaign) == caught.get(campaign)
    }
  }
}

test "whatever she does to the culprits, the catches follow the verdicts, and a replay agrees" (
  seed: u16,
  steps: [(Culprit, Act, Quarters); 5],
) {
  set_time_limit(120s)
  var played = Week(seed), caught = Map<Campaign, Int>()
  bought = Campaign.all.filter(campaign => played.schedule.is_bought(campaign))
  run_and_note(edit played, 180, edit caught)
  for (culprit, act, quarters) in steps {
    order: Order = match act {
      :pause => :pause(bought[culprit])
      :resume => :resume(bought[culprit])
      :move(stream, to) => :move(bought[culprit].sender, stream, to)
    }

    _ = played.decide(order)
    run_and_note(edit played, min(played.now + quarters, clock.shift_end), edit caught)
  }

  expect Week.replay(seed, played.decisions, played.now).catches == played.catches
}
