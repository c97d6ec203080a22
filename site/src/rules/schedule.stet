// When each campaign sends, and to whom. A seed decides which promotions go to bought lists.
import random
import ./audience { Audience }
import ./campaigns { Campaign }
import ./cast { Address, Provider, Sender }
import ./clock { Tick, ticks_per_day, ticks_per_hour }
import ./mail { Message }

// A campaign first sends at `start`, and then again at the same time each day.
type Booking { start: Int, audience: Audience = :subscribers }

pub type Schedule { bookings: List<Booking> }

// The week that newcomers see first.
const first_week = 7

// Each established address gets one customer with a poor list. Two have bought theirs, and start
// days apart. The third has only let theirs go stale, so it bounces a lot but annoys few people.
pub fn Schedule.new(seed: Int) -> Schedule {
  var chance = random.new(seed)
  var schedule = Schedule {
    bookings: Campaign.all.map(campaign => usual_booking(campaign, edit chance)),
  }

  var picks = Address.all
    .filter(address => not address.is_new)
    .map(address => pick_sender(address, edit chance))
  chance.shuffle(edit picks)
  schedule.book_promotions(picks[0], :bought, [at(1, 4), at(2, 13)], seed)
  schedule.book_promotions(picks[1], :bought, [at(3, 7), at(4, 2)], seed)
  schedule.book_promotions(picks[2], :lapsed, [at(1, 5), at(3, 14)], seed)
  schedule
}

fn at(day: Int, hour: Int) -> Int { day * ticks_per_day + hour * ticks_per_hour }

fn usual_booking(campaign: Campaign, edit chance: random.Rng) -> Booking {
  start = match campaign.kind {
    :receipts => 0
    :newsletter => at(0, chance.between(4, 15))
    :promotion => at(chance.between(1, 5), chance.between(3, 15))
  }

  Booking { start }
}

fn pick_sender(address: Address, edit chance: random.Rng) -> Sender {
  chance.choice(Sender.all.filter(sender => sender.home == address))
    else panic("each established address has customers")
}

// Only the first week uses the hours in `starts`. In any other, a promotion takes its day from
// there and keeps the hour that was drawn for it, so that the hour doesn't give its list away.
fn Schedule.book_promotions(
  edit self,
  sender: Sender,
  audience: Audience,
  starts: [Int; 2],
  seed: Int,
) {
  for i, campaign in campaigns.of_sender(sender).filter(each => each.kind == :promotion) {
    at_usual_hour = at(starts[i] / ticks_per_day, 0) + @start_of(campaign) % ticks_per_day
    start = if seed == first_week { starts[i] } else { at_usual_hour }
    @bookings[Int(campaign)] = Booking { start, audience }
  }
}

fn Schedule.booking(self, campaign: Campaign) -> Booking { @bookings[Int(campaign)] }

pub fn Schedule.start_of(self, campaign: Campaign) -> Int { @booking(campaign).start }

pub fn Schedule.launched_by(self, now: Tick) -> List<Campaign> {
  Campaign.all.filter(campaign => @booking(campaign).start <= now)
}

// This is only for Friday's report.
pub fn Schedule.is_bought(self, campaign: Campaign) -> Bool {
  @booking(campaign).audience == :bought
}

// The mail for one provider that customers hand in during this tick.
pub fn Schedule.new_mail(self, provider: Provider, now: Tick) -> List<Message> {
  @launched_by(now).flat_map(campaign => @batch(campaign, provider, now))
}

fn Schedule.batch(self, campaign: Campaign, provider: Provider, now: Tick) -> List<Message> {
  booking = @booking(campaign)
  length = if campaign.kind == :receipts { ticks_per_day } else { 8 * ticks_per_hour }
  elapsed = (now - booking.start) % ticks_per_day
  if elapsed >= length { return [] }

  // A campaign goes through the same list each day, which overlaps those of its neighbors.
  list_start = Int(campaign) * 100
  list_size = campaign.per_day * provider.percent / 100
  (first, end) = (list_size * elapsed / length, list_size * (elapsed + 1) / length)
  List.filled_by(
    end - first,
    i => Message(campaign, booking.audience.mailbox(list_start + first + i), now),
  )
}
