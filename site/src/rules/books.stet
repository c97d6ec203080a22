// The desk's counts of one provider's mail, by the hour.
import ./campaigns { Campaign }
import ./cast { Address, Provider }
import ./clock { Tick, hour_of }
import ./mail { Attempt, Reply, Tally }

// What happened in one hour to one campaign's mail on one route.
pub data Entry { hour: Int, campaign: Campaign, address: Address, provider: Provider, tally: Tally }

pub type Books { provider: Provider, hours: List<List<Entry>> }

pub fn Books.new(provider: Provider) -> Books {
  Books { provider, hours: List.filled(hour_of(clock.shift_end) + 1, List<Entry>()) }
}

pub fn Books.add(edit self, at: Tick, campaign: Campaign, address: Address, tally: Tally) {
  hour = hour_of(at)
  edit entries = @hours[hour]
  if entries.find_where(entry => entry.campaign == campaign and entry.address == address)
      is some(i) {
    entries[i].tally.add(tally)
  } else {
    entries.push(Entry { hour, campaign, address, provider: @provider, tally })
  }
}

pub fn Books.add_reply(edit self, attempt: Attempt, reply: Reply) {
  waited = attempt.sent_at - attempt.message.queued_at
  var tally = Tally {}
  tally.count(reply)
  if reply == :accepted and waited <= clock.ticks_per_hour { tally.on_time = 1 }
  @add(attempt.sent_at, attempt.message.campaign, attempt.address, tally)
}

// A complaint is entered under the hour and the address of the mail that earned it, however much
// later it arrives, and wherever its sender has been moved since.
pub fn Books.add_complaint(edit self, about: Attempt) {
  @add(about.sent_at, about.message.campaign, about.address, Tally { complaints: 1 })
}

pub fn Books.since(self, hour: Int) -> List<Entry> { @hours[hour..].flat_map(entries => entries) }

pub fn total(entries: [Entry], counts: fn(Entry) -> Bool) -> Tally {
  var sum = Tally {}
  for entry in entries {
    if counts(entry) { sum.add(entry.tally) }
  }

  sum
}
