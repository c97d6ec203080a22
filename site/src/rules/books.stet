// The desk's counts of one provider's mail, by the hour.
import ./campaigns { Campaign }
import ./cast { Address }
import ./clock { Tick, hour_of }
import ./mail { Attempt, Column, Reply, Tally }

// What happened in one hour to one campaign's mail on one route.
pub data Entry { hour: Int, campaign: Campaign, address: Address, tally: Tally }

// Some of the mail. A claim about every scope covers each single entry, and the totals too.
pub data Scope { first_hour: Int, last_hour: Int, campaign: Campaign?, address: Address? }

spec fn whole_week(campaign: Campaign) -> Scope {
  Scope { first_hour: 0, last_hour: hour_of(clock.shift_end), campaign, address: none }
}

pub spec fn from_hour(first_hour: Int, campaign: Campaign, address: Address?) -> Scope {
  Scope { first_hour, last_hour: Int.max_value(), campaign, address }
}

pub spec fn Scope.covers(self, hour: Int, campaign: Campaign, address: Address) -> Bool {
  @first_hour <= hour <= @last_hour
    and (@campaign is none or @campaign == campaign)
    and (@address is none or @address == address)
}

pub spec fn Scope.has(self, attempt: Attempt) -> Bool {
  @covers(hour_of(attempt.sent_at), attempt.message.campaign, attempt.address)
}

pub spec fn figure_in(entries: [Entry], scope: Scope, column: Column) -> Int {
  entries.sum(entry => if scope.covers(entry.hour, entry.campaign, entry.address) {
    entry.tally.figure(column)
  } else {
    0
  })
}

pub type Books { hours: List<List<Entry>> }
  claim every hour, entries in @hours {
    every entry in entries { entry.hour == hour }
  }

pub spec fn Books.figure(self, scope: Scope, column: Column) -> Int {
  opaque

  @hours.sum(entries => figure_in(entries, scope, column))
}

pub spec fn Books.handed_in(self, campaign: Campaign) -> Int {
  @figure(whole_week(campaign), :queued)
}

// The mail that has left the queue, and hasn't been put back.
pub spec fn Books.finished(self, campaign: Campaign) -> Int {
  scope = whole_week(campaign)
  @figure(scope, :accepted)
    + @figure(scope, :bounced)
    + @figure(scope, :suppressed)
    + @figure(scope, :expired)
    - @figure(scope, :resent)
}

pub fn Books.new() -> Books {
  claim every scope: Scope {
    every column: Column { result.figure(scope, column) == 0 }
  }

  Books { hours: List.filled_by(hour_of(clock.shift_end) + 1, _ => List<Entry>()) }
}

pub fn Books.add(edit self, at: Tick, campaign: Campaign, address: Address, tally: Tally) {
  // It's counted once, under this hour, campaign and address, and nowhere else.
  claim every scope: Scope {
    every column: Column {
      added = if scope.covers(hour_of(at), campaign, address) { tally.figure(column) } else { 0 }
      @figure(scope, column) == old @figure(scope, column) + added
    }
  }

  hour = hour_of(at)
  edit entries = @hours[hour]
  if entries.find_where(entry => entry.campaign == campaign and entry.address == address)
      is some(i) {
    entries[i].tally.add(tally)
  } else {
    entries.push(Entry { hour, campaign, address, tally })
  }
}

// Mail is on time if it's accepted within an hour of being handed in, and resent mail never is.
pub spec fn is_on_time(attempt: Attempt, reply: Reply) -> Bool {
  reply == :accepted
    and not attempt.message.is_resent
    and (attempt.sent_at - attempt.message.queued_at) * 15 <= 60
}

pub fn Books.add_reply(edit self, attempt: Attempt, reply: Reply) {
  claim every scope: Scope {
    every column: Column {
      added = if scope.has(attempt) and column == mail.column_of(reply) { 1 } else { 0 }
      column == :on_time or @figure(scope, column) == old @figure(scope, column) + added
    }
  }

  claim every scope: Scope {
    added = if scope.has(attempt) and is_on_time(attempt, reply) { 1 } else { 0 }
    @figure(scope, :on_time) == old @figure(scope, :on_time) + added
  }

  var tally = Tally {}
  tally.count(reply)
  if reply == :accepted and not attempt.message.is_late(attempt.sent_at) { tally.on_time = 1 }
  @add(attempt.sent_at, attempt.message.campaign, attempt.address, tally)
}

// A complaint is entered under the hour and the address of the mail that earned it, however much
// later it arrives, and wherever its sender has been moved since.
pub fn Books.add_complaint(edit self, about: Attempt) {
  claim every scope: Scope {
    every column: Column {
      added = if scope.has(about) and column == :complaints { 1 } else { 0 }
      @figure(scope, column) == old @figure(scope, column) + added
    }
  }

  @add(about.sent_at, about.message.campaign, about.address, Tally { complaints: 1 })
}

pub spec fn Books.listed_since(self, hour: Int) -> [Entry] {
  claim every entry in result { entry.hour >= hour }

  if 0 <= hour <= @hours.size { @hours[hour..].flat_map(entries => entries) } else { [] }
}

pub fn Books.since(self, hour: Int) -> List<Entry> {
  claim result == @listed_since(hour)
  claim every entry in result { entry.hour >= hour }
  claim every scope: Scope {
    every column: Column {
      if scope.first_hour >= hour { figure_in(result, scope, column) == @figure(scope, column) }
    }
  } by {
    earlier_hours_add_nothing(@hours, hour, scope, column)
  }

  @hours[hour..].flat_map(entries => entries)
}

// The same entries as `since`, but an hour at a time, so that none has to be copied.
pub fn Books.hours_since(self, hour: Int) -> List<[Entry]> {
  claim result.flat_map(entries => entries) == @listed_since(hour)

  @hours[hour..].map(entries => entries[..])
}

pub proof fn Books.lists_truly(self, hour: Int, scope: Scope) {
  require scope.first_hour >= hour
  claim if not @listed_since(hour).is_empty() {
    figure_in(@listed_since(hour), scope, :complaints) == @figure(scope, :complaints)
  }

  if 0 <= hour <= @hours.size {
    proof earlier_hours_add_nothing(@hours, hour, scope, :complaints)
  }
}

proof fn earlier_hours_add_nothing(hours: [List<Entry>], from: Int, scope: Scope, column: Column) {
  require 0 <= from <= hours.size and from <= scope.first_hour
  require every hour, entries in hours {
    every entry in entries { entry.hour == hour }
  }

  claim figure_in(hours[from..].flat_map(entries => entries), scope, column)
    == hours.sum(entries => figure_in(entries, scope, column))

  prove every entries in hours[..from] { figure_in(entries, scope, column) == 0 }

  pieces_add_up(hours[from..], scope, column)
}

proof fn pieces_add_up(pieces: [List<Entry>], scope: Scope, column: Column) {
  claim figure_in(pieces.flat_map(entries => entries), scope, column)
    == pieces.sum(entries => figure_in(entries, scope, column))
}

pub fn total(entries: [Entry], counts: fn(Entry) -> Bool) -> Tally {
  var sum = Tally {}
  for entry in entries {
    if counts(entry) { sum.add(entry.tally) }
  }

  sum
}
