// The gate that all mail for one provider has to pass. It keeps two of the desk's rules: nothing
// goes to a suppressed recipient, and no new address goes over its share of the day's allowance.
import ./cast { Address, Provider }
import ./clock { Tick, day_of }
import ./mail { Attempt, Contact, Message, Reply }
import ./warmup { Warmup }

// Leave to make one attempt. A provider takes mail in no other form, only a gate can make one, and
// it can't be copied.
pub unique type Pass { pub readonly attempt: Attempt }

pub type Reason = bounce | complaint

// Why a recipient gets no more mail from a sender. `cause` is the mail that they objected to.
pub data Suppression { reason: Reason, cause: Attempt, since: Tick }

// An objection is a permanent bounce or a complaint.
pub type Event = passed(Attempt) | objected(Contact)

pub type Gate {
  pub readonly now: Tick,
  pub readonly suppressed: Map<Contact, Suppression>,
  // There's one for each address, though only those of new addresses are ever spent.
  warmups: List<Warmup>,
  // All that has happened at this gate, for the claims to speak of.
  pub readonly history: ProofOnly<List<Event>>,
}
  claim @warmups.size == Address.all.size
  // Once a recipient has objected, no mail from that sender to them passes.
  claim every later in 0..@history.size {
    every earlier in 0..later {
      if @history[later] is :passed(attempt) {
        @history[earlier] != :objected(attempt.message.contact())
      }
    }
  }
  claim every event in @history {
    match event {
      :passed(attempt) => attempt.sent_at <= @now
      :objected(contact) => @suppressed.has(contact)
    }
  }
  claim every contact, why in @suppressed { why.cause.message.contact() == contact }
  // A warm-up's count is of the mail that really passed today.
  claim every address: Address {
    if address.is_new {
      @warmups[Int(address)].used == passed_on(@history, address, day_of(@now))
    }
  }
  // A suppression is never lifted.
  claim every method {
    every contact, _ in old @suppressed { @suppressed.has(contact) }
  }
  claim every method { builds_up_gradually(old self, self) }

// A share never changes during the day. Overnight it at most doubles, and only grows if half of it
// was used, going by the mail that really passed.
pub spec fn builds_up_gradually(before: Gate, after: Gate) -> Bool {
  every address: Address {
    (was, share) = (before.warmup(address).share(), after.warmup(address).share())
    used = passed_on(before.history, address, day_of(before.now))
    if day_of(after.now) == day_of(before.now) {
      share == was
    } else {
      share <= 2 * was and if address.is_new and share > was { 2 * used >= was }
    }
  }
}

pub spec fn passed_on(history: [Event], address: Address, day: Int) -> Int {
  history.count(
    event => event is :passed(attempt)
      and attempt.address == address
      and day_of(attempt.sent_at) == day
  )
}

pub spec fn Gate.passed(self) -> [Attempt] {
  @history.filter_map(event => if event is :passed(attempt) { some(attempt) } else { none })
}

pub fn Gate.new(provider: Provider) -> Gate {
  claim every address: Address {
    result.warmup(address).share() * 100 == 600 * provider.percent
  }

  warmups = List.filled(Address.all.size, Warmup(provider.percent))
  Gate { now: 0, suppressed: Map(), warmups, history: proof_only([]) }
}

pub fn Gate.warmup(self, address: Address) -> Warmup { @warmups[Int(address)] }

pub fn Gate.has_allowance(self, address: Address) -> Bool {
  not address.is_new or @warmup(address).used < @warmup(address).share()
}

pub fn Gate.admit(edit self, message: Message, address: Address) -> Pass? {
  // Mail is held back for these two reasons, and for no other.
  claim (result is none)
    == (old @suppressed.has(message.contact()) or not old @has_allowance(address))
  claim if result is some(pass) {
    pass.attempt == Attempt { message, address, sent_at: @now }
      and @history == old @history + [:passed(pass.attempt)]
  }

  if @suppressed.has(message.contact()) { return none }
  if address.is_new and not @warmups[Int(address)].spend() { return none }
  attempt = Attempt { message, address, sent_at: @now }
  @history = proof_only(@history + [:passed(attempt)])
  Pass { attempt }
}

pub fn Gate.note_reply(edit self, attempt: Attempt, reply: Reply) {
  claim every contact, why in @suppressed {
    (old @suppressed).get(contact) == why
      or (reply == :bounced and why.reason == :bounce and why.cause == attempt)
  }

  claim if reply == :bounced {
    @history == old @history + [:objected(attempt.message.contact())]
  }

  @warmups[Int(attempt.address)].note_reply(reply)
  if reply == :bounced { @suppress(attempt, :bounce) }
}

pub fn Gate.note_complaint(edit self, about: Attempt) {
  claim every contact, why in @suppressed {
    (old @suppressed).get(contact) == why or (why.reason == :complaint and why.cause == about)
  }

  claim @history == old @history + [:objected(about.message.contact())]

  @warmups[Int(about.address)].note_complaint()
  @suppress(about, :complaint)
}

fn Gate.suppress(edit self, cause: Attempt, reason: Reason) {
  contact = cause.message.contact()
  if not @suppressed.has(contact) {
    @suppressed[contact] = Suppression { reason, cause, since: @now }
  }

  @history = proof_only(@history + [:objected(contact)])
}

pub fn Gate.tick(edit self) {
  require @now < clock.shift_end
  claim @now == old @now + 1

  // Each share becomes what the page said that it had earned.
  claim if day_of(@now) != day_of(old @now) {
    every address: Address {
      @warmup(address).share() == old @warmup(address).next_share()
    }
  }

  @now += 1
  if @now % clock.ticks_per_day == 0 {
    for edit each in @warmups { each.start_day() }
  }
}
