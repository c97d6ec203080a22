// The terms that lane.stet's claims are written in. None of this runs.
part of lane

spec fn is_founded(why: Suppression, source: Receiver) -> Bool {
  match why.reason {
    :bounce => source.answers.has(Answer { attempt: why.cause, reply: :bounced })
    :complaint => any complaint in source.reported { complaint.about == why.cause }
  }
}

// How often the provider has given this reply to mail from this address.
spec fn Lane.heard(self, address: Address, reply: Reply) -> Int {
  @receiver.answers.count(answer => answer.attempt.address == address and answer.reply == reply)
}

// Whether `replies` is just what a route has heard since the lane was `before`.
spec fn Lane.has_heard(self, replies: Tally, address: Address, before: Lane) -> Bool {
  replies.accepted == @heard(address, :accepted) - before.heard(address, :accepted)
    and replies.refused == @heard(address, :refused) - before.heard(address, :refused)
    and replies.bounced == @heard(address, :bounced) - before.heard(address, :bounced)
}

// The claims don't use Tally.attempts, since they'd then share any mistake in it.
spec fn attempts_in(replies: Tally) -> Int { replies.accepted + replies.refused + replies.bounced }

// How many copies of this message the provider has accepted or bounced.
spec fn Lane.settled(self, message: Message) -> Int {
  @receiver.answers.count(answer => answer.attempt.message == message and answer.reply != :refused)
}

spec fn Lane.may_drop(self, message: Message) -> Bool {
  @gate.suppressed.has(message.contact()) or @gate.now - message.queued_at >= clock.ticks_per_day
}

spec fn Lane.expires(self, message: Message) -> Bool {
  not @gate.suppressed.has(message.contact())
    and @gate.now - message.queued_at >= clock.ticks_per_day
}

// Whether a message that's still queued at the end of a tick had a reason not to go.
spec fn Lane.must_wait(self, message: Message, plan: Plan, replies: Tally, limit: Pace) -> Bool {
  address = plan.address_for(message.campaign)
  attempt = Attempt { message, address, sent_at: @gate.now }
  plan.is_paused(message.campaign)
    or attempts_in(replies) >= limit
    or not @gate.has_allowance(address)
    or @receiver.answers.has(Answer { attempt, reply: :refused })
}

// The books count all that was handed in.
spec fn Lane.booked_new_mail(self, before: Lane, new_mail: [Message]) -> Bool {
  every campaign: Campaign {
    @books.handed_in(campaign)
      == before.books.handed_in(campaign) + campaign_size(new_mail, campaign)
  }
}

// How many copies of this message a tick has left unsent, before any are dropped.
spec fn Lane.unsent(self, message: Message, before: Lane, new_mail: [Message]) -> Int {
  had = times_in(before.queue, message) + times_in(new_mail, message)
  had - (@settled(message) - before.settled(message))
}

// No message goes missing, and none is delivered twice. It stays in the queue until it's accepted
// or bounced, its recipient is suppressed, or it has waited for a day.
spec fn Lane.lost_no_mail(self, before: Lane, new_mail: [Message]) -> Bool {
  every message: Message {
    left = @unsent(message, before, new_mail)
    left >= 0 and times_in(@queue, message) == if @may_drop(message) { 0 } else { left }
  }
}

// Just the mail that expires is kept to be resent, until its hour isn't one of the last 24.
spec fn Lane.kept_what_expired(self, before: Lane, new_mail: [Message]) -> Bool {
  every expiry: Expiry {
    is_recent = clock.hour_of(@gate.now) - clock.hour_of(expiry.at) < 24
    is_new = expiry.at == @gate.now and @expires(expiry.message)
    times_in(@expired, expiry)
      == (if is_recent { times_in(before.expired, expiry) } else { 0 })
        + if is_new { @unsent(expiry.message, before, new_mail) } else { 0 }
  }
}

// Each route makes no more attempts than its pace, and its next pace goes by its replies alone.
// Its new reading records both truly.
spec fn Lane.kept_to_paces(self, before: Lane) -> Bool {
  every address: Address {
    @readings_of(address).last() is some(reading)
      and @readings_of(address) == before.readings_of(address) + [reading]
      and reading.pace == before.pace_of(address)
      and @has_heard(reading.replies, address, before)
      and attempts_in(reading.replies) <= reading.pace
      and @pace_of(address) == pace.next_pace(reading.pace, reading.replies)
  }
}

// These three speak of the answers from `first` on, which are those of one tick.

// No receipt is offered after any bulk mail.
spec fn Lane.offered_receipts_first(self, first: Int) -> Bool {
  every later in first..@receiver.answers.size {
    every earlier in first..later {
      is_receipt(@receiver.answers[earlier].attempt.message)
        or not is_receipt(@receiver.answers[later].attempt.message)
    }
  }
}

// If bulk mail was tried on a route, no receipt that's still waiting for it was passed over.
spec fn Lane.passed_over_no_receipt(self, first: Int, plan: Plan) -> Bool {
  every i in first..@receiver.answers.size {
    tried = @receiver.answers[i].attempt
    is_receipt(tried.message) or every message in @queue {
      attempt = Attempt { message, address: tried.address, sent_at: @gate.now }
      if is_receipt(message) and plan.address_for(message.campaign) == tried.address {
        plan.is_paused(message.campaign)
          or @gate.suppressed.has(message.contact())
          or @receiver.answers.has(Answer { attempt, reply: :refused })
      }
    }
  }
}

// All that was offered came from its own stream's address, and wasn't paused.
spec fn Lane.kept_to(self, plan: Plan, first: Int) -> Bool {
  every i in first..@receiver.answers.size {
    tried = @receiver.answers[i].attempt
    campaign = tried.message.campaign
    tried.address == plan.address_for(campaign) and not plan.is_paused(campaign)
  }
}

spec fn is_receipt(message: Message) -> Bool { message.campaign.kind == :receipts }

spec fn times_in<T: Equal>(items: [T], item: T) -> Int { items.count(each => each == item) }

// How many of these messages are the campaign's.
spec fn campaign_size(messages: [Message], campaign: Campaign) -> Int {
  messages.count(message => message.campaign == campaign)
}

// A campaign's mail that should be waiting, going by the books, and isn't in the queue.
pub spec fn Lane.unexplained(self, campaign: Campaign) -> Int {
  @books.handed_in(campaign) - @books.finished(campaign) - campaign_size(@queue, campaign)
}

// Whether all of the stream that's left in the queue had a reason not to go.
spec fn Lane.has_waiting_reasons(self, stream: Stream, plan: Plan, replies: [Tally]) -> Bool {
  replies.size == Address.all.size and every message in @queue {
    i = Int(plan.address_for(message.campaign))
    message.campaign.stream() != stream
      or @gate.suppressed.has(message.contact())
      or @must_wait(message, plan, replies[i], @paces[i])
  }
}

// Whether all that has happened since `before`, when the replies were `had`, is that some of the
// stream has gone by the plan, on routes that had room for it.
spec fn Lane.has_only_sent(
  self,
  stream: Stream,
  plan: Plan,
  replies: [Tally],
  before: Lane,
  had: [Tally],
) -> Bool {
  first = before.receiver.answers.size
  before.receiver.answers.is_prefix_of(@receiver.answers)
    and @kept_to(plan, first)
    and (every i in first..@receiver.answers.size {
      tried = @receiver.answers[i].attempt
      tried.message.campaign.stream() == stream
        and before.gate.has_allowance(tried.address)
        and attempts_in(had[Int(tried.address)]) < @pace_of(tried.address)
    })
    and (every contact, _ in before.gate.suppressed { @gate.suppressed.has(contact) })
    and every address: Address {
      (route, was) = (replies[Int(address)], had[Int(address)])
      route.accepted - was.accepted == @heard(address, :accepted) - before.heard(address, :accepted)
        and route.refused - was.refused
          == @heard(address, :refused) - before.heard(address, :refused)
        and route.bounced - was.bounced
          == @heard(address, :bounced) - before.heard(address, :bounced)
        and attempts_in(was) <= attempts_in(route) <= @pace_of(address)
        and (before.gate.has_allowance(address) or not @gate.has_allowance(address))
    }
}

// These three speak of `taken`, the mail that a step has taken from the queue that it had `before`.

// Each message is back in the queue, unless the provider has accepted or bounced it.
spec fn Lane.has_kept_or_settled(self, taken: [Message], before: Lane) -> Bool {
  every message: Message {
    times_in(@queue, message) + @settled(message)
      == times_in(taken, message) + before.settled(message)
  }
}

// The books count as finished just the mail that isn't back in the queue, and none as handed in.
spec fn Lane.books_account_for(self, taken: [Message], before: Lane) -> Bool {
  every campaign: Campaign {
    @books.finished(campaign) + campaign_size(@queue, campaign)
        == before.books.finished(campaign) + campaign_size(taken, campaign)
      and @books.handed_in(campaign) == before.books.handed_in(campaign)
  }
}

// Each message is back in the queue unless it may be dropped, and is kept apart if it has expired.
spec fn Lane.has_swept(self, taken: [Message], before: Lane) -> Bool {
  (every message: Message {
    times_in(@queue, message) == if @may_drop(message) { 0 } else { times_in(taken, message) }
  })
    and every expiry: Expiry {
      is_new = expiry.at == @gate.now and @expires(expiry.message)
      times_in(@expired, expiry)
        == times_in(before.expired, expiry)
          + if is_new { times_in(taken, expiry.message) } else { 0 }
    }
}

pub spec fn put_back(expired: [Expiry], campaign: Campaign, now: Tick) -> [Message] {
  expired
    .filter(expiry => expiry.message.campaign == campaign)
    .map(expiry => expiry.message.resent(now))
}
