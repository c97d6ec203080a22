// All that has to do with one provider: its queue, its gate, the pace of each route to it, and the
// provider itself. Lanes share nothing, which is why one provider can't slow another's mail.
//
// `advance` runs a quarter hour, and its steps follow it in order.
import ./books { Books, Scope }
import ./campaigns { Campaign, Stream }
import ./cast { Address, Provider }
import ./gate { Gate, Suppression }
import ./mail { Answer, Attempt, Column, Complaint, Message, Reply, Tally }
import ./pace { Pace }
import ./plan { Plan }
import ./receiver { Receiver }
import ./clock { Tick }

part lane_specs

// How a route did in one tick.
pub data Reading { pace: Pace, replies: Tally }

pub data Expiry { message: Message, at: Tick }

pub type Lane {
  pub readonly provider: Provider,
  pub readonly gate: Gate,
  pub readonly queue: List<Message> = [],
  // The mail that can be resent, in the order in which it expired.
  pub readonly expired: List<Expiry> = [],
  pub readonly books: Books,
  pub readonly complaints: List<Complaint> = [],
  receiver: Receiver,
  // These two have an item for each address.
  paces: List<Pace>,
  readings: List<List<Reading>>,
}
  claim @paces.size == Address.all.size and @readings.size == Address.all.size
  // The provider has been offered just what this gate has passed.
  claim @receiver.answers.map(answer => answer.attempt) == @gate.passed()
  // Nobody is suppressed who didn't bounce or complain.
  claim every _, why in @gate.suppressed { is_founded(why, @receiver) }
  // Each complaint that the provider has reported is in the books once, under the hour, the
  // campaign and the address of the mail that earned it. So is each reply.
  claim @complaints == @receiver.reported
  claim every scope: Scope {
    @books.figure(scope, :complaints) == @complaints.count(complaint => scope.has(complaint.about))
  }
  claim every scope: Scope {
    every reply: Reply {
      @books.figure(scope, mail.column_of(reply))
        == @receiver.answers.count(answer => answer.reply == reply and scope.has(answer.attempt))
    }
  }
  claim every scope: Scope {
    @books.figure(scope, :on_time) == @receiver.answers.count(
      answer => books.is_on_time(answer.attempt, answer.reply) and scope.has(answer.attempt)
    )
  }
  // The books and the queue change together. `send` and `enter_in_books` each do half of that.
  claim every method except [send, enter_in_books] {
    every campaign: Campaign { @unexplained(campaign) == old @unexplained(campaign) }
  }
  claim every method except [advance, enqueue, enter_in_books] {
    every campaign: Campaign { @books.handed_in(campaign) == old @books.handed_in(campaign) }
  }
  // No complaint is forgotten.
  claim every method { (old @complaints).is_prefix_of(@complaints) }
  // A lane never swaps its gate for one that has forgotten something, or has larger shares.
  claim every method { (old @gate.history).is_prefix_of(@gate.history) }
  claim every method { gate.builds_up_gradually(old @gate, @gate) }

pub fn Lane.new(provider: Provider, seed: Int) -> Lane {
  claim every campaign: Campaign { result.unexplained(campaign) == 0 }
  claim every address: Address {
    result.gate.warmup(address).share() * 100 == 600 * provider.percent
  }

  Lane {
    provider,
    gate: Gate(provider),
    books: Books(),
    receiver: Receiver(provider, seed),
    paces: List.filled(Address.all.size, pace.starting_pace),
    readings: Address.all.map(_ => List<Reading>()),
  }
}

// Runs the next tick, in which customers hand in `new_mail`.
pub fn Lane.advance(edit self, plan: Plan, new_mail: [Message]) {
  claim @gate.now == old @gate.now + 1

  // Mail for a suppressed recipient doesn't even stay in the queue.
  claim every message in @queue { not @gate.suppressed.has(message.contact()) }

  // All mail is accounted for, and no route goes faster than its pace.
  claim @booked_new_mail(old self, new_mail)
  claim @lost_no_mail(old self, new_mail)
  claim @kept_what_expired(old self, new_mail)
  claim @kept_to_paces(old self)

  // Mail is only left waiting if it's paused, its route's pace or allowance is used up, or it has
  // just been refused.
  claim every message in @queue {
    @readings_of(plan.address_for(message.campaign)).last() is some(reading)
      and @must_wait(message, plan, reading.replies, reading.pace)
  }

  // Bulk mail is never tried ahead of a waiting receipt, and neither uses the other's address.
  claim @offered_receipts_first(old @receiver.answers.size)
  claim @passed_over_no_receipt(old @receiver.answers.size, plan)
  claim @kept_to(plan, old @receiver.answers.size)

  // Complaints are heard before anything is sent, and no reply goes unheard.
  claim before Lane.send_queue(_, _) { Lane.hear_complaints called }
  claim never uses Receiver.answer except [Lane.send]
  claim never uses Receiver.start_tick except [Lane.hear_complaints]

  // No mail goes around the plan.
  claim never uses Lane.send except [Lane.send_queue]
  claim before Lane.send_queue(_, followed) { followed == plan }

  @gate.tick()
  @hear_complaints()
  @enqueue(plan, new_mail)
  replies = @send_queue(plan)
  @adjust_paces(replies)
  @forget_old_expiries()
  @sweep_queue(plan)
  @receiver.end_tick()
}

fn Lane.hear_complaints(edit self) {
  claim every Receiver.start_tick(_, _) returned complaints {
    every complaint in complaints { @gate.suppressed.has(complaint.about.message.contact()) }
  }

  for complaint in @receiver.start_tick(@gate.now) {
    invariant every _, why in @gate.suppressed { is_founded(why, @receiver) }

    @gate.note_complaint(complaint.about)
    @books.add_complaint(complaint.about)
    @complaints.push(complaint)
  }
}

fn Lane.enqueue(edit self, plan: Plan, new_mail: [Message]) {
  claim @queue == old @queue + new_mail
  claim @booked_new_mail(old self, new_mail)

  for message in new_mail {
    @queue.push(message)
    @enter_in_books(message, plan, Tally { queued: 1 })
  }
}

// Offers the receipts and then the bulk mail, and returns each route's replies.
fn Lane.send_queue(edit self, plan: Plan) -> List<Tally> {
  claim before Lane.send_stream(_, followed, _, _) { followed == plan }
  claim @has_kept_or_settled(old @queue, old self)
  claim result.size == Address.all.size
  claim every message in @queue {
    i = Int(plan.address_for(message.campaign))
    @gate.suppressed.has(message.contact()) or @must_wait(message, plan, result[i], @paces[i])
  }

  claim every address: Address {
    @has_heard(result[Int(address)], address, old self)
      and attempts_in(result[Int(address)]) <= @pace_of(address)
  }

  claim @offered_receipts_first(old @receiver.answers.size)
  claim @passed_over_no_receipt(old @receiver.answers.size, plan)
  claim @kept_to(plan, old @receiver.answers.size)

  var replies = List.filled(Address.all.size, Tally {})
  @send_stream(plan, :receipts, edit replies)
  @send_stream(plan, :bulk, edit replies)
  replies
}

// Sends the stream's oldest mail that each route's pace has room for, and adds to each route's
// replies. A message's address is looked up only now, so a move takes queued mail along.
fn Lane.send_stream(edit self, plan: Plan, stream: Stream, edit replies: List<Tally>) {
  proved require replies.size == Address.all.size
  proved require every i, route in replies { attempts_in(route) <= @paces[i] }
  claim before Lane.send(_, message, address) {
    not plan.is_paused(message.campaign) and address == plan.address_for(message.campaign)
  }

  claim @has_kept_or_settled(old @queue, old self)
  claim every message in @queue { (old @queue).has(message) }
  claim @has_waiting_reasons(stream, plan, replies)
  claim @has_only_sent(stream, plan, replies, old self, old replies)

  for done, message in replace(edit @queue, []) {
    invariant @has_waiting_reasons(stream, plan, replies)
    invariant @has_only_sent(stream, plan, replies, old self, old replies)
    invariant @has_kept_or_settled((old @queue)[..done], old self)
    invariant @books_account_for((old @queue)[..done], old self)

    prove every each: Campaign {
      campaign_size((old @queue)[..done + 1], each)
        == campaign_size((old @queue)[..done], each) + if each == message.campaign { 1 } else { 0 }
    }

    if message.campaign.stream() == stream {
      address = plan.address_for(message.campaign)
      edit route = replies[Int(address)]
      may_go = not plan.is_paused(message.campaign) and route.attempts() < @pace_of(address)
      if may_go and @send(message, address) is some(reply) {
        route.count(reply)
        if reply != :refused { continue }

        // This is its reason to wait, which the prover is slow to find by itself.
        prove @receiver.answers.has(Answer {
          attempt: Attempt { message, address, sent_at: @gate.now },
          reply: :refused,
        })
      }
    }

    @queue.push(message)
  }
}

// Returns none if the gate holds the message back.
fn Lane.send(edit self, message: Message, address: Address) -> Reply? {
  claim if Receiver.answer returned :bounced { @gate.suppressed.has(message.contact()) }
  claim @receiver.answers
    == old @receiver.answers + match result {
      some(reply) => [Answer { attempt: Attempt { message, address, sent_at: @gate.now }, reply }]
      none => []
    }

  claim (result is none)
    == (old @gate.suppressed.has(message.contact()) or not old @gate.has_allowance(address))
  claim every each: Address {
    if @gate.has_allowance(each) { old @gate.has_allowance(each) }
  }

  claim every each: Address {
    every reply: Reply {
      @heard(each, reply)
        == old @heard(each, reply) + if each == address and result == reply { 1 } else { 0 }
    }
  }

  claim every campaign: Campaign {
    is_settled = campaign == message.campaign and (result == :accepted or result == :bounced)
    @books.finished(campaign) == old @books.finished(campaign) + if is_settled { 1 } else { 0 }
  }

  pass = try @gate.admit(message, address)
  attempt = copy pass.attempt
  reply = @receiver.answer(pass)
  @gate.note_reply(attempt, reply)
  @books.add_reply(attempt, reply)
  reply
}

fn Lane.adjust_paces(edit self, replies: [Tally]) {
  proved require replies.size == Address.all.size
  claim every i in 0..Address.all.size {
    @readings[i].last() is some(reading)
      and @readings[i] == old @readings[i] + [reading]
      and reading.pace == old @paces[i]
      and reading.replies == replies[i]
      and @paces[i] == pace.next_pace(reading.pace, reading.replies)
  }

  for i in 0..Address.all.size {
    @readings[i].push(Reading { pace: @paces[i], replies: replies[i] })
    @paces[i] = pace.next_pace(@paces[i], replies[i])
  }
}

// Expired mail is kept for as long as the desk's figures count it.
fn Lane.forget_old_expiries(edit self) {
  claim every expiry: Expiry {
    is_recent = clock.hour_of(@gate.now) - clock.hour_of(expiry.at) < 24
    times_in(@expired, expiry) == if is_recent { times_in(old @expired, expiry) } else { 0 }
  }

  first_hour = clock.first_recent_hour(@gate.now)
  @expired.retain(expiry => clock.hour_of(expiry.at) >= first_hour)
}

// Drops mail for suppressed recipients, and mail that has waited for a day.
fn Lane.sweep_queue(edit self, plan: Plan) {
  claim every message in @queue { not @gate.suppressed.has(message.contact()) }
  claim every message in @queue { (old @queue).has(message) }
  claim @has_swept(old @queue, old self)

  for done, message in replace(edit @queue, []) {
    invariant @has_swept((old @queue)[..done], old self)
    invariant @books_account_for((old @queue)[..done], old self)

    if @gate.suppressed.has(message.contact()) {
      @enter_in_books(message, plan, Tally { suppressed: 1 })
    } else if @gate.now - message.queued_at >= clock.ticks_per_day {
      @enter_in_books(message, plan, Tally { expired: 1 })
      @expired.push(Expiry { message, at: @gate.now })
    } else {
      @queue.push(message)
    }
  }
}

// Counts what has happened to a message in the queue, under this hour and its present address.
fn Lane.enter_in_books(edit self, message: Message, plan: Plan, tally: Tally) {
  proved require tally
    == Tally { ..tally, accepted: 0, on_time: 0, refused: 0, bounced: 0, complaints: 0 }
  claim every campaign: Campaign {
    added = if campaign == message.campaign { tally } else { Tally {} }
    @books.handed_in(campaign) == old @books.handed_in(campaign) + added.queued
      and @books.finished(campaign)
        == old @books.finished(campaign) + added.suppressed + added.expired - added.resent
  }

  @books.add(@gate.now, message.campaign, plan.address_for(message.campaign), tally)
}

// Puts the campaign's expired mail back, behind the mail that's waiting.
pub fn Lane.resend(edit self, plan: Plan, campaign: Campaign) {
  claim @queue == old @queue + put_back(old @expired, campaign, @gate.now)

  // It can't be put back twice, and the other campaigns' expired mail can still be resent.
  claim @expired == (old @expired).filter(expiry => expiry.message.campaign != campaign)

  // No other campaign's mail joins the queue, and none joins it as if it were new.
  claim every message in @queue[(old @queue).size..] {
    message.campaign == campaign and message.is_resent
  }

  // No other figure moves, such as the mail that was handed in or dropped.
  claim every scope: Scope {
    every column: Column {
      column == :resent or @books.figure(scope, column) == old @books.figure(scope, column)
    }
  }

  claim identical(self, Lane { ..old self, queue: @queue, expired: @expired, books: @books })

  for expiry in replace(edit @expired, []) {
    invariant every each: Campaign { @unexplained(each) == old @unexplained(each) }

    if expiry.message.campaign == campaign {
      @queue.push(expiry.message.resent(@gate.now))
      @enter_in_books(expiry.message, plan, Tally { resent: 1 })
    } else {
      @expired.push(expiry)
    }
  }
}

pub fn Lane.pace_of(self, address: Address) -> Pace { @paces[Int(address)] }

// There's a reading for each tick so far, from tick 1 on.
pub fn Lane.readings_of(self, address: Address) -> [Reading] { @readings[Int(address)] }

// The provider's hidden opinion after each tick. This is only for Friday's report.
pub fn Lane.opinions_of(self, address: Address) -> [Int] { @receiver.opinions_of(address) }
