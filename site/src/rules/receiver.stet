// A receiving provider, with its hidden opinion of each address.
import random
import ./audience
import ./cast { Address, Provider }
import ./clock { Tick, ticks_per_hour }
import ./gate { Pass }
import ./mail { Answer, Attempt, Complaint, Reply }

const full_trust = 1_000_000

type Opinion = Int where 0 <= it <= full_trust

// `capacity` is what the provider takes in a tick from an address that it trusts fully. The others
// are how far one message moves its opinion, in millionths. A small provider sees less mail, so
// each message counts for more.
type Temper { capacity: Int, acceptance: Opinion, bounce: Opinion, complaint: Opinion }

table temper_of(provider: Provider) -> Temper {
  :heronmail => Temper { capacity: 150, acceptance: 330, bounce: 2_000, complaint: 30_000 }
  :quillbox  => Temper { capacity: 125, acceptance: 400, bounce: 2_000, complaint: 46_000 }
  :yonder    => Temper { capacity: 80, acceptance: 650, bounce: 10_000, complaint: 40_000 }
  :tinpost   => Temper { capacity: 34, acceptance: 1_300, bounce: 4_000, complaint: 50_000 }
}

pub type Receiver {
  temper: Temper,
  opinions: List<Opinion>,
  past_opinions: List<List<Int>>,
  taken_this_tick: List<Int>,
  // Mail that will be complained about, and when.
  grudges: List<(Attempt, Int)>,
  chance: random.Rng,
  // All that it has told the desk, for the claims to speak of.
  pub readonly answers: ProofOnly<List<Answer>> = proof_only([]),
  pub readonly reported: ProofOnly<List<Complaint>> = proof_only([]),
}
  // A complaint quotes mail that really was accepted, with the address and the time that it had.
  claim every grudge in @grudges { @answers.has(Answer { attempt: grudge.0, reply: :accepted }) }
  claim every complaint in @reported {
    @answers.has(Answer { attempt: complaint.about, reply: :accepted })
  }
  claim every method except [start_tick] { @reported == old @reported }
  claim every method except [answer] { @answers == old @answers }

pub fn Receiver.new(provider: Provider, seed: Int) -> Receiver {
  Receiver {
    temper: temper_of(provider),
    opinions: Address.all.map(first_opinion),
    past_opinions: Address.all.map(_ => List<Int>()),
    taken_this_tick: List.filled(Address.all.size, 0),
    grudges: [],
    chance: random.stream(seed, Int(provider)),
  }
}

fn first_opinion(address: Address) -> Opinion {
  if address.is_new { 600_000 } else { 900_000 }
}

// From 0 to 100.
fn Receiver.opinion(self, address: Address) -> Int { @opinions[Int(address)] / 10_000 }

// What it thought at the end of each tick so far. This is only for Friday's report.
pub fn Receiver.opinions_of(self, address: Address) -> [Int] { @past_opinions[Int(address)] }

pub fn Receiver.answer(edit self, take pass: Pass) -> Reply {
  claim @answers == old @answers + [Answer { attempt: pass.attempt, reply: result }]

  reply = @reply_to(pass.attempt)
  @answers = proof_only(@answers + [Answer { attempt: pass.attempt, reply }])
  if reply == :accepted { @deliver(pass.attempt) }
  reply
}

fn Receiver.reply_to(edit self, attempt: Attempt) -> Reply {
  (address, mailbox) = (attempt.address, attempt.message.recipient())
  if @taken_this_tick[Int(address)] >= @capacity(address) { return :refused }
  @taken_this_tick[Int(address)] += 1

  if audience.is_dead(mailbox) {
    @think_less_of(address, @temper.bounce)
    return :bounced
  }

  @think_more_of(address, @temper.acceptance)
  :accepted
}

// Decides whether the recipient will complain.
fn Receiver.deliver(edit self, attempt: Attempt) {
  proved require @answers.has(Answer { attempt, reply: :accepted })

  if @chance.below(10_000)
      < audience.audience_of(attempt.message.recipient()).complaints_per_10_000 {
    delay = @chance.between(
      mail.first_complaint_hour * ticks_per_hour,
      mail.last_complaint_hour * ticks_per_hour,
    )
    @grudges.push((attempt, attempt.sent_at + delay))
  }
}

// Starts a tick, and returns the complaints that recipients make in it.
pub fn Receiver.start_tick(edit self, now: Tick) -> List<Complaint> {
  claim @reported == old @reported + result

  @taken_this_tick.fill(0)
  made = @grudges.filter(((_, due)) => due <= now)
  @grudges.retain(((_, due)) => due > now)
  for (about, _) in made { @think_less_of(about.address, @temper.complaint) }
  complaints = made.map(((about, _)) => Complaint { about, arrived_at: now })
  @reported = proof_only(@reported + complaints)
  complaints
}

pub fn Receiver.end_tick(edit self) {
  for i, address in Address.all { @past_opinions[i].push(@opinion(address)) }
}

// This falls with the cube of the opinion. A little always gets through, so an address can recover.
fn Receiver.capacity(self, address: Address) -> Int {
  1 + @temper.capacity * @opinion(address).pow(3) / 1_000_000
}

fn Receiver.think_more_of(edit self, address: Address, weight: Opinion) {
  edit opinion = @opinions[Int(address)]
  opinion += (full_trust - opinion) * weight / full_trust
}

fn Receiver.think_less_of(edit self, address: Address, weight: Opinion) {
  edit opinion = @opinions[Int(address)]
  opinion -= opinion * weight / full_trust
}
