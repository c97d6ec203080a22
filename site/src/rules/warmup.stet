// How a new address is built up at one provider.
//
// The address's daily allowance is split into one share for each provider, and each share grows by
// itself. With a single pot, retries at a provider that refuses mail would use up the allowance
// that the others were waiting for.
import ./cast { Percent }
import ./mail { Reply }

const top_step = 5

type Step = Int where 0 <= it <= top_step

// The address's whole allowance for a day, if every provider is at this step.
table ladder(step: Step) -> Int {
  0    => 600
  1    => 1_200
  2    => 2_400
  3    => 4_800
  4    => 9_600
  else => 19_200
}

// How much each sign of trouble counts against the day.
const complaint_trouble = 10

table trouble_of(reply: Reply) -> Size {
  :accepted => 0
  :refused  => 1
  :bounced  => 2
}

// `used` counts every attempt today, whatever the reply was.
pub type Warmup { percent: Percent, step: Step = 0, pub readonly used: Size = 0, trouble: Size = 0 }
  claim @used <= share_at(@step, @percent)

fn share_at(step: Step, percent: Percent) -> Int { ladder(step) / 100 * percent }

pub fn Warmup.new(percent: Percent) -> Warmup {
  claim result.share() * 100 == 600 * percent

  Warmup { percent }
}

pub fn Warmup.share(self) -> Int { share_at(@step, @percent) }

// Uses one attempt of today's share, or returns false if there's none left.
pub fn Warmup.spend(edit self) -> Bool {
  claim result == (old @used < old @share())
  claim @used == old @used + if result { 1 } else { 0 }
  claim @share() == old @share()

  if @used >= @share() { return false }
  @used += 1
  true
}

pub fn Warmup.note_reply(edit self, reply: Reply) { @trouble += trouble_of(reply) }

pub fn Warmup.note_complaint(edit self) { @trouble += complaint_trouble }

// Tomorrow's share, if the day ended now.
pub fn Warmup.next_share(self) -> Int { share_at(@next_step(), @percent) }

// A share only grows if at least half of it was used, since a provider learns nothing about an
// address that stays quiet.
fn Warmup.next_step(self) -> Step {
  if @trouble * 3 > @used { return max(@step - 1, 0) }
  if @trouble * 6 <= @used and @used * 2 >= @share() { min(@step + 1, top_step) } else { @step }
}

pub fn Warmup.start_day(edit self) {
  claim @used == 0 and @share() == old @next_share()

  // An address is built up gradually.
  claim @share() <= 2 * old @share()
  claim if @share() > old @share() { 2 * old @used >= old @share() }

  self = Warmup { percent: @percent, step: @next_step() }
}
