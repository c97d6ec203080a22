// How fast one address sends to one provider. The desk can't see what a provider will take, so it
// speeds up gently until it's refused, and then backs off hard.
import ./mail { Tally }

pub const slowest = 2
pub const fastest = 200

// The most attempts that a route makes in one tick.
pub type Pace = Int where slowest <= it <= fastest

pub const starting_pace: Pace = 12

// `replies` are those of the tick that has just ended.
pub fn next_pace(pace: Pace, replies: Tally) -> Pace {
  claim if replies.refused > 0 { result < pace or result == slowest } else { result >= pace }
  claim (result > pace) == (replies.refused <= 0 and replies.attempts() >= pace and pace < fastest)

  if replies.refused > 0 { return max(pace * 2 / 3, slowest) }

  // A route that didn't use its pace has learned nothing about going faster.
  if replies.attempts() < pace { return pace }
  min(pace + pace / 5 + 1, fastest)
}

expect next_pace(30, Tally { accepted: 29, refused: 1 }) == 20
expect next_pace(30, Tally { accepted: 29, bounced: 1 }) == 37
expect next_pace(30, Tally { accepted: 29 }) == 30
expect next_pace(2, Tally { refused: 2 }) == 2 and next_pace(2, Tally { accepted: 2 }) == 3
expect next_pace(190, Tally { accepted: 190 }) == 200
