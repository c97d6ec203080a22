// Time at the desk is counted in ticks of a quarter of an hour, from the start of Sunday.

pub const ticks_per_hour = 4
pub const ticks_per_day = 24 * ticks_per_hour

// The specialist arrives on Monday at 09:00, so she has Sunday's mail to compare with.
pub const shift_start = ticks_per_day + 9 * ticks_per_hour
pub const shift_end = 5 * ticks_per_day + 18 * ticks_per_hour

pub type Tick = Int where 0 <= it <= shift_end

const day_names: List<Text> = ["Sun", "Mon", "Tue", "Wed", "Thu", "Fri"]

pub fn day_of(tick: Tick) -> Int { tick / ticks_per_day }

// Hours are counted from the start of Sunday too, and don't start again at midnight.
pub fn hour_of(tick: Tick) -> Int { tick / ticks_per_hour }

// The desk's figures cover this hour and the 23 before it.
pub fn first_recent_hour(now: Tick) -> Int { max(hour_of(now) - 23, 0) }

pub fn day_name(day: Int) -> Text { day_names[day] }

pub fn time_of_day(tick: Tick) -> Text {
  minutes = tick % ticks_per_hour * 15
  "{(hour_of(tick) % 24).zero_pad(2)}:{minutes.zero_pad(2)}"
}

pub fn label(tick: Tick) -> Text { "{day_name(day_of(tick))} {time_of_day(tick)}" }

expect label(shift_start) == "Mon 09:00" and label(shift_end) == "Fri 18:00"
expect label(95) == "Sun 23:45" and label(96) == "Mon 00:00"
