// How wide the map and the timeline are drawn. Each is then scaled to fit its panel.

pub const full_width = 900
const least_width = 326

// In a window that's narrower than this, a full picture's words would be too small to read.
const least_full_window = 768

// What the page and the panel leave beside a narrow picture, on both sides together.
const margins = 42

var window_width = Window.size().0

pub live is_narrow = @window_width < least_full_window
pub live width = if @is_narrow { max(@window_width - margins, least_width) } else { full_width }

task follow_window {
  loop {
    await Window.wait_for(["resize"])
    @window_width = Window.size().0
  }
}
