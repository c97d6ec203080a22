// The page's name, and the clock with its controls.
import icons { Icon }
import ../desk { Speed }
import ../keeper
import ../rules/clock

pub view TopBar() {
  <header class="top-bar">
    <h1><Icon name={icons.send}/>"Sender Reputation Desk"</h1>
    <div class="time">
      <strong id="clock">{clock.label(keeper.played.week.now)}</strong>
      <progress
        aria-label="The week so far"
        max={clock.shift_end - clock.shift_start}
        value={keeper.played.week.now - clock.shift_start}
      ></progress>
      <small>"Week {keeper.played.week.seed} ends {clock.label(clock.shift_end)}"</small>
    </div>
    <ClockControls/>
    <div class="extras">
      <button class="ghost" on.click={desk.open(:new_week)}>"New week"</button>
      <button class="ghost icon" aria-label="Help" on.click={desk.open(:help)}>
        <Icon name={icons.circle_question_mark}/>
      </button>
    </div>
  </header>
}

view ClockControls() {
  <div class="controls">
    <button
      class="primary run"
      disabled={keeper.played.week.is_over()}
      on.click={desk.toggle_clock()}
    >
      if desk.is_running {
        <Icon name={icons.pause}/>"Stop"
      } else {
        <Icon name={icons.play}/>"Run"
      }
    </button>
    <button disabled={keeper.played.week.is_over()} on.click={desk.skip_hour()}>"+1 hour"</button>
    <div class="segmented" role="group" aria-label="Speed">
      for speed in Speed.all {
        <button aria-pressed={desk.speed == speed} on.click={desk.set_speed(speed)}>
          {speed.label}
        </button>
      }
    </div>
  </div>
}
