// Asks which week to start, since that ends the one in hand.
import widgets/dialog
import ../desk
import ../journal { WeekNumber }
import ../keeper

pub view NewWeekDialog() {
  var number: WeekNumber? = 1 + Random.below(journal.last_week)
  var has_typed = false

  fn start(chosen: WeekNumber?) { desk.start_week(chosen else return) }

  <dialog.Dialog aria-label="Start a week" on.close={desk.close_dialog()}>
    <form on.submit={start(@number)}>
      <h2>"Start a week"</h2>
      <p>"This replaces week {keeper.played.week.seed} and all that you've done in it."</p>
      <label>
        "Week number"
        // The focus starts here, so a second press of the Enter that opened this mustn't send it.
        <input
          inputmode="numeric"
          value={edit @number}
          on.input={@has_typed = true}
          on.keydown={if event.key == "Enter" and not @has_typed { event.prevent_default() }}
        />
        <small>
          "From 1 to {journal.last_week}. A number always has the same culprits, so a friend can try yours."
        </small>
      </label>
      <footer>
        <button type="button" on.click={desk.close_dialog()}>"Cancel"</button>
        <button type="button" on.click={start(keeper.played.week.seed)}>
          "Replay week {keeper.played.week.seed}"
        </button>
        <button class="primary" disabled={@number is none}>"Start"</button>
      </footer>
    </form>
  </dialog.Dialog>
}
