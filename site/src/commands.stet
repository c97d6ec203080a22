// The keyboard shortcuts.
import widgets/shortcuts { Command }
import ./desk

pub type Action = toggle_clock | skip_hour | open_top_file | show_help

pub const all: List<Command<Action>> = [
  Command { id: :toggle_clock, label: "Run or stop the clock", keys: "r" },
  Command { id: :skip_hour, label: "Go on by an hour", keys: "h" },
  Command { id: :open_top_file, label: "Open the top customer's file", keys: "f" },
  Command { id: :show_help, label: "Show this help", keys: "?" },
]

pub fn perform(chosen: Action) {
  match chosen {
    :toggle_clock => desk.toggle_clock()
    :skip_hour => desk.skip_hour()
    :open_top_file => desk.open(:file(desk.standings[0].sender))
    :show_help => desk.open(:help)
  }
}
