// The keys, and what the help calls each one.
import widgets/shortcuts { Command }
import ./actions { Action, run }

pub const commands: List<Command<Action>> = [
  Command { id: :shake, label: "Shake the pan", keys: "s" },
  Command { id: :toggle_lid, label: "Put the lid on, or take it off", keys: "l" },
  Command { id: :lid_left, label: "Turn the lid left", keys: "q" },
  Command { id: :lid_right, label: "Turn the lid right", keys: "e" },
  Command { id: :flame_left, label: "Slide the flame left", keys: "a" },
  Command { id: :flame_right, label: "Slide the flame right", keys: "d" },
  Command { id: :serve, label: "Pour and serve", keys: "p" },
  Command { id: :toggle_finishing, label: "Finish for me, or take it back", keys: "f" },
  Command { id: :scoop_again, label: "Start a new scoop", keys: "n" },
  Command { id: :choose(:yellow), label: "Start yellow corn", keys: "1" },
  Command { id: :choose(:red), label: "Start red corn", keys: "2" },
  Command { id: :choose(:purple), label: "Start purple corn", keys: "3" },
  Command { id: :best_bowls, label: "Show the best bowls", keys: "b" },
  Command { id: :help, label: "Show this help", keys: "?" },
]

var listener = shortcuts.Listener()

pub fn press_key(event: KeyEvent) {
  action = @listener.press(event, commands) else return

  // An F that's held a moment too long mustn't take the batch straight back.
  if action is not :toggle_finishing or not event.repeat { run(action) }
}
