// The keyboard shortcuts.
import widgets/shortcuts { Command }
import ./cleanup
import ./navigation
import ./verdicts

pub type Shortcut = keep | delete | delete_certain | next | previous | undo | redo | help

const queue_commands: List<Command<Shortcut>> = [
  Command { id: :keep, label: "Keep the cluster", keys: "k" },
  Command { id: :delete, label: "Delete the cluster", keys: "d" },
  Command { id: :delete_certain, label: "Delete all but its doubtful files", keys: "s" },
  Command { id: :next, label: "Next cluster", keys: "n" },
  Command { id: :previous, label: "Previous cluster", keys: "p" },
]

const general_commands: List<Command<Shortcut>> = [
  Command { id: :undo, label: "Undo", keys: "mod+z" },
  Command { id: :redo, label: "Redo", keys: "mod+shift+z" },
  Command { id: :help, label: "Help", keys: "?" },
]

pub const all_commands = queue_commands + general_commands

var listener = shortcuts.Listener()

pub fn press(event: KeyEvent) {
  commands = if navigation.screen == :queue { all_commands } else { general_commands }
  shortcut = @listener.press(event, commands) else return

  // A key that's held down mustn't decide clusters that nobody has looked at.
  if event.repeat and shortcut is :keep | :delete | :delete_certain { return }
  run(shortcut)
}

fn run(shortcut: Shortcut) {
  match (shortcut, cleanup.open_cluster) {
    (:keep, some(cluster)) => verdicts.keep(cluster.lead)
    (:delete, some(cluster)) => verdicts.delete(cluster.files)
    (:delete_certain, some(cluster)) => verdicts.delete(cleanup.without_doubtful(cluster.files))
    (:keep | :delete | :delete_certain, none) => {}
    (:next, _) => navigation.show_cluster(cleanup.place + 1)
    (:previous, _) => navigation.show_cluster(cleanup.place - 1)
    (:undo, _) => cleanup.step_back()
    (:redo, _) => cleanup.step_forward()
    (:help, _) => navigation.set_help_open(true)
  }
}
