// Which screen is showing, and which file's details are open over it.
import ./cleanup

pub table Screen | title: Str {
  queue          | "Queue"
  removals       | "Removal list"
  files          | "All files"
  project        | "Project"
}

var chosen_screen = Screen.queue
pub var is_help_open = false

// An earlier version of the page may have saved lists in which this one finds an error. A queue
// that's made from the rest of them could have files that are in use, so they have to be mended
// first.
pub live screen: Screen = if cleanup.has_errors { :project } else { @chosen_screen }

// This is a path, since a file's position changes when the project does.
var inspected_path: Text? = none

pub live inspected: Size? = if @inspected_path is some(path) {
  cleanup.project.assets.find_where(asset => asset.path == path)
} else {
  none
}

pub fn show(wanted: Screen) { @chosen_screen = wanted }

pub fn set_help_open(is_open: Bool) { @is_help_open = is_open }

pub fn inspect(file: Size) { @inspected_path = cleanup.project.path(file) }

pub fn stop_inspecting() { @inspected_path = none }

pub fn show_cluster(place: Int) {
  cleanup.open(place)
  stop_inspecting()
  show(:queue)
  if cleanup.open_cluster is some(cluster) { Window.reveal_row("queue", "{cluster.lead}") }
}
