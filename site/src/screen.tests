// Ways for page tests to set the page up and read the screen.
import json
import test_tabs { BrowserTab, css, open_tab }
import ./input/sources { Sources }
import ./rules/decisions { Decisions }

// Each cluster in the queue, as in "pond.scene 62 MB".
pub fn queue(tab: BrowserTab) -> List<Text> {
  sizes = tab.texts(css(".entry-size"))
  names = tab.texts(css(".entry-name"))
  List.filled_by(names.size, at => "{names[at]} {sizes[at]}")
}

pub fn open_name(tab: BrowserTab) -> Text { tab.texts(css("article h2")).join("") }

pub fn open_cluster(tab: BrowserTab, name: Str) { tab.click(css(".entry-name", text: name)) }

// The figures above the bar, each as in "600 B 3 files".
pub data Totals {
  whole: Text,
  in_game: Text,
  kept: Text,
  shared: Text,
  queued: Text,
  to_remove: Text,
}

pub fn totals(tab: BrowserTab) -> Totals {
  expect tab.texts(css("[aria-label=Space] dt"))
    == ["Whole project", "In the game", "Kept", "Shared", "In the queue", "To remove"]
  [whole, in_game, kept, shared, queued, to_remove] =
    tab.texts(css("[aria-label=Space] dd")) else panic("a label has no figure")
  Totals { whole, in_game, kept, shared, queued, to_remove }
}

// Goes to the removal list, and returns its paths in order.
pub fn removal_list(tab: BrowserTab) -> List<Text> {
  tab.click("Removal list")
  tab.texts(css("td .file-link"))
}

// The same with each path's step, as in "1 old.scene".
pub fn steps(tab: BrowserTab) -> List<Text> {
  paths = removal_list(tab)
  numbers = tab.texts(css("td:first-child"))
  List.filled_by(paths.size, at => "{numbers[at]} {paths[at]}")
}

// It searches for the file, which may not be on the table's first page.
pub fn open_details(tab: BrowserTab, path: Str) {
  if tab.is_visible("Close") { tab.click("Close") }
  tab.click("All files")
  search(tab, path)
  tab.click(path)
}

pub fn search(tab: BrowserTab, wanted: Str) {
  tab.type(css("input[type=search]"), wanted)
  test_tabs.wait(1s)
}

// One of the lists in a file's details, such as "Used by".
pub fn listed(tab: BrowserTab, title: Str) -> List<Text> {
  tab.texts(css("section[aria-label='{title}'] .file-link"))
}

pub fn change(tab: BrowserTab, list: Str, text: Str) {
  tab.click("Project")
  tab.type(list, text)
  tab.click("Build the queue")
}

// It opens what an earlier version of the page might have saved.
pub fn open_saved(pasted: Sources, deleted: List<Text> = [], kept: List<Text> = []) -> BrowserTab {
  decisions = Decisions { kept: Set.of(kept), deleted: Set.of(deleted) }
  tab = open_tab("/")
  tab.store_file("sources/current", json.encode(pasted).bytes)
  tab.store_file("decisions/current", json.encode(decisions).bytes)
  tab.reload()
  tab
}

pub fn with_own_project() -> BrowserTab {
  tab = open_tab("/")
  tab.click("Paste in your own project")
  tab.type("Files", "main.scene 1\nold.scene 20\nold.png 300\nicon_a.png 40")
  tab.type("References", "old.scene -> old.png")
  tab.type("Shipped files", "main.scene")
  tab.click("Build the queue")
  tab
}
