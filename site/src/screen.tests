// Ways for page tests to set the page up and read the screen.
import json
import test_tabs { BrowserTab, css, open_tab }
import ./input/sources { Sources }
import ./rules/decisions { Decisions }

// Each cluster in the queue, as in "pond.scene 62 MB".
pub fn queue(tab: BrowserTab) -> List<Text> {
  sizes = tab.texts(css(".entry-size"))
  names = tab.texts(css(".entry-name"))
  List.filled_by(names.size, at => "{names[at]} {sizes[at]}")
}

pub fn open_name(tab: BrowserTab) -> Text { tab.texts(css("article h2")).join("") }

pub fn open_cluster(tab: BrowserTab, name: Str) { tab.click(css(".entry-name", text: name)) }

// The figures for the whole project, and then for in the game, kept, shared, queued and to remove.
pub fn totals(tab: BrowserTab) -> Text { tab.texts(css("[aria-label=Space] dd")).join(", ") }

// Each row of the removal list, as in "1 old.scene".
pub fn steps(tab: BrowserTab) -> List<Text> {
  tab.click("Removal list")
  (numbers, paths) = (tab.texts(css("td:first-child")), tab.texts(css("td .file-link")))
  List.filled_by(paths.size, at => "{numbers[at]} {paths[at]}")
}

pub fn change(tab: BrowserTab, list: Str, text: Str) {
  tab.click("Project")
  tab.type(list, text)
  tab.click("Build the queue")
}

// It opens what an earlier version of the page might have saved.
pub fn open_saved(pasted: Sources, deleted: List<Text> = [], kept: List<Text> = []) -> BrowserTab {
  decisions = Decisions { kept: Set.of(kept), deleted: Set.of(deleted) }
  tab = open_tab("/")
  tab.store_file("sources/current", json.encode(pasted).bytes)
  tab.store_file("decisions/current", json.encode(decisions).bytes)
  tab.reload()
  tab
}

pub fn listed(tab: BrowserTab, title: Str) -> List<Text> {
  tab.texts(css("section[aria-label='{title}'] .file-link"))
}

pub fn with_own_project() -> BrowserTab {
  tab = open_tab("/")
  tab.click("Paste in your own project")
  tab.type("Files", "main.scene 1\nold.scene 20\nold.png 300\nicon_a.png 40")
  tab.type("References", "old.scene -> old.png")
  tab.type("Shipped files", "main.scene")
  tab.click("Build the queue")
  tab
}

pub fn removal_list(tab: BrowserTab) -> List<Text> {
  tab.click("Removal list")
  tab.texts(css("td .file-link")).sorted()
}
