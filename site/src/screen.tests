// Ways for page tests to read the screen.
import test_tabs { BrowserTab, css }

// Each cluster in the queue, as in "pond.scene 62 MB".
pub fn queue(tab: BrowserTab) -> List<Text> {
  sizes = tab.texts(css(".entry-size"))
  names = tab.texts(css(".entry-name"))
  List.filled_by(names.size, at => "{names[at]} {sizes[at]}")
}

pub fn open_name(tab: BrowserTab) -> Text { tab.texts(css("article h2")).join("") }

pub fn open_cluster(tab: BrowserTab, name: Str) { tab.click(css(".entry-name", text: name)) }

// The figures for the whole project, and then for in the game, kept, shared, queued and to remove.
pub fn totals(tab: BrowserTab) -> Text { tab.texts(css("[aria-label=Space] dd")).join(", ") }
