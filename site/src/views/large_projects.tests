// Projects of some 50,000 files.
import test_tabs { BrowserTab, css, open_tab }
import ../input/sources { Part, Sources }
import ../large
import ../screen { Totals, queue, totals }

with test_tabs

fn build_from_files(pasted: Sources) -> BrowserTab {
  tab = open_tab("/")
  tab.click("Paste in your own project")
  for part in Part.all {
    tab.add_file(part.name, "text/plain", pasted.text(part).bytes)
    tab.type(css(".list-{part.name} input[type=file]"), part.name)
  }

  tab.click("Build the queue")
  tab
}

test "1,000 scenes may each refer to a folder" {
  set_time_limit(300s)
  tab = build_from_files(large.scenes_with_folders("art/lN/"))
  expect tab.texts(css(".clusters h2")).join("").lower_ascii() == "999 clusters, largest first"
  expect totals(tab) is Totals { queued: "490.5 kB 49,950 files", to_remove: "0 B 0 files", .. }
  expect tab.texts(css(".entry-size"))[0] == "491 B"
    and tab.texts(css(".entry-facts"))[0] == "50 files"
}

test "a project of 50,000 files is read and worked through" {
  set_time_limit(300s)
  tab = build_from_files(large.studio(500))
  expect tab.texts(css(".clusters h2")).join("").lower_ascii() == "499 clusters, largest first"
  tab.click("Delete cluster")
  expect totals(tab) is Totals {
    in_game: "101 kB 101 files",
    kept: "0 B 0 files",
    shared: "0 B 0 files",
    queued: "49.8 MB 49,800 files",
    to_remove: "100 kB 100 files",
    ..,
  }

  tab.click("Project")
  tab.click(css(".list-files button", text: "Clear"))
  expect tab.value("Files") == ""
}

test "a project of 48,602 files, most of them sidecars, has only its real clusters" {
  set_time_limit(300s)
  tab = build_from_files(large.unity_game(".meta"))
  expect tab.texts(css(".clusters h2")).join("").lower_ascii() == "1,050 clusters, largest first"
  expect totals(tab).whole == "24.2 MB 48,602 files" and queue(tab)[0] == "L151.unity 116.1 kB"
  tab.click("Delete cluster")
  expect totals(tab).to_remove == "116.1 kB 232 files"
}
