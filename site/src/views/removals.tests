import test_tabs { BrowserTab, css, open_tab }
import ../input/sources { Sources }
import ../screen { Totals, open_saved, queue, totals }
import ../small_projects { rock_folders }

with test_tabs

fn after_deleting_the_abbey() -> BrowserTab {
  tab = open_tab("/")
  tab.click("Delete cluster")
  tab.click("Delete anyway")
  tab.click("Removal list")
  tab
}

// This is one of several safe orders, and was checked by hand against the sample's references.
const abbey: List<Text> = [
  "levels/sunken_abbey/abbey.scene", "levels/sunken_abbey/crypt.scene",
  "levels/sunken_abbey/abbey.lightmap", "art/abbey/nave.mesh", "art/abbey/nave.png",
  "art/abbey/tombs.mesh", "characters/abbot/abbot.prefab", "portraits/abbot_stern.png",
  "music/abbey_choir.ogg",
]

test "the list has users before what they use, and a circle in one step" {
  tab = after_deleting_the_abbey()
  expect tab.is_visible("Removing 9 files frees 519 MB")
  expect tab.texts(css("td .file-link")) == abbey
  expect tab.texts(css("td:first-child")).join(" ") == "1 1 2 3 4 5 6 7 8"
  expect tab.texts(css("td .badge")) == ["Circle", "Circle", "Doubtful"]
}

test "a download has the same list, in the chosen format" {
  tab = after_deleting_the_abbey()
  tab.click("Download")
  tab.click("Git script")
  tab.click("Download")
  saved = tab.downloads()
  expect saved.map(file => file.name) == ["unused-assets.txt", "git-remove-unused-assets.sh"]
  listed = saved[0].text().lines().filter(line => line != "" and not line.starts_with("#"))
  expect listed.map(line => copy line) == abbey
  expect saved[1].text().ends_with("git --literal-pathspecs rm -- music/abbey_choir.ogg\n")
}

test "a file that's put back returns to the queue with what it uses" {
  tab = after_deleting_the_abbey()
  tab.click("Put back nave.mesh")
  expect tab.is_visible("Took 2 files off the removal list.")
  expect tab.is_visible("Removing 7 files frees 309 MB")
  tab.click("Queue")
  expect queue(tab)[..3]
    == ["frost_pass.scene 301 MB", "expo_2019.timeline 259 MB", "nave.mesh 210 MB"]
}

test "the totals and their bar follow each decision" {
  tab = open_tab("/")
  expect totals(tab) == Totals {
    whole: "2.1 GB 46 files",
    in_game: "645 MB 14 files",
    kept: "0 B 0 files",
    shared: "87 MB 2 files",
    queued: "1.4 GB 30 files",
    to_remove: "0 B 0 files",
  }

  tab.click("Keep cluster")
  tab.click("Delete all but the doubtful (293 MB)")
  expect totals(tab) == Totals {
    whole: "2.1 GB 46 files",
    in_game: "645 MB 14 files",
    kept: "606 MB 11 files",
    shared: "0 B 0 files",
    queued: "603 MB 16 files",
    to_remove: "293 MB 5 files",
  }

  expect tab.attribute(css(".space-bar .is-deleted"), "style")?.starts_with("width: 13.64") == true
}

test "an empty list says where its files will come from" {
  tab = open_tab("/")
  tab.click("Removal list")
  expect tab.is_visible("Nothing to remove yet")
  tab.click("Go to the queue")
  expect queue(tab).size == 8
}

test "deleting a scene frees the folder that it refers to, and the scene goes first" {
  tab = open_saved(Sources { ..rock_folders, references: "art/old.scene -> rocks/," })
  expect queue(tab) == ["old.scene 325 B", "c.png 4 B"]
  tab.click("Delete cluster")
  tab.click("Removal list")
  expect tab.is_visible("Removing 3 files frees 325 B")
  expect tab.texts(css("td .file-link"))[0] == "art/old.scene"
}
