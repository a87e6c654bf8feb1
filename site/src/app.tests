// The queue and its screens. The sample project's figures were added up by hand from its lists.
import test_tabs { css, open_tab }
import ./input/sources { Sources }
import ./screen { open_cluster, open_name, open_saved, queue, removal_list, search }

with test_tabs

test "the queue has each cluster with the space that only it holds, largest first" {
  tab = open_tab("/")
  expect queue(tab) == [
    "abbey.scene 519 MB",
    "frost_pass.scene 301 MB",
    "expo_2019.timeline 259 MB",
    "kraken.prefab 139 MB",
    "docks_FINAL_v2 copy.png 119 MB",
    "pond.scene 62 MB",
    "greybox_dave.scene 13 MB",
    "step_sand_01.wav 3 MB",
  ]
  expect tab.texts(css(".entry .badge")) == ["1 doubtful", "2 doubtful", "3 doubtful", "1 doubtful"]
  expect tab.texts(css(".gain strong")) == ["519 MB"]
  expect tab.is_visible(
    "Nothing else refers to this circle of 2 files, and it alone holds 7 more files."
  )
}

test "a warning names the pattern, where it's from, and what it puts in doubt" {
  tab = open_tab("/")
  open_cluster(tab, "kraken.prefab")
  expect tab.texts(css(".doubt-note li")) == [
    `"bosses/" .. id .. ".prefab" in arena.lua:7 matches kraken.prefab`,
    "A file that matches a pattern uses 2 files here",
  ]
  open_cluster(tab, "pond.scene")
  expect tab.count(css(".doubt-note")) == 0
}

test "deleting a doubtful file needs a yes, and what was shared passes to its other holder" {
  tab = open_tab("/")
  tab.click("Delete cluster")
  tab.click("Cancel")
  expect queue(tab).size == 8 and tab.is_disabled("Undo")

  tab.click("Delete cluster")
  tab.click("Delete anyway")
  expect tab.is_visible("Added 519 MB to the removal list.")
  expect queue(tab)[0] == "frost_pass.scene 388 MB"
  expect tab.texts(css(".entry .badge.primary")) == ["Grew"]
}

test "a doubtful file that's spared joins the queue as an orphan" {
  tab = open_tab("/")
  tab.click("Delete all but the doubtful (514 MB)")
  expect queue(tab)[6] == "abbot_stern.png 5 MB"
  expect tab.texts(css(".entry .badge.primary")) == ["Grew", "Newly orphaned"]
  open_cluster(tab, "abbot_stern.png")
  expect tab.is_visible("Only deleted files refer to this file.")
}

test "keeping a cluster protects what it shared" {
  tab = open_tab("/")
  tab.click("Keep cluster")
  expect queue(tab)[0] == "frost_pass.scene 301 MB" and queue(tab).size == 7
}

test "a double click decides just one cluster" {
  tab = open_tab("/")
  open_cluster(tab, "pond.scene")
  tab.double_click(each("Keep cluster", "Delete cluster"))
  expect queue(tab).size == 7 and open_name(tab) == "greybox_dave.scene"
}

test "undo reopens the cluster that it brings back" {
  tab = open_tab("/")
  open_cluster(tab, "pond.scene")
  tab.click("Delete cluster")
  open_cluster(tab, "abbey.scene")
  tab.click("Undo")
  expect open_name(tab) == "pond.scene" and tab.is_disabled("Undo")
  tab.click("Redo")
  expect queue(tab).size == 7
}

test "the queue ends with what was freed" {
  tab = open_tab("/")
  while not queue(tab).is_empty() {
    tab.click("Delete cluster")
    if tab.is_visible("Delete anyway") { tab.click("Delete anyway") }
  }

  expect tab.is_visible("Removing 32 files will free 1.5 GB.")
}

test "the map has the cluster's files, and those outside it that they use" {
  tab = open_tab("/")
  (names, facts) = (tab.texts(css(".file .name")), tab.texts(css(".file .facts")))
  expect List.filled_by(names.size, at => "{names[at]}: {facts[at]}") == [
    "abbey.scene: 41 MB · in a circle",
    "crypt.scene: 27 MB · in a circle",
    "abbey.lightmap: 164 MB",
    "nave.mesh: 92 MB",
    "abbot.prefab: 12 MB",
    "tombs.mesh: 36 MB",
    "abbey_choir.ogg: 24 MB",
    "nave.png: 118 MB",
    "abbot_stern.png: 5 MB · doubtful",
    "water.mat: 1 MB · in the game",
    "mossy_stone.mat: 1 MB · shared",
  ]
  expect tab.count(css(".arrow")) == 11 and tab.count(css(".arrow.outside")) == 2
}

test "every screen fits a phone" {
  tab = open_tab("/")
  tab.resize(360, 800)
  tab.click("Delete all but the doubtful (514 MB)")
  for title in ["Queue", "Removal list", "All files", "Project"] {
    tab.click(title)
    expect not tab.overflows_horizontally(css("html"))
  }
}

test "random use never breaks the page" {
  set_time_limit(120s)
  open_tab("/").run_random_steps(80)
}

test "the bars in the queue and on the map are in proportion" {
  tab = open_tab("/")
  expect tab.count(css(".entry-bar[style*='100%']")) == 1

  // The pond is 62 of the largest cluster's 519 MB, and its fish is 45 of those 62.
  open_cluster(tab, "pond.scene")
  expect tab.count(css("[aria-current=true] .entry-bar[style*=' 11%']")) == 1
  expect tab.count(css(".share[width='142']")) == 1
}

test "the table of all files starts with the largest, and says where each stands" {
  tab = open_tab("/")
  tab.click("Keep cluster")
  tab.click("All files")
  expect tab.texts(css("td .file-link"))[..3]
    == ["trailer/flythrough.mp4", "levels/sunken_abbey/abbey.lightmap", "art/harbor/docks.png"]
  expect tab.texts(css("td .swatch"))[..3] == ["In the queue", "Kept", "In the game"]
  expect tab.texts(css("td:last-child"))[..3] == ["210 MB", "164 MB", "120 MB"]
}

test "deleting a file that's loaded after a condition asks first" {
  tab = open_saved(Sources {
    files: "boot.scene 1\nui/hard.png 20\nsfx/alarm_1.wav 50\nmusic/theme.ogg 9",
    references: "boot.scene -> ui/hard.png",
    shipped: "boot.scene",
    patterns: `if mode == "hard" { play("sfx/alarm_" + n) }`,
  })

  tab.click("Delete cluster")
  expect tab.is_visible("Delete 1 doubtful file?")
  tab.click("Delete anyway")
  tab.click("Delete cluster")
  expect removal_list(tab).sorted() == ["music/theme.ogg", "sfx/alarm_1.wav"]
}

test "the table of all files can be searched by part of a name" {
  tab = open_tab("/")
  tab.click("All files")
  (wanted, path) =
    each(("docks.mesh", "art/harbor/docks.mesh"), ("wren_happy", "portraits/wren_happy.png"))
  search(tab, wanted)
  expect tab.texts(css("td .file-link")) == [path]
}

test "a note names the first of a pattern's matches, and a question the first three" {
  sounds = ["a", "b", "c", "d", "e"].map(name => "sfx/{name}.wav")
  tab = open_saved(Sources {
    files: "boot.scene 1\nold.scene 100\n{sounds.map(sound => "{sound} 10").join("\n")}",
    references: "old.scene -> {sounds.join(", ")}",
    shipped: "boot.scene",
    patterns: `sfx/{x}.wav # foot.lua:41`,
  })

  expect tab.texts(css(".doubt-note li")) == [`sfx/{x}.wav in foot.lua:41 matches a.wav and 4 more`]
  tab.click("Delete cluster")
  expect tab.is_visible("Delete 5 doubtful files?")
  expect tab.is_visible(
    "A script might load a.wav, b.wav, c.wav and 2 more. Nothing would look broken until that script ran."
  )
}

test "undo goes back 200 decisions, and no further" {
  set_time_limit(300s)
  files = List.filled_by(205, at => "f{at + 1}.png {at + 1}").join("\n")
  tab = open_saved(Sources { files: "boot.scene 1\n{files}", shipped: "boot.scene" })
  for _ in 0..205 { tab.press("d") }
  expect queue(tab).is_empty()
  for _ in 0..199 { tab.press("ctrl+z") }
  tab.click("Undo")
  expect tab.is_disabled("Undo")
  expect removal_list(tab).sorted() == ["f201.png", "f202.png", "f203.png", "f204.png", "f205.png"]
}
