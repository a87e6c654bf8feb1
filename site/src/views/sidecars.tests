// What the page shows and does for projects that have sidecars.
import test_tabs { css, open_tab }
import ../input/sources { Sources }
import ../screen {
  Totals, change, listed, open_cluster, open_details, open_saved, queue, removal_list, steps,
  totals,
}
import ../small_projects { folders, footsteps, imports, materials, rocks }

with test_tabs

test "sidecars are counted, deleted and put back with their files" {
  tab = open_saved(rocks)
  expect tab.count(css(".notice")) == 0
    and totals(tab) is Totals { whole: "703 B 9 files", in_game: "47 B 4 files", .. }
  expect queue(tab) == ["old.scene 624 B", "gone.png.meta 32 B"]
  expect tab.is_visible("Nothing else refers to this file, and it alone holds 3 more files.")
  tab.click("Delete cluster")
  expect steps(tab) == ["1 old.scene", "1 old.scene.meta", "2 rock.png", "2 rock.png.meta"]
  expect tab.count(css("td .badge")) == 0

  tab.click("Put back rock.png.meta")
  expect tab.is_visible("Removing 2 files frees 108 B")
  tab.click("Queue")
  expect queue(tab)[0] == "rock.png 516 B"
  expect tab.texts(css(".entry-facts span"))[..2] == ["2 files", "Newly orphaned"]
}

test "a file isn't in a circle with its own sidecars, even if they refer to it" {
  tab = open_saved(imports)
  expect queue(tab) == ["a.png 111 B"] and not tab.has_text(css("main"), "circle")
  tab.click("Delete cluster")
  expect steps(tab) == ["1 a.png", "1 a.png.import", "1 a.png.import.meta"]
  expect tab.count(css("td .badge")) == 0
}

test "a circle is counted and marked without its sidecars" {
  tab = open_saved(materials)
  expect queue(tab) == ["a.mat 33 B"] and tab.has_text(css("main"), "circle")
  expect tab.is_visible(
    "Nothing else refers to this circle of 2 files, and it alone holds 2 more files."
  )
  tab.click("Delete cluster")
  expect steps(tab) == ["1 a.mat", "1 b.mat", "1 a.mat.meta", "1 b.mat.meta"]
  expect tab.texts(css("td .badge")) == ["Circle", "Circle"]
}

test "a folder's sidecar passes to the last of its files, and goes after it" {
  tab = open_saved(folders)
  expect queue(tab) == ["a.png 508 B", "b.png 70 B"]
  expect totals(tab) == Totals {
    whole: "625 B 7 files",
    in_game: "43 B 3 files",
    kept: "0 B 0 files",
    shared: "4 B 1 file",
    queued: "578 B 3 files",
    to_remove: "0 B 0 files",
  }

  tab.click("Delete cluster")
  expect queue(tab) == ["b.png 74 B"] and tab.texts(css(".entry .badge")) == ["Grew"]
  tab.click("Keep cluster")
  expect totals(tab) is Totals {
    kept: "74 B 2 files",
    shared: "0 B 0 files",
    queued: "0 B 0 files",
    to_remove: "508 B 2 files",
    ..,
  }

  tab.click("Undo")
  tab.click("Delete cluster")
  expect steps(tab)
    == ["1 art/old/a.png", "1 art/old/a.png.meta", "2 art/old/b.png", "3 art/old.meta"]
  expect tab.is_visible("Removing 4 files frees 582 B")
}

test "a doubtful file's sidecar is spared with it, and so is its folder's" {
  tab = open_saved(footsteps)
  expect queue(tab) == ["old.scene 164 B"]
  expect tab.texts(css(".entry-facts span")) == ["5 files", "3 doubtful"]
  tab.click("Delete all but the doubtful (102 B)")
  expect queue(tab) == ["step_1.wav 62 B"] and totals(tab).to_remove == "102 B 2 files"
  expect tab.texts(css(".entry-facts span")) == ["3 files", "3 doubtful", "Newly orphaned"]
}

fn joined_notice(files: Str) -> Text {
  "{files} joined the removal list, since a sidecar goes with the file that you'd deleted."
}

fn rescued_notice(files: Str) -> Text {
  they = if files == "1 file" { "it" } else { "they" }
  "The new lists need {files} that you'd deleted, so {they} came off the removal list."
}

// These are deleted while the project has no endings.
const early_deletions: List<Text> = ["old.scene", "rock.png", "sea.png.meta"]

test "a new ending adds the sidecars of deleted files, and takes off a sidecar whose file stays" {
  tab = open_saved(Sources { ..rocks, endings: "" }, deleted: early_deletions)
  expect totals(tab).to_remove == "604 B 3 files"
  change(tab, "Sidecar endings", ".meta")
  expect tab.is_visible(joined_notice("2 files")) and tab.is_visible(rescued_notice("1 file"))
  for _ in 0..2 {
    expect steps(tab) == ["1 old.scene", "1 old.scene.meta", "2 rock.png", "2 rock.png.meta"]
    expect tab.is_visible("Removing 4 files frees 624 B")
    tab.reload()
  }
}

test "a deleted file comes off the list if its new sidecar was kept" {
  tab = open_saved(Sources { ..rocks, endings: "" }, deleted: early_deletions, kept: [
    "rock.png.meta",
  ])
  change(tab, "Sidecar endings", ".meta")
  expect tab.is_visible(joined_notice("1 file")) and tab.is_visible(rescued_notice("2 files"))
  expect steps(tab) == ["1 old.scene", "1 old.scene.meta"]
  expect totals(tab) is Totals {
    kept: "516 B 2 files",
    shared: "0 B 0 files",
    queued: "32 B 1 file",
    to_remove: "108 B 2 files",
    ..,
  }
}

test "a newer file list can give a deleted file a sidecar, and a folder's doesn't join" {
  files = "boot.scene 1\nold/a.png 20"
  tab = open_saved(Sources { ..rocks, files, references: "" }, deleted: ["old/a.png"])
  change(tab, "Files", "{files}\nold/a.png.meta.meta 1\nold/a.png.meta 2\nold.meta 4")
  expect tab.is_visible(joined_notice("2 files")) and queue(tab) == ["old.meta 4 B"]
  expect not tab.has_text(css("body"), "came off the removal list")
}

test "taking an ending out leaves what was deleted or kept as it is" {
  tab = open_saved(rocks)
  open_details(tab, "rock.png.meta")
  tab.click("Keep this file")
  tab.click("Close")
  tab.click("Queue")
  tab.click("Delete cluster")
  change(tab, "Sidecar endings", "")
  expect totals(tab) is Totals {
    kept: "516 B 2 files",
    shared: "0 B 0 files",
    queued: "38 B 3 files",
    to_remove: "108 B 2 files",
    ..,
  }

  expect not tab.has_text(css("body"), "joined the removal list")
}

test "to stop keeping one file stops keeping its sidecars" {
  tab = open_saved(rocks, kept: ["rock.png", "rock.png.meta"])
  open_details(tab, "rock.png")
  tab.click("Stop keeping rock.png")
  expect totals(tab) is Totals {
    kept: "0 B 0 files",
    shared: "0 B 0 files",
    queued: "656 B 5 files",
    to_remove: "0 B 0 files",
    ..,
  }
}

test "a yes deletes the sidecars that another tab gave its files while the question was open" {
  first = open_saved(Sources { ..rocks, patterns: "rock.png", endings: "" })
  first.click("Delete cluster")
  change(open_tab("/"), "Sidecar endings", ".meta")
  test_tabs.wait(1s)
  first.click("Delete anyway")
  expect totals(first).to_remove == "624 B 4 files"
}

test "the open cluster says how many of its files are sidecars, of files or folders" {
  (pasted, said) = each(
    (rocks, "2 of its 4 files are sidecars."),
    (folders, "1 of its 2 files is a sidecar."),
    (footsteps, "3 of its 5 files are sidecars."),
    (Sources { ..rocks, endings: "" }, ""),
  )
  expect open_saved(pasted).texts(css(".sidecar-count")).join("") == said
}

test "a stray is marked in the queue and in its details, and isn't counted as a sidecar" {
  tab = open_saved(rocks)
  expect tab.texts(css(".entry-facts span")) == ["4 files", "1 file", "Stray sidecar"]
  open_cluster(tab, "gone.png.meta")
  expect tab.count(css(".sidecar-count")) == 0
  open_details(tab, "gone.png.meta")
  expect tab.texts(css("dialog .badge")) == ["Stray sidecar"]
  open_details(tab, "rock.png.meta")
  expect tab.count(css("dialog .badge")) == 0
}

test "a stray that another file holds is marked among its cluster's files" {
  tab = open_saved(Sources { ..rocks, references: "{rocks.references}, gone.png.meta" })
  expect queue(tab) == ["old.scene 656 B"] and tab.texts(css(".badge")) == ["Stray sidecar"]
}

test "a file's details list its sidecars, and a sidecar's say whose it is" {
  tab = open_saved(imports)
  open_details(tab, "a.png")
  expect listed(tab, "Sidecars") == ["a.png.import", "a.png.import.meta"]
  expect tab.is_visible("With its sidecars, this file takes 111 B.")
  expect listed(tab, "Used by") == ["a.png.import"] and listed(tab, "Uses").is_empty()
  open_details(tab, "a.png.import")
  expect listed(tab, "Sidecar of") == ["a.png"] and listed(tab, "Sidecars") == ["a.png.import.meta"]
}

test "a sidecar's file is its reason to stay, unless it's what holds that file" {
  tab = open_saved(Sources { ..rocks, shipped: "boot.scene\nrock.png.meta" })
  tab.click("Keep cluster")
  open_details(tab, "sea.png.meta")
  expect tab.is_visible("It stays because it's the sidecar of sea.png.")
  expect listed(tab, "It stays because of this chain") == ["boot.scene", "sea.png", "sea.png.meta"]
  open_details(tab, "old.scene.meta")
  expect tab.is_visible("It stays because it's the sidecar of old.scene.")
  expect tab.is_visible("Stop keeping old.scene")

  open_details(tab, "rock.png.meta")
  expect tab.is_visible("This file ships with the game.")
  expect not tab.has_text(css("dialog"), "it's the sidecar of")
  open_details(tab, "rock.png")
  expect listed(tab, "It stays because of this chain") == ["rock.png.meta", "rock.png"]
}

test "a folder's sidecar names each of its folders, and stays for a file in one" {
  tab = open_saved(Sources { ..folders, files: "{folders.files}\n/ART/c.png 1\nart/old/.meta 1" })
  open_details(tab, "art.meta")
  expect tab.texts(css("dialog .details > p"))[1..] == [
    "It stays because it's the sidecar of a folder that sea.png is in.",
    "This is the sidecar of the folder ART/, and every file in there uses it.",
    "This is the sidecar of the folder art/, and every file in there uses it.",
  ]
  expect listed(tab, "Used by").size == 7 and listed(tab, "Uses").is_empty()
  open_details(tab, "art/old/.meta")
  expect tab.is_visible(
    "This is the sidecar of the folder art/old/, and every file in there uses it."
  )
  open_details(tab, "art/old/b.png")
  expect listed(tab, "Uses") == ["art.meta", "art/old.meta", "art/old/.meta"]
}

test "a box on the map has its file's sidecars, and their size" {
  tab = open_saved(rocks)
  expect tab.texts(css(".file text"))
    == ["old.scene", "108 B", "+ .meta", "rock.png", "516 B", "+ .meta"]
  expect tab.count(css(".share[width='162']")) == 1
  expect not tab.has_text(css("figcaption"), "The map shows")

  expect open_saved(imports).texts(css(".file text"))
    == ["a.png", "111 B", "+ .import, .import.meta"]
  more = Sources { ..imports, files: "{imports.files}\nA.PNG.meta 1" }
  expect open_saved(more).texts(css(".sidecars")) == ["+ 3 sidecars"]
}

test "a build that takes a file off a list that grows doesn't call it shorter" {
  tab = open_saved(Sources { ..rocks, endings: "" })
  for name in ["old.scene", "sea.png.meta"] {
    open_cluster(tab, name)
    tab.click("Delete cluster")
  }

  expect totals(tab).to_remove == "604 B 3 files"
  change(tab, "Sidecar endings", ".meta")
  expect totals(tab).to_remove == "624 B 4 files" and tab.is_visible(joined_notice("2 files"))
  expect not tab.has_text(css("body"), "shorter")
  expect tab.is_visible(
    "The new lists need 1 file that you'd deleted, so it came off the removal list."
  )
}

test "a build says just how many files joined the removal list and how many came off" {
  set_time_limit(300s)
  joining: List<Text> = each([], ["old.scene"], ["old.scene", "rock.png"])
  leaving: List<Text> = each([], ["sea.png.meta"], ["sea.png.meta", "boot.scene.meta"])
  tab = open_saved(Sources { ..rocks, endings: "" }, deleted: joining + leaving)
  before = removal_list(tab)
  change(tab, "Sidecar endings", ".meta")
  said = tab.texts(css("[data-kind]")).map(toast => Text(toast.trim_suffix(" ×")))
  after = removal_list(tab)

  var expected = List<Text>()
  (joined, came_off) =
    (after.count(it => not before.has(it)), before.count(it => not after.has(it)))
  if joined > 0 {
    expected.push(joined_notice(joined.with_noun("file", "files")))
  }

  if came_off > 0 {
    expected.push(rescued_notice(came_off.with_noun("file", "files")))
  }

  expect (joined, came_off) == (joining.size, leaving.size) and said.sorted() == expected.sorted()
}
