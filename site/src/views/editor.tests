import test_tabs { BrowserTab, becomes_true, css, open_tab }
import ../input/sources { Sources }
import ../large
import ../navigation
import ../screen { change, open_saved, queue, totals }
import ../trials { rocks }

with test_tabs

fn with_own_project() -> BrowserTab {
  tab = open_tab("/")
  tab.click("Paste in your own project")
  tab.type("Files", "main.scene 1\nold.scene 20\nold.png 300\nicon_a.png 40")
  tab.type("References", "old.scene -> old.png")
  tab.type("Shipped files", "main.scene")
  tab.click("Build the queue")
  tab
}

test "a pasted project and its decisions outlast a reload" {
  tab = with_own_project()
  expect queue(tab) == ["old.scene 320 B", "icon_a.png 40 B"]
  tab.click("Delete cluster")
  tab.reload()
  expect totals(tab)
    == "361 B 4 files, 1 B 1 file, 0 B 0 files, 0 B 0 files, 40 B 1 file, 320 B 2 files"
  tab.click("Project")
  expect tab.value("References") == "old.scene -> old.png"
}

test "lists with errors are refused, and stay in their fields until they're discarded" {
  tab = with_own_project()
  change(tab, "Shipped files", "mian.scene")
  expect tab.texts(css(".problems li"))
    == ["Error on line 1: Nothing in the file list matches mian.scene."]
  tab.click("Queue")
  expect queue(tab).size == 2
  tab.click("Back to the lists")
  expect tab.value("Shipped files") == "mian.scene"
  tab.click("Discard changes")
  expect tab.value("Shipped files") == "main.scene" and tab.count(css(".problems li")) == 0
}

test "the browser asks before lists that aren't saved are left behind, and only then" {
  tab = open_tab("/")
  tab.click("Paste in your own project")
  tab.reload()
  change(tab, "Loading patterns", "icon_%s")
  tab.reload()
  expect tab.browser_messages().is_empty()

  change(tab, "Shipped files", "mian.scene")
  tab.click("Queue")
  tab.reload()
  expect tab.browser_messages() == ["Leave site?"]
}

test "deleting a scene frees the folder that it refers to, and the scene goes first" {
  tab = open_saved(Sources {
    files: "boot.scene 1\nart/rocks/a.png 20\nart/rocks/big/b.png 300\nart/rocks_old/c.png 4\nart/old.scene 5",
    references: "art/old.scene -> rocks/,",
    shipped: "boot.scene",
  })

  expect queue(tab) == ["old.scene 325 B", "c.png 4 B"]
  tab.click("Delete cluster")
  tab.click("Removal list")
  expect tab.is_visible("Removing 3 files frees 325 B")
  expect tab.texts(css("td .file-link"))[0] == "art/old.scene"
}

test "a new reference takes a file off the removal list" {
  tab = with_own_project()
  tab.click("Delete cluster")
  change(tab, "References", "old.scene -> old.png\nmain.scene -> old.png, lost.png")
  expect tab.is_visible(
    "The new lists need 1 file that you'd deleted, so it came off the removal list."
  )
  tab.click("Removal list")
  expect tab.texts(css("td .file-link")) == ["old.scene"]
  tab.click("See the warnings")
  expect tab.texts(css(".problems li")) == ["Warning on line 2: lost.png isn't in the file list."]
}

test "a kept file stays kept if a newer list spells it another way" {
  tab = with_own_project()
  tab.click("Keep cluster")
  change(tab, "Files", "main.scene 1\nOld.scene 20\nold.png 300\nicon_a.png 40")
  expect queue(tab) == ["icon_a.png 40 B"]
}

test "a new pattern marks a file that's already on the removal list" {
  tab = with_own_project()
  tab.click("Delete cluster")
  change(tab, "Loading patterns", `name + ".png"`)
  tab.click("Removal list")
  expect tab.is_visible("A script might load 1 file on this list by a constructed name.")
  tab.click("Project")
  expect tab.texts(css(".readings li")) == ["*.png matches 2 files"]
}

// It opens a project that was saved with a shipped level on its removal list.
fn with_shipped_level_deleted() -> BrowserTab {
  lists = concat([
    `{"files":"levels/harbor.scene 40\nlevels/dlc/reef.scene 30\nart/docks.png 100\nart/old.png 7",`,
    `"references":"levels/harbor.scene -> art/docks.png",`,
    `"shipped":"levels/**/*.scene","patterns":""}`,
  ])
  decisions = `{"kept":[],"deleted":["levels/harbor.scene","art/docks.png","art/old.png"]}`
  tab = open_tab("/")
  tab.store_file("sources/current", lists)
  tab.store_file("decisions/current", decisions.bytes)
  tab.reload()
  tab
}

test "levels that ship by a wildcard stay out of the queue" {
  tab = open_tab("/")
  tab.click("Paste in your own project")
  tab.type(
    "Files",
    "levels/harbor.scene 40\nlevels/dlc/reef.scene 30\nart/docks.png 100\nart/old.png 7",
  )
  tab.type("References", "levels/harbor.scene -> art/docks.png")
  tab.type("Shipped files", "maps/**/*.scene")
  tab.click("Build the queue")
  expect tab.texts(css(".problems li"))
    == ["Error on line 1: Nothing in the file list matches maps/**/*.scene."]
  tab.type("Shipped files", "levels/**/*.scene")
  tab.click("Build the queue")
  expect queue(tab) == ["old.png 7 B"]
  expect totals(tab)
    == "177 B 4 files, 170 B 3 files, 0 B 0 files, 0 B 0 files, 7 B 1 file, 0 B 0 files"
}

test "a saved project opens with nothing that ships on its removal list" {
  tab = with_shipped_level_deleted()
  tab.click("Removal list")
  expect tab.texts(css("td .file-link")) == ["art/old.png"]
  expect tab.is_visible("Removing 1 file frees 7 B")
}

test "saved lists open with a total left out, and with a folder's files off the removal list" {
  saved = Sources {
    files: "1 boot.scene\n20 rocks/a.png\n7 old.png\n28 total",
    references: "boot.scene -> rocks/",
    shipped: "boot.scene",
  }

  tab = open_saved(saved, deleted: ["total", "rocks/a.png", "old.png"])
  expect totals(tab).starts_with("28 B 3 files") and removal_list(tab) == ["old.png"]
}

test "newer lists don't bring back a deletion that was refused as the project opened" {
  (list, text, back_in_queue) = each(
    ("Shipped files", "levels/dlc/", "harbor.scene 140 B"),
    ("References", "", "docks.png 100 B"),
    ("Loading patterns", "art/*", ""),
  )
  tab = with_shipped_level_deleted()
  change(tab, list, text)
  expect queue(tab).join(", ") == back_in_queue
  expect not tab.has_text(css("body"), "came off the removal list")
  tab.click("Removal list")
  expect tab.texts(css("td .file-link")) == ["art/old.png"]
}

test "deleting a file doesn't bring back a deletion that was refused as the project opened" {
  pasted = Sources {
    files: "main.scene 1\nold.scene 20\nicon_a.png 300",
    references: "old.scene -> icon_a.png",
    shipped: "main.scene",
    patterns: "icon_%s",
  }

  tab = open_saved(pasted, deleted: ["icon_a.png"])
  tab.click("Delete all but the doubtful (20 B)")
  expect queue(tab) == ["icon_a.png 300 B"]
}

const rocky = Sources {
  files: "main.scene 1\nrock.png 20\nold.png 300\nolder.png 4000",
  references: "main.scene -> rock.png",
  shipped: "main.scene",
}

test "saved lists that can't be read give no queue until they're mended" {
  tab = open_saved(Sources { ..rocky, references: "main.scene rock.png" }, deleted: ["old.png"])
  expect queue(tab).is_empty()
  expect tab.is_visible("The queue wasn't built. Mend the errors below, and try again.")
  change(tab, "References", rocky.references)
  expect queue(tab) == ["older.png 4 kB"] and totals(tab).ends_with("300 B 1 file")
}

test "no screen or key offers a file while the saved lists have an error" {
  pasted = each(
    Sources { ..rocky, files: "{rocky.files}\nlevel.scene" },
    Sources { ..rocky, references: "main.scene rock.png" },
    Sources { ..rocky, shipped: "mian.scene" },
    Sources { ..rocky, shipped: "" },
  )
  tab = open_saved(pasted, deleted: ["old.png"])
  for screen in navigation.Screen.all {
    tab.click(screen.title)
    for key in ["d", "s", "k"] { tab.press(key) }
    expect tab.is_disabled("Undo") and tab.count(css(".problems .danger")) == 1
    expect tab.count(css(".entry, .file-link, .export")) == 0
  }
}

test "a list can come from a file, if that's text" {
  tab = with_own_project()
  tab.click("Project")
  tab.add_file("roots.txt", "text/plain", "*.scene".bytes)
  tab.add_file("rock.png", "image/png", [0x89, 0xff])
  tab.type(css(".list-shipped input[type=file]"), "roots.txt")
  tab.type(css(".list-shipped input[type=file]"), "rock.png")
  expect tab.is_visible("rock.png couldn't be read as UTF-8 text.")
  tab.click("Build the queue")
  expect queue(tab) == ["icon_a.png 40 B"]
}

test "a decision about the sample isn't applied to a project with the same paths" {
  tab = open_tab("/")
  tab.click("Delete all but the doubtful (514 MB)")
  change(tab, "Loading patterns", "")
  expect queue(tab)[0] == "abbey.scene 519 MB"
}

test "forgetting a project needs a yes, and brings back the sample" {
  tab = with_own_project()
  tab.click("Project")
  tab.click("Forget this project")
  tab.click("Cancel")
  expect tab.value("Shipped files") == "main.scene"
  tab.click("Forget this project")
  tab.click("Forget it")
  expect tab.value("Shipped files") == "game/boot.scene\n" and tab.is_disabled("Discard changes")
  tab.reload()
  expect queue(tab).size == 8
}

test "two tabs share their decisions, and neither can undo the other's" {
  first = with_own_project()
  second = open_tab("/")
  first.click("Delete cluster")
  expect becomes_true(5s, () => queue(second) == ["icon_a.png 40 B"])
  second.click("Keep cluster")
  expect becomes_true(5s, () => first.is_visible("Removing 2 files will free 320 B."))
  expect first.is_disabled("Undo")
}

test "adding a pattern in one tab doesn't stop shipping what another tab shipped" {
  first = with_own_project()
  first.click("Project")
  first.type("Loading patterns", "icon_%s")
  second = open_tab("/")
  change(second, "Shipped files", "*.scene")
  test_tabs.wait(1s)
  first.click("Build the queue")
  expect queue(first) == ["icon_a.png 40 B"]
}

test "when two tabs edit at once, each list ends up as it was last edited" {
  set_time_limit(600s)
  (mine, theirs) = (each(Part.all), each(Part.all))
  first = open_saved(rocky)
  first.click("Project")
  first.type(title(mine), "{rocky.text(mine)}\n# Mine")
  change(open_tab("/"), title(theirs), "{rocky.text(theirs)}\n# Theirs")
  test_tabs.wait(1s)
  first.click("Build the queue")
  first.reload()
  first.click("Project")
  for part in Part.all {
    added = if part == mine { "\n# Mine" } else if part == theirs { "\n# Theirs" } else { "" }
    expect first.value(title(part)) == "{rocky.text(part)}{added}"
  }
}

test "a yes can't delete what another tab kept while the question was open" {
  (first, second) = (open_tab("/"), open_tab("/"))
  first.click("Delete cluster")
  second.click("Keep cluster")
  test_tabs.wait(1s)
  first.click("Delete anyway")
  expect totals(first).ends_with("606 MB 11 files, 0 B 0 files, 896 MB 21 files, 0 B 0 files")
}

fn build_from_files(pasted: Sources) -> BrowserTab {
  tab = open_tab("/")
  tab.click("Paste in your own project")
  for part in Part.all {
    tab.add_file(part.name, "text/plain", pasted.text(part).bytes)
    tab.type(css(".list-{part.name} input[type=file]"), part.name)
  }

  tab.click("Build the queue")
  tab
}

test "1,000 scenes may each refer to a folder" {
  set_time_limit(300s)
  tab = build_from_files(large.scenes_with_folders("art/lN/"))
  expect tab.texts(css(".clusters h2")).join("").lower_ascii() == "999 clusters, largest first"
  expect totals(tab).ends_with("49,950 files, 0 B 0 files")
  expect tab.texts(css(".entry-size"))[0] == "491 B"
    and tab.texts(css(".entry-facts"))[0] == "50 files"
}

test "a project of 50,000 files is read and worked through" {
  set_time_limit(300s)
  tab = build_from_files(large.studio(500))
  expect tab.texts(css(".clusters h2")).join("").lower_ascii() == "499 clusters, largest first"
  tab.click("Delete cluster")
  expect totals(tab)
    .ends_with("101 kB 101 files, 0 B 0 files, 0 B 0 files, 49.8 MB 49,800 files, 100 kB 100 files")

  tab.click("Project")
  tab.click(css(".list-files button", text: "Clear"))
  expect tab.value("Files") == ""
}

const five_files = Sources {
  files: "boot.scene 1\na.png 2\nb.png 30\nc.png 400\nold.png 7",
  references: "boot.scene -> a.png",
  shipped: "boot.scene",
}

const three_files = "boot.scene 1\na.png 2\nold.png 7"

fn removal_list(tab: BrowserTab) -> List<Text> {
  tab.click("Removal list")
  tab.texts(css("td .file-link")).sorted()
}

test "building from half a file list asks before it forgets the other half's deletions" {
  tab = open_saved(five_files)
  for _ in 0..3 { tab.click("Delete cluster") }
  change(tab, "Files", three_files)
  expect tab.is_visible("Forget 2 files on the removal list?")
  tab.click("Cancel")
  expect tab.value("Files") == three_files
  tab.click("Removal list")
  expect tab.is_visible("Removing 3 files frees 437 B")
  tab.click("Undo")
  expect removal_list(tab) == ["b.png", "c.png"]
  tab.click("Redo")

  tab.click("Project")
  tab.click("Build the queue")
  tab.click("Forget and build")
  expect removal_list(tab) == ["old.png"] and tab.is_visible("Removing 1 file frees 7 B")
  change(tab, "Files", five_files.files)
  expect queue(tab) == ["c.png 400 B", "b.png 30 B"]
}

test "a deleted path that's spelled another way is asked about, and a kept one isn't" {
  tab = open_saved(five_files, deleted: ["old.png"])
  tab.click("Keep cluster")
  change(tab, "Files", "boot.scene 1\na.png 2\nOld.png 7")
  expect tab.is_visible("Forget 1 file on the removal list?")
  tab.press("escape")
  tab.reload()
  expect removal_list(tab) == ["old.png"]
}

test "there's no question about lists that have an error, or when leaving the sample" {
  tab = open_tab("/")
  tab.click("Delete all but the doubtful (514 MB)")
  tab.click("Paste in your own project")
  for part in Part.all { tab.type(title(part), five_files.text(part)) }
  tab.click("Build the queue")
  expect queue(tab) == ["c.png 400 B", "b.png 30 B", "old.png 7 B"]

  tab.click("Delete cluster")
  change(tab, "Files", "{three_files}\nb.png")
  expect tab.count(css(".problems .danger")) == 1 and not tab.is_visible("Forget and build")
}

test "a yes doesn't forget what another tab deleted while the question was open" {
  first = open_saved(five_files, deleted: ["c.png"])
  second = open_tab("/")
  change(first, "Files", three_files)
  expect first.is_visible("Forget 1 file on the removal list?")
  second.click("Delete cluster")
  test_tabs.wait(1s)
  first.click("Forget and build")
  expect first.is_visible("The project changed while you were being asked. Build it again.")
  first.click("Build the queue")
  expect first.is_visible("Forget 2 files on the removal list?")
  first.click("Cancel")
  expect removal_list(first) == ["b.png", "c.png"]
}

test "a deletion carries over from saved lists that now have an error, once they're mended" {
  files = "1 boot.scene\n2 MB old.scene\n30 old.png"
  saved = Sources { files, references: "old.scene -> old.png", shipped: "boot.scene" }
  tab = open_saved(saved, deleted: ["old.scene", "old.png"])
  expect tab.count(css(".problems .danger")) == 1
  change(tab, "Files", files.replace("MB ", "MB\t"))
  expect removal_list(tab) == ["old.png", "old.scene"]
}

test "a build asks about a deleted file that mending the saved lists has taken out" {
  files = "1 boot.scene\n300 b side.ogg"
  tab = open_saved(Sources { files, shipped: "boot.scene" }, deleted: ["side.ogg"])
  change(tab, "Files", files.replace("300 ", "300\t"))
  expect tab.is_visible("Forget 1 file on the removal list?")
  tab.click("Forget and build")
  expect queue(tab) == ["b side.ogg 300 B"]
}

test "whichever line of the saved lists has an error, mending it keeps every decision" {
  set_time_limit(300s)
  good = Sources {
    files: "1 boot.scene\n2 old.scene\n30 old.png\n400 kept.png",
    references: "old.scene -> old.png",
    shipped: "boot.scene",
  }

  part = each(Part.files, Part.references, Part.shipped)
  var lines = good.text(part).lines().map(line => Text(line)), saved = copy good
  lines[each(0..lines.size)] = "?"
  saved.text(part) = lines.join("\n")
  tab = open_saved(saved, deleted: ["old.scene", "old.png"], kept: ["kept.png"])
  expect tab.count(css(".problems .danger")) > 0
  change(tab, title(part), good.text(part))
  expect totals(tab).ends_with("400 B 1 file, 0 B 0 files, 0 B 0 files, 32 B 2 files")
}

const unreadable_notice =
  "Your saved decisions couldn't be read, so files that you kept may be in the queue again."

const two_leftovers = Sources { files: "boot.scene 1\na.png 20\nold.png 7", shipped: "boot.scene" }

test "saved decisions that can't be read are pointed out, until there are new ones" {
  tab = open_saved(two_leftovers)
  tab.click("Keep cluster")
  tab.click("Delete cluster")
  test_tabs.wait(1s)
  saved = tab.stored_file("decisions/current") else panic("nothing was saved")
  tab.store_file("decisions/current", saved.body[..saved.body.size / 2])
  for _ in 0..2 {
    tab.reload()
    expect queue(tab) == ["a.png 20 B", "old.png 7 B"] and tab.is_visible(unreadable_notice)
  }

  tab.click("Keep cluster")
  expect not tab.is_visible(unreadable_notice)
  tab.reload()
  expect queue(tab) == ["old.png 7 B"] and not tab.is_visible(unreadable_notice)
}

fn damage_decisions(tab: BrowserTab, damaged: [u8] = `{"kept":["a.p`.bytes) {
  tab.store_file("decisions/current", damaged)
  tab.reload()
}

test "each screen says so if the saved decisions are damaged in any way, and only then" {
  set_time_limit(300s)
  tab = open_saved(two_leftovers)
  expect not tab.is_visible(unreadable_notice)
  damage_decisions(
    tab,
    each(
      concat([""]),
      concat(["null"]),
      concat([`{"kept":7}`]),
      concat([`{"kept":[`, [u8(0xff)], `]}`]),
    ),
  )
  for screen in navigation.Screen.all {
    tab.click(screen.title)
    expect tab.is_visible(unreadable_notice)
  }
}

test "building new lists makes no decision, so the notice stays until the project is forgotten" {
  tab = open_saved(Sources { ..two_leftovers, shipped: each("boot.scene", "mian.scene") })
  damage_decisions(tab)
  expect tab.is_visible(unreadable_notice)
  change(tab, "Shipped files", "*.scene")
  tab.reload()
  expect queue(tab).size == 2 and tab.is_visible(unreadable_notice)

  tab.click("Project")
  tab.click("Forget this project")
  tab.click("Forget it")
  expect not tab.is_visible(unreadable_notice)
  tab.reload()
  expect queue(tab).size == 8 and not tab.is_visible(unreadable_notice)
}

test "a new project has no notice, even if the decisions about the sample were damaged" {
  tab = open_tab("/")
  expect not tab.is_visible(unreadable_notice)
  damage_decisions(tab)
  expect tab.is_visible(unreadable_notice)
  expect not with_own_project().is_visible(unreadable_notice)
}

test "the notice comes and goes with what another tab saves" {
  first = open_saved(two_leftovers, kept: ["a.png"])
  second = open_tab("/")
  damage_decisions(second)
  expect becomes_true(5s, () => first.is_visible(unreadable_notice))
  second.click("Keep cluster")
  expect becomes_true(5s, () => not first.is_visible(unreadable_notice))
}

test "a project that was saved before there were endings opens with none, and with its decisions" {
  tab = with_shipped_level_deleted()
  expect removal_list(tab) == ["art/old.png"]
  tab.click("Project")
  expect tab.value("Sidecar endings") == "" and tab.value("Shipped files") == "levels/**/*.scene"
}

test "endings are checked and saved like the other lists" {
  tab = open_saved(Sources { ..rocks, endings: "" })
  tab.click("See the warnings")
  expect tab.texts(css(".list-endings .problems li"))
    == ["Warning: .meta isn't listed, but would make 4 sidecars."]
  change(tab, "Sidecar endings", "art/.meta")
  expect tab.texts(css(".problems .danger"))
    == ["Error on line 1: Write one ending, as in “.meta”, with no slash, space or wildcard."]
  change(tab, "Sidecar endings", ".meta\n.uid")
  tab.reload()
  tab.click("See the warnings")
  expect tab.value("Sidecar endings") == ".meta\n.uid"
  expect tab.texts(css(".problems li"))
    == ["Warning on line 2: .uid makes no sidecar of any listed file or folder."]
}

test "a project of 48,602 files, most of them sidecars, has only its real clusters" {
  set_time_limit(300s)
  tab = build_from_files(large.unity_game(".meta"))
  expect tab.texts(css(".clusters h2")).join("").lower_ascii() == "1,050 clusters, largest first"
  expect totals(tab).starts_with("24.2 MB 48,602 files") and queue(tab)[0] == "L151.unity 116.1 kB"
  tab.click("Delete cluster")
  expect totals(tab).ends_with("116.1 kB 232 files")
}

test "the Project screen says what a comment is, and how to list a file that looks like one" {
  tab = open_saved(two_leftovers)
  change(tab, "Files", "boot.scene 1\n# Main/old.png 40")
  expect tab.has_text(
    css("main"),
    "A comment is a line that's just #, or starts with # and a space.",
  )
  expect tab.texts(css(".problems .danger"))
    == ["Error on line 2: This could be a file or a comment. Put ./ before it, or take it out."]
  change(tab, "Files", "boot.scene 1\nno size\n# Main/old.png 40")
  expect tab.texts(css(".problems .danger strong")) == ["Error on line 2", "Error on line 3"]
  change(tab, "Files", "boot.scene 1\n./# Main/old.png 40")
  expect queue(tab) == ["old.png 40 B"]
}

test "deleting a file that's loaded after a condition asks first" {
  tab = open_saved(Sources {
    files: "boot.scene 1\nui/hard.png 20\nsfx/alarm_1.wav 50\nmusic/theme.ogg 9",
    references: "boot.scene -> ui/hard.png",
    shipped: "boot.scene",
    patterns: `if mode == "hard" { play("sfx/alarm_" + n) }`,
  })

  tab.click("Delete cluster")
  expect tab.is_visible("Delete 1 doubtful file?")
  tab.click("Delete anyway")
  tab.click("Delete cluster")
  expect removal_list(tab) == ["music/theme.ogg", "sfx/alarm_1.wav"]
}

test "decisions that were saved under a name's doubled quotes still hold" {
  (vinyl, single, odd) = (`"./12"" vinyl.png"`, `"7"" single.png"`, `"a""b"`)
  files = "boot.scene,1\n{vinyl},30\n{single},200\n./{odd},4\n{odd},5"
  tab = open_saved(Sources { files, shipped: "boot.scene" }, deleted: [single], kept: [vinyl, odd])
  expect queue(tab) == [`a"b 5 B`] and removal_list(tab) == [`7" single.png`]
  change(tab, "Loading patterns", "a*")
  expect queue(tab) == [`a"b 5 B`] and removal_list(tab) == [`7" single.png`]
}
