// The Project screen: filling in the lists, mending them, and forgetting them.
import test_tabs { css, open_tab }
import ../input/sources { Sources }
import ../screen { Totals, change, open_saved, queue, totals, with_own_project }
import ../small_projects { rocks, two_leftovers }

with test_tabs

test "a pasted project and its decisions outlast a reload" {
  tab = with_own_project()
  expect queue(tab) == ["old.scene 320 B", "icon_a.png 40 B"]
  tab.click("Delete cluster")
  tab.reload()
  expect totals(tab) == Totals {
    whole: "361 B 4 files",
    in_game: "1 B 1 file",
    kept: "0 B 0 files",
    shared: "0 B 0 files",
    queued: "40 B 1 file",
    to_remove: "320 B 2 files",
  }

  tab.click("Project")
  expect tab.value("References") == "old.scene -> old.png"
}

test "lists with errors are refused, and stay in their fields until they're discarded" {
  tab = with_own_project()
  change(tab, "Shipped files", "mian.scene")
  expect tab.texts(css(".problems li"))
    == ["Error on line 1: Nothing in the file list matches mian.scene."]
  tab.click("Queue")
  expect queue(tab).size == 2
  tab.click("Back to the lists")
  expect tab.value("Shipped files") == "mian.scene"
  tab.click("Discard changes")
  expect tab.value("Shipped files") == "main.scene" and tab.count(css(".problems li")) == 0
}

test "the browser asks before lists that aren't saved are left behind, and only then" {
  tab = open_tab("/")
  tab.click("Paste in your own project")
  tab.reload()
  change(tab, "Loading patterns", "icon_%s")
  tab.reload()
  expect tab.browser_messages().is_empty()

  change(tab, "Shipped files", "mian.scene")
  tab.click("Queue")
  tab.reload()
  expect tab.browser_messages() == ["Leave site?"]
}

test "levels that ship by a wildcard stay out of the queue" {
  tab = open_tab("/")
  tab.click("Paste in your own project")
  tab.type(
    "Files",
    "levels/harbor.scene 40\nlevels/dlc/reef.scene 30\nart/docks.png 100\nart/old.png 7",
  )
  tab.type("References", "levels/harbor.scene -> art/docks.png")
  tab.type("Shipped files", "maps/**/*.scene")
  tab.click("Build the queue")
  expect tab.texts(css(".problems li"))
    == ["Error on line 1: Nothing in the file list matches maps/**/*.scene."]
  tab.type("Shipped files", "levels/**/*.scene")
  tab.click("Build the queue")
  expect queue(tab) == ["old.png 7 B"]
  expect totals(tab) == Totals {
    whole: "177 B 4 files",
    in_game: "170 B 3 files",
    kept: "0 B 0 files",
    shared: "0 B 0 files",
    queued: "7 B 1 file",
    to_remove: "0 B 0 files",
  }
}

test "a list can come from a file, if that's text" {
  tab = with_own_project()
  tab.click("Project")
  tab.add_file("roots.txt", "text/plain", "*.scene".bytes)
  tab.add_file("rock.png", "image/png", [0x89, 0xff])
  tab.type(css(".list-shipped input[type=file]"), "roots.txt")
  tab.type(css(".list-shipped input[type=file]"), "rock.png")
  expect tab.is_visible("rock.png couldn't be read as UTF-8 text.")
  tab.click("Build the queue")
  expect queue(tab) == ["icon_a.png 40 B"]
}

test "endings are checked and saved like the other lists" {
  tab = open_saved(Sources { ..rocks, endings: "" })
  tab.click("See the warnings")
  expect tab.texts(css(".list-endings .problems li"))
    == ["Warning: .meta isn't listed, but would make 4 sidecars."]
  change(tab, "Sidecar endings", "art/.meta")
  expect tab.texts(css(".problems .danger"))
    == ["Error on line 1: Write one ending, as in “.meta”, with no slash, space or wildcard."]
  change(tab, "Sidecar endings", ".meta\n.uid")
  tab.reload()
  tab.click("See the warnings")
  expect tab.value("Sidecar endings") == ".meta\n.uid"
  expect tab.texts(css(".problems li"))
    == ["Warning on line 2: .uid makes no sidecar of any listed file or folder."]
}

test "the Project screen says what a comment is, and how to list a file that looks like one" {
  tab = open_saved(two_leftovers)
  change(tab, "Files", "boot.scene 1\n# Main/old.png 40")
  expect tab.has_text(
    css("main"),
    "A comment is a line that's just #, or starts with # and a space.",
  )
  expect tab.texts(css(".problems .danger"))
    == ["Error on line 2: This could be a file or a comment. Put ./ before it, or take it out."]
  change(tab, "Files", "boot.scene 1\nno size\n# Main/old.png 40")
  expect tab.texts(css(".problems .danger strong")) == ["Error on line 2", "Error on line 3"]
  change(tab, "Files", "boot.scene 1\n./# Main/old.png 40")
  expect queue(tab) == ["old.png 40 B"]
}

test "forgetting a project needs a yes, and brings back the sample" {
  tab = with_own_project()
  tab.click("Project")
  tab.click("Forget this project")
  tab.click("Cancel")
  expect tab.value("Shipped files") == "main.scene"
  tab.click("Forget this project")
  tab.click("Forget it")
  expect tab.value("Shipped files") == "game/boot.scene\n" and tab.is_disabled("Discard changes")
  tab.reload()
  expect queue(tab).size == 8
}

test "errors come before warnings, and each says what's wrong with its line" {
  tab = open_saved(Sources { ..two_leftovers, references: "boot.scene -> art/a.png" })
  change(
    tab,
    "Files",
    "1 boot.scene\n5 art\n5 art/a.png\n6 ./art/a.png\n300 b side.ogg\nnosize\n28 total",
  )
  expect tab.is_visible("The queue wasn't built. Mend the errors below, and try again.")
  expect tab.texts(css(".problems li")) == [
    "Error on line 5: The second word could be a unit or part of the name. Put a tab after the size.",
    "Error on line 6: Write a path and a size, as in “art/rock.png 2.4 MB”.",
    "Warning on line 2: This is a folder, so it's left out.",
    "Warning on line 4: art/a.png is listed already, and counts once.",
    "Warning on line 7: This looks like a total, so it's left out. If it's a file, write ./total.",
  ]
}

test "a long list of problems starts with five, and each click shows four times as many" {
  tab = open_saved(Sources { ..two_leftovers, references: "boot.scene -> boot.scene" })
  files = "boot.scene 1{"\nnosize".repeat(30)}"
  change(tab, "Files", files)
  for shown in [5, 20] {
    expect tab.count(css(".problems .danger")) == shown
    tab.click("Show more of the 30")
  }

  expect tab.count(css(".problems .danger")) == 30 and not tab.is_visible("Show more of the 30")

  // The list stays open for as long as the screen does.
  tab.click("Discard changes")
  expect tab.count(css(".problems")) == 0
  change(tab, "Files", files)
  expect tab.count(css(".problems .danger")) == 30
}
