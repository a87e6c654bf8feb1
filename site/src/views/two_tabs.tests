// One project that's open in two tabs.
import test_tabs { becomes_true, css, open_tab }
import ../input/sources { Part }
import ../screen { Totals, change, open_saved, queue, removal_list, totals, with_own_project }
import ../small_projects { five_files, one_in_use, three_files }
import ./editor { title }

with test_tabs

test "two tabs share their decisions, and neither can undo the other's" {
  first = with_own_project()
  second = open_tab("/")
  first.click("Delete cluster")
  expect becomes_true(5s, () => queue(second) == ["icon_a.png 40 B"])
  second.click("Keep cluster")
  expect becomes_true(5s, () => first.is_visible("Removing 2 files will free 320 B."))
  expect first.is_disabled("Undo")
}

test "adding a pattern in one tab doesn't stop shipping what another tab shipped" {
  first = with_own_project()
  first.click("Project")
  first.type("Loading patterns", "icon_%s")
  second = open_tab("/")
  change(second, "Shipped files", "*.scene")
  test_tabs.wait(1s)
  first.click("Build the queue")
  expect queue(first) == ["icon_a.png 40 B"]
}

test "when two tabs edit at once, each list ends up as it was last edited" {
  set_time_limit(600s)
  (mine, theirs) = (each(Part.all), each(Part.all))
  first = open_saved(one_in_use)
  first.click("Project")
  first.type(title(mine), "{one_in_use.text(mine)}\n# Mine")
  change(open_tab("/"), title(theirs), "{one_in_use.text(theirs)}\n# Theirs")
  test_tabs.wait(1s)
  first.click("Build the queue")
  first.reload()
  first.click("Project")
  for part in Part.all {
    added = if part == mine { "\n# Mine" } else if part == theirs { "\n# Theirs" } else { "" }
    expect first.value(title(part)) == "{one_in_use.text(part)}{added}"
  }
}

test "a yes can't delete what another tab kept while the question was open" {
  (first, second) = (open_tab("/"), open_tab("/"))
  first.click("Delete cluster")
  second.click("Keep cluster")
  test_tabs.wait(1s)
  first.click("Delete anyway")
  expect totals(first) is Totals {
    kept: "606 MB 11 files",
    shared: "0 B 0 files",
    queued: "896 MB 21 files",
    to_remove: "0 B 0 files",
    ..,
  }
}

test "a yes doesn't forget what another tab deleted while the question was open" {
  first = open_saved(five_files, deleted: ["c.png"])
  second = open_tab("/")
  change(first, "Files", three_files)
  expect first.is_visible("Forget 1 file on the removal list?")
  second.click("Delete cluster")
  test_tabs.wait(1s)
  first.click("Forget and build")
  expect first.is_visible("The project changed while you were being asked. Build it again.")
  first.click("Build the queue")
  expect first.is_visible("Forget 2 files on the removal list?")
  first.click("Cancel")
  expect removal_list(first).sorted() == ["b.png", "c.png"]
}
