// What becomes of the decisions when the queue is built from newer lists.
import test_tabs { css, open_tab }
import ../input/sources { Part }
import ../screen { change, open_saved, queue, removal_list, with_own_project }
import ../small_projects { five_files, three_files }
import ./editor { title }

with test_tabs

test "a new reference takes a file off the removal list" {
  tab = with_own_project()
  tab.click("Delete cluster")
  change(tab, "References", "old.scene -> old.png\nmain.scene -> old.png, lost.png")
  expect tab.is_visible(
    "The new lists need 1 file that you'd deleted, so it came off the removal list."
  )
  expect removal_list(tab) == ["old.scene"]
  tab.click("See the warnings")
  expect tab.texts(css(".problems li")) == ["Warning on line 2: lost.png isn't in the file list."]
}

test "a kept file stays kept if a newer list spells it another way" {
  tab = with_own_project()
  tab.click("Keep cluster")
  change(tab, "Files", "main.scene 1\nOld.scene 20\nold.png 300\nicon_a.png 40")
  expect queue(tab) == ["icon_a.png 40 B"]
}

test "a new pattern marks a file that's already on the removal list" {
  tab = with_own_project()
  tab.click("Delete cluster")
  change(tab, "Loading patterns", `name + ".png"`)
  tab.click("Removal list")
  expect tab.is_visible("A script might load 1 file on this list by a constructed name.")
  tab.click("Project")
  expect tab.texts(css(".readings li")) == ["*.png matches 2 files"]
}

test "a decision about the sample isn't applied to a project with the same paths" {
  tab = open_tab("/")
  tab.click("Delete all but the doubtful (514 MB)")
  change(tab, "Loading patterns", "")
  expect queue(tab)[0] == "abbey.scene 519 MB"
}

test "building from half a file list asks before it forgets the other half's deletions" {
  tab = open_saved(five_files)
  for _ in 0..3 { tab.click("Delete cluster") }
  change(tab, "Files", three_files)
  expect tab.is_visible("Forget 2 files on the removal list?")
  tab.click("Cancel")
  expect tab.value("Files") == three_files
  tab.click("Removal list")
  expect tab.is_visible("Removing 3 files frees 437 B")
  tab.click("Undo")
  expect removal_list(tab).sorted() == ["b.png", "c.png"]
  tab.click("Redo")

  tab.click("Project")
  tab.click("Build the queue")
  tab.click("Forget and build")
  expect removal_list(tab) == ["old.png"] and tab.is_visible("Removing 1 file frees 7 B")
  change(tab, "Files", five_files.files)
  expect queue(tab) == ["c.png 400 B", "b.png 30 B"]
}

test "a deleted path that's spelled another way is asked about, and a kept one isn't" {
  tab = open_saved(five_files, deleted: ["old.png"])
  tab.click("Keep cluster")
  change(tab, "Files", "boot.scene 1\na.png 2\nOld.png 7")
  expect tab.is_visible("Forget 1 file on the removal list?")
  tab.press("escape")
  tab.reload()
  expect removal_list(tab) == ["old.png"]
}

test "there's no question about lists that have an error, or when leaving the sample" {
  tab = open_tab("/")
  tab.click("Delete all but the doubtful (514 MB)")
  tab.click("Paste in your own project")
  for part in Part.all { tab.type(title(part), five_files.text(part)) }
  tab.click("Build the queue")
  expect queue(tab) == ["c.png 400 B", "b.png 30 B", "old.png 7 B"]

  tab.click("Delete cluster")
  change(tab, "Files", "{three_files}\nb.png")
  expect tab.count(css(".problems .danger")) == 1 and not tab.is_visible("Forget and build")
}
