// What the page shows and does for projects that have sidecars.
import test_tabs { BrowserTab, css }
import ../screen { open_saved, queue, totals }
import ../trials { folders, footsteps, imports, materials, rocks }

with test_tabs

// Each row of the removal list, as in "1 old.scene".
fn steps(tab: BrowserTab) -> List<Text> {
  tab.click("Removal list")
  (numbers, paths) = (tab.texts(css("td:first-child")), tab.texts(css("td .file-link")))
  List.filled_by(paths.size, at => "{numbers[at]} {paths[at]}")
}

test "sidecars are counted, deleted and put back with their files" {
  tab = open_saved(rocks)
  expect tab.count(css(".notice")) == 0 and totals(tab).starts_with("703 B 9 files, 47 B 4 files")
  expect queue(tab) == ["old.scene 624 B", "gone.png.meta 32 B"]
  expect tab.is_visible("Nothing else refers to this file, and it alone holds 3 more files.")
  tab.click("Delete cluster")
  expect steps(tab) == ["1 old.scene", "1 old.scene.meta", "2 rock.png", "2 rock.png.meta"]
  expect tab.count(css("td .badge")) == 0

  tab.click("Put back rock.png.meta")
  expect tab.is_visible("Removing 2 files frees 108 B")
  tab.click("Queue")
  expect queue(tab)[0] == "rock.png 516 B"
  expect tab.texts(css(".entry-facts span"))[..2] == ["2 files", "Newly orphaned"]
}

test "a file isn't in a circle with its own sidecars, even if they refer to it" {
  tab = open_saved(imports)
  expect queue(tab) == ["a.png 111 B"] and not tab.has_text(css("main"), "circle")
  tab.click("Delete cluster")
  expect steps(tab) == ["1 a.png", "1 a.png.import", "1 a.png.import.meta"]
  expect tab.count(css("td .badge")) == 0
}

test "a circle is counted and marked without its sidecars" {
  tab = open_saved(materials)
  expect queue(tab) == ["a.mat 33 B"] and tab.has_text(css("main"), "circle")
  expect tab.is_visible(
    "Nothing else refers to this circle of 2 files, and it alone holds 2 more files."
  )
  tab.click("Delete cluster")
  expect steps(tab) == ["1 a.mat", "1 b.mat", "1 a.mat.meta", "1 b.mat.meta"]
  expect tab.texts(css("td .badge")) == ["Circle", "Circle"]
}

test "a folder's sidecar passes to the last of its files, and goes after it" {
  tab = open_saved(folders)
  expect queue(tab) == ["a.png 508 B", "b.png 70 B"]
  expect totals(tab)
    == "625 B 7 files, 43 B 3 files, 0 B 0 files, 4 B 1 file, 578 B 3 files, 0 B 0 files"
  tab.click("Delete cluster")
  expect queue(tab) == ["b.png 74 B"] and tab.texts(css(".entry .badge")) == ["Grew"]
  tab.click("Keep cluster")
  expect totals(tab).ends_with("74 B 2 files, 0 B 0 files, 0 B 0 files, 508 B 2 files")

  tab.click("Undo")
  tab.click("Delete cluster")
  expect steps(tab)
    == ["1 art/old/a.png", "1 art/old/a.png.meta", "2 art/old/b.png", "3 art/old.meta"]
  expect tab.is_visible("Removing 4 files frees 582 B")
}

test "a doubtful file's sidecar is spared with it, and so is its folder's" {
  tab = open_saved(footsteps)
  expect queue(tab) == ["old.scene 164 B"]
  expect tab.texts(css(".entry-facts span")) == ["5 files", "3 doubtful"]
  tab.click("Delete all but the doubtful (102 B)")
  expect queue(tab) == ["step_1.wav 62 B"] and totals(tab).ends_with("102 B 2 files")
  expect tab.texts(css(".entry-facts span")) == ["3 files", "3 doubtful", "Newly orphaned"]
}
