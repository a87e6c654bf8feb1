// The button that deletes a whole folder.
import test_tabs { BrowserTab, css, open_tab }
import ../input/sources { Sources }
import ../screen { change, open_cluster, open_saved, queue, steps, totals }
import ../small_projects

with test_tabs

fn game(files: Str, references: Str = "", patterns: Str = "", endings: Str = "") -> Sources {
  Sources { files: "boot.scene 1\n{files}", references, shipped: "boot.scene", patterns, endings }
}

const loose = game("old/a.png 500\nold/b.png 70\nold/x/c.png 30\nold2/d.png 9\ntop.png 5")
const sounds = game("sfx/boom.wav 90\nsfx/step_1.wav 50", patterns: "sfx/step_\{n}.wav")

// What the folder button says once this cluster is open, if there is one.
fn button_for(tab: BrowserTab, name: Str) -> Text {
  open_cluster(tab, name)
  tab.texts(css("button.folder")).join("")
}

fn spared(tab: BrowserTab) -> Text { tab.texts(css(".spared")).join("") }

test "the button is for the folder of the cluster's top file, unless that's the project's top" {
  tab = open_saved(Sources { ..loose, files: "{loose.files}\n/slashed.png 2" })
  expect button_for(tab, "top.png") == "" and button_for(tab, "slashed.png") == ""
  expect button_for(tab, "c.png") == "Delete folder old/x/ (1 file, 30 B)"
  expect button_for(tab, "a.png") == "Delete folder old/ (3 files, 600 B)"
  expect button_for(tab, "b.png") == "Delete folder old/ (3 files, 600 B)" and spared(tab) == ""
}

test "a click deletes the folder's clusters as one decision, which is saved" {
  tab = open_saved(loose)
  open_cluster(tab, each("a.png", "b.png"))
  tab.click("Delete folder old/ (3 files, 600 B)")
  expect tab.is_visible("Added 600 B to the removal list.")
  expect totals(tab).to_remove == "600 B 3 files" and queue(tab) == ["d.png 9 B", "top.png 5 B"]
  tab.click("Undo")
  expect queue(tab).size == 5 and tab.is_disabled("Undo")
  tab.click("Redo")
  tab.reload()
  tab.click("Removal list")
  expect tab.is_visible("Removing 3 files frees 600 B")
}

test "files that are on the list already aren't counted, and Undo leaves them there" {
  tab = open_saved(loose)
  open_cluster(tab, "b.png")
  tab.click("Delete cluster")
  expect button_for(tab, "a.png") == "Delete folder old/ (2 files, 530 B)" and spared(tab) == ""
  tab.click(css("button.folder"))
  expect tab.is_visible("Added 530 B to the removal list.")
  expect totals(tab).to_remove == "600 B 3 files"
  tab.click("Undo")
  expect totals(tab).to_remove == "70 B 1 file"
}

test "a shared file goes with its folder, and what's used outside it is orphaned" {
  tab = open_saved(
    game(
      "lv/a.scene 100\nlv/b.scene 80\nlv/both.mat 20\nart/rock.png 500",
      references: "lv/a.scene -> lv/both.mat, art/rock.png\nlv/b.scene -> lv/both.mat",
    )
  )
  expect queue(tab)[0] == "a.scene 600 B"
  tab.click("Delete folder lv/ (3 files, 200 B)")
  expect queue(tab) == ["rock.png 500 B"] and tab.texts(css(".entry .badge")) == ["Newly orphaned"]
  expect steps(tab)[2..] == ["3 lv/both.mat"]
}

test "the folder's own sidecar goes last, and its parent's stays" {
  files = "{small_projects.folders.files}\nart/old/gone.png.meta 16"
  tab = open_saved(Sources { ..small_projects.folders, files })
  expect button_for(tab, "a.png") == "Delete folder art/old/ (5 files, 598 B)"
  tab.click(css("button.folder"))
  expect queue(tab).is_empty() and steps(tab)[4..] == ["4 art/old.meta"]
}

test "a parent's sidecar isn't deleted, even when nothing else holds it" {
  tab = open_saved(game("art.meta 2\nart/old.meta 4\nart/old/a.png 500", endings: ".meta"))
  tab.click("Delete folder art/old/ (2 files, 504 B)")
  expect queue(tab) == ["art.meta 2 B"]
}

test "a doubtful file in another of the folder's clusters needs a yes" {
  tab = open_saved(sounds)
  expect button_for(tab, "boom.wav") == "Delete folder sfx/ (2 files, 140 B)"
  tab.click(css("button.folder"))
  expect tab.is_visible("Delete 1 doubtful file?")
  tab.click("Cancel")
  expect totals(tab).to_remove == "0 B 0 files" and tab.is_disabled("Undo")

  tab.click(css("button.folder"))
  tab.click("Delete anyway")
  tab.click("Removal list")
  expect tab.is_visible("Removing 2 files frees 140 B")
  expect tab.texts(css("tr:has(.badge.warning) .file-link")) == ["sfx/step_1.wav"]
}

test "there's no question about a doubtful file that wouldn't be added" {
  (deleted, kept) = each((true, false), (false, true))
  doubtful: List<Text> = ["sfx/step_1.wav"]
  tab = open_saved(sounds, deleted: doubtful.filter(_ => deleted), kept: doubtful.filter(_ => kept))
  tab.click("Delete folder sfx/ (1 file, 90 B)")
  expect tab.is_visible("Added 90 B to the removal list.")
}

test "the folder's name is read widely, but not as a wildcard" {
  tab = open_saved(game("Old/a.png 40\nold/b.png 20\no*/c.png 10"))
  expect button_for(tab, "a.png") == "Delete folder Old/ (2 files, 60 B)"
  expect button_for(tab, "b.png") == "Delete folder old/ (2 files, 60 B)"
  expect button_for(tab, "c.png") == "Delete folder o*/ (1 file, 10 B)"
  tab.click(css("button.folder"))
  expect queue(tab) == ["a.png 40 B", "b.png 20 B"]
}

test "files that are still needed stay, with the folder's sidecar, and aren't counted" {
  pasted = game(
    "old/a.png 500\nold/used.png 2\nold/kept.png 4\nold/b.mat 8\nold/b.png 16\nold.meta 32\nx.scene 64",
    references: "boot.scene -> old/used.png\nx.scene -> old/b.mat\nold/b.mat -> old/b.png",
    endings: ".meta",
  )
  tab = open_saved(pasted, kept: ["old/kept.png"])
  expect spared(tab)
    == "Deleting the folder leaves 5 files that the game, a kept file or a leftover outside it still needs."
  tab.click("Delete folder old/ (1 file, 500 B)")
  expect totals(tab).to_remove == "500 B 1 file" and queue(tab) == ["x.scene 88 B"]

  // What was spared doesn't go later by surprise.
  change(tab, "References", "boot.scene -> old/used.png")
  expect steps(tab) == ["1 old/a.png"]
}

test "a file that shares the folder's sidecar stays, and so does the sidecar" {
  tab = open_saved(game("d/a.wav 50\nD 2\nd.meta 4", patterns: "a.wav", endings: ".meta"))
  tab.click("Delete folder d/ (1 file, 50 B)")
  tab.click("Delete anyway")
  expect queue(tab) == ["D 6 B"]
}

test "the button is disabled if the folder has only part of a circle" {
  tab = open_saved(
    game("a/x.mat 2\nb/y.mat 4", references: "a/x.mat -> b/y.mat\nb/y.mat -> a/x.mat")
  )
  expect tab.is_disabled("Delete folder a/ (0 files, 0 B)") and spared(tab).contains(" 1 file ")
}

test "a double click deletes just one folder" {
  tab = open_saved(loose)
  tab.double_click(css("button.folder"))
  expect queue(tab) == ["d.png 9 B", "top.png 5 B"]
}

test "a yes deletes nothing if another tab has changed what would go" {
  first = open_saved(sounds)
  first.click(css("button.folder"))
  second = open_tab("/")
  match each("keep", "add", "resize") {
    "keep" => second.click("Keep cluster")
    "add" => change(second, "Files", "{sounds.files}\nsfx/new.wav 3")
    else => change(second, "Files", sounds.files.replace("90", "91"))
  }

  test_tabs.wait(1s)
  first.click("Delete anyway")
  expect first.is_visible("Another tab changed this folder, so nothing was deleted.")
  expect totals(first).to_remove == "0 B 0 files"
}

test "a yes deletes the same files if another tab has only renumbered them" {
  first = open_saved(sounds)
  first.click(css("button.folder"))
  change(open_tab("/"), "Files", "art/big.png 900\n{sounds.files}")
  test_tabs.wait(1s)
  first.click("Delete anyway")
  expect queue(first) == ["big.png 900 B"] and totals(first).to_remove == "140 B 2 files"
}

test "a long folder name doesn't push the button off a phone's screen" {
  folder = each("abandoned_level".repeat(12), "Old Levels/".repeat(12) + "x")
  tab = open_saved(game("{folder}/a.png 500"))
  tab.resize(320, 800)
  expect button_for(tab, "a.png") == "Delete folder {folder}/ (1 file, 500 B)"
  box = tab.bounding_box(css("button.folder"))
  expect 0 <= box.x and box.x + box.width <= 320
  expect not tab.overflows_horizontally(css("html"))
  expect not tab.overflows_horizontally(css("button.folder"))
}

test "the help tells of the button" {
  tab = open_tab("/")
  tab.click("Help")
  expect tab.has_text(css("dialog"), "Delete folder takes the files in the open cluster's folder")
}

test "one click empties a queue of 20,000 clusters" {
  set_time_limit(300s)
  tab = open_saved(game(List.filled_by(20_000, at => "junk/t{at + 1}.png 1000").join("\n")))
  expect button_for(tab, "t2.png") == "Delete folder junk/ (20,000 files, 20 MB)"
  tab.click(css("button.folder"))
  expect queue(tab).is_empty() and tab.is_visible("Removing 20,000 files will free 20 MB.")
}
