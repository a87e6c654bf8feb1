// Projects that an earlier version of the page saved, and that this one reads differently.
import test_tabs { BrowserTab, css, open_tab }
import ../input/sources { Part, Sources }
import ../navigation
import ../screen { Totals, change, open_saved, queue, removal_list, totals }
import ../small_projects { one_in_use }
import ./editor { title }

with test_tabs

// It opens a project that was saved with a shipped level on its removal list.
fn with_shipped_level_deleted() -> BrowserTab {
  lists = concat([
    `{"files":"levels/harbor.scene 40\nlevels/dlc/reef.scene 30\nart/docks.png 100\nart/old.png 7",`,
    `"references":"levels/harbor.scene -> art/docks.png",`,
    `"shipped":"levels/**/*.scene","patterns":""}`,
  ])
  decisions = `{"kept":[],"deleted":["levels/harbor.scene","art/docks.png","art/old.png"]}`
  tab = open_tab("/")
  tab.store_file("sources/current", lists)
  tab.store_file("decisions/current", decisions.bytes)
  tab.reload()
  tab
}

test "a saved project opens with nothing that ships on its removal list" {
  tab = with_shipped_level_deleted()
  expect removal_list(tab) == ["art/old.png"]
  expect tab.is_visible("Removing 1 file frees 7 B")
}

test "a project that was saved before there were endings opens with none, and with its decisions" {
  tab = with_shipped_level_deleted()
  expect removal_list(tab) == ["art/old.png"]
  tab.click("Project")
  expect tab.value("Sidecar endings") == "" and tab.value("Shipped files") == "levels/**/*.scene"
}

test "saved lists open with a total left out, and with a folder's files off the removal list" {
  saved = Sources {
    files: "1 boot.scene\n20 rocks/a.png\n7 old.png\n28 total",
    references: "boot.scene -> rocks/",
    shipped: "boot.scene",
  }

  tab = open_saved(saved, deleted: ["total", "rocks/a.png", "old.png"])
  expect totals(tab).whole == "28 B 3 files" and removal_list(tab) == ["old.png"]
}

test "newer lists don't bring back a deletion that was refused as the project opened" {
  (list, text, back_in_queue) = each(
    ("Shipped files", "levels/dlc/", "harbor.scene 140 B"),
    ("References", "", "docks.png 100 B"),
    ("Loading patterns", "art/*", ""),
  )
  tab = with_shipped_level_deleted()
  change(tab, list, text)
  expect queue(tab).join(", ") == back_in_queue
  expect not tab.has_text(css("body"), "came off the removal list")
  expect removal_list(tab) == ["art/old.png"]
}

test "deleting a file doesn't bring back a deletion that was refused as the project opened" {
  pasted = Sources {
    files: "main.scene 1\nold.scene 20\nicon_a.png 300",
    references: "old.scene -> icon_a.png",
    shipped: "main.scene",
    patterns: "icon_%s",
  }

  tab = open_saved(pasted, deleted: ["icon_a.png"])
  tab.click("Delete all but the doubtful (20 B)")
  expect queue(tab) == ["icon_a.png 300 B"]
}

test "decisions that were saved under a name's doubled quotes still hold" {
  (vinyl, single, odd) = (`"./12"" vinyl.png"`, `"7"" single.png"`, `"a""b"`)
  files = "boot.scene,1\n{vinyl},30\n{single},200\n./{odd},4\n{odd},5"
  tab = open_saved(Sources { files, shipped: "boot.scene" }, deleted: [single], kept: [vinyl, odd])
  expect queue(tab) == [`a"b 5 B`] and removal_list(tab) == [`7" single.png`]
  change(tab, "Loading patterns", "a*")
  expect queue(tab) == [`a"b 5 B`] and removal_list(tab) == [`7" single.png`]
}

test "saved lists that have an error give no queue until they're mended" {
  tab = open_saved(Sources { ..one_in_use, references: "main.scene rock.png" }, deleted: [
    "old.png",
  ])
  expect queue(tab).is_empty()
  expect tab.is_visible("The queue wasn't built. Mend the errors below, and try again.")
  change(tab, "References", one_in_use.references)
  expect queue(tab) == ["older.png 4 kB"] and totals(tab).to_remove == "300 B 1 file"
}

test "no screen or key offers a file while the saved lists have an error" {
  pasted = each(
    Sources { ..one_in_use, files: "{one_in_use.files}\nlevel.scene" },
    Sources { ..one_in_use, references: "main.scene rock.png" },
    Sources { ..one_in_use, shipped: "mian.scene" },
    Sources { ..one_in_use, shipped: "" },
  )
  tab = open_saved(pasted, deleted: ["old.png"])
  for screen in navigation.Screen.all {
    tab.click(screen.title)
    for key in ["d", "s", "k"] { tab.press(key) }
    expect tab.is_disabled("Undo") and tab.count(css(".problems .danger")) == 1
    expect tab.count(css(".entry, .file-link, .export")) == 0
  }
}

test "a deletion carries over from saved lists that now have an error, once they're mended" {
  files = "1 boot.scene\n2 MB old.scene\n30 old.png"
  saved = Sources { files, references: "old.scene -> old.png", shipped: "boot.scene" }
  tab = open_saved(saved, deleted: ["old.scene", "old.png"])
  expect tab.count(css(".problems .danger")) == 1
  change(tab, "Files", files.replace("MB ", "MB\t"))
  expect removal_list(tab).sorted() == ["old.png", "old.scene"]
}

test "a build asks about a deleted file that mending the saved lists has taken out" {
  files = "1 boot.scene\n300 b side.ogg"
  tab = open_saved(Sources { files, shipped: "boot.scene" }, deleted: ["side.ogg"])
  change(tab, "Files", files.replace("300 ", "300\t"))
  expect tab.is_visible("Forget 1 file on the removal list?")
  tab.click("Forget and build")
  expect queue(tab) == ["b side.ogg 300 B"]
}

test "whichever line of the saved lists has an error, mending it keeps every decision" {
  set_time_limit(300s)
  good = Sources {
    files: "1 boot.scene\n2 old.scene\n30 old.png\n400 kept.png",
    references: "old.scene -> old.png",
    shipped: "boot.scene",
  }

  part = each(Part.files, Part.references, Part.shipped)
  var lines = good.text(part).lines().map(line => Text(line)), saved = copy good
  lines[each(0..lines.size)] = "?"
  saved.text(part) = lines.join("\n")
  tab = open_saved(saved, deleted: ["old.scene", "old.png"], kept: ["kept.png"])
  expect tab.count(css(".problems .danger")) > 0
  change(tab, title(part), good.text(part))
  expect totals(tab) is Totals {
    kept: "400 B 1 file",
    shared: "0 B 0 files",
    queued: "0 B 0 files",
    to_remove: "32 B 2 files",
    ..,
  }
}
