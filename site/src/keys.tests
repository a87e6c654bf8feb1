import test_tabs { css, open_tab }
import ./screen { Totals, open_cluster, open_name, queue, totals }

with test_tabs

test "the queue can be worked from the keyboard" {
  tab = open_tab("/")
  for key in ["p", "n", "n", "d", "p", "s", "p", "k"] { tab.press(key) }
  expect totals(tab) is Totals {
    kept: "606 MB 11 files",
    shared: "0 B 0 files",
    queued: "344 MB 13 files",
    to_remove: "552 MB 8 files",
    ..,
  }

  tab.press("ctrl+z")
  expect open_name(tab) == "abbey.scene"
  tab.press("ctrl+shift+z")
  expect open_name(tab) == "kraken.prefab"
}

test "a key that's held down decides one cluster" {
  tab = open_tab("/")
  tab.key_down("k")
  tab.key_repeat("k")
  tab.key_up("k")
  expect queue(tab).size == 7
}

test "no cluster is decided from behind a dialog, or from another screen" {
  tab = open_tab("/")
  tab.press("?")
  expect tab.is_visible("Keep the cluster")
  tab.press("k")
  tab.click("Close")
  tab.click("All files")
  tab.press("k")
  expect tab.is_disabled("Undo")
}

test "S never deletes a doubtful file, nor what one uses, and D asks first" {
  tab = open_tab("/")
  for name in ["abbey.scene", "frost_pass.scene", "kraken.prefab", "step_sand_01.wav"] {
    open_cluster(tab, name)
    tab.press("s")
  }

  expect totals(tab).to_remove == "894 MB 15 files"
  open_cluster(tab, "kraken.prefab")
  tab.press("d")
  expect tab.is_visible("Delete 3 doubtful files?")
  tab.click("Cancel")
  tab.click("Removal list")
  expect tab.count(css("td .file-link")) == 15 and tab.count(css("td .badge.warning")) == 0
}
