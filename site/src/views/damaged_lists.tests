// What the page does when the saved lists are damaged.
import json
import test_tabs { BrowserTab, css, open_tab }
import ../input/sources { Sources }
import ../navigation
import ../screen { change, open_saved, queue, steps }

with test_tabs

const notice =
  "Your saved lists couldn't be read. Paste them in again, and your decisions will carry over."

const lists = Sources {
  files: "boot.scene 1\nkeep.png 50\nold.png 40\nc.png 9",
  shipped: "boot.scene",
}

fn with_lists_cut_short() -> BrowserTab {
  tab = open_saved(lists)
  tab.click("Keep cluster")
  tab.click("Delete cluster")
  test_tabs.wait(1s)
  tab.store_file("sources/current", json.encode(lists).bytes[..30])
  tab.reload()
  tab
}

fn expect_just_the_notice(tab: BrowserTab) {
  expect tab.texts(css("main [role=alert]")) == [notice]
  expect tab.count(css(".entry, .file-link, .export, .problems")) == 0
  for list in ["Files", "References", "Shipped files", "Loading patterns", "Sidecar endings"] {
    expect tab.value(list) == ""
  }
}

fn build(tab: BrowserTab, files: Str) {
  tab.click("Project")
  tab.type("Shipped files", lists.shipped)
  change(tab, "Files", files)
}

test "lists that were cut short are pointed out, and the decisions carry over to new ones" {
  tab = with_lists_cut_short()
  expect_just_the_notice(tab)
  tab.reload()
  expect_just_the_notice(tab)

  build(tab, "boot.scene 1\nkeep.png 50\nc.png 9")
  expect tab.is_visible("Forget 1 file on the removal list?")
  tab.click("Cancel")
  expect tab.is_visible(notice)

  build(tab, lists.files)
  for _ in 0..2 {
    expect queue(tab) == ["c.png 9 B"] and not tab.is_visible(notice)
    expect steps(tab) == ["1 old.png"]
    tab.reload()
  }
}

test "a project whose lists are damaged can be forgotten, and a first visit has no notice" {
  expect not open_tab("/").is_visible(notice)
  tab = with_lists_cut_short()
  tab.click("Forget this project")
  tab.click("Forget it")
  for _ in 0..2 {
    expect queue(tab).size == 8 and not tab.is_visible(notice)
    tab.reload()
  }
}

test "however the lists are damaged, and whenever, nothing but forgetting them erases a decision" {
  set_time_limit(300s)
  tab = open_saved(lists, deleted: ["old.png"], kept: ["keep.png"])
  tab.store_file(
    "sources/current",
    each(
      concat([""]),
      concat(["null"]),
      concat([`{"files":7}`]),
      concat([`{"files":"`, [u8(0xff)], `"}`]),
      concat([json.encode(lists), "}"]),
    ),
  )
  if each(true, false) { tab.reload() } else { test_tabs.wait(1s) }

  for screen in navigation.Screen.all {
    tab.click(screen.title)
    for key in ["k", "s", "d", "control+z"] { tab.press(key) }
  }

  build(tab, "no size")
  build(tab, lists.files)
  expect queue(tab) == ["c.png 9 B"] and steps(tab) == ["1 old.png"]
}

test "if the decisions are damaged too, that's still said after a build" {
  tab = with_lists_cut_short()
  tab.store_file("decisions/current", "null".bytes)
  tab.reload()
  expect tab.count(css("main [role=alert]")) == 2
  build(tab, lists.files)
  expect tab.texts(css("main [role=alert]"))
    == ["Your saved decisions couldn't be read, so files that you kept may be in the queue again."]
}

test "a build in one tab ends the notice in another" {
  first = with_lists_cut_short()
  build(open_tab("/"), lists.files)
  expect test_tabs.becomes_true(5s, () => queue(first) == ["c.png 9 B"])
  expect not first.is_visible(notice)
}
