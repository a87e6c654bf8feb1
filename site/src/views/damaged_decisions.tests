// What the page does when the saved decisions are damaged.
import test_tabs { BrowserTab, becomes_true, open_tab }
import ../input/sources { Sources }
import ../navigation
import ../screen { change, open_saved, queue, with_own_project }
import ../small_projects { two_leftovers }

with test_tabs

const notice =
  "Your saved decisions couldn't be read, so files that you kept may be in the queue again."

fn damage_decisions(tab: BrowserTab, damaged: [u8] = `{"kept":["a.p`.bytes) {
  tab.store_file("decisions/current", damaged)
  tab.reload()
}

test "damaged decisions are pointed out, until there are new ones" {
  tab = open_saved(two_leftovers)
  tab.click("Keep cluster")
  tab.click("Delete cluster")
  test_tabs.wait(1s)
  saved = tab.stored_file("decisions/current") else panic("nothing was saved")
  tab.store_file("decisions/current", saved.body[..saved.body.size / 2])
  for _ in 0..2 {
    tab.reload()
    expect queue(tab) == ["a.png 20 B", "old.png 7 B"] and tab.is_visible(notice)
  }

  tab.click("Keep cluster")
  expect not tab.is_visible(notice)
  tab.reload()
  expect queue(tab) == ["old.png 7 B"] and not tab.is_visible(notice)
}

test "each screen says so if the saved decisions are damaged in any way, and only then" {
  set_time_limit(300s)
  tab = open_saved(two_leftovers)
  expect not tab.is_visible(notice)
  damage_decisions(
    tab,
    each(
      concat([""]),
      concat(["null"]),
      concat([`{"kept":7}`]),
      concat([`{"kept":[`, [u8(0xff)], `]}`]),
    ),
  )
  for screen in navigation.Screen.all {
    tab.click(screen.title)
    expect tab.is_visible(notice)
  }
}

test "building new lists makes no decision, so the notice stays until the project is forgotten" {
  tab = open_saved(Sources { ..two_leftovers, shipped: each("boot.scene", "mian.scene") })
  damage_decisions(tab)
  expect tab.is_visible(notice)
  change(tab, "Shipped files", "*.scene")
  tab.reload()
  expect queue(tab).size == 2 and tab.is_visible(notice)

  tab.click("Project")
  tab.click("Forget this project")
  tab.click("Forget it")
  expect not tab.is_visible(notice)
  tab.reload()
  expect queue(tab).size == 8 and not tab.is_visible(notice)
}

test "a new project has no notice, even if the decisions about the sample were damaged" {
  tab = open_tab("/")
  expect not tab.is_visible(notice)
  damage_decisions(tab)
  expect tab.is_visible(notice)
  expect not with_own_project().is_visible(notice)
}

test "the notice comes and goes with what another tab saves" {
  first = open_saved(two_leftovers, kept: ["a.png"])
  second = open_tab("/")
  damage_decisions(second)
  expect becomes_true(5s, () => first.is_visible(notice))
  second.click("Keep cluster")
  expect becomes_true(5s, () => not first.is_visible(notice))
}
