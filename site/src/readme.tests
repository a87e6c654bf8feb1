// Follows the example in README.md, with the lists and the script that are written there.
import test_tabs { css, open_tab }
import ./screen { queue }

const readme: Str = embed "../../README.md"

test "the example in README.md runs as it's shown" with test_tabs {
  [_, files, _, references, _, script, _] =
    readme.split_text("```").list() else panic("it has three blocks")
  tab = open_tab("/")
  tab.click("Paste in your own project")
  tab.type("Files", files.trim())
  tab.type("References", references.trim())
  tab.type("Shipped files", "boot.scene")
  tab.type("Loading patterns", `sfx/step_{surface}.wav`)
  tab.click("Build the queue")
  expect queue(tab) == ["cave.scene 1 MB", "logo.psd 500 kB"] and tab.count(css(".notice")) == 0
  expect tab.texts(css("tr:has(.badge.warning) .file-link")) == ["sfx/step_mud.wav"]

  tab.click("Delete all but the doubtful (940 kB)")
  expect queue(tab) == ["logo.psd 500 kB", "step_mud.wav 60 kB"]
    and tab.is_visible("Newly orphaned")
  for _ in 0..2 { tab.click("Keep cluster") }
  tab.click("See the removal list")
  tab.click("Shell script")
  tab.click("Download")
  expect tab.downloads()[0].text() == script.trim_prefix("sh\n")
}
