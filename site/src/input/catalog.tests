import ../rules/decisions { Decisions }
import ../rules/review { Review }
import ./reading
import ./sources { Sources }

// Each cluster of the queue, as its top file and its size.
fn queued(pasted: Sources) -> List<Text> {
  checked = reading.read(pasted)
  expect not checked.has_errors()
  Review(checked.project, Decisions {}).queue
    .map(cluster => "{checked.project.path(cluster.lead)} {cluster.bytes}")
}

const harbor = Sources {
  files: "levels/harbor.scene 40\nlevels/dlc/reef.scene 30\nart/docks.png 100\nart/old.png 7",
  references: "levels/harbor.scene -> art/docks.png",
}

test "**/ in the middle of a line may be no folder at all" {
  expect queued(Sources { ..harbor, shipped: "levels/**/*.scene" }) == ["art/old.png 7"]
}

test "**/ may come before a folder, and more than once, with either slash" {
  files = """
    Assets/Boot.unity 1
    Assets/Resources/hero.prefab 20
    Assets/Art/hero.png 300
    Assets/UI/Resources/menu.prefab 4
    Assets/OldResources/junk.png 50
    """
  references = "Assets/Resources/hero.prefab -> Assets/Art/hero.png"
  line = each("Assets/**/Resources/", `assets\**\resources\**\*.prefab`)
  expect queued(Sources { files, references, shipped: "Assets/Boot.unity\n{line}" })
    == ["Assets/OldResources/junk.png 50"]
}

test "**/ at the start of a line covers the project's top" {
  files = "boot.scene 1\nlevels/a.scene 2\nold.png 3"
  expect queued(Sources { files, shipped: "**/*.scene" }) == ["old.png 3"]
}

test "**/ doesn't loosen the name that follows it" {
  files = "levels/boss.scene 1\nlevels/miniboss.scene 2"
  expect queued(Sources { files, shipped: "levels/**/boss.scene" }) == ["levels/miniboss.scene 2"]
}

test "a single star reaches into folders" {
  expect queued(Sources { ..harbor, shipped: "levels/*.scene" }) == ["art/old.png 7"]
}

test "a line with **/ that matches nothing is an error" {
  checked = reading.read(Sources { ..harbor, shipped: "maps/**/*.scene" })
  expect checked.has_errors()
  expect checked.problems.map(it => (it.line, it.message))
    == [(1, "Nothing in the file list matches maps/**/*.scene.")]
}
