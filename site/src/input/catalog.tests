import glob
import ./outcomes { queued }
import ./reading
import ./sources { Sources }

const harbor = Sources {
  files: "levels/harbor.scene 40\nlevels/dlc/reef.scene 30\nart/docks.png 100\nart/old.png 7",
  references: "levels/harbor.scene -> art/docks.png",
}

test "**/ in the middle of a line may be no folder at all" {
  expect queued(Sources { ..harbor, shipped: "levels/**/*.scene" }) == ["art/old.png 7"]
}

test "**/ may come before a folder, and more than once, with either slash" {
  files = """
    Assets/Boot.unity 1
    Assets/Resources/hero.prefab 20
    Assets/Art/hero.png 300
    Assets/UI/Resources/menu.prefab 4
    Assets/OldResources/junk.png 50
    """
  references = "Assets/Resources/hero.prefab -> Assets/Art/hero.png"
  line = each("Assets/**/Resources/", `assets\**\resources\**\*.prefab`)
  expect queued(Sources { files, references, shipped: "Assets/Boot.unity\n{line}" })
    == ["Assets/OldResources/junk.png 50"]
}

test "**/ at the start of a line covers the project's top" {
  files = "boot.scene 1\nlevels/a.scene 2\nold.png 3"
  expect queued(Sources { files, shipped: "**/*.scene" }) == ["old.png 3"]
}

test "**/ doesn't loosen the name that follows it" {
  files = "levels/boss.scene 1\nlevels/miniboss.scene 2"
  expect queued(Sources { files, shipped: "levels/**/boss.scene" }) == ["levels/miniboss.scene 2"]
}

test "a single star reaches into folders" {
  expect queued(Sources { ..harbor, shipped: "levels/*.scene" }) == ["art/old.png 7"]
}

test "a line with **/ that matches nothing is an error" {
  checked = reading.read(Sources { ..harbor, shipped: "maps/**/*.scene" })
  expect checked.has_errors()
  expect checked.problems.map(it => (it.line, it.message))
    == [(1, "Nothing in the file list matches maps/**/*.scene.")]
}

test "**/ is read the same in a path from the root, after res:// and beside accents" {
  files = "/Épées/é.scene 1\n/Épées/a/é.scene 2\n/Épées/éé.scene 4"
  shipped = each("/épées/**/?.scene", "/**/é.scene", "res://**/épées/**/**/é.scene")
  expect queued(Sources { files, shipped }) == ["/Épées/éé.scene 4"]
}

test "a line may have any number of **/" {
  files = "{"a/".repeat(60)}b.scene 1\n{"a/".repeat(59)}b.scene 2"
  expect queued(Sources { files, shipped: "{"**/a/".repeat(60)}**/b.scene" })
    == ["{"a/".repeat(59)}b.scene 2"]
}

test "a file doesn't hide a folder whose name differs only by case" {
  files = "build 1\nBuild/splash.png 20\nold.png 3"
  expect queued(Sources { files, shipped: each("Build/", "Build") }) == ["old.png 3"]
}

test "a file that's named like a wildcard doesn't hide what the wildcard matches" {
  shipped = each("levels/*.scene", "levels/?.scene", "levels/**/a.scene")
  files = "{shipped} 0\nlevels/a.scene 20\nold.png 3"
  expect queued(Sources { files, shipped }) == ["old.png 3"]
}

// Whether a shipped line names a file or a folder that it's in, by trying every way to read it.
fn names(line: Str, path: Str, starts_a_name: Bool = true) -> Bool {
  if line == "" { return path == "" or path.starts_with("/") }
  if starts_a_name and line.strip_prefix("**/") is some(rest) {
    return names(rest, path) or (path.cut('/').1 is some(inner) and names(line, inner))
  }

  if line[0] == '*' {
    return names(line[1..], path, starts_a_name: false)
      or (path != "" and names(line, path[1..], starts_a_name: false))
  }

  path != ""
    and (line[0] == '?' or line[0] == path[0])
    and names(line[1..], path[1..], starts_a_name: line[0] == '/')
}

// The same files in each folder, to three folders deep. One name begins and ends with the others.
fn tree(folder: Str, depth: Int) -> List<Text> {
  var found = List<Text>()
  for name in ["a", "b", "ab"] {
    found.push("{folder}{name}.x")
    if depth < 3 { found.append(tree("{folder}{name}/", depth + 1)) }
  }

  found
}

fn expect_just_the_named_files_to_ship(listed: [Text], line: Str, written: Str) {
  files = listed.map(path => "{path} 1").join("\n")
  checked = reading.read(Sources { files, shipped: written })
  named = listed.filter(path => names(line, path))
  expect checked.project.assets.filter(asset => asset.is_shipped).map(asset => asset.path) == named
  expect checked.has_errors() == named.is_empty()

  // Reading **/ as folders loses no file that its stars would match as plain stars.
  for wildcard in [line, "{line}/*"] {
    expect listed.all(path => named.has(path) or not glob.matches_wildcard(wildcard, path))
  }
}

const spellings: List<Text> = ["a", "b", "ab", "*", "?", "a?b", "a*", "a**", "**", "b.x", "*.x"]

type Spelling = Int where 0 <= it < spellings.size
type Step { is_after_any_folders: Bool, spelling: Spelling }
type Steps = List<Step> where 1 <= it.size <= 3

fn line_of(steps: [Step]) -> Text {
  steps
    .map(step => "{if step.is_after_any_folders { "**/" } else { "" }}{spellings[step.spelling]}")
    .join("/")
}

test "just what a line names is shipped" (steps: Steps, ends_in_slash: Bool, is_windows: Bool) {
  line = line_of(steps)
  var written = if ends_in_slash { "{line}/" } else { line }
  if is_windows { written = written.replace("/", `\`).upper_ascii() }
  expect_just_the_named_files_to_ship(tree("", 0), line, written)
}

test "listing one more file never stops another from shipping" (steps: Steps, extra: Steps?) {
  line = line_of(steps)
  before = Sources { files: tree("", 0).map(path => "{path} 1").join("\n"), shipped: line }
  path = line_of(extra else steps).upper_ascii()
  after = Sources { ..before, files: "{before.files}\n{path} 1" }
  expect reading.read(after).project.assets.starts_with(reading.read(before).project.assets)
}

// The user's own folder is never a wildcard, even if it's named like one.
table Home | folder: Str | parent: Str? {
  top      | ""          | none
  shallow  | "a/"        | ""
  deep     | "ab/b/"     | "ab/"
  starred  | "*/"        | ""
  queried  | "a/a?/"     | "a/"
}

test "a file uses just what its name covers, from the top and from its folder" (
  steps: Steps,
  home: Home,
  climbs: Bool,
  ends_in_slash: Bool,
) {
  line = line_of(steps)
  listed = ["{home.folder}user"] + tree("", 0) + tree("*/", 2) + tree("a/a?/", 2)
  starts: List<Str?> = if climbs { [home.parent] } else { ["", home.folder] }
  covered = listed.filter(
    path => starts.any(
      start => start is some(folder)
        and path.strip_prefix(folder) is some(inner)
        and names(line, inner)
    )
  )

  name = "{if climbs { "../" } else { "" }}{line}{if ends_in_slash { "/" } else { "" }}"
  files = listed.map(path => "{path} 1").join("\n")
  checked = reading.read(Sources { files, references: "{listed[0]} -> {name},", shipped: "b.x" })
  expect checked.project.links.targets[0].sorted().map(file => listed[file]) == covered
  expect checked.problems.map(it => it.severity) == if covered.is_empty() { [:warning] } else { [] }
}
