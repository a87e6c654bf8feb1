import ./outcomes { complaints }
import ./reading
import ./sources { Sources }
import ../small_projects { rocks }

test ending_of {
  ".meta"      => ".meta"
  "META"       => ".meta"
  "*.Meta"     => ".meta"
  `".meta"`    => ".meta"
  "png.import" => ".png.import"
}

test "a line that isn't one plain ending is an error" {
  line = each(
    "art/.meta",
    `art\.meta`,
    "meta/",
    ".me?a",
    ".meta .uid",
    ".meta\t.uid",
    ".",
    "*.",
    "*",
    "*meta",
    "**.meta",
    "*.*",
    ".meta*",
  )
  expect complaints(Sources { ..rocks, endings: "{line}\n.meta" }) == ["error in endings 1"]
}

test "an ending that makes no sidecar is a warning, even if it makes a stray" {
  expect complaints(Sources { ..rocks, endings: each(".meta", "META", "*.meta") }).is_empty()
  expect complaints(Sources { ..rocks, endings: ".meta\n{each(".uid", ".png")}" })
    == ["warning in endings 2"]
}

test "a usual ending that's left out is pointed out, with how many sidecars it would make" {
  files = "{rocks.files}\nsea.png.IMPORT 1\nart.uid 1\nart/a.gd 1\nart/a.gd.uid 1\nb.gd.uid 1"
  expect reading.read(Sources { ..rocks, files, endings: "" }).problems.map(it => it.message) == [
    ".meta isn't listed, but would make 4 sidecars.",
    ".import isn't listed, but would make 1 sidecar.",
    ".uid isn't listed, but would make 2 sidecars.",
  ]
}

// What each file that has an ending turns out to be.
fn kinds(files: [Str], endings: Str = ".meta") -> List<Text> {
  listed = files.map(path => "{path} 1\n").join("")
  project = reading.read(Sources { files: listed, shipped: files[0], endings }).project
  var found = List<Text>()
  for file, asset in project.assets {
    owners = project.sidecars.owners(file).map(it => Text(project.path(it))).join(", ")
    users = project.sidecars.of_folders.sources[file].map(it => Text(project.path(it))).join(", ")
    if owners != "" { found.push("{asset.path} is of {owners}") }
    if users != "" { found.push("{asset.path} is used by {users}") }
    if project.sidecars.is_stray(file) { found.push("{asset.path} is a stray") }
  }

  found
}

test "what's left without the ending is a file, a folder or neither" {
  expect kinds(["art/a.png", "art/old/b.png", "arts/c.png", "art.meta", "art/a.png.meta", "a.meta"])
    == [
      "art.meta is used by art/a.png, art/a.png.meta, art/old/b.png",
      "art/a.png.meta is of art/a.png",
      "a.meta is a stray",
    ]
}

test "what's left is compared as widely as other names, but is never a wildcard" {
  expect kinds(["/Art/E\u{301}.png", `art\é.PNG.Meta`, "*.meta", "?rt.meta"])
    == ["art/é.PNG.Meta is of /Art/E\u{301}.png", "*.meta is a stray", "?rt.meta is a stray"]
}

test "a sidecar that fits several files or folders belongs to each" {
  expect kinds(["a", "A", "a.meta"]) == ["a.meta is of a, A"]
  expect kinds(["a", "A/b", "a.meta"]) == ["a.meta is of a", "a.meta is used by A/b"]
  expect kinds(["a", "a.x", "a.x.meta"], endings: "meta\nx.meta\n.meta")
    == ["a.x.meta is of a.x, a"]
}

test "a file that's only an ending is its folder's sidecar, or a stray at the top" {
  expect kinds(["art/a", "art/.meta", ".meta"])
    == ["art/.meta is used by art/.meta, art/a", ".meta is a stray"]
}
