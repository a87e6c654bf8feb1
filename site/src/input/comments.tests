// Which pasted lines are comments, when a name could be taken for one.
import ../rules/doubts
import ./outcomes { complaints, queued }
import ./reading
import ./sources { Sources }

const town = Sources {
  files: "./boot.scene 1\n./# Main/town.scene 40\n./art/rock.png 500",
  references: "# Main/town.scene -> art/rock.png",
  shipped: "boot.scene",
}

test "a reference may start with a listed folder that's named like a comment" {
  pasted = Sources { ..town, references: "boot.scene -> # Main/town.scene\n{town.references}" }
  expect queued(pasted).is_empty() and complaints(pasted).is_empty()
  expect complaints(Sources { ..pasted, references: "{pasted.references}\n# exported" })
    == ["error in references 3"]
}

test "a shipped line may be a folder that's named like a comment" {
  expect queued(Sources { ..town, shipped: "boot.scene\n# Main/" }).is_empty()
}

test "a pattern may start with a folder that's named like a comment" {
  pasted = Sources { ..town, patterns: "# Main/*.scene" }
  expect queued(pasted) == ["# Main/town.scene 540"]
  expect doubts.find(reading.read(pasted).project)[1..] == [:matched, :needed]
}

const commented = Sources {
  files: "# my game\nboot.scene 1\na.png 20\n#b.png 7",
  references: "# exported\n# boot.scene -> a.png\nboot.scene -> #b.png",
  shipped: "boot.scene",
}

test "comments are left out if no listed name is like one" {
  expect queued(commented) == ["a.png 20"] and complaints(commented).is_empty()
}

test "a comment in the file list that could be a file is refused" {
  expect complaints(Sources { ..commented, files: "{commented.files}\n# Main/old.png 40" })
    == ["error in files 5"]
}

const name_pieces: List<Text> = [" ", "#", "Main", "é", "2", ".x"]

type NamePiece = Int where 0 <= it < name_pieces.size
type NameEnd = List<NamePiece> where it.size <= 3

fn name_with_hash(end: NameEnd) -> Text { "#{end.map(at => name_pieces[at]).join("")}".trim() }

test "a listed name that starts with # never turns its line into a comment" (
  end: NameEnd,
  is_folder: Bool,
) {
  name = name_with_hash(end)
  path = if is_folder { "{name}/town.scene" } else { name }
  files = "boot.scene 1\nrock.png 500\n\"{each("", "./", "/", "res://")}{path}\" 40"
  indent = each("", " \t")
  pasted = Sources {
    files,
    references: "{indent}{path} -> rock.png",
    shipped: "boot.scene\n{indent}{name}",
    patterns: "{indent}{path}",
  }

  expect queued(pasted).is_empty() and complaints(pasted).is_empty()
  expect reading.read(pasted).project.matches[2] == [0]
}

test "a file whose name starts with # is listed, or its line is refused" (end: NameEnd) {
  path = name_with_hash(end) + each("", "/old.png")
  line = path + each(" 40", "\t40", ",40", " 2.4 MB", `,"4,000"`, " 1,5 MB")
  pasted = Sources { ..commented, files: "{commented.files}\n{line}", references: "a.png -> a.png" }
  expect complaints(pasted) == ["error in files 5"]
    or reading.read(pasted).project.assets.any(asset => asset.path == path)
}

test "an error on a line that looks like a comment says why it was read" {
  pasted = Sources { ..town, references: "# exported\nexported", shipped: "boot.scene\n# levels" }
  why = "This list has no comments, since “# Main” is a name in the file list."
  expect reading.read(pasted).problems.map(it => it.message) == [
    "Write a file and what it uses, as in “a.scene -> b.png, c.png”. {why}",
    "Write a file and what it uses, as in “a.scene -> b.png, c.png”.",
    "Nothing in the file list matches # levels. {why}",
  ]
}

test "a name like a comment leaves the comments among the files and endings, and a deeper one leaves them all" {
  expect complaints(Sources { ..town, files: "# my game\n#\n{town.files}", endings: "# none" })
    .is_empty()
  expect queued(Sources { ..commented, files: "{commented.files}\nart/# old/c.png 3" })
    == ["a.png 20", "art/# old/c.png 3"]
}

test "a refused comment doesn't change which end of the other lines has the sizes" {
  expect complaints(Sources {
    ..commented,
    files: "# build 7\n# of 2027\n1 boot.scene",
    references: "boot.scene -> boot.scene",
  }) == ["error in files 1", "error in files 2"]
}
