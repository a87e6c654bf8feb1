import ./outcomes { complaints }
import ./sources { Sources }

fn files_in(pasted: Str) -> List<(Text, Size)> {
  var problems = List<Problem>()
  assets = read(pasted, edit problems)
  expect problems.is_empty()
  assets.map(asset => (asset.path, asset.bytes))
}

// The other lists give no problem of their own, so long as some file is read.
fn all_shipped(files: Str) -> Sources { Sources { files, references: "# None.", shipped: "*" } }

test "a size can come first or last, in bytes or with a unit" {
  line = each(
    "art/old rock.png 2400000",
    "art/old rock.png\t2.4 MB",
    "art/old rock.png,2400000",
    "art/old rock.png 2,400 kB",
    `"art/old rock.png", 2,400 kB`,
    `"art\old rock.png","2400000"`,
    "2400000\t./art/old rock.png",
    "2.4 mb art/old rock.png",
  )
  expect files_in(line) == [("art/old rock.png", 2_400_000)]
}

test "numbers and letters in a name aren't taken for its size" {
  expect files_in("take 2 300\nempty 0") == [("take 2", 300), ("empty", 0)]
  expect files_in("300 take 2\n1 KiB\ta.png") == [("take 2", 300), ("a.png", 1024)]
  expect files_in("300\tb side.ogg") == [("b side.ogg", 300)]
}

test "a list whose sizes all have a unit needs no tabs" {
  expect files_in("1 B boot.scene\n2.4 MB old.png") == [("boot.scene", 1), ("old.png", 2_400_000)]
}

test "only a path that's just total, after its size, is taken for one" {
  total = each("28 total", "28\ttotal", "28 B\ttotal", `"28","total"`)
  expect complaints(all_shipped("1 a.png\n{total}")) == ["warning in files 2"]
  expect complaints(all_shipped("28 total\n1 ./total")) == ["warning in files 1"]
  expect files_in("1 ./total\n2 Total\n3 a/total\n4 total 2").size == 4
  expect files_in("total 28\na.png 1") == [("total", 28), ("a.png", 1)]
}

test "one bare size anywhere means that a unit needs a tab after it" {
  bare = each("1 a.png", "1\ta.png", `"1,024","a.png"`, "28 total")
  line = each("2.4 MB old.png", "300 b side.ogg", "1,024  KiB  a b", "300 p side.ogg")
  pasted = all_shipped("{line}\n{bare}\n1 B\tboot.scene")
  expect complaints(pasted).filter(it => it.starts_with("error")) == ["error in files 1"]
}

test "a line that can only be read one way needs no tab" {
  (line, path, bytes) = each(
    ("2.4 MB\t old b.png", "old b.png", 2_400_000),
    ("2.4MB b side.ogg", "b side.ogg", 2_400_000),
    ("300, b side.ogg", "b side.ogg", 300),
    ("300 b", "b", 300),
    ("300 ./b side.ogg", "b side.ogg", 300),
  )
  expect files_in("1 a.png\n{line}") == [("a.png", 1), (path, Size(bytes))]
  expect files_in("a.png 1\n300 b side.ogg 2") == [("a.png", 1), ("300 b side.ogg", 2)]
}

test "a line that can't be read is an error" {
  line = each(
    "a.png",
    "300",
    "a.png -3",
    "a.png\tTexture\t300",
    "a.png 9000 PB",
    "a.png 2 PB",
    "a.png 1,5 MB",
  )
  expect complaints(all_shipped("fine.png 1\n\n{line}")) == ["error in files 3"]
}

test "folders and repeated files would count bytes twice, so they're left out" {
  pasted = "5\t./art/old/a.png\n5\tart\\old\\a.png\n5\t./art/old\n5\t./art\n5\t."
  var problems = List<Problem>()
  expect read(pasted, edit problems) == [Asset { path: "art/old/a.png", bytes: 5 }]
  expect complaints(all_shipped(pasted))
    == ["warning in files 2", "warning in files 3", "warning in files 4", "warning in files 5"]
}

const words: List<Text> = ["a", "2", "300", "b", "MB", "1,024", "é", "#x", "-", "it's", "x.png"]

type Word = Int where 0 <= it < words.size
type Name = List<Word> where 1 <= it.size <= 3
type Drawn { folder: Name?, name: Name, bytes: u32 }
type Writer = find | spaces | tab | csv

fn spell(name: Name) -> Text { name.map(at => words[at]).join(" ") }

test "a list reads back as it was written, though its names look like sizes" (
  drawn: List<Drawn>,
  writer: Writer,
) {
  var expected = List<(Text, Size)>(), pasted = ""
  for entry in drawn {
    folder = entry.folder.map(name => "{spell(name)}.d/") else ""
    (path, bytes) = ("{folder}{spell(entry.name)}", Size(entry.bytes))
    if expected.any(it => it.0 == path) { continue }
    expected.push((path, bytes))
    pasted.add(match writer {
      :find => "{bytes}\t./{path}\n"
      :spaces => "{path}   {bytes}\n"
      :tab => "{path}\t{bytes} B\r\n"
      :csv => "\"{path}\",\"{bytes.with_commas()}\"\r\n"
    })
  }

  expect files_in(pasted) == expected
}

const first_words: List<Text> = ["a", "2", "b", "k", "MB", "KiB", "PB", "total", "Total", "bytes"]
const unit_words: List<Text> = ["b", "k", "MB", "KiB", "PB"]

type FirstWord = Int where 0 <= it < first_words.size
type Counted { first_word: FirstWord, rest: Name?, is_dotted: Bool, bytes: u32 }

test "what wc -c prints gives just the files that it counted, or is refused" (
  drawn: List<Counted>,
  is_padded: Bool,
) {
  var counted: List<(Text, Size)> = [("x.png", 1)], lines: List<Text> = ["1 x.png"]
  var expected = List<Text>()
  for file in drawn {
    word = first_words[file.first_word]
    path = "{word}{file.rest.map(name => " {spell(name)}") else ""}"
    if counted.any(it => it.0 == path) { continue }
    counted.push((path, Size(file.bytes)))
    is_dotted = file.is_dotted or path == "total"
    lines.push("{file.bytes} {if is_dotted { "./" } else { "" }}{path}")
    if not is_dotted and unit_words.has(word) and file.rest is not none {
      expected.push("error in files {lines.size}")
    }
  }

  lines.push("{counted.sum(it => it.1)} total")
  pasted = lines.map(line => if is_padded { "   {line}" } else { line }).join("\n")
  expect complaints(all_shipped(pasted)) == expected + ["warning in files {lines.size}"]
  if expected.is_empty() {
    var problems = List<Problem>()
    expect read(pasted, edit problems).map(asset => (asset.path, asset.bytes)) == counted
  }
}
