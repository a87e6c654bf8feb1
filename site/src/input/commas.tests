// Lists that a spreadsheet might write, with commas between their fields and quotes round some.
import ./outcomes { complaints, queued }
import ./reading
import ./sources { Sources }

fn with_files(files: Str) -> Sources {
  Sources { files, references: "boot.scene -> a.png", shipped: "boot.scene" }
}

fn sizes_first(third_line: Str) -> Sources {
  with_files("1,boot.scene\n2,a.png\n{third_line}\n90000,art/big.png")
}

test "a path's first digits aren't taken into the size before it" {
  expect complaints(sizes_first("2048,010 Intro/sky.png")) == ["error in files 3"]
  expect queued(sizes_first(each(`2048,"010 Intro/sky.png"`, "2048\t010 Intro/sky.png")))
    == ["art/big.png 90000", "010 Intro/sky.png 2048"]
}

test "a path's last digits aren't taken into the size after it" {
  expect complaints(with_files("boot.scene,1\na.png,2\ndata/Level 2,512")) == ["error in files 3"]
  expect queued(with_files("boot.scene,1\na.png,2\n\"data/Level 2\",512")) == ["data/Level 2 512"]
}

test "a list that isn't parted by commas may group its digits" {
  expect queued(with_files("boot.scene 1\na.png 2\nbig.png 2,048,010")) == ["big.png 2048010"]
}

test "among bare sizes, a word before a comma isn't taken for a unit" {
  expect complaints(with_files("1 boot.scene\n2 a.png\n300 b,side.ogg")) == ["error in files 3"]
  expect queued(with_files("1 boot.scene\n2 a.png\n300\tb,side.ogg")) == ["b,side.ogg 300"]
}

test "two quotes in a quoted name stand for one" {
  vinyl = `"12"" vinyl.png"`
  pasted = with_files("boot.scene,1\na.png,2\n{vinyl},30")
  expect queued(Sources { ..pasted, references: "boot.scene,a.png" }) == [`12" vinyl.png 30`]
  used = Sources { ..pasted, references: "boot.scene,a.png,{vinyl}" }
  expect queued(used).is_empty() and complaints(used).is_empty()
}

const words: List<Text> = ["a.png", "2", "010", "512", "2.5", "b", "MB", "#", `12"`, `"a"`]
const between_words: List<Text> = [" ", ",", ", ", "/"]

type Word = Int where 0 <= it < words.size
type Between = Int where 0 <= it < between_words.size
type MoreWords = List<(Between, Word)> where it.size <= 2
type Name { first: Word, rest: MoreWords }

fn Name.text(self) -> Text {
  words[@first] + @rest.map(((between, word)) => between_words[between] + words[word]).join("")
}

fn quote(field: Str) -> Text { "\"{field.replace(`"`, `""`)}\"" }

table Amount | written: Str | bytes: Size {
  small      | "7"          | 7
  hundreds   | "512"        | 512
  thousands  | "2048"       | 2048
  grouped    | "2,048,010"  | 2_048_010
  with_unit  | "300 kB"     | 300_000
  both       | "2,400 kB"   | 2_400_000
}

// Says whether the line was read, and fails if it was read as anything but this file.
fn is_read(
  path: Str,
  amount: Amount,
  fields: List<Text>,
  between: Str,
  is_size_first: Bool,
) -> Bool {
  files = if is_size_first {
    "1,boot.scene\n{fields.reversed().join(between)}"
  } else {
    "boot.scene,1\n{fields.join(between)}"
  }

  checked = reading.read(Sources { files, shipped: "boot.scene" })
  if checked.has_errors() { return false }
  expect checked.project.assets.map(asset => (asset.path, asset.bytes))
    == [("boot.scene", 1), (path, amount.bytes)]
  true
}

test "in a list that's parted by commas, a line is read as it was written, or is refused" (
  name: Name,
) {
  (path, amount) = (name.text(), each(Amount.all))
  field = if path.has('"') { quote(path) } else { path }
  _ = is_read(path, amount, [field, amount.written], each(",", ", "), each(true, false))
}

test "quotes round the path, or a tab, make any such line readable" (name: Name) {
  (path, amount) = (name.text(), each(Amount.all))
  size = if amount.written.has(' ') or each(true, false) {
    quote(amount.written)
  } else {
    amount.written
  }

  expect is_read(path, amount, [quote(path), size], ",", each(true, false))
  if not path.has('"') {
    expect is_read(path, amount, ["./{path}", amount.written], "\t", each(true, false))
  }
}

test "a quoted name means the same file in every list" (name: Name) {
  path = name.text()
  quoted = quote(path)
  (references, shipped) = each(
    ("boot.scene,{quoted}\n{quoted},rock.png", ""),
    ("boot.scene,boot.scene,{quoted},boot.scene\n{quoted},\"rock.png\"", ""),
    ("boot.scene\t{quoted}\n{quoted}\trock.png", ""),
    ("{quoted} -> rock.png", quoted),
  )
  pasted = Sources {
    files: "boot.scene,1\nrock.png,2\n{quoted},30",
    references,
    shipped: "boot.scene\n{shipped}",
  }

  expect queued(pasted).is_empty() and complaints(pasted).is_empty()
}

test "one line that needs its comma is enough, wherever it is and whatever follows the comma" {
  line = each("a.png,2", "a.png, 2", `"a.png","2"`)
  expect complaints(with_files("big.png 2,048\nboot.scene 1\n{line}")) == ["error in files 1"]
  expect complaints(with_files("big.png, 2,400 kB\nboot.scene 1\na.png 2")) == ["error in files 1"]
}

test "a line that could be read without its comma doesn't stop others from grouping digits" {
  expect complaints(with_files("1 boot.scene\n2,048 a.png\n300 b,side.ogg")) == ["error in files 3"]
  expect complaints(with_files("boot.scene 1\na.png 2,048\nb.png 1,5 MB")) == ["error in files 3"]
}

test "the error about a comma says how to mend the line" {
  expect reading.read(sizes_first("2048,010 Intro/sky.png")).problems.map(it => it.message) == [
    "A comma here could part the path from the size, or group the size's digits. Put quotes round each of them, or a tab between them.",
  ]
}

test "two quotes stand for one in a cell that has several names, or a whole reference" {
  references = each(`boot.scene,"a.png, 12"" vinyl.png"`, `"boot.scene -> a.png, 12"" vinyl.png"`)
  pasted = Sources { ..with_files(`12" vinyl.png 30` + "\nboot.scene 1\na.png 2"), references }
  expect queued(pasted).is_empty() and complaints(pasted).is_empty()
}
