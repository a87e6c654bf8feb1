// Lists that a spreadsheet might write, with commas between their fields and quotes round some.
import ./outcomes { complaints, queued }
import ./sources { Sources }

fn with_files(files: Str) -> Sources {
  Sources { files, references: "boot.scene -> a.png", shipped: "boot.scene" }
}

fn sizes_first(third_line: Str) -> Sources {
  with_files("1,boot.scene\n2,a.png\n{third_line}\n90000,art/big.png")
}

test "a path's first digits aren't taken into the size before it" {
  expect complaints(sizes_first("2048,010 Intro/sky.png")) == ["error in files 3"]
  expect queued(sizes_first(each(`2048,"010 Intro/sky.png"`, "2048\t010 Intro/sky.png")))
    == ["art/big.png 90000", "010 Intro/sky.png 2048"]
}

test "a path's last digits aren't taken into the size after it" {
  expect complaints(with_files("boot.scene,1\na.png,2\ndata/Level 2,512")) == ["error in files 3"]
  expect queued(with_files("boot.scene,1\na.png,2\n\"data/Level 2\",512")) == ["data/Level 2 512"]
}

test "a list that isn't parted by commas may group its digits" {
  expect queued(with_files("boot.scene 1\na.png 2\nbig.png 2,048,010")) == ["big.png 2048010"]
}

test "among bare sizes, a word before a comma isn't taken for a unit" {
  expect complaints(with_files("1 boot.scene\n2 a.png\n300 b,side.ogg")) == ["error in files 3"]
  expect queued(with_files("1 boot.scene\n2 a.png\n300\tb,side.ogg")) == ["b,side.ogg 300"]
}

test "two quotes in a quoted name stand for one" {
  vinyl = `"12"" vinyl.png"`
  pasted = with_files("boot.scene,1\na.png,2\n{vinyl},30")
  expect queued(Sources { ..pasted, references: "boot.scene,a.png" }) == [`12" vinyl.png 30`]
  used = Sources { ..pasted, references: "boot.scene,a.png,{vinyl}" }
  expect queued(used).is_empty() and complaints(used).is_empty()
}
