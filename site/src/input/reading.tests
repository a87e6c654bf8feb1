import ./outcomes { complaints, queued }

const base = Sources {
  files: "main.scene 1\nold/a.scene 2\nold/b.png 4\nold/B.png 8\nold/c, d.png 16",
  references: "old/a.scene -> old/b.png",
  shipped: "main.scene",
}

fn shipped_bytes(pasted: Sources) -> Int {
  read(pasted).project.assets.filter(asset => asset.is_shipped).sum(asset => asset.bytes)
}

test "a reference finds its files however it's spelled" {
  references = each(
    "old/a.scene -> old/b.png",
    "old/a.scene\told/b.png",
    `"old/a.scene","old/b.png"`,
    `"old/a.scene -> old/b.png"`,
    `.\OLD\A.scene → res://old/b.PNG`,
    "old/a.scene->b.png, ../old/b.png,",
  )
  reading = read(Sources { ..base, references })
  expect reading.problems.is_empty()
  expect reading.project.links.targets == [[], [2, 3], [], [], []]
}

test "a name may have a comma in it" {
  alone = read(Sources { ..base, references: "main.scene -> old/c, d.png" })
  expect alone.project.links.targets[0] == [4]
  among_others = read(Sources { ..base, references: "main.scene -> old/c, d.png, old/a.scene" })
  expect among_others.project.links.targets[0] == [4, 1]
}

fn used_by_main(files: [Str], used: Str) -> List<Text> {
  listed = files.map(path => "{path} 1\n").join("")
  reading =
    read(Sources { files: "main 1\n{listed}", references: "main -> {used}", shipped: "main" })
  expect reading.problems.is_empty()
  reading.project.links.targets[0].sorted().map(file => Text(reading.project.path(file)))
}

test "a file doesn't hide another whose name goes on after a comma" {
  used = each("rock, big.png", `"rock, big.png"`)
  expect used_by_main(["rock", "rock, big.png"], used) == ["rock", "rock, big.png"]
  expect used_by_main(["a,b", "b,c", "c"], "a,b,c") == ["a,b", "b,c", "c"]
}

test "a name may have any number of commas" {
  name = "a cat{", sitting".repeat(40)}.png"
  expect used_by_main([name, "b"], "b, {name}, b") == [name, "b"]
}

test "a user's name may have a comma in it, if it's in quotes" {
  pasted = Sources {
    files: "ship, old/a.scene 1\nship, old/b.png 2",
    references: `"ship, old/a.scene","b.png"`,
    shipped: "*.scene",
  }

  expect read(pasted).project.links.targets == [[1], []] and complaints(pasted).is_empty()
}

test "a name that could be either of two files refers to both" {
  pasted = Sources {
    ..base,
    files: "{base.files}\nold/main.scene 32",
    references: "old/a.scene -> main.scene",
  }

  expect read(pasted).project.links.targets[1] == [0, 5]
}

test "a slash at the start of a name stands for the project's top" {
  pasted = Sources {
    files: "levels/a.scene 1\nrock.png 2\nlevels/rock.png 4",
    references: "levels/a.scene -> /rock.png",
    shipped: "levels/a.scene",
  }

  expect read(pasted).project.links.targets[0].has(1) and complaints(pasted).is_empty()
}

test "a list of references that's been left blank is pointed out" {
  expect complaints(Sources { ..base, references: "\n" }) == ["warning in references 0"]
}

test "a chain through a file that isn't listed still protects its end" {
  pasted = Sources { ..base, references: "main.scene -> lost.mat\nlost.mat -> old/a.scene" }
  expect complaints(pasted) == ["warning in references 1", "warning in references 2"]
  expect shipped_bytes(pasted) == 1 + 2 and not read(pasted).has_errors()
}

test "a reference that can't be read is an error" {
  references =
    each("main.scene old/b.png", "-> old/b.png", "main.scene -> old/a.scene -> old/b.png")
  expect complaints(Sources { ..base, references }) == ["error in references 1"]
}

test "what ships can be a file, a folder or a wildcard" {
  expect shipped_bytes(Sources { ..base, shipped: "OLD/" }) == 30
  expect shipped_bytes(Sources { ..base, shipped: "*.scene" }) == 3
  expect complaints(Sources { ..base, shipped: "main.scene\nol" }) == ["error in shipped 2"]
  expect complaints(Sources {}) == ["error in files 0", "error in shipped 0"]
}

test "a pattern keeps its note, and one that matches nothing is pointed out" {
  pasted = Sources { ..base, patterns: "old/%s.png\t# ui.lua:4\nnew/*" }
  expect read(pasted).project.matches == [[], [], [0], [0], [0]]
  expect read(pasted).project.patterns[0].note == "ui.lua:4"
  expect complaints(pasted) == ["warning in patterns 2"]
}

const counted = Sources {
  files: "1 ./boot.scene\n20 ./a.png\n7 ./old.png\n28 total",
  references: "boot.scene -> a.png",
  shipped: "boot.scene",
}

test "the total that wc -c prints isn't a file" {
  expect complaints(counted) == ["warning in files 4"] and queued(counted) == ["old.png 7"]
  expect read(counted).project.assets.map(asset => asset.bytes) == [1, 20, 7]
}

test "a name's first word isn't taken for a unit in what wc -c prints" {
  expect complaints(Sources { ..counted, files: "{counted.files}\n300 b side.ogg" })
    == ["warning in files 4", "error in files 5"]
  expect queued(Sources { ..counted, files: "{counted.files}\n300\tb side.ogg" })
    == ["b side.ogg 300", "old.png 7"]
}

test "no pasted text makes the reader panic" (pasted: Sources) { _ = read(pasted) }
