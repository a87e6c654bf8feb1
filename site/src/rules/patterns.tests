fn loads(written: Str, path: Str) -> Bool { Pattern(written).matches(Subject(path)) }

test "each way to write a gap reads as a star" {
  gap = each(
    "*",
    "?",
    `{n}`,
    `{}`,
    `{{n}}`,
    `${n}`,
    `#{n}`,
    "$n",
    "$(n)",
    "<n>",
    "[0-9]",
    "%s",
    "%02d",
    "%lld",
    "%1$s",
    "%(n)s",
    "%HIT_NAME%",
    "####",
  )
  expect Pattern("sfx/hit_{gap}.wav").shape == "sfx/hit_*.wav"
}

test "a line of code is read by its strings" {
  expect Pattern(`"maps/" + name + ".map"`).shape == "maps/*.map"
  expect Pattern(`'vo/' .. lang .. '/hi.ogg'`).shape == "vo/*/hi.ogg"
  expect Pattern(`load("res://ui/" + icon, "Texture")`).shape == "*ui/* or texture or texture/*"
  expect Pattern(`f"vo/{lang}/hi.ogg"`).shape == "*vo/*/hi.ogg"
}

test "strings that aren't part of the name never narrow a pattern" {
  expect loads(`"ui/" + config["icon"] + ".png"`, "ui/sword.png")
  expect loads(`join("ui", icon, "big")`, "ui/sword/big.png")
  expect loads(`"ui/%s.png" % "sword"`, "ui/sword.png")
  expect loads(`load("../ui/" + icon)`, "game/ui/sword.png")
}

test "case, slashes, leading folders and a missing extension don't hide a match" {
  expect loads(`Portraits\{name}_sad`, "Assets/Resources/portraits/Wren_SAD.png")
  expect loads("art/**/rock.png", "art/rock.png") and loads("art/**/rock.png", "art/a/b/rock.png")
  expect loads("smith's_*.png", "smith's_anvil.png")
  expect loads("a[1].png", "a[1].png") and loads("100%", "100%")
  expect loads(each("100% %s.png", "100% $name.png"), "100% done.png")
}

test "a gap that's a whole folder may be no folder at all" {
  written = each(
    `root + "/levels/" + name`,
    `load("/levels/" + name)`,
    `{root}/levels/%s`,
    "levels/%s/a.scene",
    "%s/%s/levels/%s/a",
  )
  expect loads(written, "levels/a.scene") and loads(written, "game/levels/dlc/a.scene")
  expect not loads(written, "old_levels/a.scene")
}

test "a folder that's left out doesn't loosen the name that follows it" {
  expect not loads("vo/%s/hi.ogg", "vo/sushi.ogg") and not loads("vo/%s/hi.ogg", "vo/en/sushi.ogg")
}

test "a folder stands for all that's in it" {
  expect loads(each("sfx/steps/", `..\sfx\`), "game/sfx/steps/wood.wav")
}

test "a pattern doesn't match just anything" {
  expect not loads("sfx/hit_%d.wav", "sfx/miss_1.wav")
  expect not loads("sfx/hit_%d.wav", "old_sfx/hit_1.wav")
  expect not loads("sfx/hit_%d.wav", "sfx/hit_1.wave")
  expect not loads("sfx/%s_hit%02d.wav", "sfx/big_miss01.wav")
}

type Letter = Int where 0 <= it < 8

fn spell(letters: [Letter]) -> Text {
  letters.map(at => ["a", "B", "é", "_", "7", " ", "x/y", "x.y"][at]).join("")
}

test "a pattern matches whatever fills its gaps" (pieces: List<(List<Letter>, List<Letter>)>) {
  var written = "a", path = "a"
  for (fixed, filling) in pieces {
    written.add("{spell(fixed)}%s")
    path.add("{spell(fixed)}{spell(filling)}")
  }

  expect loads(written, path) and loads(written, "assets/{path}.png")
}

test "two gaps in a row keep the slash that follows them" {
  expect Pattern("%s%d/a.png").shape == "*/a.png"
}

const fixed_parts: List<Text> = ["", "a", "É", "/", `\`, "/b/", "_", "x.y"]
const gaps: List<Text> = ["*", `{n}`, `${n}`, "$(n)", "<n>", "[0-9]", "%s", "%02d", "##", "?"]
const fillings: List<Text> = ["", "c", "7", "c/d", "c.d", "é"]

type Piece { fixed: Int, gap: Int, filling: Int }
  where 0 <= fixed < fixed_parts.size, 0 <= gap < gaps.size, 0 <= filling < fillings.size

// The game joins the pieces and opens the result, so "a//b" and "/a/b" both load a/b.
test "a pattern matches the file that the game would open" (pieces: List<Piece>, is_code: Bool) {
  var written = "", opened = ""
  for piece in pieces {
    fixed = fixed_parts[piece.fixed]
    written.add(if is_code { "\"{fixed}\" + name + " } else { "{fixed}{gaps[piece.gap]}" })
    opened.add("{fixed}{fillings[piece.filling]}")
  }

  written.add(if is_code { `"/z"` } else { "/z" })
  names = "{opened}/z".replace(`\`, "/").split('/').list().filter(name => name != "").join("/")
  expect loads(written, names) and loads(written, "assets/{names}.png")
}

test "each side of a choice is a name" {
  written = each(
    `hard ? "lava.png" : "ice.png"`,
    `hard?"lava"+size:size+"ice.png"`,
    `"lava.png" if hard else "ice.png"`,
    `hard and "lava.png" or "ice.png"`,
  )
  expect loads(written, "art/lava.png") and loads(written, "art/ice.png")
  expect not loads(written, "art/sand.png")
}

test "a string that comes before the name doesn't hide it" {
  written = each(
    `config["root"] + "/bgm/" + track`,
    `play("music", "bgm/" + track)`,
    `if (kind == "boss") play("bgm/" + track)`,
    `os.path.join("..", "bgm", track)`,
    `bgm/{config["track"]}.ogg`,
  )
  expect loads(written, "bgm/harbor.ogg") and not loads(written, "sfx/hit.wav")
}

test "a comment isn't taken for the end of a name" {
  comment = each(`-- the boss's`, `// "loud"`, `-- "loud"`, `/*"loud"*/`, `#"loud"`, `//don't`)
  expect loads(`"sfx/" + name ` + comment, "sfx/hit.wav")
}

test "no part of a gap is taken for part of the name" {
  gap = each("%level%", "%1", `{n:0{width}d}`, "%*d", "%I64d")
  expect loads("maps/{gap}.map", "maps/forest.map") and loads("maps/{gap}", "maps/forest.map")
}

// Every way to put one of each of these in a row.
fn every_join(parts: [List<Text>]) -> List<Text> {
  [first, ..] = parts else return [""]
  first.flat_map(start => every_join(parts[1..]).map(end => "{start}{end}"))
}

test "a gap matches anything, whatever is written inside it" {
  names: List<Text> = ["n", "level", "Level2", "HIT_NAME", "size_x"]
  codes = names + ["", "item.name", `n:0{width}d`, `name({a}, {b})`, `of["a b"]`, "a[i]", "f(n)"]
  formats = every_join([
    ["%", "%2$", "%(name)"],
    ["", "-", "+0", "#", " "],
    ["", "12", "*"],
    ["", ".3", ".*"],
    ["", "hh", "ll", "L", "z", "j", "t", "I64"],
    ["d", "s", "X", "@"],
  ])

  all_gaps = formats
    + every_join([[`{`, `${`, `#{`], codes, ["}"]])
    + every_join([["$("], names + ["f(n)"], [")"]])
    + every_join([["%"], names, ["%"]])
    + every_join([["$"], names])
    + ["%1", "%12", "[[:digit:]]"]

  (before, after) = each(("", ""), ("", ".map"), ("", "/a.map"), (`f"`, `.map"`))
  missed = all_gaps.filter(gap => {
    not loads("{before}maps/a_{gap}{after}", "maps/a_é{after.trim_suffix("\"")}")
  })

  expect missed.first() is none
}

test "a condition or a case's label doesn't hide the name that follows it" {
  written = each(
    `if mode == "hard" { play("sfx/alarm_" + n) }`,
    `"hard" -> play("sfx/alarm_$n.wav")`,
    `case "hard" -> play("sfx/alarm_" + n);`,
    `case "hard" -> "sfx/alarm_" + n;`,
    `clip = if mode == "hard" { "sfx/alarm_" + n } else { "sfx/x.wav" }`,
  )
  expect loads(written, "sfx/alarm_1.wav") and not loads(written, "music/theme.ogg")
}

test "a string that a method is called on doesn't hide a name, and a short argument isn't one" {
  written = each(
    `$"Sprite".set_texture(load("res://icons/%s.png" % n))`,
    `"_".join(["icons/item", n]) + ".png"`,
    `open("icons/" + name, "r")`,
    `"icons/{}.png".format("s")`,
  )
  expect loads(written, "icons/item_axe.png") and not loads(written, "music/intro.ogg")
}

test "an arrow, a dot or a brace inside a name doesn't start another" {
  written = each(
    `"sfx/" . $this->name . ".wav"`,
    `"sfx/".NAME.".wav"`,
    `"sfx/" + {1: "a"}[n] + ".wav"`,
    `"sfx/%(n)s.wav" % {"n": "intro"}`,
    `"sfx/{}".format(n) + endings["wav"]`,
  )
  expect loads(written, "sfx/a.wav") and not loads(written, "music/intro.wav")
}
