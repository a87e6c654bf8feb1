// Draws lines of code, works out the names that they could build, and reads them as patterns.
import ../input/reading
import ../input/sources { Sources }
import ./doubts
import ./patterns { Pattern, Subject }

const strings: List<Text> = ["sfx/", "hit_", "/vo/", "rock", ".png", "b.wav"]
const joiners: List<Text> = [" + ", " .. ", "+", " . "]

// Each of these is worth "x" as the game runs.
const unknowns: List<Text> = [
  "name", "item?.id", "get()", `config["key"]`, `get("key", 'k')`, "std::to_string(n)",
  "item:name()", "n % 3",
]

// Here and in `lines`, each ~ stands for an expression.
const choices: List<Text> = [
  "hard ? ~ : ~",
  "hard?~:~",
  "~ if hard else ~",
  "hard and ~ or ~",
  "~ or ~",
  "~ || ~",
  "~ ?? ~",
  `kind == "boss" ? ~ : ~`,
  "if hard then ~ else ~",
  "if hard \{ ~ } else \{ ~ }",
  "[~, ~][n]",
  "(~ :: ~ :: Nil)(n)",
]

const lines: List<Text> = [
  "~", "load(~)", `play("music", ~)`, `open(~, "r", mode="t")`, `cache["key"] = load(~);`,
  `log("start"); load(~)`, "~ -- it's loaded late", `~ // the "big" one`,
]

type SomeString = Int where 0 <= it < strings.size
type SomeJoiner = Int where 0 <= it < joiners.size
type SomeUnknown = Int where 0 <= it < unknowns.size
type SomeChoice = Int where 0 <= it < choices.size
type SomeLine = Int where 0 <= it < lines.size

type Code =
  | string(SomeString)
  | unknown(SomeUnknown)
  | joined(SomeJoiner, Code, Code)
  | choice(SomeChoice, Code, Code)

fn fill(form: Str, part: Str) -> Text {
  (before, after) = form.cut('~')
  "{before}{part}{after else ""}"
}

fn Code.write(self, is_joined: Bool = false) -> Text {
  match self {
    :string(at) => "\"{strings[at]}\""
    :unknown(at) => unknowns[at]
    :joined(at, left, right) =>
      "{left.write(is_joined: true)}{joiners[at]}{right.write(is_joined: true)}"
    :choice(at, one, other) => {
      written = fill(fill(choices[at], one.write()), other.write())
      if is_joined { "({written})" } else { written }
    }
  }
}

// The name that's built when each choice goes the way that the next bit says.
fn Code.run(self, edit bits: u32) -> Text {
  match self {
    :string(at) => strings[at]
    :unknown(_) => "x"
    :joined(_, left, right) => left.run(edit bits) + right.run(edit bits)
    :choice(_, one, other) => {
      is_first = bits % 2 == 0
      bits /= 2
      if is_first { one.run(edit bits) } else { other.run(edit bits) }
    }
  }
}

fn loads(line: SomeLine, code: Code, path: Str) -> Bool {
  Pattern(fill(lines[line], code.write())).matches(Subject(path))
}

test "a line of code matches each file that it could load" (
  line: SomeLine,
  code: Code,
  ways: List<u32>,
) {
  for way in ways + [0, u32.max_value()] {
    var bits = way
    name = code.run(edit bits)

    // A name that no string is part of could be anything, and the line says nothing about it.
    if name.replace("x", "") != "" {
      expect loads(line, code, if name.ends_with("/") { "{name}x" } else { name })
    }
  }
}

test "what's joined on after a folder marks nothing outside it" (line: SomeLine, rest: Code) {
  code = Code.joined(0, :string(0), rest)
  expect not loads(line, code, "art/rock.png") and not loads(line, code, "art/vo/hit_b.wav")
}

// Each has a string of its own, and then a ~ where another line may go.
const leads: List<Text> = [
  `if mode == "hard" { ~ }`,
  `if mode=="hard"{~}`,
  `if "hard" == mode { ~ }`,
  `if mode == "hard" + level { ~ }`,
  `if "hard".equals(mode) { ~ }`,
  `if mode == "hard" { stop() }else{ ~ }`,
  `if mode == "hard" { return } ~`,
  `if mode == "hard": ~`,
  `if (mode == "hard") ~`,
  `"hard" -> ~`,
  `"hard"->~`,
  `"hard" => ~`,
  `case "easy", "hard" -> ~`,
  `case "hard": ~`,
  `when (mode) { "easy" -> stop(); "hard".lower() -> ~ }`,
  `switch ($mode) { "easy" { stop } "hard" { ~ } }`,
  `(case mode "hard" (do ~))`,
  `$"Sprite".set_texture(~)`,
  `$"Sprite".frames[0].child("Head").set_texture(1, wrap(~))`,
  `"Sprite"?.let { ~ }`,
  `"Sprite".show ~`,
  `"{}!".format(~)`,
  `"_".join([~]) + ".txt"`,
]

type SomeLead = Int where 0 <= it < leads.size
type Leads = List<SomeLead> where 1 <= it.size <= 2

fn after_leads(drawn: Leads, line: Str) -> Pattern {
  var written = Text(line)
  for lead in drawn { written = fill(leads[lead], written) }
  Pattern(written)
}

test "a condition, a label or a method's string hides no file that the rest could load" (
  drawn: Leads,
  line: SomeLine,
  code: Code,
  way: u32,
) {
  var bits = way
  name = code.run(edit bits)
  path = if name.ends_with("/") { "{name}x" } else { name }
  if name.replace("x", "") != "" {
    expect after_leads(drawn, fill(lines[line], code.write())).matches(Subject(path))
  }
}

test "nor does it hide a name that's built from a short string" {
  (line, path) = each(
    (`load("r" + n + ".wav")`, "r1.wav"),
    (`load(n + "_b")`, "sky_b.png"),
    (`join(["fx", n], "_")`, "fx_1.wav"),
    (`join("r", n)`, "r/1.wav"),
  )
  expect after_leads([each(0..leads.size)], line).matches(Subject(path))
}

test "a short argument there doesn't mark every path that has its letters" {
  lead = each(
    `if mode == "hard" { ~ }`,
    `if mode == "hard" { stop() } else { ~ }`,
    `case "hard" -> ~`,
    `$"Sprite".set_texture(~)`,
    `"icons/{}.png".format(~)`,
  )
  short = each("r", "rb", "", "/", ".", "..")
  call = each(
    "open(~)",
    "open(path, ~)",
    "open(path, mode=~, size=1)",
    "names[~]",
    `fill({~: n})`,
    `fill({n: ~})`,
    "get(big ? ~ : n)",
    "get(n if big else ~)",
  )
  expect not Pattern(fill(lead, fill(call, "\"{short}\""))).matches(Subject("art/harbor.png"))
}

fn doubtful_files(patterns: Str) -> List<Text> {
  others = ["maps/m.map", "icons/i.png", "rb", "rb_1.png", "herb.png", "a_1.png", "a/b.png"]
  files = "boot.scene 1\n{others.map(path => "{path} 1").join("\n")}"
  project = reading.read(Sources { files, shipped: "boot.scene", patterns }).project
  found = doubts.find(project)
  List
    .filled_by(found.size, file => Size(file))
    .filter(file => found[file] != :clear)
    .map(file => Text(project.path(file)))
}

test "a later or a short argument marks just its own file or folder, or the names that it starts" {
  expect doubtful_files(`open("maps/" + name, "rb")`) == ["maps/m.map", "rb"]
  expect doubtful_files(`"icons/{}.png".format("rb")`) == ["icons/i.png", "rb", "rb_1.png"]
  expect doubtful_files(`"_".join(["a", n])`) == ["a/b.png"]
}
