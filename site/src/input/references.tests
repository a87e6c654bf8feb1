// Writes drawn references in each way that a tool might, and reads them back.
import ../large
import ../rules/paths
import ../small_projects { five_files, rock_folders }
import ./outcomes { complaints, queued }
import ./reading
import ./sources { Sources }

// Some of these begin or end with others, or are the same but for their folder or their case.
const listed: List<Text> = [
  "a", "a,b", "b", "b, c.png", "c.png", "art/a", "art/C.png", "art/c.png", "art/old/é 2.png",
  "sea, old/a", "sea, old/b,b,b,b,b,b",
]

type Listed = Int where 0 <= it < listed.size
type Spelling = plain | windows | godot | rooted | dotted | decomposed | relative
type Arrow = ascii | unicode | tab | csv
type Use { file: Listed, spelling: Spelling }
type Uses = List<Use> where 1 <= it.size <= 4
type Row { user: Use, arrow: Arrow, used: Uses }

fn spell(use: Use, user: Str) -> Text {
  path = listed[use.file]
  match use.spelling {
    :plain => path
    :windows => path.replace("/", `\`).upper_ascii()
    :godot => "res://{path}"
    :rooted => "/{path}"
    :dotted => "./x/../{path}"
    :decomposed => path.replace("é", "e\u{301}")
    :relative => match user.cut_last('/') {
      (folder, some(_)) if path.strip_prefix("{folder}/") is some(inner) => inner
      else => "{"../".repeat(user.count("/"))}{path}"
    }
  }
}

fn Row.write(self, is_user_listed: Bool = true) -> Text {
  user = "{spell(@user, "")}{if is_user_listed { "" } else { ".lost" }}"
  names = @used.map(use => spell(use, listed[@user.file]))
  match @arrow {
    :ascii => "{user} -> {names.join(", ")}"
    :unicode => "{user}→{names.join(",")}"
    :tab => "{user}\t{names.join("\t")}"
    :csv => "\"{user}\",\"{names.join(`","`)}\""
  }
}

fn read_lines(lines: [Text]) -> reading.Reading {
  files = listed.map(path => "{path} 1\n").join("")
  reading.read(Sources { files: "{files}main 1", references: lines.join("\r\n"), shipped: "main" })
}

// Whether the file's name, without its folder, is somewhere in the row.
fn Row.mentions(self, file: Int) -> Bool {
  name = (listed[file].cut_last('/').1 else listed[file]).lower_ascii()
  written = @used.map(use => spell(use, listed[@user.file])).join(",").lower_ascii()
  written.replace("e\u{301}", "é").replace(" ", "").contains(name.replace(" ", ""))
}

test "no reference is lost however it's written, and none is made up" (
  drawn: List<Row>,
  arrow: Arrow,
) {
  rows =
    drawn.map(row => if kind_of(row.arrow) == kind_of(arrow) { row } else { Row { ..row, arrow } })
  checked = read_lines(rows.map(row => row.write()) + ["# The end."])
  targets = checked.project.links.targets
  expect checked.problems.is_empty()
  for row in rows {
    expect row.used.all(use => targets[row.user.file].has(use.file))
  }

  for from, path in listed {
    own = rows.filter(row => listed[row.user.file].equals_no_case_ascii(path))
    expect targets[from].all(to => own.any(row => row.mentions(to)))
    expect not checked.project.assets[from].is_shipped
  }
}

test "what an unlisted file uses is shipped, however it's written" (row: Row) {
  checked = read_lines([row.write(is_user_listed: false)])
  assets = checked.project.assets
  expect checked.problems.map(problem => problem.severity) == [:warning]
  expect row.used.all(use => assets[use.file].is_shipped)
  for file in 0..listed.size { expect row.mentions(file) or not assets[file].is_shipped }
}

test "the file list and a shipped line may each have their own spelling" (
  in_list: Spelling,
  row: Row,
  in_shipped: Spelling,
) {
  var files = ""
  for file in 0..listed.size {
    files.add("{spell(Use { file, spelling: in_list }, "")} 1\n")
  }

  shipped = spell(Use { ..row.user, spelling: in_shipped }, "")
  checked = reading.read(Sources { files, references: row.write(), shipped })
  project = checked.project
  is_in_game = project.links.reach(project.assets.map(asset => asset.is_shipped))

  // Windows' spelling makes one file of art/C.png and art/c.png, so files are found by name.
  expect not checked.has_errors()
  for use in row.used + [row.user] {
    path = paths.tidy(spell(Use { ..use, spelling: in_list }, ""))
    expect project.assets.find_where(asset => asset.path == path) is some(file) and is_in_game[file]
  }
}

test "a reference that runs on to a second line is refused" {
  references = each(
    "boot.scene -> a.png,\nb.png, c.png",
    "boot.scene\ta.png\n\tb.png\tc.png",
    "boot.scene\ta.png,\nb.png, c.png",
    "boot.scene,a.png,\n  b.png,c.png",
  )
  expect complaints(Sources { ..five_files, references }) == ["error in references 2"]
}

test "an error says how to mend a line that may have run on" {
  references = "boot.scene\ta.png\n\tb.png\tc.png\nb.png -> c.png"
  expect reading.read(Sources { ..five_files, references }).problems.map(it => it.message) == [
    "This line starts with a space or a tab. If it's the rest of the line above, join the two. If not, start it with the file that uses the others.",
    "This line has an arrow where the first reference has a tab. If it's the rest of the line above, join the two. If not, put a tab after its first name.",
  ]
}

test "a line may end in commas, and one with either arrow may be indented" {
  references =
    each("boot.scene -> a.png,\n  a.png → b.png, c.png", "boot.scene,a.png,,\na.png,b.png,c.png,")
  pasted = Sources { ..five_files, references }
  expect complaints(pasted).is_empty() and queued(pasted) == ["old.png 7"]
}

type Indent = flush | spaces | tab
type Placed { row: Row, indent: Indent }

table kind_of(arrow: Arrow) -> Str {
  :ascii or :unicode => "arrow"
  :tab               => "tab"
  :csv               => "comma"
}

table spell_indent(indent: Indent) -> Str {
  :flush  => ""
  :spaces => "  "
  :tab    => "\t"
}

fn error_lines(lines: [Text]) -> List<Size?> {
  read_lines(lines).problems.filter(it => it.severity == :error).map(it => it.line)
}

test "just the lines that break the list's layout are refused" (drawn: List<Placed>) {
  var lines = List<Text>(), refused = List<Size?>(), kinds = List<Text>()
  for placed in drawn {
    lines.append(["\t", "  # a, b -> c", "{spell_indent(placed.indent)}{placed.row.write()}"])
    kind = kind_of(placed.row.arrow)
    if (placed.indent == :flush or kind == "arrow") and kinds.all(earlier => earlier == kind) {
      kinds.push(kind)
    } else {
      refused.push(lines.size)
    }
  }

  expect error_lines(lines) == refused
}

test "names that run on to a new line are refused, unless they look just like the first" (
  row: Row,
  rest: Uses,
  indent: Indent,
) {
  (between, kind) = each((", ", "comma"), ("\t", "tab"))
  names = rest.map(use => spell(use, listed[row.user.file])).join(between)
  looks_the_same =
    indent == :flush and kind_of(row.arrow) == (if rest.size > 1 { kind } else { "comma" })
  if not looks_the_same {
    expect error_lines(["{row.write()},", "{spell_indent(indent)}{names}"]) == [2]
  }
}

test "a reference to a folder or a wildcard protects all that it covers" {
  name = each("art/rocks/", `Art\Rocks`, "art/rocks/**/*.png")
  pasted = Sources { ..rock_folders, references: "boot.scene -> {name}" }
  expect queued(pasted) == ["art/old.scene 5", "art/rocks_old/c.png 4"]
  expect complaints(pasted).is_empty()
}

test "a name that covers nothing is a warning" {
  pasted = Sources { ..rock_folders, references: "boot.scene -> art/sand/" }
  expect complaints(pasted) == ["warning in references 1"] and queued(pasted).size == 4
}

test "a folder may be beside its user, which then holds its files, but an empty name isn't one" {
  pasted = Sources { ..rock_folders, references: "art/old.scene -> rocks/," }
  expect queued(pasted) == ["art/old.scene 325", "art/rocks_old/c.png 4"]
  expect complaints(pasted).is_empty()
}

test "each of 1,000 scenes holds just its own folder" {
  set_time_limit(120s)
  clusters = queued(large.scenes_with_folders(each("art/lN/", "../art/lN/*.png")))
  expect clusters.size == 999 and clusters.all(cluster => cluster.ends_with(".scene 491"))
}

test "a wildcard covers a name with commas, wherever in the name it is" {
  file = each(0..listed.size)
  letters = listed[file].chars.list()
  (gap, wildcard) = (each(0..letters.size), each("?", "*"))
  var name = ""
  for at, letter in letters {
    name.add(if at == gap { wildcard } else { "{letter}" })
  }

  checked = read_lines(["main -> {name}"])
  expect checked.project.links.targets[listed.size].has(file) and checked.problems.is_empty()
}
