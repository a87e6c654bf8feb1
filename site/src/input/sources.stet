// The text that someone pastes in, and what can be wrong with it.
import json { Json }

pub type Part = files | references | shipped | patterns | endings

pub data Sources {
  files: Text = "",
  references: Text = "",
  shipped: Text = "",
  patterns: Text = "",
  endings: Text = "",
}

pub Sources is Json

pub fn Sources.text(self, part: Part) -> edit Text {
  match part {
    :files => @files
    :references => @references
    :shipped => @shipped
    :patterns => @patterns
    :endings => @endings
  }
}

// An error stops the project from being used, since it could put a file that's in use in the queue.
pub type Severity = error | warning

// `line` is none if the problem is with the part as a whole.
pub data Problem { part: Part, line: Size?, severity: Severity, message: Text }

pub spec fn has_error(problems: [Problem]) -> Bool {
  any problem in problems { problem.severity == :error }
}

// The text is trimmed, so `is_indented` says whether it started with a space or a tab. If it looks
// like a comment, `read_for` has the listed name that stops it from being one.
pub data Line { part: Part, number: Size, text: Str, is_indented: Bool, read_for: Str? = none }

pub fn Line.error(self, message: Str) -> Problem {
  var problem = Problem { part: @part, line: @number, severity: :error, message }
  if @read_for is some(name) {
    problem.message.add(" This list has no comments, since “{name}” is a name in the file list.")
  }

  problem
}

pub fn Line.warning(self, message: Str) -> Problem {
  Problem { part: @part, line: @number, severity: :warning, message }
}

pub fn looks_like_comment(text: Str) -> Bool { text == "#" or text.starts_with("# ") }

// Leaves out blank lines and comments. There are no comments if a line could start with a listed
// name that looks like one.
pub fn lines_of(part: Part, pasted: Str, comment_like_name: Str? = none) -> List<Line> {
  claim result.map(line => line.text)
    == pasted.trim_prefix("\u{feff}")
      .lines()
      .map(whole => whole.trim())
      .filter(text => text != "")
      .filter(text => comment_like_name is not none or not looks_like_comment(text))

  var lines = List<Line>()
  written = all_lines_of(part, pasted)
  for at, line in written {
    invariant lines.map(it => it.text) == written[..at]
      .map(it => it.text)
      .filter(text => comment_like_name is not none or not looks_like_comment(text))

    if not looks_like_comment(line.text) {
      lines.push(line)
    } else if comment_like_name is not none {
      lines.push(Line { ..line, read_for: comment_like_name })
    }
  }

  lines
}

// Leaves out only blank lines.
pub fn all_lines_of(part: Part, pasted: Str) -> List<Line> {
  claim result.map(line => line.text)
    == pasted.trim_prefix("\u{feff}").lines().map(whole => whole.trim()).filter(text => text != "")

  var lines = List<Line>()
  for at, whole in pasted.trim_prefix("\u{feff}").lines() {
    text = whole.trim()
    if text == "" { continue }
    is_indented = whole.starts_with(" ") or whole.starts_with("\t")
    lines.push(Line { part, number: at + 1, text, is_indented })
  }

  lines
}

// A spreadsheet may put quotes round a path, and then it writes two for each that's inside.
pub fn unquote(field: Str) -> Text {
  trimmed = field.trim()
  if is_quoted(trimmed) { trimmed[1..trimmed.size - 1].replace(`""`, `"`) } else { trimmed }
}

pub fn is_quoted(field: Str) -> Bool { after_quoted(field.trim()) == "" }

// If the text starts with a quote, this returns what follows the one that closes it.
pub fn after_quoted(text: Str) -> Str? {
  var rest = try text.strip_prefix(`"`)
  loop {
    after = try rest.cut('"').1
    rest = after.strip_prefix(`"`) else return after
  }
}

expect lines_of(:files, "\u{feff}# note\r\n\r\n #a.png \r\n").map(it => (it.number, it.text))
  == [(3, "#a.png")]
