// The text that someone pastes in, and what can be wrong with it.
import json { Json }

pub type Part = files | references | shipped | patterns | endings

pub data Sources {
  files: Text = "",
  references: Text = "",
  shipped: Text = "",
  patterns: Text = "",
  endings: Text = "",
}

pub Sources is Json

pub fn Sources.text(self, part: Part) -> edit Text {
  match part {
    :files => @files
    :references => @references
    :shipped => @shipped
    :patterns => @patterns
    :endings => @endings
  }
}

// An error stops the project from being used, since it could put a file that's in use in the queue.
pub type Severity = error | warning

// `line` is none if the problem is with the part as a whole.
pub data Problem { part: Part, line: Size?, severity: Severity, message: Text }

pub spec fn has_error(problems: [Problem]) -> Bool {
  any problem in problems { problem.severity == :error }
}

// The text is trimmed, so `is_indented` says whether it started with a space or a tab.
pub data Line { part: Part, number: Size, text: Str, is_indented: Bool }

pub fn Line.error(self, message: Str) -> Problem {
  Problem { part: @part, line: @number, severity: :error, message }
}

pub fn Line.warning(self, message: Str) -> Problem {
  Problem { part: @part, line: @number, severity: :warning, message }
}

// Leaves out blank lines and comments. A comment's # has a space after it, unlike one in a name.
pub fn lines_of(part: Part, pasted: Str) -> List<Line> {
  claim result.map(line => line.text)
    == pasted.trim_prefix("\u{feff}")
      .lines()
      .map(whole => whole.trim())
      .filter(text => not (text == "" or text == "#" or text.starts_with("# ")))

  var lines = List<Line>()
  for at, whole in pasted.trim_prefix("\u{feff}").lines() {
    text = whole.trim()
    if text == "" or text == "#" or text.starts_with("# ") { continue }
    is_indented = whole.starts_with(" ") or whole.starts_with("\t")
    lines.push(Line { part, number: at + 1, text, is_indented })
  }

  lines
}

// A spreadsheet may put quotes round a path.
pub fn unquote(field: Str) -> Str {
  trimmed = field.trim()
  inside = trimmed.strip_prefix("\"")?.strip_suffix("\"") else return trimmed
  if inside.has('"') { trimmed } else { inside }
}

expect lines_of(:files, "\u{feff}# note\r\n\r\n #a.png \r\n").map(it => (it.number, it.text))
  == [(3, "#a.png")]
