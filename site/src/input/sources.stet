// The text that someone pastes in, and what can be wrong with it.
import json { Json }

pub type Part = files | references | shipped | patterns | endings

pub data Sources {
  files: Text = "",
  references: Text = "",
  shipped: Text = "",
  patterns: Text = "",
  endings: Text = "",
}

pub Sources is Json

pub fn Sources.text(self, part: Part) -> edit Text {
  match part {
    :files => @files
    :references => @references
    :shipped => @shipped
    :patterns => @patterns
    :endings => @endings
  }
}

// An error stops the project from being used, since it could put a file that's in use in the queue.
pub type Severity = error | warning

// `line` is none if the problem is with the part as a whole.
pub data Problem { part: Part, line: Size?, severity: Severity, message: Text }

pub spec fn has_error(problems: [Problem]) -> Bool {
  any problem in problems { problem.severity == :error }
}

// The text is trimmed, so `is_indented` says whether it started with a space or a tab. `error_note`
// is added to any error on the line.
pub data Line { part: Part, number: Size, text: Str, is_indented: Bool, error_note: Text = "" }

pub fn Line.error(self, message: Str) -> Problem {
  Problem { part: @part, line: @number, severity: :error, message: "{message}{@error_note}" }
}

pub fn Line.warning(self, message: Str) -> Problem {
  Problem { part: @part, line: @number, severity: :warning, message }
}

// Leaves out only blank lines. comments.stet says which of the rest are read.
pub fn all_lines_of(part: Part, pasted: Str) -> List<Line> {
  claim result.map(line => line.text)
    == pasted.trim_prefix("\u{feff}").lines().map(whole => whole.trim()).filter(text => text != "")

  var lines = List<Line>()
  for at, whole in pasted.trim_prefix("\u{feff}").lines() {
    text = whole.trim()
    if text == "" { continue }
    is_indented = whole.starts_with(" ") or whole.starts_with("\t")
    lines.push(Line { part, number: at + 1, text, is_indented })
  }

  lines
}

// A spreadsheet may put quotes round a path, and then it writes two for each that's inside.
pub fn unquote(field: Str) -> Text {
  trimmed = field.trim()
  if is_quoted(trimmed) { trimmed[1..trimmed.size - 1].replace(`""`, `"`) } else { trimmed }
}

pub fn is_quoted(field: Str) -> Bool { after_quoted(field.trim()) == "" }

// If the text starts with a quote, this returns what follows the one that closes it.
pub fn after_quoted(text: Str) -> Str? {
  var rest = try text.strip_prefix(`"`)
  loop {
    after = try rest.cut('"').1
    rest = after.strip_prefix(`"`) else return after
  }
}
