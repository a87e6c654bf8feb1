// The names that scripts build as the game runs. A false alarm costs a moment's thought and a miss
// breaks the game, so a pattern is always read as widely as it could be meant.
import ./paths
import ./wildcards { Wildcard }

const name_letters = ascii_set_where(c => c is 'a'..='z' | 'A'..='Z' | '0'..='9' | '_')
const capitals = ascii_set_where(c => c is 'A'..='Z')
const format_flags = ascii_set("0123456789.+-#$lhz")
const name_enders = ascii_set(",()[]:%|?;")
const quotes = ascii_set("\"'`")

// `shape` is what was written, with a star for each part that's filled in as the game runs.
pub type Pattern {
  pub readonly written: Text,
  pub readonly note: Text,
  pub readonly shape: Text,
  pub readonly wildcard: Wildcard,
}

// Reads a pattern such as `sfx/step_{surface}_%02d.wav` or `load("maps/" + name)`. The note may say
// where it was found.
pub fn Pattern.new(written: Str, note: Str = "") -> Pattern {
  shape = shape_of(written.replace(`\`, "/"))
  Pattern { written, note, wildcard: wildcard_of(shape), shape }
}

// Engines often add folders in front of a name, and an extension after it. A gap that's a whole
// folder may be left empty, as `root` is in `root + "/maps/" + name` for a list from that root.
fn wildcard_of(shape: Str) -> Wildcard {
  var text = "**/", rest = shape.trim_prefix("/")
  while rest.cut('/') is (folder, some(inner)) {
    text.add(if folder == "*" { "**/" } else { "{folder}/" })
    rest = inner
  }

  Wildcard("{text}{rest}", '.')
}

fn shape_of(written: Str) -> Text {
  var template = if is_code(written) { join_strings(written) } else { Text(written) }
  if template.ends_with("/") { template.add("*") }

  // There's no telling which folder "../" climbs to, so only what follows it counts.
  from_top = template.cut_last_text("../").1 else template[..]
  var shape = paths.key(star_gaps(from_top.replace("**/", "*")))
  while shape.contains("**") { shape = shape.replace("**", "*") }
  shape
}

// A path as patterns see it.
pub type Subject { pub readonly key: Text }

pub fn Subject.new(path: Str) -> Subject { Subject { key: paths.key(path) } }

pub fn Pattern.matches(self, subject: Subject) -> Bool { @wildcard.matches(subject.key) }

// An apostrophe by itself may just be part of a name.
fn is_code(written: Str) -> Bool {
  written.has('"') or written.has('`') or written.count("'") > 1
}

// Joins the strings in an expression, with a star for the code between them. What follows a comma,
// a bracket or the like may not be part of the name, so a star stands for all of that.
fn join_strings(code: Str) -> Text {
  var joined = "", rest = code, is_first = true
  while rest.bytes.find_in(quotes) is some(at) {
    between = rest[..at]
    if not is_first and between.bytes.find_in(name_enders) is not none { break }
    if not between.is_blank() { joined.add("*") }
    (string, after) = rest[at + 1..].cut_text(rest[at..at + 1])
    joined.add(string.trim_prefix("res://").trim_prefix("./"))
    (rest, is_first) = (after else "", false)
  }

  if rest.is_blank() { joined } else { "{joined}*" }
}

fn star_gaps(template: Str) -> Text {
  var starred = "", rest = template
  while rest.next_char() is some(first) {
    if after_gap(first, rest) is some(after) {
      starred.add("*")
      rest = after
    } else {
      starred.push_char(first)
    }
  }

  starred
}

// If `first` begins a gap, this returns what follows that gap.
fn after_gap(first: Char, rest: Str) -> Str? {
  match first {
    '?' => rest
    '{' => rest.cut('}').1.map(after => after.trim_prefix("}"))
    '<' => rest.cut('>').1
    '[' => rest.cut(']').1
    '$' | '#' if rest.starts_with("\{") => rest.cut('}').1
    '$' if rest.starts_with("(") => rest.cut(')').1
    '$' => rest.trim_start_chars(name_letters)
    '#' => rest
    '%' => after_format(rest)
    else => none
  }
}

// Skips the rest of a format such as %s, %02d, %(name)s or %NAME%.
fn after_format(rest: Str) -> Str? {
  if rest.bytes.skip(0, capitals) > 1 {
    return rest.trim_start_chars(name_letters).trim_prefix("%")
  }

  flags = if rest.starts_with("(") { try rest.cut(')').1 } else { rest }
  var after = flags.trim_start_chars(format_flags)
  _ = try after.next_char()
  after
}
