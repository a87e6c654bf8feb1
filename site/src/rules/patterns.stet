// The names that scripts build as the game runs. A false alarm costs a moment's thought and a miss
// breaks the game, so a pattern is always read as widely as it could be meant.
import ./expressions { is_code, name_letters, names_in }
import ./paths
import ./wildcards { Wildcard }

const capitals = ascii_set_where(c => c is 'A'..='Z')
const digits = ascii_set("0123456789")
const format_flags = ascii_set("0123456789.,+-#* hljztLI")

// There's a wildcard for each name that could be meant. `shape` shows those names, with a star for
// each part that's filled in as the game runs.
pub type Pattern {
  pub readonly written: Text,
  pub readonly note: Text,
  pub readonly shape: Text,
  pub readonly wildcards: List<Wildcard>,
}

// Reads a pattern such as `sfx/step_{surface}_%02d.wav` or `load("maps/" + name)`. The note may say
// where it was found.
pub fn Pattern.new(written: Str, note: Str = "") -> Pattern {
  shapes = templates_of(written.replace(`\`, "/")).map(template => shape_of(template))
  wildcards = shapes.map(shape => wildcard_of(shape))
  Pattern { written, note, shape: shapes.join(" or "), wildcards }
}

fn templates_of(written: Str) -> List<Text> {
  if not is_code(written) { return [written] }

  // The quotes may all be inside gaps, as they are in sfx/{config["step"]}.wav.
  starred = star_gaps(written)
  may_be_plain = written.has('\{') and starred != "*" and not is_code(starred)
  if may_be_plain { names_in(written) + [written] } else { names_in(written) }
}

// Engines often add folders in front of a name, and an extension after it. A gap that's a whole
// folder may be left empty, as `root` is in `root + "/maps/" + name` for a list from that root.
fn wildcard_of(shape: Str) -> Wildcard {
  var text = "**/", rest = shape
  while rest.cut('/') is (folder, some(inner)) {
    text.add(if folder == "*" { "**/" } else { "{folder}/" })
    rest = inner
  }

  Wildcard("{text}{rest}", '.')
}

fn shape_of(name: Str) -> Text {
  var template = Text(name)
  if template.ends_with("/") { template.add("*") }

  // There's no telling which folder "../" climbs to, so only what follows it counts.
  from_top = template.cut_last_text("../").1 else template[..]
  var shape = paths.key(star_gaps(from_top.replace("**/", "*")))
  while shape.contains("**") { shape = shape.replace("**", "*") }
  shape
}

// A path as patterns see it.
pub type Subject { pub readonly key: Text }

pub fn Subject.new(path: Str) -> Subject { Subject { key: paths.key(path) } }

pub fn Pattern.matches(self, subject: Subject) -> Bool {
  @wildcards.any(wildcard => wildcard.matches(subject.key))
}

fn star_gaps(template: Str) -> Text {
  var starred = "", rest = template
  while rest.next_char() is some(first) {
    if after_gap(first, rest) is some(after) {
      starred.add("*")
      rest = after
    } else {
      starred.push_char(first)
    }
  }

  starred
}

// If `first` begins a gap, this returns what follows that gap.
fn after_gap(first: Char, rest: Str) -> Str? {
  match first {
    '?' => rest
    '{' => after_bracket(rest, '{', '}').trim_prefix("}")
    '<' => rest.cut('>').1
    '[' => after_bracket(rest, '[', ']')
    '$' if rest.starts_with("(") => after_bracket(rest[1..], '(', ')')
    '$' => rest.trim_start_chars(name_letters)
    '#' => rest
    '%' => after_variable(rest) else after_format(rest)
    else => none
  }
}

// Skips to where a bracket that's open is closed, or to the end if it never is.
fn after_bracket(rest: Str, opener: u8, closer: u8) -> Str {
  var depth = 1
  for at, byte in rest.bytes {
    if byte == opener { depth += 1 } else if byte == closer { depth -= 1 }
    if depth == 0 { return rest[at + 1..] }
  }

  ""
}

// Skips the rest of %NAME% or %name%, but not of two formats such as %s_step%02d.
fn after_variable(rest: Str) -> Str? {
  after_name = rest.trim_start_chars(name_letters)
  if rest.bytes.skip(0, capitals) > 1 { return after_name.trim_prefix("%") }
  after = try after_name.strip_prefix("%")
  if after.bytes is [] | ['/' | '_' | '%', ..] | ['.', 'a'..='z' | 'A'..='Z', ..] {
    after
  } else {
    none
  }
}

// Skips the rest of a format such as %s, %02d, %1, %1$s or %(name)s.
fn after_format(rest: Str) -> Str {
  flags = if rest.starts_with("(") {
    after_bracket(rest[1..], '(', ')')
  } else {
    rest.trim_start_chars(digits).trim_prefix("$")
  }

  // Any character may end a format, but one that begins another gap is left for that.
  var after = flags.trim_start_chars(format_flags)
  if after.bytes.first() is not some('%' | '$' | '{' | '[' | '<') { _ = after.next_char() }
  after
}
