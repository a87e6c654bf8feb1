// Finds the names that a line of code could build, whichever language it's in.

const spaces = ascii_set(" ")
const quotes = ascii_set("\"'`")
pub const name_letters = ascii_set_where(c => c is 'a'..='z' | 'A'..='Z' | '0'..='9' | '_')

// After one of these, a string may be a format's argument or be in a comment.
const name_enders: List<Text> = ["%", "#", "//", "/*", "--"]

// What a string would be, if it came next.
type Role =
  | first_name
  | later_name
  // It's joined on to the name that's being read.
  | same_name
  // A name's star stands for it. That lasts until the next comma or the like, or to the bracket.
  | rest_of_name
  | inside_gap

// The code inside one pair of brackets, or outside them all, as far as it's been read.
type Level { role: Role = :first_name, has_question: Bool = false }

// An apostrophe by itself may just be part of a name.
pub fn is_code(written: Str) -> Bool {
  written.has('"') or written.has('`') or written.count("'") > 1
}

// Each name has the strings that are joined to make it, with a star for the code round them.
pub fn names_in(code: Str) -> List<Text> {
  var names = List<Text>(), levels: List<Level> = [Level {}], rest = code
  while rest.bytes.find_in(quotes) is some(at) {
    before = rest[..at]
    (quoted, closed) = rest[at + 1..].cut_text(rest[at..at + 1])
    string = quoted.trim_prefix("res://").trim_prefix("./")

    // A later quote that's never closed is an apostrophe in a comment.
    after = closed else {
      if names.is_empty() { names.push("{star_for(before)}{string}*") }
      break
    }

    gap = star_for(after[..after.bytes.find_in(quotes) else after.size])
    match role_after(before, edit levels) {
      // If the call joins its arguments, an earlier name's star stands for this one. With stars of
      // its own, the "r" in open("maps/" + name, "r") would mark most of the project.
      :later_name if is_whole_argument(before, after) => names.append([string, "{string}/"])
      :first_name | :later_name => names.push("{star_for(before)}{string}{gap}")
      :same_name => names[names.size - 1].add("{string}{gap}")
      :rest_of_name | :inside_gap => {}
    }

    rest = after
  }

  names
}

fn star_for(code: Str) -> Str {
  if code.is_blank() { "" } else { "*" }
}

fn is_whole_argument(before: Str, after: Str) -> Bool {
  before.trim().bytes.last() is some(',' | '=') and after.trim().bytes.first() is some(',' | ')')
}

// Follows the code that comes before a string, and returns that string's role. There's a level for
// each bracket that's open, after the one for the whole line.
fn role_after(code: Str, edit levels: List<Level>) -> Role {
  for at in 0..code.size {
    last = levels.size - 1
    match code[at] {
      '(' | '[' | '\{' => {
        is_in_name = levels[last].role is not :first_name | :later_name
        if levels[last].role == :same_name { levels[last].role = :rest_of_name }
        levels.push(Level { role: if is_in_name { :inside_gap } else { :first_name } })
      }
      ')' | ']' | '}' => if last == 0 { levels[0] = Level {} } else { levels.truncate(last) }
      else => levels[last].pass(code, at)
    }
  }

  edit level = levels[levels.size - 1]
  role = copy level.role
  if role is :first_name | :later_name { level.role = :same_name }
  role
}

fn Level.pass(edit self, code: [u8], at: Size) {
  if is_question(code, at) { @has_question = true }
  if @role is :same_name | :rest_of_name and @parts_names(code, at) {
    @role = :later_name
  } else if @role == :same_name and name_enders.any(ender => code[at..].starts_with(ender)) {
    @role = :rest_of_name
  }
}

// Whether what's on the two sides of this byte are separate values, and aren't joined.
fn Level.parts_names(self, code: [u8], at: Size) -> Bool {
  // The code is between two strings.
  previous: u8 = if at == 0 { '"' } else { code[at - 1] }
  next: u8 = code.get(at + 1) else '"'
  match code[at] {
    ',' | ';' | '|' | '=' => true
    '&' => next == '&'
    '?' => is_question(code, at)
    ':' if previous is ' ' | '"' => true
    // A colon is also in std::to_string(n), and in Lua's item:name(), but Lua has no question mark.
    ':' if previous == ':' or next == ':' => false
    ':' => @has_question or not name_letters.has(next)
    // A word that no operator joins on is one such as `or` or `else`.
    ' ' => (name_letters.has(previous) or previous is '"' | ')' | ']' | '}')
      and code.get(code.skip(at, spaces)) is some(first)
      and name_letters.has(first)
    else => false
  }
}

// The mark in item?.id doesn't begin a choice.
fn is_question(code: [u8], at: Size) -> Bool { code[at] == '?' and code.get(at + 1) != '.' }
