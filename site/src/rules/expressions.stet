// Finds the names that a line of code could build, whichever language it's in.

const spaces = ascii_set(" ")
const quotes = ascii_set("\"'`")
pub const name_letters = ascii_set_where(c => c is 'a'..='z' | 'A'..='Z' | '0'..='9' | '_')
const only_steps = ascii_set("./ ")

// What may come between a string and the dot of a method, as in "a"?.let or "a"&.size.
const before_method = ascii_set(" ?!&")

// After one of these, a brace begins a value and not a block.
const before_value = ascii_set("+.%&~<$#@")

// After one of these, a string may be a format's argument or be in a comment.
const name_enders: List<Text> = ["%", "#", "//", "/*", "--"]

// What a string would be, if it came next.
type Role =
  | first_name
  | later_name
  // It's joined on to the name that's being read.
  | same_name
  // A name's star stands for it. That lasts until the next comma or the like, or to the bracket.
  | rest_of_name
  | inside_gap

// The code inside one pair of brackets, or outside them all, as far as it's been read.
type Level {
  role: Role = :first_name,
  has_question: Bool = false,
  // A method is called on the last string, and nothing has been joined on since.
  calls_method: Bool = false,
  // This is a method's arguments, or follows a condition or a label, so a string may be no name.
  is_unclear: Bool = false,
}

// An apostrophe by itself may just be part of a name.
pub fn is_code(written: Str) -> Bool {
  written.has('"') or written.has('`') or written.count("'") > 1
}

// Each name has the strings that are joined to make it, with a star for the code round them.
pub fn names_in(code: Str) -> List<Text> {
  var names = List<Text>(), levels: List<Level> = [Level {}], rest = code
  while rest.bytes.find_in(quotes) is some(at) {
    before = rest[..at]
    (quoted, closed) = rest[at + 1..].cut_text(rest[at..at + 1])
    string = quoted.trim_prefix("res://").trim_prefix("./")

    // A later quote that's never closed is an apostrophe in a comment.
    after = closed else {
      if names.is_empty() { names.push("{star_for(before)}{string}*") }
      break
    }

    gap = star_for(after[..after.bytes.find_in(quotes) else after.size])
    role = role_after(before, edit levels)
    is_short_argument =
      levels[levels.size - 1].is_unclear and string.size <= 2 and stands_alone(before, after)
    match role {
      :first_name | :later_name if is_short_argument => names.append(short_names(string))

      // If the call joins its arguments, an earlier name's star stands for this one. With stars of
      // its own, the "r" in open("maps/" + name, "r") would mark most of the project.
      :later_name if is_whole_argument(before, after) => names.append([string, "{string}/"])
      :first_name | :later_name => names.push("{star_for(before)}{string}{gap}")
      :same_name => names[names.size - 1].add("{string}{gap}")
      :rest_of_name | :inside_gap => {}
    }

    rest = after
  }

  names
}

fn star_for(code: Str) -> Str {
  if code.is_blank() { "" } else { "*" }
}

fn is_whole_argument(before: Str, after: Str) -> Bool {
  before.trim().bytes.last() is some(',' | '=') and after.trim().bytes.first() is some(',' | ')')
}

// The string is an argument, an item, a key or one side of a choice, with nothing joined to it.
fn stands_alone(before: Str, after: Str) -> Bool {
  match (before.trim().bytes.last(), after.trim().bytes.first()) {
    (some('\{'), some('}')) => false
    (some(previous), some(next)) => (name_letters.has(previous) or "([\{,=:?".has(previous))
      and (name_letters.has(next) or ")]},:".has(next))
    else => false
  }
}

// With stars, the "s" in "icons/{}.png".format("s") would mark most of the project. Two letters may
// still be the start of a name, as in "_".join(["fx", n]).
fn short_names(string: Str) -> List<Text> {
  if string.trim_chars(only_steps) == "" { return [] }
  if string.size == 1 { [string, "{string}/"] } else { ["{string}*"] }
}

// Follows the code that comes before a string, and returns that string's role. There's a level for
// each bracket that's open, after the one for the whole line.
fn role_after(code: Str, edit levels: List<Level>) -> Role {
  levels[levels.size - 1].calls_method = begins_with_method(code)
  for at in 0..code.size {
    last = levels.size - 1
    match code[at] {
      '(' | '[' | '\{' => {
        inner = levels[last].open_bracket(code, at)
        levels.push(inner)
      }
      ')' | ']' | '}' => if last == 0 { levels[0] = Level {} } else { levels.truncate(last) }
      else => levels[last].pass(code, at)
    }
  }

  edit level = levels[levels.size - 1]

  // Some languages need no brackets round a method's arguments.
  follows_word = code.trim().bytes.last() is some(previous) and name_letters.has(previous)
  if level.is_in_name() and level.calls_method and follows_word { level.start_again() }

  role = copy level.role
  if role is :first_name | :later_name { level.role = :same_name }
  role
}

fn begins_with_method(code: Str) -> Bool {
  code.trim_start_chars(before_method).bytes is ['.', first, ..] and name_letters.has(first)
}

fn Level.is_in_name(self) -> Bool { @role is :same_name | :rest_of_name }

// The last string wasn't the start of a name after all, or may not have been.
fn Level.start_again(edit self) {
  @role = :later_name
  @is_unclear = true
}

// Returns the level inside the bracket.
fn Level.open_bracket(edit self, code: [u8], at: Size) -> Level {
  if @is_in_name() and begins_block(code, at) { @start_again() }
  match @role {
    :first_name | :later_name => Level { is_unclear: @is_unclear }
    :inside_gap => Level { role: :inside_gap }
    :same_name | :rest_of_name => {
      @role = :rest_of_name
      if @calls_method { Level { is_unclear: true } } else { Level { role: :inside_gap } }
    }
  }
}

// No operator joins the bracket on, and it doesn't hold the arguments of what's before it.
fn begins_block(code: [u8], at: Size) -> Bool {
  previous = code[..at].trim().last() else return true
  code[at] == '\{' and not before_value.has(previous)
}

// The arrow in item->name doesn't end a label.
fn ends_label(code: [u8], at: Size) -> Bool {
  code[at..].starts_with("->") and (at == 0 or code[at - 1] == ' ')
}

fn Level.pass(edit self, code: [u8], at: Size) {
  if is_question(code, at) { @has_question = true }
  if code[at] is '+' | '%' { @calls_method = false }
  if @is_in_name() and ends_label(code, at) {
    @start_again()
  } else if @is_in_name() and @parts_names(code, at) {
    @role = :later_name
  } else if @role == :same_name and name_enders.any(ender => code[at..].starts_with(ender)) {
    @role = :rest_of_name
  }
}

// Whether what's on the two sides of this byte are separate values, and aren't joined.
fn Level.parts_names(self, code: [u8], at: Size) -> Bool {
  // The code is between two strings.
  previous: u8 = if at == 0 { '"' } else { code[at - 1] }
  next: u8 = code.get(at + 1) else '"'
  match code[at] {
    ',' | ';' | '|' | '=' => true
    '&' => next == '&'
    '?' => is_question(code, at)
    ':' if previous is ' ' | '"' => true
    // A colon is also in std::to_string(n), and in Lua's item:name(), but Lua has no question mark.
    ':' if previous == ':' or next == ':' => false
    ':' => @has_question or not name_letters.has(next)
    // A word that no operator joins on is one such as `or` or `else`.
    ' ' => (name_letters.has(previous) or previous is '"' | ')' | ']' | '}')
      and code.get(code.skip(at, spaces)) is some(first)
      and name_letters.has(first)
    else => false
  }
}

// The mark in item?.id doesn't begin a choice.
fn is_question(code: [u8], at: Size) -> Bool { code[at] == '?' and code.get(at + 1) != '.' }
