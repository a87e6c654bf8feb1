// Finds the names that a line of code could build, whichever language it's in. `names_in` does that
// in three steps, which are shown here for this line:
//
//     open("maps/" + name + ".map", "r")
//
// 1. `strings_in` finds the three strings, and the code on each side of them.
// 2. `role_after` follows that code, and gives each string its role. "maps/" is the first name.
//    Only `+ name +` comes before ".map", so that's in the same name. A comma makes "r" a later
//    name.
// 3. `effect_of` says what each adds, from its role and its looks. "maps/" starts a name, with a
//    star for the code on each side, and ".map" extends it to *maps/*.map*. "r" is a whole
//    argument, so it names just the file r or the folder r/.

const spaces = ascii_set(" ")
const quotes = ascii_set("\"'`")
pub const name_letters = ascii_set_where(c => c is 'a'..='z' | 'A'..='Z' | '0'..='9' | '_')
const only_steps = ascii_set("./ ")

// What may be on each side of a string that nothing is joined to, such as a bracket or a word.
const before_alone = ascii_set_where(c => name_letters.has(c) or "([\{,=:?".has(c))
const after_alone = ascii_set_where(c => name_letters.has(c) or ")]},:".has(c))

// What may come between a string and the dot of a method, as in "a"?.let or "a"&.size.
const before_method = ascii_set(" ?!&")

// After one of these, a brace begins a value and not a block.
const before_value = ascii_set("+.%&~<$#@")

// After one of these, a string may be a format's argument or be in a comment.
const name_enders: List<Text> = ["%", "#", "//", "/*", "--"]

// What a string would be, if it came next.
type Role =
  | first_name
  | later_name
  // It's joined on to the name that's being read.
  | same_name
  // A name's star stands for it. That lasts until the next comma or the like, or to the bracket.
  | rest_of_name
  | inside_gap

// The code inside one pair of brackets, or outside them all, as far as it's been read.
type Level {
  role: Role = :first_name,
  has_question: Bool = false,
  // A method is called on the last string, and nothing has been joined on since.
  calls_method: Bool = false,
  // This is a method's arguments, or follows a condition or a label, so a string may be no name.
  is_unclear: Bool = false,
}

// A string, and the code on each side of it, as far as the next string or the line's end. `after`
// is none if the string is never closed.
type Quoted { before: Str, text: Str, after: Str? }

// A string that's `alone` is an item, a key or one side of a choice, with nothing joined to it. So
// is an `argument`, which also comes after a comma or an equals sign, and ends that argument.
type Place = argument | alone | joined

// A `blank` string is a short one that's empty or only a step, such as "/" or "..".
type Length = blank | one | two | longer

type Effect = wide_name | exact_name | start_of_name | more_of_name | nothing

// An apostrophe by itself may just be part of a name.
pub fn is_code(written: Str) -> Bool {
  written.has('"') or written.has('`') or written.count("'") > 1
}

// Each name has the strings that are joined to make it, with a star for the code round them.
pub fn names_in(code: Str) -> List<Text> {
  var names = List<Text>(), levels: List<Level> = [Level {}]
  for string in strings_in(code) {
    (role, is_unclear) = role_after(string.before, edit levels)
    match effect_of(role, is_unclear, string.place(), string.length()) {
      :wide_name => names.push("{star_for(string.before)}{string.text}{star_for(string.after)}")
      :exact_name => names.append([string.text, "{string.text}/"])
      :start_of_name => names.push("{string.text}*")
      :more_of_name => names[names.size - 1].add("{string.text}{star_for(string.after)}")
      :nothing => {}
    }
  }

  names
}

expect names_in(`open("maps/" + name + ".map", "r")`) == ["*maps/*.map*", "r", "r/"]

table effect_of(role: Role, is_unclear: Bool, place: Place, length: Length) -> Effect {
  :same_name                   | _    | _                   | _      => :more_of_name
  :rest_of_name or :inside_gap | _    | _                   | _      => :nothing

  // With stars, the "s" in "icons/{}.png".format("s") would mark most of the project. Two letters
  // may still be the start of a name, as in "_".join(["fx", n]).
  _                            | true | :argument or :alone | :blank => :nothing
  _                            | true | :argument or :alone | :one   => :exact_name
  _                            | true | :argument or :alone | :two   => :start_of_name

  // If the call joins its arguments, an earlier name's star stands for this one. With stars of its
  // own, the "r" in open("maps/" + name, "r") would mark most of the project.
  :later_name                  | _    | :argument           | _      => :exact_name
  _                            | _    | _                   | _      => :wide_name
}

// What follows a string that's never closed could be anything.
fn star_for(code: Str?) -> Str {
  if code is some(written) and written.is_blank() { "" } else { "*" }
}

fn strings_in(code: Str) -> List<Quoted> {
  var strings = List<Quoted>(), rest = code
  while rest.bytes.find_in(quotes) is some(at) {
    (quoted, closed) = rest[at + 1..].cut_text(rest[at..at + 1])
    text = quoted.trim_prefix("res://").trim_prefix("./")

    // A later quote that's never closed is an apostrophe in a comment.
    following = closed else {
      if strings.is_empty() {
        strings.push(Quoted { before: rest[..at], text, after: none })
      }

      break
    }

    after = following[..following.bytes.find_in(quotes) else following.size]
    strings.push(Quoted { before: rest[..at], text, after })
    rest = following
  }

  strings
}

fn Quoted.place(self) -> Place {
  after = @after else return :joined
  match (@before.trim().bytes.last(), after.trim().bytes.first()) {
    (some(',' | '='), some(',' | ')')) => :argument
    (some('\{'), some('}')) => :joined
    (some(previous), some(next)) if before_alone.has(previous) and after_alone.has(next) => :alone
    else => :joined
  }
}

fn Quoted.length(self) -> Length {
  if @text.size > 2 { return :longer }
  if @text.trim_chars(only_steps) == "" { :blank } else if @text.size == 1 { :one } else { :two }
}

// Follows the code that comes before a string, and returns that string's role and whether its level
// is unclear. There's a level for each bracket that's open, after the one for the whole line.
fn role_after(code: Str, edit levels: List<Level>) -> (Role, Bool) {
  levels[levels.size - 1].calls_method = begins_with_method(code)
  for at in 0..code.size {
    last = levels.size - 1
    match code[at] {
      '(' | '[' | '\{' => {
        inner = levels[last].open_bracket(code, at)
        levels.push(inner)
      }
      ')' | ']' | '}' => if last == 0 { levels[0] = Level {} } else { levels.truncate(last) }
      else => levels[last].pass(code, at)
    }
  }

  edit level = levels[levels.size - 1]

  // Some languages need no brackets round a method's arguments.
  follows_word = code.trim().bytes.last() is some(previous) and name_letters.has(previous)
  if level.is_in_name() and level.calls_method and follows_word { level.start_again() }

  role = copy level.role
  if role is :first_name | :later_name { level.role = :same_name }
  (role, level.is_unclear)
}

fn begins_with_method(code: Str) -> Bool {
  code.trim_start_chars(before_method).bytes is ['.', first, ..] and name_letters.has(first)
}

fn Level.is_in_name(self) -> Bool { @role is :same_name | :rest_of_name }

// The last string wasn't the start of a name after all, or may not have been.
fn Level.start_again(edit self) {
  @role = :later_name
  @is_unclear = true
}

// Returns the level inside the bracket.
fn Level.open_bracket(edit self, code: [u8], at: Size) -> Level {
  if @is_in_name() and begins_block(code, at) { @start_again() }
  match @role {
    :first_name | :later_name => Level { is_unclear: @is_unclear }
    :inside_gap => Level { role: :inside_gap }
    :same_name | :rest_of_name => {
      @role = :rest_of_name
      if @calls_method { Level { is_unclear: true } } else { Level { role: :inside_gap } }
    }
  }
}

// No operator joins the bracket on, and it doesn't hold the arguments of what's before it.
fn begins_block(code: [u8], at: Size) -> Bool {
  previous = code[..at].trim().last() else return true
  code[at] == '\{' and not before_value.has(previous)
}

// The arrow in item->name doesn't end a label.
fn ends_label(code: [u8], at: Size) -> Bool {
  code[at..].starts_with("->") and (at == 0 or code[at - 1] == ' ')
}

fn Level.pass(edit self, code: [u8], at: Size) {
  if is_question(code, at) { @has_question = true }
  if code[at] is '+' | '%' { @calls_method = false }
  if @is_in_name() and ends_label(code, at) {
    @start_again()
  } else if @is_in_name() and @parts_names(code, at) {
    @role = :later_name
  } else if @role == :same_name and name_enders.any(ender => code[at..].starts_with(ender)) {
    @role = :rest_of_name
  }
}

// Whether what's on the two sides of this byte are separate values, and aren't joined.
fn Level.parts_names(self, code: [u8], at: Size) -> Bool {
  // The code is between two strings.
  previous: u8 = if at == 0 { '"' } else { code[at - 1] }
  next: u8 = code.get(at + 1) else '"'
  match code[at] {
    ',' | ';' | '|' | '=' => true
    '&' => next == '&'
    '?' => is_question(code, at)
    ':' if previous is ' ' | '"' => true
    // A colon is also in std::to_string(n), and in Lua's item:name(), but Lua has no question mark.
    ':' if previous == ':' or next == ':' => false
    ':' => @has_question or not name_letters.has(next)
    // A word that no operator joins on is one such as `or` or `else`.
    ' ' => (name_letters.has(previous) or previous is '"' | ')' | ']' | '}')
      and code.get(code.skip(at, spaces)) is some(first)
      and name_letters.has(first)
    else => false
  }
}

// The mark in item?.id doesn't begin a choice.
fn is_question(code: [u8], at: Size) -> Bool { code[at] == '?' and code.get(at + 1) != '.' }
