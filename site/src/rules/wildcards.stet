// Matches a path against a wildcard. Shipped lines and loading patterns both come down to one.
part proofs/wildcards

// `*` is any characters, `?` is one, and `**/` at the start of a name is any number of whole
// folders. The wildcard has to fit the whole path, or all of it up to an `ender`, such as a slash.
pub type Wildcard {
  pub readonly text: Text,
  pub readonly ender: u8,
  // Looking for this rules out most paths far sooner than the search could.
  longest_fixed_part: Text,
}
  claim any start in 0..@text.size + 1 { is_fixed_part(@text, @longest_fixed_part, start) }

// Whether the wildcard from `at` fits the path from `from`, by trying every way to read it.
pub spec fn fits(wildcard: [u8], at: Int, path: [u8], from: Int, ender: u8) -> Bool {
  require 0 <= at <= wildcard.size and 0 <= from <= path.size
  decreases wildcard.size - at + path.size - from

  if at == wildcard.size { return from == path.size or path[from] == ender }
  if wildcard[at] == '*' {
    ends_here = if wildcard[at..].starts_with("**/") and (at == 0 or wildcard[at - 1] == '/') {
      (from == 0 or path[from - 1] == '/') and fits(wildcard, at + 3, path, from, ender)
    } else {
      fits(wildcard, at + 1, path, from, ender)
    }

    return ends_here or (from < path.size and fits(wildcard, at, path, from + 1, ender))
  }

  if from == path.size { return false }
  if wildcard[at] == '?' {
    return fits(wildcard, at + 1, path, char_start(path, from + 1), ender)
  }

  wildcard[at] == path[from] and fits(wildcard, at + 1, path, from + 1, ender)
}

// Where the first character at or after `from` starts, in UTF-8.
spec fn char_start(path: [u8], from: Int) -> Int {
  require 0 <= from <= path.size
  claim from <= result <= path.size
  claim every inside in from..result { 0x80 <= path[inside] < 0xc0 }
  claim result == path.size or not (0x80 <= path[result] < 0xc0)
  decreases path.size - from

  if from < path.size and 0x80 <= path[from] < 0xc0 { char_start(path, from + 1) } else { from }
}

pub fn Wildcard.new(text: Str, ender: u8) -> Wildcard {
  claim result.text == text and result.ender == ender

  var start: Size = 0, longest_start: Size = 0, longest_end: Size = 0
  for at in 0..text.size {
    invariant every other in start..at { is_fixed(text, other) }

    if not is_fixed(text, at) {
      start = at + 1
    } else if at + 1 - start > longest_end - longest_start {
      (longest_start, longest_end) = (start, at + 1)
    }
  }

  Wildcard { text, ender, longest_fixed_part: text[longest_start..longest_end] }
}

// Whether this byte can only stand for itself. A slash after a star may be part of `**/`.
fn is_fixed(wildcard: [u8], at: Size) -> Bool {
  require at < wildcard.size

  wildcard[at] is not '*' | '?' and not (wildcard[at] == '/' and at > 0 and wildcard[at - 1] == '*')
}

pub fn Wildcard.matches(self, path: Str) -> Bool {
  claim result == fits(@text, 0, path, 0, @ender)

  prove every start in 0..@text.size + 1 {
    if is_fixed_part(@text, @longest_fixed_part, start) and fits(@text, 0, path, 0, @ender) {
      path.bytes.contains(@longest_fixed_part)
    }
  } by {
    fixed_part_appears(@text, 0, path, 0, @ender, @longest_fixed_part, start)
  }

  path.contains(@longest_fixed_part) and search(@text, path, @ender)
}

// With no `*` or `?`, a wildcard fits just the path that it spells, and those that go on with an
// ender.
pub proof fn plain_text_fits_itself(text: [u8], path: [u8], ender: u8) {
  require not text.has('*') and not text.has('?')
  claim fits(text, 0, path, 0, ender)
    == (path.starts_with(text) and (path.size == text.size or path[text.size] == ender))

  fixed_part_is_next(text, 0, path, 0, ender, text.size)
}

// A path that fits starts with all that's before the first `*` or `?`.
pub proof fn fixed_start_is_next(text: [u8], path: [u8], ender: u8, size: Int) {
  require 0 <= size <= text.size and every at in 0..size { text[at] is not '*' | '?' }
  claim if fits(text, 0, path, 0, ender) { path.starts_with(text[..size]) }

  fixed_part_is_next(text, 0, path, 0, ender, size)
}

// Only the latest star is ever tried again, since it can take whatever an earlier one could have.
fn search(wildcard: [u8], path: [u8], ender: u8) -> Bool {
  claim result == fits(wildcard, 0, path, 0, ender)

  // `retry` is where the latest star would end if it took one more byte.
  var at: Size = 0, from: Size = 0, star: Size = 0, retry: Size = path.size + 1
  loop {
    // Either this try fits or the next one does, and the next could only get here further on.
    invariant fits(wildcard, 0, path, 0, ender)
      == (fits(wildcard, at, path, from, ender)
        or (retry <= path.size and fits(wildcard, star, path, retry, ender)))
    invariant if retry <= path.size and fits(wildcard, star, path, retry, ender) {
      fits_later(wildcard, at, path, from, ender)
    }

    if at == wildcard.size {
      if from == path.size or path[from] == ender { return true }
    } else if wildcard[at] == '*' {
      proof star_takes_more(wildcard, at, path, from, ender)
      (star, retry) = (at, from + 1)
      is_folders = starts_name(wildcard, at) and wildcard[at..].starts_with("**/")
      if not is_folders or starts_name(path, from) {
        at += if is_folders { 3 } else { 1 }
        proof star_ends(wildcard, star, at, path, from, ender)
        continue
      }
    } else if from < path.size and (wildcard[at] == '?' or wildcard[at] == path[from]) {
      from = if wildcard[at] == '?' { after_char(path, from) } else { from + 1 }
      at += 1
      continue
    }

    if retry > path.size { return false }
    (at, from) = (star, retry)
  }
}

fn starts_name(text: [u8], at: Size) -> Bool { at == 0 or text[at - 1] == '/' }

fn after_char(path: [u8], from: Size) -> Size {
  require from < path.size
  claim result == char_start(path, from + 1)

  var end = from + 1
  while end < path.size and 0x80 <= path[end] < 0xc0 { end += 1 }
  end
}
