part of wildcards

spec fn is_fixed_part(wildcard: [u8], part: [u8], start: Int) -> Bool {
  appears_at(wildcard, part, start)
    and every at in start..start + part.size { is_fixed(wildcard, at) }
}

spec fn fits_later(wildcard: [u8], at: Int, path: [u8], from: Int, ender: u8) -> Bool {
  require 0 <= at <= wildcard.size and 0 <= from

  any later in from..path.size + 1 { fits(wildcard, at, path, later, ender) }
}

// A star that fits further on also fits here, by taking what's between.
proof fn star_takes_more(wildcard: [u8], at: Int, path: [u8], from: Int, ender: u8) {
  require 0 <= at < wildcard.size and wildcard[at] == '*' and 0 <= from <= path.size
  claim if fits_later(wildcard, at, path, from, ender) { fits(wildcard, at, path, from, ender) }
  decreases path.size - from

  if from < path.size { star_takes_more(wildcard, at, path, from + 1, ender) }
}

// If a star fits, what follows it fits somewhere.
proof fn star_ends(wildcard: [u8], star: Int, after: Int, path: [u8], from: Int, ender: u8) {
  require 0 <= star < wildcard.size and wildcard[star] == '*' and 0 <= from <= path.size
  require after
    == star
      + if wildcard[star..].starts_with("**/") and (star == 0 or wildcard[star - 1] == '/') {
        3
      } else {
        1
      }

  claim if fits(wildcard, star, path, from, ender) {
    fits_later(wildcard, after, path, from, ender)
  }

  decreases path.size - from

  if from < path.size { star_ends(wildcard, star, after, path, from + 1, ender) }
}

// A stretch with no star or question mark fits just the same bytes.
proof fn fixed_part_is_next(wildcard: [u8], at: Int, path: [u8], from: Int, ender: u8, size: Int) {
  require 0 <= at <= at + size <= wildcard.size and 0 <= from <= path.size
  require every other in at..at + size { wildcard[other] != '*' and wildcard[other] != '?' }
  claim fits(wildcard, at, path, from, ender)
    == (from + size <= path.size
      and (every k in 0..size { path[from + k] == wildcard[at + k] })
      and fits(wildcard, at + size, path, from + size, ender))
  decreases size

  if size > 0 {
    fixed_part_is_next(wildcard, at, path, from, ender, size - 1)
  }
}

// However the wildcard fits, it has to get past its fixed part.
proof fn fixed_part_appears(
  wildcard: [u8],
  at: Int,
  path: [u8],
  from: Int,
  ender: u8,
  part: [u8],
  start: Int,
) {
  require 0 <= at <= wildcard.size and 0 <= from <= path.size
  require is_fixed_part(wildcard, part, start)
    and (at <= start or part.size == 0)
    and fits(wildcard, at, path, from, ender)
  claim path.contains(part)
  decreases wildcard.size - at + path.size - from

  if part.size == 0 { return }
  if at == start {
    fixed_part_is_next(wildcard, at, path, from, ender, part.size)
  } else if wildcard[at] == '*' {
    if from < path.size and fits(wildcard, at, path, from + 1, ender) {
      fixed_part_appears(wildcard, at, path, from + 1, ender, part, start)
    } else if wildcard[at..].starts_with("**/") and (at == 0 or wildcard[at - 1] == '/') {
      fixed_part_appears(wildcard, at + 3, path, from, ender, part, start)
    } else {
      fixed_part_appears(wildcard, at + 1, path, from, ender, part, start)
    }
  } else if wildcard[at] == '?' {
    fixed_part_appears(wildcard, at + 1, path, char_start(path, from + 1), ender, part, start)
  } else {
    fixed_part_appears(wildcard, at + 1, path, from + 1, ender, part, start)
  }
}
