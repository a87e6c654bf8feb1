// Reads the references, of which each line has a file and then the files that it uses.
import ../rules/links { Reference }
import ../rules/paths
import ./catalog { Catalog, covers, covers_from }
import ./sources { Line, Problem, after_quoted, has_error, is_quoted, unquote }

const list_separators = ascii_set(",\t")

// What parts a line's user from the rest.
pub table Separator | noun: Str {
  arrow             | "an arrow"
  tab               | "a tab"
  comma             | "a comma"
}

// `from_outside` has the files that are used by something that isn't in the file list. Nothing
// says that it's unused, so they have to stay.
pub data Found { between: Set<Reference> = Set(), from_outside: List<Size> = [] }

// A name covers what a shipped line would, from the project's top and from its user's folder.
spec fn could_mean(name: Str, source: Str, key: Text) -> Bool {
  opaque

  (folder, rest) = beside(source, name, paths.key(name))
  name != "" and (covers(paths.key(name), key) or covers_from(folder, rest, key))
}

// One of the names in `used` could mean the file with this key.
pub spec fn names(used: Str, source: Str, key: Text) -> Bool {
  any piece in used.split_in(list_separators) { could_mean(unquote(piece), source, key) }
}

// Each file that's named is used by each with the key `user`, or from outside if there's none.
pub spec fn Found.has_uses(self, keys: [Text], user: Text, source: Str, used: Str) -> Bool {
  every to in 0..keys.size {
    if names(used, source, keys[to]) {
      (keys.has(user) or @from_outside.has(to)) and every from in 0..keys.size {
        if keys[from] == user { @between.has(Reference { from, to }) }
      }
    }
  }
}

pub spec fn Found.has_uses_of(self, lines: [Line], keys: [Text]) -> Bool {
  opaque

  every line in lines {
    if split(line.text) is some((source, _, used)) {
      @has_uses(keys, paths.key(source), source, used)
    }
  }
}

spec fn Found.is_among(self, file_count: Size) -> Bool {
  (every file in @from_outside { file < file_count })
    and every reference in @between { reference.from < file_count and reference.to < file_count }
}

// Every line is a reference, all have the same separator, and only one with an arrow is indented.
pub spec fn are_laid_out_alike(lines: [Line]) -> Bool {
  every line in lines {
    split(line.text) is some((_, separator, _))
      and (separator == :arrow or not line.is_indented)
      and split(lines[0].text) is some((_, first, _))
      and separator == first
  }
}

pub fn read(lines: [Line], catalog: Catalog, edit problems: List<Problem>) -> Found {
  claim has_error(problems) or result.has_uses_of(lines, catalog.keys)
  claim has_error(problems) or are_laid_out_alike(lines)

  claim result.is_among(catalog.keys.size)
  claim (old problems).is_prefix_of(problems)

  var found = Found {}, list_separator: Separator? = none
  for at, line in lines {
    invariant has_error(problems) or found.has_uses_of(lines[..at], catalog.keys)
    invariant has_error(problems) or are_laid_out_alike(lines[..at])
    invariant has_error(problems) or at == 0 or list_separator == split(lines[0].text)?.1

    invariant found.is_among(catalog.keys.size) and (old problems).is_prefix_of(problems)

    (source, separator, used) = split(line.text) else {
      problems.push(line.error("Write a file and what it uses, as in “a.scene -> b.png, c.png”."))
      continue
    }

    if wrap_error(line, separator, list_separator else separator) is some(message) {
      problems.push(line.error(message))
      continue
    }

    list_separator = separator
    targets = find_targets(used, source, catalog, line, edit problems)
    users = catalog.named(source)
    if users.is_empty() {
      problems.push(
        line.warning("{source} isn't in the file list, so what it uses counts as shipped.")
      )
    }

    prove users.is_empty() or catalog.keys[users[0]] == paths.key(source)
    found.add(users, targets)
    prove found.has_uses(catalog.keys, paths.key(source), source, used)
  }

  found
}

// If a line is really the rest of the one above, its first name would be taken for a user.
fn wrap_error(line: Line, separator: Separator, expected: Separator) -> Text? {
  advice = "If it's the rest of the line above, join the two. If not,"
  if line.is_indented and separator != :arrow {
    "This line starts with a space or a tab. {advice} start it with the file that uses the others."
  } else if separator != expected {
    "This line has {separator.noun} where the first reference has {expected.noun}. {advice} put {expected.noun} after its first name."
  } else {
    none
  }
}

fn Found.add(edit self, users: [Size], targets: [Size]) {
  claim every file: Size {
    @from_outside.has(file)
      == ((old @from_outside).has(file) or (users.is_empty() and targets.has(file)))
  }

  claim every reference: Reference {
    @between.has(reference)
      == ((old @between).has(reference)
        or (users.has(reference.from) and targets.has(reference.to)))
  }

  if users.is_empty() { @from_outside.extend(targets) }
  for from in users {
    for to in targets { @between.add(Reference { from, to }) }
  }
}

// Gives the user, what follows it, and the text that names what it uses.
pub fn split(written: Str) -> (Text, Separator, Text)? {
  claim if written == written.trim()
      and not written.has('"')
      and written.cut_text("->") is (user, some(named)) {
    result is none or result == some((Text(user.trim()), Separator.arrow, Text(named.trim())))
  }

  line = unquote(written)

  // A separator that's inside the first name's quotes is part of that name.
  rest = after_quoted(line) else line[..]
  mark = try ["->", "→", "\t", ","].first_where(it => rest.contains(it))
  (_, some(used)) = rest.cut_text(mark) else return none
  source = line[..line.size - used.size - mark.size]
  if source.is_blank() or used.contains("->") or used.contains("→") { return none }

  // One pair of quotes may be round all the names. A single name mustn't lose a pair of its own
  // too.
  names = unquote(used)
  (unquote(source), separator_of(mark), if is_quoted(names) { used } else { names })
}

table separator_of(mark: Str) -> Separator {
  "\t" => :tab
  ","  => :comma
  else => :arrow
}

// Commas and tabs part the names, but a comma may also be in a name. If both fit, both count.
fn find_targets(
  used: Str,
  source: Str,
  catalog: Catalog,
  line: Line,
  edit problems: List<Problem>,
) -> List<Size> {
  claim every file, key in catalog.keys {
    if names(used, source, key) { result.has(file) }
  }

  claim every file in result { file < catalog.keys.size }
  claim (old problems).is_prefix_of(problems)

  pieces = used.split_in(list_separators)
  var targets = List<Size>(), found_until: Size = 0
  for start, piece in pieces {
    name = unquote(piece)
    files = resolve(name, source, catalog)
    targets.extend(files)
    for last in start + 1..min(start + 1 + catalog.most_commas_after(piece), pieces.size) {
      longer = resolve(unquote(pieces[start..=last].join(",")), source, catalog)
      if not longer.is_empty() { found_until = max(found_until, last + 1) }
      targets.extend(longer)
    }

    if files.is_empty() and found_until <= start and name != "" {
      problems.push(line.warning("{name} isn't in the file list."))
    }
  }

  targets
}

// If a name fits from both places, the files in both count.
fn resolve(name: Str, source: Str, catalog: Catalog) -> List<Size> {
  claim every file, key in catalog.keys { result.has(file) == could_mean(name, source, key) }
  claim every file in result { file < catalog.keys.size }

  if name == "" { return [] }
  line = paths.key(name)
  (folder, rest) = beside(source, name, line)
  catalog.covered_from("", line) + catalog.covered_from(folder, rest)
}

// Where a name leads from its user's folder, as a key in two parts. The first is what's left of
// that folder after any `..`, and only the second, which is from the name, can be a wildcard.
fn beside(source: Str, name: Str, name_key: Str) -> (Text, Str) {
  claim "{result.0}{result.1}" == paths.key("{source}/../{name}")

  whole = paths.key("{source}/../{name}")
  var rest = name_key
  while rest.strip_prefix("../") is some(inner) { rest = inner }
  if whole.strip_suffix(rest) is some(folder) { (folder, rest) } else { (whole, "") }
}
