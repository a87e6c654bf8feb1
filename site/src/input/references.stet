// Reads the references, of which each line has a file and then the files that it uses.
import ../rules/links { Reference }
import ./catalog { Catalog }
import ./sources { Line, Problem, lines_of, unquote }

const list_separators = ascii_set(",\t")

// `from_outside` has the files that are used by something that isn't in the file list. Nothing
// says that it's unused, so they have to stay.
pub data Found { between: Set<Reference> = Set(), from_outside: List<Size> = [] }

pub fn read(pasted: Str, catalog: Catalog, edit problems: List<Problem>) -> Found {
  var found = Found {}
  for line in lines_of(:references, pasted) {
    (source, used) = split(line.text) else {
      problems.push(line.error("Write a file and what it uses, as in “a.scene -> b.png, c.png”."))
      continue
    }

    targets = find_targets(used, source, catalog, line, edit problems)
    users = catalog.named(source)
    if users.is_empty() {
      problems.push(
        line.warning("{source} isn't in the file list, so what it uses counts as shipped.")
      )
      found.from_outside.extend(targets)
    }

    for from in users {
      for to in targets { found.between.add(Reference { from, to }) }
    }
  }

  found
}

fn split(written: Str) -> (Str, Str)? {
  line = unquote(written)

  // A separator that's inside the first name's quotes is part of that name.
  rest = line.strip_prefix("\"")?.cut('"').1 else line
  separator = try ["->", "→", "\t", ","].first_where(it => rest.contains(it))
  (_, some(used)) = rest.cut_text(separator) else return none
  source = line[..line.size - used.size - separator.size]
  if source.is_blank() or used.contains("->") or used.contains("→") { return none }
  (unquote(source), unquote(used))
}

// Commas and tabs part the names, but a comma may also be in a name. If both fit, both count.
fn find_targets(
  used: Str,
  source: Str,
  catalog: Catalog,
  line: Line,
  edit problems: List<Problem>,
) -> List<Size> {
  pieces = used.split_in(list_separators)
  var targets = List<Size>(), found_until: Size = 0
  for start, piece in pieces {
    for end in start + 1..=min(start + 1 + catalog.most_commas_after(piece), pieces.size) {
      files = resolve(unquote(pieces[start..end].join(",")), source, catalog)
      if not files.is_empty() { found_until = max(found_until, end) }
      targets.extend(files)
    }

    if found_until <= start and unquote(piece) != "" {
      problems.push(line.warning("{unquote(piece)} isn't in the file list."))
    }
  }

  targets
}

// A name may be from the project's top or from its user's folder. If both fit, both files count.
fn resolve(name: Str, source: Str, catalog: Catalog) -> List<Size> {
  catalog.named(name) + catalog.named("{source}/../{name}")
}
