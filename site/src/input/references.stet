// Reads the references, of which each line has a file and then the files that it uses.
import ../rules/links { Reference }
import ./catalog { Catalog }
import ./sources { Problem, lines_of, unquote }

const list_separators = ascii_set(",\t")

// A name with more commas than this is reported as missing. The limit keeps long lines quick.
const max_commas_in_name = 4

// `from_outside` has the files that are used by something that isn't in the file list. Nothing
// says that it's unused, so they have to stay.
pub data Found { between: Set<Reference> = Set(), from_outside: List<Size> = [] }

pub fn read(pasted: Str, catalog: Catalog, edit problems: List<Problem>) -> Found {
  var found = Found {}
  for line in lines_of(:references, pasted) {
    (source, used) = split(line.text) else {
      problems.push(line.error("Write a file and what it uses, as in “a.scene -> b.png, c.png”."))
      continue
    }

    var targets = List<Size>()
    for name in target_names(used, source, catalog) {
      files = resolve(name, source, catalog)
      if files.is_empty() {
        problems.push(line.warning("{name} isn't in the file list."))
      }

      targets.extend(files)
    }

    users = catalog.named(source)
    if users.is_empty() {
      problems.push(
        line.warning("{source} isn't in the file list, so what it uses counts as shipped.")
      )
      found.from_outside.extend(targets)
    }

    for from in users {
      for to in targets { found.between.add(Reference { from, to }) }
    }
  }

  found
}

fn split(line: Str) -> (Str, Str)? {
  separator = try ["->", "→", "\t", ","].first_where(it => line.contains(it))
  (source, some(used)) = line.cut_text(separator) else return none
  if source.is_blank() or used.contains("->") or used.contains("→") { return none }
  (unquote(source), unquote(used))
}

// Commas and tabs part the names, except for a comma that's in a listed file's name.
fn target_names(used: Str, source: Str, catalog: Catalog) -> List<Text> {
  pieces = used.split_in(list_separators)
  if pieces.size == 1 and used != "" { return [used] }

  var names = List<Text>(), start: Size = 0
  while start < pieces.size {
    var end = start + 1
    for longer in start + 1..=min(start + 1 + max_commas_in_name, pieces.size) {
      if resolve(unquote(pieces[start..longer].join(",")), source, catalog).is_empty() { continue }
      end = longer
      break
    }

    names.push(unquote(pieces[start..end].join(",")))
    start = end
  }

  names.filter(name => name != "")
}

// A name may be from the project's top or from its user's folder. If both fit, both files count.
fn resolve(name: Str, source: Str, catalog: Catalog) -> List<Size> {
  catalog.named(name) + catalog.named("{source}/../{name}")
}
