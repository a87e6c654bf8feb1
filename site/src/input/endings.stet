// Reads the sidecar endings, and finds the files and folders that each sidecar belongs to.
import unicode
import ../rules/links { Links, Reference }
import ../rules/sidecars { Sidecars }
import ./catalog { Catalog }
import ./sources { Problem, lines_of, unquote }

const refused_marks = ascii_set("/\\ \t*?")

// Unity's and Godot's. Leaving one out is pointed out, since their sidecars would look unused.
const usual: List<Text> = [".meta", ".import", ".uid"]

pub fn read(pasted: Str, catalog: Catalog, edit problems: List<Problem>) -> Sidecars {
  var endings = Set<Text>()
  for line in lines_of(:endings, pasted) {
    ending = ending_of(line.text) else {
      problems.push(
        line.error("Write one ending, as in “.meta”, with no slash, space or wildcard.")
      )
      continue
    }

    if count_sidecars(ending, catalog) == 0 {
      problems.push(line.warning("{ending} makes no sidecar of any listed file or folder."))
    }

    endings.add(ending)
  }

  problems.append(usual.filter(it => not endings.has(it)).filter_map(it => left_out(it, catalog)))
  find(endings.keys(), catalog)
}

// The ending that a line means, with its dot, as it would be in a path's key.
fn ending_of(written: Str) -> Text? {
  text = unicode.fold_simple(unicode.nfc(unquote(written)))
  name = text.strip_prefix("*.") else text.trim_prefix(".")
  if name == "" or name.find_in(refused_marks) is not none { none } else { ".{name}" }
}

fn left_out(ending: Str, catalog: Catalog) -> Problem? {
  count = count_sidecars(ending, catalog)
  if count == 0 { return none }
  message = "{ending} isn't listed, but would make {count.with_noun("sidecar", "sidecars")}."
  Problem { part: :endings, line: none, severity: :warning, message }
}

fn count_sidecars(ending: Str, catalog: Catalog) -> Int {
  catalog.keys.count(key => {
    key.strip_suffix(ending) is some(stem)
      and not (catalog.with_key(stem).is_empty() and catalog.inside(stem).is_empty())
  })
}

fn find(endings: [Text], catalog: Catalog) -> Sidecars {
  var of_files = List<Reference>(), of_folders = List<Reference>()
  for to, key in catalog.keys {
    for ending in endings {
      stem = key.strip_suffix(ending) else continue
      for from in catalog.with_key(stem) { of_files.push(Reference { from, to }) }
      for from in catalog.inside(stem) { of_folders.push(Reference { from, to }) }
    }
  }

  Sidecars {
    of_files: Links(catalog.keys.size, of_files),
    of_folders: Links(catalog.keys.size, of_folders),
    has_ending: catalog.keys.map(key => endings.any(ending => key.ends_with(ending))),
    places: catalog.keys.map(key => place_of(key)),
  }
}

// A file's sidecar is as deep as the file, and longer. A folder's isn't as deep as what's inside.
fn place_of(key: Str) -> (Int, Int) { (-key.bytes.count(byte => byte == '/'), key.size) }
