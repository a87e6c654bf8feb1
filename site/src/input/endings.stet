// Reads the sidecar endings, and finds the files and folders that each sidecar belongs to.
import unicode
import ../rules/links { Links }
import ../rules/sidecars { Sidecars }
import ./catalog { Catalog, is_inside }
import ./comments { ending_lines }
import ./sources { Problem, has_error, unquote }

const refused_marks = ascii_set("/\\ \t*?")

// Unity's and Godot's. Leaving one out is pointed out, since their sidecars would look unused.
const usual: List<Text> = [".meta", ".import", ".uid"]

// Without one of the endings, a sidecar's key is its file's, or that of a folder that the file is
// in.
pub spec fn are_found_by(endings: [Text], keys: [Text], found: Sidecars) -> Bool {
  opaque

  found.file_count() == keys.size and every file in 0..keys.size {
    every sidecar in 0..keys.size {
      found.of_files.targets[file].has(sidecar) == is_of_file(endings, keys[sidecar], keys[file])
        and found.of_folders.targets[file].has(sidecar)
          == is_of_folder(endings, keys[sidecar], keys[file])
    }
  }
}

spec fn is_of_file(endings: [Text], sidecar: Text, file: Text) -> Bool {
  any ending in endings { sidecar.strip_suffix(ending) is some(stem) and file == stem }
}

spec fn is_of_folder(endings: [Text], sidecar: Text, file: Text) -> Bool {
  any ending in endings {
    sidecar.strip_suffix(ending) is some(stem) and is_inside(stem, file)
  }
}

pub fn read(pasted: Str, catalog: Catalog, edit problems: List<Problem>) -> Sidecars {
  claim are_found_by(listed_in(pasted), catalog.keys, result)
  claim result.file_count() == catalog.keys.size
  claim has_error(problems) or are_all_readable(pasted)
  claim (old problems).is_prefix_of(problems)

  for line in ending_lines(pasted) {
    ending = ending_of(line.text) else {
      problems.push(
        line.error("Write one ending, as in “.meta”, with no slash, space or wildcard.")
      )
      continue
    }

    if count_sidecars(ending, catalog) == 0 {
      problems.push(line.warning("{ending} makes no sidecar of any listed file or folder."))
    }
  }

  endings = listed_in(pasted)
  problems.append(usual.filter(it => not endings.has(it)).filter_map(it => left_out(it, catalog)))
  find(endings, catalog)
}

pub spec fn are_all_readable(pasted: Str) -> Bool {
  every line in ending_lines(pasted) { ending_of(line.text) is not none }
}

pub fn listed_in(pasted: Str) -> List<Text> {
  claim every line in ending_lines(pasted) {
    if ending_of(line.text) is some(ending) { result.has(ending) }
  }

  claim every ending in result {
    is_plain(ending) and any line in ending_lines(pasted) { ending_of(line.text) == ending }
  }

  Set.of(ending_lines(pasted).filter_map(line => ending_of(line.text))).keys()
}

spec fn is_plain(ending: Text) -> Bool { ending != "" and not ending.has('/') }

// The ending that a line means, with its dot, as it would be in a path's key.
fn ending_of(written: Str) -> Text? {
  claim if result is some(ending) { is_plain(ending) }

  text = unicode.fold_simple(unicode.nfc(unquote(written)))
  name = text.strip_prefix("*.") else text.trim_prefix(".")
  if name == "" or name.find_in(refused_marks) is not none { none } else { ".{name}" }
}

fn left_out(ending: Str, catalog: Catalog) -> Problem? {
  count = count_sidecars(ending, catalog)
  if count == 0 { return none }
  message = "{ending} isn't listed, but would make {count.with_noun("sidecar", "sidecars")}."
  Problem { part: :endings, line: none, severity: :warning, message }
}

fn count_sidecars(ending: Text, catalog: Catalog) -> Int {
  just_one: List<Text> = [ending]
  catalog.keys.count(key => {
    not owners_of(key, just_one, catalog).is_empty()
      or not users_of(key, just_one, catalog).is_empty()
  })
}

fn find(endings: [Text], catalog: Catalog) -> Sidecars {
  proved require every ending in endings { is_plain(ending) }
  claim are_found_by(endings, catalog.keys, result) and result.file_count() == catalog.keys.size

  keys = catalog.keys
  var of_files = Links(keys.size, []), of_folders = Links(keys.size, [])
  of_files.add_all(keys.map(key => owners_of(key, endings, catalog)))
  of_folders.add_all(keys.map(key => users_of(key, endings, catalog)))
  prove every file in 0..keys.size {
    every sidecar in of_files.targets[file] { place_of(keys[file]) < place_of(keys[sidecar]) }
  } by {
    sidecar_is_placed_later(endings, keys[sidecar], keys[file])
  }

  has_ending = keys.map(key => endings.any(ending => key.ends_with(ending)))
  Sidecars(of_files, of_folders, has_ending, keys.map(key => place_of(key)))
}

// The files that the one with this key is a sidecar of.
fn owners_of(key: Text, endings: [Text], catalog: Catalog) -> List<Size> {
  claim every file in result { file < catalog.keys.size }
  claim every file, other in catalog.keys { result.has(file) == is_of_file(endings, key, other) }

  var owners = List<Size>()
  for ending in endings {
    if key.strip_suffix(ending) is some(stem) { owners.append(catalog.with_key(stem)) }
  }

  owners
}

// The files in the folders that the one with this key is a sidecar of.
fn users_of(key: Text, endings: [Text], catalog: Catalog) -> List<Size> {
  claim every file in result { file < catalog.keys.size }
  claim every file, other in catalog.keys { result.has(file) == is_of_folder(endings, key, other) }

  var users = List<Size>()
  for ending in endings {
    if key.strip_suffix(ending) is some(stem) { users.append(catalog.inside(stem)) }
  }

  users
}

// A file's sidecar is as deep as the file, and longer. A folder's isn't as deep as what's inside.
fn place_of(key: Str) -> (Int, Int) { (-key.bytes.count(byte => byte == '/'), key.size) }

proof fn sidecar_is_placed_later(endings: [Text], sidecar: Text, file: Text) {
  require is_of_file(endings, sidecar, file) and every ending in endings { is_plain(ending) }
  claim place_of(file) < place_of(sidecar)

  prove any ending in endings { sidecar.bytes == file.bytes + ending.bytes }
}
