// Finds the files that a pasted name stands for.
import unicode
import ../rules/paths
import ../rules/project { Asset }
import ../rules/wildcards { Wildcard, fits }

const word_breaks = ascii_set(" \t\"/\\")
const wildcard_marks = ascii_set("*?")

// Two paths may differ only by case, and a name then stands for both, even if one is a folder.
pub type Catalog {
  pub readonly keys: List<Text>,
  by_key: Map<Text, List<Size>>,
  // The files, sorted by their keys.
  in_order: List<Size>,
  folder_keys: Set<Text>,
  // For each word that's before a comma in some path, the most commas from there to a path's end.
  commas_after: Map<Text, Size>,
  most_commas: Size,
}
  claim is_index(@by_key, @keys) and is_in_order(@in_order, @keys)
  claim every key in @keys { paths.has_folders_of(@folder_keys, key) }

spec fn is_index(by_key: Map<Text, List<Size>>, keys: [Text]) -> Bool {
  (every file in 0..keys.size { by_key.get(keys[file]) is some(files) and files.has(file) })
    and every key, files in by_key {
      every file in files { file < keys.size and keys[file] == key }
    }
}

spec fn is_in_order(files: [Size], keys: [Text]) -> Bool {
  (every file in 0..keys.size { files.has(file) })
    and (every file in files { file < keys.size })
    and every later in 0..files.size {
      every earlier in 0..later { keys[files[earlier]] <= keys[files[later]] }
    }
}

pub fn Catalog.new(assets: [Asset]) -> Catalog {
  claim result.keys.size == assets.size
  claim every file, asset in assets { result.keys[file] == paths.key(asset.path) }

  keys = assets.map(asset => paths.key(asset.path))
  var by_key = Map<Text, List<Size>>()
  for file, key in keys {
    invariant is_index(by_key, keys[..file])

    by_key.get_or_insert(key, []).push(file)
  }

  var in_order = List.filled_by(keys.size, file => Size(file))
  in_order.sort_with((one, other) => keys[one] < keys[other])
  commas_after = count_commas(keys)
  most_commas = commas_after.values().max() else 0
  Catalog { folder_keys: paths.folders_of(keys), keys, by_key, in_order, commas_after, most_commas }
}

fn count_commas(keys: [Text]) -> Map<Text, Size> {
  var counts = Map<Text, Size>()
  for key in keys {
    if not key.has(',') { continue }
    pieces = key.split(',').list()
    for at, piece in pieces[..pieces.size - 1] {
      edit most = counts.get_or_insert(last_word(piece), 0)
      most = max(most, pieces.size - 1 - at)
    }
  }

  counts
}

// This is the same however the folders before it are spelled, and whether or not it's in quotes.
fn last_word(piece: Str) -> Text {
  unicode.fold_simple(unicode.nfc(piece.split_in(word_breaks).last() else ""))
}

// How many commas a listed name could have, if this is all of it up to the first. Trying no more
// than that keeps a long line of references quick.
pub fn Catalog.most_commas_after(self, piece: Str) -> Size {
  if @commas_after.is_empty() { return 0 }
  word = last_word(piece)
  if word.find_in(wildcard_marks) is none { @commas_after.get(word) else 0 } else { @most_commas }
}

pub fn Catalog.named(self, name: Str) -> List<Size> {
  claim every file in result { file < @keys.size }
  claim every file, key in @keys { result.has(file) == (key == paths.key(name)) }

  @with_key(paths.key(name))
}

pub fn Catalog.with_key(self, wanted: Str) -> List<Size> {
  claim every file in result { file < @keys.size }
  claim every file, key in @keys { result.has(file) == (key == wanted) }

  @by_key.get(wanted) else []
}

// The file is in the folder, at any depth. Both are given as keys, but the folder may end in a
// slash.
pub spec fn is_inside(folder: Str, path: Str) -> Bool {
  path.starts_with(folder.trim_suffix("/") + "/")
}

pub fn Catalog.inside(self, folder: Str) -> List<Size> {
  claim every file in result { file < @keys.size }
  claim every file, key in @keys { result.has(file) == is_inside(folder, key) }

  bare = folder.trim_suffix("/")
  if @folder_keys.has(bare) { @starting_with("{bare}/") } else { [] }
}

// The line, read as a wildcard, fits the file or a folder that it's in. Both are given as keys.
pub spec fn covers(line: [u8], path: [u8]) -> Bool { fits(line, 0, path, 0, '/') }

// The same, for the rest of a path after a folder, whose own name isn't read as a wildcard.
pub spec fn covers_from(folder: [u8], line: [u8], path: [u8]) -> Bool {
  path.starts_with(folder) and covers(line, path[folder.size..])
}

// The files that a path, a folder or a wildcard such as levels/**/*.scene stands for.
pub fn Catalog.covered_by(self, name: Str) -> List<Size> {
  claim every file in result { file < @keys.size }
  claim every file, key in @keys { result.has(file) == covers(paths.key(name), key) }

  @covered_from("", paths.key(name))
}

pub fn Catalog.covered_from(self, folder: Str, line: Str) -> List<Size> {
  claim every file in result { file < @keys.size }
  claim every file, key in @keys { result.has(file) == covers_from(folder, line, key) }

  fixed_size = line.find_in(wildcard_marks) else line.size
  start = "{folder}{line[..fixed_size]}"
  if fixed_size == line.size and not @folder_keys.has(start) {
    prove every key in @keys { covers_from(folder, line, key) == (key == start) } by {
      if key.starts_with(folder) {
        wildcards.plain_text_fits_itself(line, key.bytes[folder.size..], '/')
      }
    }

    return @by_key.get(start) else []
  }

  prove every key in @keys {
    if covers_from(folder, line, key) { key.starts_with(start) }
  } by {
    if key.starts_with(folder) {
      wildcards.fixed_start_is_next(line, key.bytes[folder.size..], '/', fixed_size)
    }
  }

  wildcard = Wildcard(line, '/')
  var covered = List<Size>()
  for file in @starting_with(start) {
    if wildcard.matches(@keys[file][folder.size..]) { covered.push(file) }
  }

  covered
}

// Thousands of references may each name a folder, so none of them should have to try every file.
fn Catalog.starting_with(self, start: Str) -> [Size] {
  claim every file in result { file < @keys.size }
  claim every file, key in @keys { result.has(file) == key.starts_with(start) }

  rest = @in_order[@in_order.partition_point(file => @keys[file] < start)..]
  rest[..rest.partition_point(file => @keys[file].starts_with(start))]
}
