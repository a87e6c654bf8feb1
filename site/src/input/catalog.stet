// Finds the files that a pasted name stands for.
import unicode
import ../rules/paths
import ../rules/project { Asset }
import ../rules/wildcards { Wildcard, fits }

const word_breaks = ascii_set(" \t\"/\\")

// Two paths may differ only by case, and a name then stands for both, even if one is a folder.
pub type Catalog {
  pub readonly keys: List<Text>,
  by_key: Map<Text, List<Size>>,
  folder_keys: Set<Text>,
  // For each word that's before a comma in some path, the most commas from there to a path's end.
  commas_after: Map<Text, Size>,
}
  claim is_index(@by_key, @keys)
  claim every key in @keys { paths.has_folders_of(@folder_keys, key) }

spec fn is_index(by_key: Map<Text, List<Size>>, keys: [Text]) -> Bool {
  (every file in 0..keys.size { by_key.get(keys[file]) is some(files) and files.has(file) })
    and every key, files in by_key {
      every file in files { file < keys.size and keys[file] == key }
    }
}

pub fn Catalog.new(assets: [Asset]) -> Catalog {
  claim result.keys.size == assets.size
  claim every file, asset in assets { result.keys[file] == paths.key(asset.path) }

  keys = assets.map(asset => paths.key(asset.path))
  var by_key = Map<Text, List<Size>>()
  for file, key in keys {
    invariant is_index(by_key, keys[..file])

    by_key.get_or_insert(key, []).push(file)
  }

  Catalog { folder_keys: paths.folders_of(keys), commas_after: count_commas(keys), keys, by_key }
}

fn count_commas(keys: [Text]) -> Map<Text, Size> {
  var counts = Map<Text, Size>()
  for key in keys {
    if not key.has(',') { continue }
    pieces = key.split(',').list()
    for at, piece in pieces[..pieces.size - 1] {
      edit most = counts.get_or_insert(last_word(piece), 0)
      most = max(most, pieces.size - 1 - at)
    }
  }

  counts
}

// This is the same however the folders before it are spelled, and whether or not it's in quotes.
fn last_word(piece: Str) -> Text {
  unicode.fold_simple(unicode.nfc(piece.split_in(word_breaks).last() else ""))
}

// How many commas a listed name could have, if this is all of it up to the first. Trying no more
// than that keeps a long line of references quick.
pub fn Catalog.most_commas_after(self, piece: Str) -> Size {
  if @commas_after.is_empty() { 0 } else { @commas_after.get(last_word(piece)) else 0 }
}

pub fn Catalog.named(self, name: Str) -> List<Size> {
  claim every file in result { file < @keys.size }
  claim every file, key in @keys { result.has(file) == (key == paths.key(name)) }

  @by_key.get(paths.key(name)) else []
}

// The line, read as a wildcard, fits the file or a folder that it's in. Both are given as keys.
pub spec fn covers(line: [u8], path: [u8]) -> Bool { fits(line, 0, path, 0, '/') }

// The files that a path, a folder or a wildcard such as levels/**/*.scene stands for.
pub fn Catalog.covered_by(self, name: Str) -> List<Size> {
  claim every file in result { file < @keys.size }
  claim every file, key in @keys { result.has(file) == covers(paths.key(name), key) }

  line = paths.key(name)
  is_plain_path = not (line.has('*') or line.has('?') or @folder_keys.has(line))
  if is_plain_path {
    prove every key in @keys { covers(line, key) == (key == line) } by {
      wildcards.plain_text_fits_itself(line, key, '/')
    }

    return @by_key.get(line) else []
  }

  wildcard = Wildcard(line, '/')
  var covered = List<Size>()
  for file, key in @keys {
    if wildcard.matches(key) { covered.push(file) }
  }

  covered
}
