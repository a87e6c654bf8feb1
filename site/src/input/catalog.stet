// Finds the files that a pasted name stands for.
import glob
import ../rules/paths
import ../rules/project { Asset }

// Two paths may differ only by case, and a name then stands for both, even if one is a folder.
pub type Catalog { by_key: Map<Text, List<Size>>, folder_keys: Set<Text> }

pub fn Catalog.new(assets: [Asset]) -> Catalog {
  var by_key = Map<Text, List<Size>>()
  for file, asset in assets { by_key.get_or_insert(paths.key(asset.path), []).push(file) }
  Catalog { folder_keys: paths.folders_of(by_key.keys()), by_key }
}

pub fn Catalog.named(self, name: Str) -> List<Size> { @by_key.get(paths.key(name)) else [] }

// The files that a path, a folder or a wildcard such as levels/**/*.scene stands for.
pub fn Catalog.covered_by(self, name: Str) -> List<Size> {
  key = paths.key(name)
  is_plain_path = not (key.has('*') or key.has('?') or @folder_keys.has(key))
  if is_plain_path { return @by_key.get(key) else [] }

  // `loose` matches too much, but rules out most paths far sooner than the wildcards could.
  loose = "/{key}/*".replace("**/", "*")
  wildcards = cut_at_any_folders(key)
  var covered = List<Size>()
  for path, files in @by_key {
    slashed = "/{path}/"
    if glob.matches_wildcard(loose, slashed) and match_in_turn(wildcards, slashed) {
      covered.extend(files)
    }
  }

  covered
}

// Gives a wildcard for each stretch between one **/ and the next, so a/**/b gives /a/* and */b/*.
// They're for a path with a slash at each end, which makes a file and a folder look alike.
fn cut_at_any_folders(key: Str) -> List<Text> {
  var wildcards = List<Text>(), stretch = "/"
  steps = key.split('/').list()
  for at, step in steps {
    if step == "**" and at < steps.size - 1 {
      wildcards.push("{stretch}*")
      stretch = "*/"
    } else {
      stretch.add("{step}/")
    }
  }

  wildcards.push("{stretch}*")
  wildcards
}

// Each wildcard stops at the first slash that it can, which leaves the most for the others. The
// next starts on that same slash, so there needn't be a folder between them.
fn match_in_turn(wildcards: [Text], path: Str) -> Bool {
  var rest = path
  for wildcard in wildcards[..wildcards.size - 1] {
    if not glob.matches_wildcard(wildcard, rest) { return false }
    var end: Size = 0
    while rest[end] != '/' or not glob.matches_wildcard(wildcard, rest[..=end]) { end += 1 }
    rest = rest[end..]
  }

  glob.matches_wildcard(wildcards[wildcards.size - 1], rest)
}
