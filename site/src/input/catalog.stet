// Finds the files that a pasted name stands for.
import glob
import ../rules/paths
import ../rules/project { Asset }

// Two files' paths may differ only by case, and a name then stands for both.
pub type Catalog { by_key: Map<Text, List<Size>> }

pub fn Catalog.new(assets: [Asset]) -> Catalog {
  var by_key = Map<Text, List<Size>>()
  for file, asset in assets { by_key.get_or_insert(paths.key(asset.path), []).push(file) }
  Catalog { by_key }
}

pub fn Catalog.named(self, name: Str) -> List<Size> { @by_key.get(paths.key(name)) else [] }

// The files that a path, a folder or a wildcard such as levels/*.scene stands for.
pub fn Catalog.covered_by(self, name: Str) -> List<Size> {
  key = paths.key(name)
  if @by_key.get(key) is some(files) { return files }

  inside = "{key}/*"
  var covered = List<Size>()
  for path, files in @by_key {
    if glob.matches_wildcard(key, path) or glob.matches_wildcard(inside, path) {
      covered.extend(files)
    }
  }

  covered
}
