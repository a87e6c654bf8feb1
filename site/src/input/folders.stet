// Finds the files that go with a folder.
import ../rules/sidecars { Sidecars }
import ./catalog { Catalog, is_inside }

// The path ../../a.png starts with ../, but isn't in that folder.
spec fn is_in(folder: Str, key: Str) -> Bool {
  is_inside(folder, key) and not key.starts_with("{folder}../")
}

spec fn is_own_sidecar(folder: Str, endings: [Text], key: Str) -> Bool {
  any ending in endings { key == folder.trim_suffix("/") + ending }
}

pub spec fn belongs_to(
  folder: Str,
  keys: [Text],
  endings: [Text],
  sidecars: Sidecars,
  file: Int,
) -> Bool {
  opaque

  0 <= file < keys.size
    and (is_in(folder, keys[file]) or any own, key in keys {
      is_own_sidecar(folder, endings, key) and sidecars.of_files.reaches(own, file)
    })
}

// The files in the folder at any depth, and then its own sidecars and theirs. The folder is given
// as a key with its last slash.
pub fn contents(folder: Str, catalog: Catalog, endings: [Text], sidecars: Sidecars) -> List<Size> {
  require sidecars.file_count() == catalog.keys.size
  claim every file in result { file < catalog.keys.size }
  claim every file in 0..catalog.keys.size {
    result.has(file) == belongs_to(folder, catalog.keys, endings, sidecars, file)
  }

  above = "{folder}../"
  var found = catalog.inside(folder).filter(file => not catalog.keys[file].starts_with(above))
  goes = sidecars.of_files.reach(own_sidecars(folder, catalog, endings))
  for sidecar in 0..goes.size {
    invariant every file, key in catalog.keys {
      found.has(file) == (is_in(folder, key) or (file < sidecar and goes[file]))
    }

    if goes[sidecar] { found.push(sidecar) }
  }

  found
}

fn own_sidecars(folder: Str, catalog: Catalog, endings: [Text]) -> List<Bool> {
  claim result.size == catalog.keys.size
  claim every file, key in catalog.keys { result[file] == is_own_sidecar(folder, endings, key) }

  var is_own = List.filled(catalog.keys.size, false)
  for sidecar in endings.flat_map(ending => catalog.with_key(folder.trim_suffix("/") + ending)) {
    is_own[sidecar] = true
  }

  is_own
}
