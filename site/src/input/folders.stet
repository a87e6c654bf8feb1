// Finds the files that go with a folder.
import ../rules/sidecars { Sidecars }
import ./catalog { Catalog }

// The files in the folder at any depth, and then its own sidecars and theirs. The folder is given
// as a key with its last slash.
pub fn contents(folder: Str, catalog: Catalog, endings: [Text], sidecars: Sidecars) -> List<Size> {
  // The path ../../a.png starts with ../, but isn't in that folder.
  above = "{folder}../"
  inside = catalog.inside(folder).filter(file => not catalog.keys[file].starts_with(above))
  own = endings.flat_map(ending => catalog.with_key(folder.trim_suffix("/") + ending))
  inside + Set.of(own + own.flat_map(sidecar => sidecars.all_of(sidecar))).keys()
}
