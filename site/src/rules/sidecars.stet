// Which files are there only to describe another file or a folder, as rock.png.meta is.
import ./links { Links }

pub data Sidecars {
  // From each file to its own sidecars.
  of_files: Links,
  // From each file to the sidecars of all the folders that it's in.
  of_folders: Links,
  // For each file, whether its path has a listed ending.
  has_ending: List<Bool>,
  // Sidecars that go in one step are sorted by this, which puts each after what it belongs to.
  places: List<(Int, Int)>,
}

pub fn Sidecars.file_count(self) -> Size { @has_ending.size }

pub fn Sidecars.owners(self, file: Size) -> [Size] { @of_files.sources[file] }

pub fn Sidecars.is_of_a_file(self, file: Size) -> Bool { not @owners(file).is_empty() }

pub fn Sidecars.is_of_a_folder(self, file: Size) -> Bool {
  not @of_folders.sources[file].is_empty()
}

pub fn Sidecars.is_sidecar(self, file: Size) -> Bool {
  @is_of_a_file(file) or @is_of_a_folder(file)
}

pub fn Sidecars.is_stray(self, file: Size) -> Bool { @has_ending[file] and not @is_sidecar(file) }

// The file's sidecars, and theirs, and so on.
pub fn Sidecars.all_of(self, file: Size) -> List<Size> {
  @gather(@of_files.targets[file], has_owners: false).keys().sorted_by(it => @places[it])
}

// These files and all that act as one with them.
pub fn Sidecars.family(self, files: [Size]) -> Set<Size> { @gather(files, has_owners: true) }

fn Sidecars.gather(self, files: [Size], has_owners: Bool) -> Set<Size> {
  var found = Set<Size>(), pending: List<Size> = files
  while pending.pop() is some(file) {
    if found.has(file) { continue }
    found.add(file)
    pending.extend(@of_files.targets[file])
    if has_owners { pending.extend(@owners(file)) }
  }

  found
}
