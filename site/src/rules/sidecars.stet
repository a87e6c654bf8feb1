// Which files are there only to describe another file or a folder, as rock.png.meta is.
import ./links { Links }

pub type Sidecars {
  // From each file to its own sidecars.
  pub readonly of_files: Links,
  // From each file to the sidecars of all the folders that it's in.
  pub readonly of_folders: Links,
  // For each file, whether its path has a listed ending.
  has_ending: List<Bool>,
  // Sidecars that go in one step are sorted by this, which puts each after what it belongs to.
  pub readonly places: List<(Int, Int)>,
}
  claim @of_files.file_count() == @has_ending.size and @of_folders.file_count() == @has_ending.size
  claim are_placed_in_order(@of_files, @places)

spec fn are_placed_in_order(of_files: Links, places: [(Int, Int)]) -> Bool {
  places.size == of_files.file_count() and every file in 0..places.size {
    every sidecar in of_files.targets[file] { places[file] < places[sidecar] }
  }
}

pub fn Sidecars.new(
  take of_files: Links,
  take of_folders: Links,
  take has_ending: List<Bool>,
  take places: List<(Int, Int)>,
) -> Sidecars {
  require of_files.file_count() == has_ending.size and of_folders.file_count() == has_ending.size
  proved require are_placed_in_order(of_files, places)

  Sidecars { of_files, of_folders, has_ending, places }
}

// A file and its sidecar refer to each other, and each file in a folder refers to the folder's.
pub spec fn Sidecars.are_tied_by(self, links: Links) -> Bool {
  links.file_count() == @file_count() and every file in 0..@file_count() {
    (every sidecar in @of_files.targets[file] {
      links.targets[file].has(sidecar) and links.targets[sidecar].has(file)
    }) and every sidecar in @of_folders.targets[file] { links.targets[file].has(sidecar) }
  }
}

// No sidecar is in this list before a file that it belongs to.
pub spec fn Sidecars.follow_their_files(self, files: [Size]) -> Bool {
  every later in 0..files.size {
    files[later] < @file_count()
      and every earlier in 0..later { not @of_files.targets[files[later]].has(files[earlier]) }
  }
}

pub fn Sidecars.file_count(self) -> Size { @has_ending.size }

pub fn Sidecars.owners(self, file: Size) -> [Size] { @of_files.sources[file] }

pub fn Sidecars.is_of_a_file(self, file: Size) -> Bool { not @owners(file).is_empty() }

pub fn Sidecars.is_of_a_folder(self, file: Size) -> Bool {
  not @of_folders.sources[file].is_empty()
}

pub fn Sidecars.is_sidecar(self, file: Size) -> Bool {
  @is_of_a_file(file) or @is_of_a_folder(file)
}

pub fn Sidecars.is_stray(self, file: Size) -> Bool { @has_ending[file] and not @is_sidecar(file) }

// The file's sidecars, and theirs, and so on.
pub fn Sidecars.all_of(self, file: Size) -> List<Size> {
  @gather(@of_files.targets[file], has_owners: false).keys().sorted_by(it => @places[it])
}

// These files and all that act as one with them.
pub fn Sidecars.family(self, files: [Size]) -> Set<Size> { @gather(files, has_owners: true) }

fn Sidecars.gather(self, files: [Size], has_owners: Bool) -> Set<Size> {
  var found = Set<Size>(), pending: List<Size> = files
  while pending.pop() is some(file) {
    if found.has(file) { continue }
    found.add(file)
    pending.extend(@of_files.targets[file])
    if has_owners { pending.extend(@owners(file)) }
  }

  found
}
