// What's known about a game's files before anyone has decided anything.
import ./links { Links }
import ./order { Order, ranks_are_circles }
import ./paths
import ./patterns { Pattern, Subject }
import ./sidecars { Sidecars }
import ./wildcards { fits }

pub data Asset { path: Text, bytes: Size, is_shipped: Bool = false }

// Decisions and scripts name a file by its path, so a path mustn't stand for two. Nor may it have a
// line break, which would end a script's comment and run the rest of the name.
pub spec fn have_usable_paths(assets: [Asset]) -> Bool {
  every later in 0..assets.size {
    assets[later].path != ""
      and not assets[later].path.has('\n')
      and every earlier in 0..later { assets[earlier].path != assets[later].path }
  }
}

pub type Project {
  pub readonly assets: List<Asset>,
  pub readonly references: Links,
  pub readonly sidecars: Sidecars,
  // The references, along with those that sidecars imply. A file and its sidecar refer to each
  // other, so every rule treats them as one, and a folder's files refer to the folder's sidecar.
  pub readonly links: Links,
  pub readonly order: Order,
  pub readonly patterns: List<Pattern>,
  // For each file, the positions of the patterns that match it.
  pub readonly matches: List<List<Size>>,
}
  claim @links.file_count() == @assets.size and @order.is_safe(@links)
  claim ranks_are_circles(@links, @order.ranks)
  claim @references.file_count() == @assets.size
  claim @sidecars.are_tied_by(@links) and @sidecars.follow_their_files(@order.files)
  claim have_usable_paths(@assets)
  claim @matches.size == @assets.size
  claim every file in 0..@assets.size {
    @matches[file].is_empty() != is_matched(@patterns, @assets[file].path)
  }

pub spec fn is_matched(patterns: [Pattern], path: Str) -> Bool {
  any pattern in patterns {
    any wildcard in pattern.wildcards { fits(wildcard.text, 0, paths.key(path), 0, wildcard.ender) }
  }
}

pub spec fn Project.lists(self, path: Str) -> Bool {
  any asset in @assets { asset.path == path }
}

// A Project's own claim says that this is the same as `is_matched`.
pub spec fn Project.has_match(self, file: Int) -> Bool {
  0 <= file < @matches.size and not @matches[file].is_empty()
}

// The file matches a pattern, or one that does leads to it.
pub spec fn Project.might_load(self, file: Int) -> Bool {
  any from in 0..@assets.size { @has_match(from) and @links.reaches(from, file) }
}

pub fn Project.new(
  take assets: List<Asset>,
  take references: Links,
  take sidecars: Sidecars,
  take patterns: List<Pattern>,
) -> Project {
  require references.file_count() == assets.size and sidecars.file_count() == assets.size
  proved require have_usable_paths(assets)
  claim result.assets == old assets
    and result.references == old references
    and result.sidecars == old sidecars
    and result.patterns == old patterns

  // A file holds just what it refers to, its sidecars, its owners and its folders' sidecars.
  claim every from in 0..result.file_count() {
    every to in 0..result.file_count() {
      result.links.targets[from].has(to)
        == (result.references.targets[from].has(to)
          or result.sidecars.of_files.targets[from].has(to)
          or result.sidecars.of_files.targets[to].has(from)
          or result.sidecars.of_folders.targets[from].has(to))
    }
  }

  var links = copy references
  links.add_all(sidecars.of_files.sources)
  links.add_all(sidecars.of_files.targets)
  links.add_all(sidecars.of_folders.sources)
  matches = assets.map(asset => matching(patterns, asset.path))
  Project { order: Order(links, sidecars), assets, references, sidecars, links, patterns, matches }
}

fn matching(patterns: [Pattern], path: Str) -> List<Size> {
  claim result.is_empty() != is_matched(patterns, path)

  subject = Subject(path)
  var found = List<Size>()
  for at, pattern in patterns {
    if pattern.matches(subject) { found.push(at) }
  }

  found
}

pub fn Project.file_count(self) -> Size { @assets.size }

pub fn Project.path(self, file: Size) -> Str { @assets[file].path }

pub fn Project.bytes(self, files: [Size]) -> Int { files.sum(file => @assets[file].bytes) }

pub fn Project.is_in_circle(self, file: Size) -> Bool {
  @order.is_in_circle(@links, @sidecars, file)
}

// What a file uses and is used by, leaving out the ties between a file and its own sidecars.
pub fn Project.uses(self, file: Size) -> List<Size> {
  Set.of(@references.targets[file] + @sidecars.of_folders.targets[file]).keys()
}

pub fn Project.users(self, file: Size) -> List<Size> {
  Set.of(@references.sources[file] + @sidecars.of_folders.sources[file]).keys()
}

// The folders that this is the sidecar of, as the files in them spell them.
pub fn Project.owning_folders(self, sidecar: Size) -> List<Text> {
  inside = @sidecars.of_folders.sources[sidecar]

  // A sidecar is beside its folder, unless its whole name is an ending.
  depth = paths.steps(@path(sidecar)).size - if inside.has(sidecar) { 1 } else { 0 }
  Set.of(inside.map(file => "{paths.steps(@path(file))[..depth].join("/")}/")).keys()
}
