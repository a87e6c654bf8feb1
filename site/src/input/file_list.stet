// Reads the file list, which has a path and a size on each line.
import ../rules/paths
import ../rules/project { Asset, have_usable_paths }
import ./comments
import ./entries { Entry }
import ./sources { Line, Problem }

// Sizes up to a petabyte can be added up for any list that a browser could hold.
const max_total_bytes = 1_000_000_000_000_000

pub fn read(pasted: Str, edit problems: List<Problem>) -> List<Asset> {
  claim have_usable_paths(result)

  // Each line gives a file, or else is pointed out.
  claim result.size + problems.size
    == (old problems).size
      + comments.file_lines(pasted).size
      + comments.file_like_errors(pasted).size

  problems.append(comments.file_like_errors(pasted))
  found = entries.split_all(comments.file_lines(pasted))
  layout = Layout(found)
  var listing = Listing { folders: paths.folders_of(found.filter_map(entry => entry.asset?.path)) }
  for entry in found {
    // A line gets just its first problem. How it's written is checked before what it lists.
    listing.add(layout.asset_of(entry), entry.line) catch problem { problems.push(problem) }
  }

  listing.assets
}

// How the list as a whole is written, which decides whether a line could be read in two ways.
type Layout {
  // wc -c writes bare numbers, so among those "300 b side.ogg" could be a file called "b side.ogg".
  has_bare_sizes: Bool,
  // If commas part paths from sizes, "2048,010 Intro/a.png" could be in a folder "010 Intro".
  is_parted_by_commas: Bool = false,
}

fn Layout.new(found: [Entry]) -> Layout {
  var layout = Layout { has_bare_sizes: found.any(entry => entry.starts_with_bare_size()) }

  // A line such as "300 b,side.ogg" says nothing about commas if it could be parted at its space.
  layout.is_parted_by_commas =
    found.any(entry => entry.is_parted_by_comma() and not layout.needs_tab(entry))
  layout
}

fn Layout.needs_tab(self, entry: Entry) -> Bool {
  @has_bare_sizes and entry.starts_with_spaced_unit()
}

// The order of these checks matters. The unit comes first, since the other two errors judge a split
// that may have been made in the wrong place. The errors come before the warning, which would let
// the queue be built.
fn Layout.asset_of(self, entry: Entry) -> Asset {
  line = entry.line
  if @needs_tab(entry) {
    fail line.error(
      "The second word could be a unit or part of the name. Put a tab after the size."
    )
  }

  asset = entry.asset else fail line.error("Write a path and a size, as in “art/rock.png 2.4 MB”.")
  if @is_parted_by_commas and entry.has_unclear_comma() {
    fail line.error(
      "A comma here could part the path from the size, or group the size's digits. Put quotes round each of them, or a tab between them."
    )
  }

  if entry.is_total() {
    fail line.warning("This looks like a total, so it's left out. If it's a file, write ./total.")
  }

  asset
}

// The files so far. Tools such as du list each folder among its files, so `folders` has every
// folder that some line's path is in.
type Listing {
  folders: Set<Text>,
  assets: List<Asset> = [],
  listed: Set<Text> = Set(),
  bytes: Int = 0,
}
  claim @folders.has("") and have_usable_paths(@assets)
  claim every asset in @assets { @listed.has(asset.path) }

// The size is checked last, since a line that's left out adds nothing to the total.
fn Listing.add(edit self, take asset: Asset, line: Line) {
  proved require not asset.path.has('\n')
  claim @assets.size == (old @assets).size + if succeeds { 1 } else { 0 }

  if @folders.has(asset.path) { fail line.warning("This is a folder, so it's left out.") }
  if @listed.has(asset.path) {
    fail line.warning("{asset.path} is listed already, and counts once.")
  }

  if asset.bytes > max_total_bytes - @bytes {
    fail line.error("This size takes the project past a petabyte.")
  }

  @bytes += asset.bytes
  @listed.add(asset.path)
  @assets.push(asset)
}
