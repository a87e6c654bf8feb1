// Reads the file list, which has a path and a size on each line.
import settings
import ../rules/paths
import ../rules/project { Asset, have_usable_paths }
import ./sources { Line, Problem, lines_of, unquote }

const separators = ascii_set(" \t,")
const digits = ascii_set("0123456789")

// Sizes up to a petabyte can be added up for any list that a browser could hold.
const max_total_bytes = 1_000_000_000_000_000

pub fn read(pasted: Str, edit problems: List<Problem>) -> List<Asset> {
  claim have_usable_paths(result)

  // Each line gives a file, or else is pointed out.
  claim result.size + problems.size == (old problems).size + lines_of(:files, pasted).size

  lines = lines_of(:files, pasted)
  entries = read_entries(lines)

  // Tools such as du list each folder among its files.
  folders = paths.folders_of(entries.filter_map(entry => entry?.path))
  var assets = List<Asset>(), listed = Set<Text>(), total = 0
  for at, line in lines {
    match entries[at] {
      none => problems.push(line.error("Write a path and a size, as in “art/rock.png 2.4 MB”."))
      some(asset) if folders.has(asset.path) =>
        problems.push(line.warning("This is a folder, so it's left out."))
      some(asset) if listed.has(asset.path) =>
        problems.push(line.warning("{asset.path} is listed already, and counts once."))
      some(asset) if asset.bytes > max_total_bytes - total =>
        problems.push(line.error("This size takes the project past a petabyte."))
      some(asset) => {
        total += asset.bytes
        listed.add(asset.path)
        assets.push(asset)
      }
    }
  }

  assets
}

spec fn is_one_line(entry: Asset?) -> Bool {
  if entry is some(asset) { not asset.path.has('\n') }
}

// A line such as "2019 take 2" reads either way, so the whole list decides which end has the sizes.
fn read_entries(lines: [Line]) -> List<Asset?> {
  claim every entry in result { is_one_line(entry) }

  sizes_last = lines.map(line => read_size_last(line.text))
  if not sizes_last.has(none) { return sizes_last }
  sizes_first = lines.map(line => read_size_first(line.text))
  if sizes_first.count(entry => entry is none) < sizes_last.count(entry => entry is none) {
    sizes_first
  } else {
    sizes_last
  }
}

fn read_size_last(text: Str) -> Asset? {
  claim is_one_line(result)

  // The earliest split gives the longest size, so "2.4 MB" and "1,024" are read whole.
  for at in 0..text.size {
    if separators.has(text[at]) and read_size(text[at + 1..]) is some(bytes) {
      return if is_decimal_comma(text, at) { none } else { asset_of(text[..at], bytes) }
    }
  }

  none
}

// "rock.png 1,5 MB" mustn't be read as a file called "rock.png 1".
fn is_decimal_comma(text: Str, at: Size) -> Bool {
  text[at] == ',' and text[..at].cut_last(' ').1?.to_int() is not none
}

fn read_size_first(text: Str) -> Asset? {
  claim is_one_line(result)

  // A tab ends the size, so a file called "b side.ogg" doesn't lose its first word to it.
  for at in reverse 0..min((text.find('\t') else text.size) + 1, text.size) {
    if separators.has(text[at]) and read_size(text[..at]) is some(bytes) {
      return asset_of(text[at + 1..], bytes)
    }
  }

  none
}

fn read_size(field: Str) -> Size? {
  text = unquote(field)
  if not (try text.get(0)).is_digit() { return none }
  groups = text.split(',').list()
  if not groups[1..].all(group => group.bytes.skip(0, digits) == 3) { return none }
  Size.of(try settings.SizeBase.decimal.parse_size(groups.join("").upper_ascii()))
}

fn asset_of(field: Str, bytes: Size) -> Asset? {
  claim is_one_line(result)

  path = unquote(field.trim_chars(separators))
  if path.is_empty() or path.bytes.any(byte => byte < ' ') { return none }
  Asset { path: paths.tidy(path), bytes }
}
