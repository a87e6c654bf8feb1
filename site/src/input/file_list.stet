// Reads the file list, which has a path and a size on each line.
import settings
import ../rules/paths
import ../rules/project { Asset, have_usable_paths }
import ./sources { Line, Problem, all_lines_of, is_quoted, lines_of, looks_like_comment, unquote }

const separators = ascii_set(" \t,")
const unit_enders = ascii_set(" ,")
const digits = ascii_set("0123456789")

// Sizes up to a petabyte can be added up for any list that a browser could hold.
const max_total_bytes = 1_000_000_000_000_000

pub fn read(pasted: Str, edit problems: List<Problem>) -> List<Asset> {
  claim have_usable_paths(result)

  // Each line gives a file, or else is pointed out.
  claim result.size + problems.size
    == (old problems).size + lines_of(:files, pasted).size + file_like_comments(pasted).size

  for line in file_like_comments(pasted) {
    problems.push(
      line.error("This could be a file or a comment. Put ./ before it, or take it out.")
    )
  }

  lines = lines_of(:files, pasted)
  (entries, are_sizes_first) = read_entries(lines)

  // wc -c writes bare numbers, so among those "300 b side.ogg" could be a file called "b side.ogg".
  needs_tabs = are_sizes_first and lines.any(line => starts_with_bare_size(line.text))

  // If commas part the paths from the sizes, "2048,010 Intro/a.png" could be in a folder "010
  // Intro".
  is_parted_by_commas = lines.any(line => {
    needs_comma(line.text, are_sizes_first)
      and not (needs_tabs and starts_with_spaced_unit(line.text))
  })

  // Tools such as du list each folder among its files.
  folders = paths.folders_of(entries.filter_map(entry => entry?.path))
  var assets = List<Asset>(), listed = Set<Text>(), total = 0
  for at, line in lines {
    invariant have_usable_paths(assets) and every asset in assets { listed.has(asset.path) }

    match entries[at] {
      _ if needs_tabs and starts_with_spaced_unit(line.text) => problems.push(
        line.error("The second word could be a unit or part of the name. Put a tab after the size.")
      )
      none => problems.push(line.error("Write a path and a size, as in “art/rock.png 2.4 MB”."))
      _ if is_parted_by_commas and has_unclear_comma(line.text, are_sizes_first) => problems.push(
        line.error(
          "A comma here could part the path from the size, or group the size's digits. Put quotes round each of them, or a tab between them."
        )
      )
      some(asset) if are_sizes_first and asset.path == "total" and is_total(line.text) =>
        problems.push(
          line.warning("This looks like a total, so it's left out. If it's a file, write ./total.")
        )
      some(asset) if folders.has(asset.path) =>
        problems.push(line.warning("This is a folder, so it's left out."))
      some(asset) if listed.has(asset.path) =>
        problems.push(line.warning("{asset.path} is listed already, and counts once."))
      some(asset) if asset.bytes > max_total_bytes - total =>
        problems.push(line.error("This size takes the project past a petabyte."))
      some(asset) => {
        total += asset.bytes
        listed.add(asset.path)
        assets.push(asset)
      }
    }
  }

  assets
}

fn file_like_comments(pasted: Str) -> List<Line> {
  all_lines_of(:files, pasted)
    .filter(line => looks_like_comment(line.text) and split_size_last(line.text) is not none)
}

spec fn is_one_line(entry: Asset?) -> Bool {
  if entry is some(asset) { not asset.path.has('\n') }
}

// A line such as "2019 take 2" reads either way, so the whole list decides which end has the sizes.
// It also returns whether they come first.
fn read_entries(lines: [Line]) -> (List<Asset?>, Bool) {
  claim every entry in result.0 { is_one_line(entry) }

  sizes_last = lines.map(line => read_size_last(line.text))
  if not sizes_last.has(none) { return (sizes_last, false) }
  sizes_first = lines.map(line => read_size_first(line.text))
  if sizes_first.count(entry => entry is none) < sizes_last.count(entry => entry is none) {
    (sizes_first, true)
  } else {
    (sizes_last, false)
  }
}

fn read_size_last(text: Str) -> Asset? {
  claim is_one_line(result)

  fields = try split_size_last(text)
  if is_decimal_comma(text, fields.path.size) { none } else { asset_of(fields.path, fields.bytes) }
}

fn split_size_last(text: Str) -> Fields? {
  // The earliest split gives the longest size, so "2.4 MB" and "1,024" are read whole.
  for at in 0..text.size {
    if separators.has(text[at]) and read_size(text[at + 1..]) is some(bytes) {
      return Fields { size: text[at + 1..], path: text[..at], separator: text[at], bytes }
    }
  }

  none
}

// "rock.png 1,5 MB" mustn't be read as a file called "rock.png 1".
fn is_decimal_comma(text: Str, at: Size) -> Bool {
  text[at] == ',' and text[..at].cut_last(' ').1?.to_int() is not none
}

fn read_size_first(text: Str) -> Asset? {
  claim is_one_line(result)

  fields = try split_size_first(text)
  asset_of(fields.path, fields.bytes)
}

// A line's size and path as they're written, what parts them, and what that size comes to.
type Fields { size: Str, path: Str, separator: u8, bytes: Size }

fn split_size_first(text: Str) -> Fields? {
  // A tab ends the size, so a file called "b side.ogg" doesn't lose its first word to it.
  for at in reverse 0..min((text.find('\t') else text.size) + 1, text.size) {
    if separators.has(text[at]) and read_size(text[..at]) is some(bytes) {
      return Fields { size: text[..at], path: text[at + 1..], separator: text[at], bytes }
    }
  }

  none
}

fn split(text: Str, is_size_first: Bool) -> Fields? {
  if is_size_first { split_size_first(text) } else { split_size_last(text) }
}

// The line can only be read with a comma between its path and its size.
fn needs_comma(text: Str, is_size_first: Bool) -> Bool {
  text.has(',')
    and split(text, is_size_first) is some(fields)
    and fields.separator == ','
    and (is_size_first or not is_decimal_comma(text, fields.path.size))
}

// The line could also be split at a comma in its size, since no tab or quotes rule that out.
fn has_unclear_comma(text: Str, is_size_first: Bool) -> Bool {
  fields = split(text, is_size_first) else return false
  is_path_quoted = fields.separator == ',' and is_quoted(fields.path)
  fields.size.has(',') and not (text.has('\t') or is_quoted(fields.size) or is_path_quoted)
}

fn is_total(text: Str) -> Bool {
  split_size_first(text) is some(fields) and written_path(fields.path) == "total"
}

fn starts_with_bare_size(text: Str) -> Bool {
  split_size_first(text) is some(fields) and is_number(unquote(fields.size))
}

fn starts_with_spaced_unit(text: Str) -> Bool {
  (number, some(rest)) = text.cut('\t').0.cut(' ') else return false
  [unit, _, ..] = rest.trim_start().split_in(unit_enders) else return false
  is_number(number) and read_size("0 {unit}") is not none
}

// It may have a fraction, as in "2.4", but not a unit, as in "2.4MB".
fn is_number(word: Str) -> Bool {
  read_size(word.cut('.').0) is not none and word[word.size - 1].is_digit()
}

fn read_size(field: Str) -> Size? {
  text = unquote(field)
  if not (try text.get(0)).is_digit() { return none }
  groups = text.split(',').list()
  if not groups[1..].all(group => group.bytes.skip(0, digits) == 3) { return none }
  Size.of(try settings.SizeBase.decimal.parse_size(groups.join("").upper_ascii()))
}

fn written_path(field: Str) -> Text { unquote(field.trim_chars(separators)) }

fn asset_of(field: Str, bytes: Size) -> Asset? {
  claim is_one_line(result)

  path = written_path(field)
  if path.is_empty() or path.bytes.any(byte => byte < ' ') { return none }
  Asset { path: paths.tidy(path), bytes }
}
