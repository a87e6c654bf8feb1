// Splits each line of the file list into a path and a size, and says what else a line could mean.
import settings
import ../rules/paths
import ../rules/project { Asset }
import ./sources { Line, is_quoted, unquote }

const separators = ascii_set(" \t,")
const unit_enders = ascii_set(" ,")
const digits = ascii_set("0123456789")

type End = first | last

// A line's size and path as they're written, what parts them, and what that size comes to.
type Fields { size_end: End, size: Str, path: Str, separator: u8, bytes: Size }

// A line may have fields and still give no asset, if its path is empty or has a control character.
pub type Entry { pub readonly line: Line, fields: Fields?, pub readonly asset: Asset? }
  claim is_one_line(@asset)

spec fn is_one_line(found: Asset?) -> Bool {
  if found is some(asset) { not asset.path.has('\n') }
}

// A line such as "2019 take 2" reads either way, so the whole list decides which end has the sizes.
pub fn split_all(lines: [Line]) -> List<Entry> {
  claim result.size == lines.size

  sizes_last = lines.map(line => Entry(line, :last))
  misfits = sizes_last.count(entry => entry.asset is none)
  if misfits == 0 { return sizes_last }
  sizes_first = lines.map(line => Entry(line, :first))
  if sizes_first.count(entry => entry.asset is none) < misfits { sizes_first } else { sizes_last }
}

fn Entry.new(line: Line, size_end: End) -> Entry {
  fields = match size_end {
    :first => split_size_first(line.text)
    :last => split_size_last(line.text)
  }

  if fields is some(found) and not found.is_at_decimal_comma() {
    Entry { line, fields, asset: found.asset() }
  } else {
    Entry { line, fields: none, asset: none }
  }
}

pub fn ends_with_size(text: Str) -> Bool { split_size_last(text) is not none }

pub fn Entry.starts_with_bare_size(self) -> Bool {
  @fields is some(fields) and fields.size_end == :first and is_number(unquote(fields.size))
}

// In "300 b side.ogg", the b could be a unit or the start of the path.
pub fn Entry.starts_with_spaced_unit(self) -> Bool {
  (number, some(rest)) = @line.text.cut('\t').0.cut(' ') else return false
  [unit, _, ..] = rest.trim_start().split_in(unit_enders) else return false
  is_number(number) and is_unit(unit)
}

pub fn Entry.is_parted_by_comma(self) -> Bool {
  @fields is some(fields) and fields.separator == ','
}

// The line could also be split at a comma in its size, since no tab or quotes rule that out.
pub fn Entry.has_unclear_comma(self) -> Bool {
  fields = @fields else return false
  is_path_quoted = fields.separator == ',' and is_quoted(fields.path)
  fields.size.has(',') and not (@line.text.has('\t') or is_quoted(fields.size) or is_path_quoted)
}

// wc -c and du -c end with such a line. A path that's written as ./total is a file's.
pub fn Entry.is_total(self) -> Bool {
  @asset?.path == "total"
    and @fields is some(fields)
    and fields.size_end == :first
    and fields.written_path() == "total"
}

fn split_size_last(text: Str) -> Fields? {
  // The earliest split gives the longest size, so "2.4 MB" and "1,024" are read whole.
  for at in 0..text.size {
    if separators.has(text[at]) and read_size(text[at + 1..]) is some(bytes) {
      return Fields {
        size_end: :last,
        size: text[at + 1..],
        path: text[..at],
        separator: text[at],
        bytes,
      }
    }
  }

  none
}

fn split_size_first(text: Str) -> Fields? {
  // A tab ends the size, so a file called "b side.ogg" doesn't lose its first word to it.
  for at in reverse 0..min((text.find('\t') else text.size) + 1, text.size) {
    if separators.has(text[at]) and read_size(text[..at]) is some(bytes) {
      return Fields {
        size_end: :first,
        size: text[..at],
        path: text[at + 1..],
        separator: text[at],
        bytes,
      }
    }
  }

  none
}

// "rock.png 1,5 MB" mustn't be read as a file called "rock.png 1".
fn Fields.is_at_decimal_comma(self) -> Bool {
  @size_end == :last and @separator == ',' and @path.cut_last(' ').1?.to_int() is not none
}

fn Fields.written_path(self) -> Text { unquote(@path.trim_chars(separators)) }

fn Fields.asset(self) -> Asset? {
  claim is_one_line(result)

  path = @written_path()
  if path.is_empty() or path.bytes.any(byte => byte < ' ') { return none }
  Asset { path: paths.tidy(path), bytes: @bytes }
}

fn read_size(field: Str) -> Size? {
  text = unquote(field)
  if not (try text.get(0)).is_digit() { return none }
  groups = text.split(',').list()
  if not groups[1..].all(group => group.bytes.skip(0, digits) == 3) { return none }
  Size.of(try settings.SizeBase.decimal.parse_size(groups.join("").upper_ascii()))
}

// It may have a fraction, as in "2.4", but not a unit, as in "2.4MB".
fn is_number(word: Str) -> Bool {
  read_size(word.cut('.').0) is not none and word[word.size - 1].is_digit()
}

// Only the library that reads sizes knows its units, so this asks it to read a size that has this
// one. The number is zero, since no unit can make that too large.
fn is_unit(word: Str) -> Bool { read_size("0 {word}") is not none }
