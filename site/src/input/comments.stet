// Which pasted lines are comments. One is just #, or starts with # and a space, but a file or
// folder may be called "# Main" too, and no line that names one may be dropped unseen.
import ../rules/project { Asset }
import ./entries
import ./sources { Line, Part, Problem, all_lines_of }

pub fn looks_like_comment(text: Str) -> Bool { text == "#" or text.starts_with("# ") }

// These are all the lines that aren't blank, but for the comments if the list has any.
spec fn are_all_but_comments(lines: [Line], pasted: Str, has_comments: Bool) -> Bool {
  lines.map(line => line.text)
    == pasted.trim_prefix("\u{feff}")
      .lines()
      .map(whole => whole.trim())
      .filter(text => text != "")
      .filter(text => not (has_comments and looks_like_comment(text)))
}

// In the file list, a comment is never read, but it's an error if it could be a path and a size.
pub fn file_lines(pasted: Str) -> List<Line> {
  claim are_all_but_comments(result, pasted, true)

  without_comments(:files, pasted)
}

pub fn file_like_errors(pasted: Str) -> List<Problem> {
  all_lines_of(:files, pasted)
    .filter(line => looks_like_comment(line.text) and entries.ends_with_size(line.text))
    .map(line => line.error("This could be a file or a comment. Put ./ before it, or take it out."))
}

// An ending names no file, so that list always has comments.
pub fn ending_lines(pasted: Str) -> List<Line> {
  claim are_all_but_comments(result, pasted, true)

  without_comments(:endings, pasted)
}

// A line of the other three lists may start with a listed name. So they have no comments if a file
// or folder at the top has a name that looks like one. `clashing_name` is the first of those.
pub type Comments { pub readonly clashing_name: Text? }

pub fn Comments.new(assets: [Asset]) -> Comments {
  claim (result.clashing_name is not none)
    == any asset in assets { looks_like_comment(top_name(asset.path)) }

  found = assets.map(asset => top_name(asset.path)).first_where(looks_like_comment)
  Comments { clashing_name: found.map(name => Text(name)) }
}

// It's trimmed, as it would be on a line of its own.
pub fn top_name(path: Str) -> Str { path.trim_prefix("/").cut('/').0.trim() }

// The lines to read in the references, the shipped files or the patterns.
pub fn Comments.lines_of(self, part: Part, pasted: Str) -> List<Line> {
  claim are_all_but_comments(result, pasted, @clashing_name is none)

  name = @clashing_name else return without_comments(part, pasted)
  error_note = " This list has no comments, since “{name}” is a name in the file list."
  all_lines_of(part, pasted)
    .map(line => if looks_like_comment(line.text) { Line { ..line, error_note } } else { line })
}

fn without_comments(part: Part, pasted: Str) -> List<Line> {
  claim are_all_but_comments(result, pasted, true)

  var lines = List<Line>()
  written = all_lines_of(part, pasted)
  for at, line in written {
    invariant lines.map(it => it.text)
      == written[..at].map(it => it.text).filter(text => not looks_like_comment(text))

    if not looks_like_comment(line.text) { lines.push(line) }
  }

  lines
}

expect file_lines("\u{feff}# note\r\n\r\n #a.png \r\n").map(it => (it.number, it.text))
  == [(3, "#a.png")]
