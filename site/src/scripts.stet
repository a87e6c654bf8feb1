// Writes the removal list as text to take away.
import shlex
import ./rules/doubts { Doubt }
import ./rules/project { Project }
import ./rules/review { Review }
import ./words

pub table Format | title: Str     | file_name: Str {
  list           | "Plain list"   | "unused-assets.txt"
  shell          | "Shell script" | "remove-unused-assets.sh"
  git            | "Git script"   | "git-remove-unused-assets.sh"
}

// The lines that a shell or a tool would act on, which are all but the blank ones and the comments.
spec fn orders_in(text: [u8]) -> List<List<u8>> {
  text.parts('\n').filter(line => line.size > 0 and line[0] != '#')
}

// Each line is the path of the file that's in the same position.
spec fn lists(project: Project, orders: [List<u8>], files: [Size]) -> Bool {
  orders.size == files.size and every at, file in files {
    project.assets.get(file) is some(asset)
      and (orders[at] == asset.path or orders[at] == "./" + asset.path)
  }
}

pub fn write(format: Format, project: Project, review: Review, doubts: [Doubt]) -> Text {
  // The plain list has the removal list's paths, in order, and nothing else.
  claim if format == :list { lists(project, orders_in(result), review.removals) }

  // A script stops at its first failure, or it could remove what a stuck file refers to. Apart from
  // that it has one command for each step, in order, and nothing else.
  claim if format != :list {
    orders_in(result).size == 1 + review.steps(project).size
      and orders_in(result)[0] == "set -e"
      and every at, step in review.steps(project) {
        orders_in(result)[1 + at]
          == (if format == :git { "git --literal-pathspecs rm -- " } else { "rm -- " })
            + quote_paths(project, step)
      }
  }

  var sheet = Sheet {}
  if format != :list {
    sheet.add_line("#!/bin/sh")
    sheet.add_line("set -e")
  }

  sheet.add_line(
    "# Removing {words.files(review.removals.size)} frees {review.freed.with_commas()} bytes."
  )
  sheet.add_line("# Each file goes before the files that it uses.")
  sheet.add_line("")
  steps = review.steps(project)
  for at, step in steps {
    invariant if format == :list {
      lists(project, orders_in(sheet.text), steps[..at].flat_map(it => it))
    }

    invariant if format != :list {
      orders_in(sheet.text).size == 1 + at
        and orders_in(sheet.text)[0] == "set -e"
        and every done in 0..at {
          orders_in(sheet.text)[1 + done] == command(format) + quote_paths(project, steps[done])
        }
    }

    sheet.add_warnings(project, step, doubts)
    if format == :list {
      sheet.add_paths(project, step)
    } else {
      sheet.add_line("{command(format)}{quote_paths(project, step)}")
    }
  }

  sheet.text
}

// Without that option, git would read a name such as rock[1].png as a wildcard.
fn command(format: Format) -> Str {
  if format == :git { "git --literal-pathspecs rm -- " } else { "rm -- " }
}

fn quote_paths(project: Project, files: [Size]) -> Text {
  claim result == files.map(file => shlex.quote(project.path(file))).join(" ")
  claim not result.has('\n')

  quoted = files.map(file => quote(project.path(file)))
  prove every word in quoted { not word.has('\n') }
  quoted.join(" ")
}

fn quote(path: Str) -> Text {
  claim result == shlex.quote(path)
  claim if not path.has('\n') { not result.has('\n') }

  shlex.quote(path)
}

// Text that's written a line at a time, so that no comment can turn into an order, or hide one.
type Sheet { text: Text = "" }
  claim @text.size == 0 or @text[@text.size - 1] == '\n'

fn Sheet.add_line(edit self, line: Str) {
  proved require not line.has('\n')
  claim orders_in(@text)
    == orders_in(old @text) + if line == "" or line[0] == '#' { [] } else { [line.bytes] }

  proof orders_join(@text, line)
  @text.add("{line}\n")
}

fn Sheet.add_warnings(edit self, project: Project, step: [Size], doubts: [Doubt]) {
  claim orders_in(@text) == orders_in(old @text)

  circle = step.count(file => project.is_in_circle(file))
  if circle == step.size {
    @add_line("# These {circle} files are a circle, and go together.")
  } else if circle > 0 {
    @add_line("# These {circle} files are a circle, and go together with their sidecars.")
  }

  for file in step {
    if doubts[file] != :clear { @add_line("# Doubtful: {project.path(file)}") }
  }
}

fn Sheet.add_paths(edit self, project: Project, files: [Size]) {
  claim orders_in(old @text).is_prefix_of(orders_in(@text))
  claim lists(project, orders_in(@text)[orders_in(old @text).size..], files)

  for file in files {
    // A line that starts with # would be taken for a comment.
    path = project.path(file)
    @add_line(if path.starts_with("#") { "./{path}" } else { path })
  }
}

proof fn orders_join(text: [u8], line: [u8]) {
  require (text.size == 0 or text[text.size - 1] == '\n') and not line.has('\n')
  claim orders_in(text + line + "\n")
    == orders_in(text) + if line.size == 0 or line[0] == '#' { [] } else { [line] }

  parts_join(line, '\n', [])
  if text.size > 0 {
    above = text[..text.size - 1]
    prove text == above + "\n" + [] and text + line + "\n" == above + "\n" + (line + "\n" + [])
    parts_join(above, '\n', [])
    parts_join(above, '\n', line + "\n" + [])
  }
}
