// Writes the removal list as text to take away.
import shlex
import ./rules/doubts { Doubt }
import ./rules/project { Project }
import ./rules/review { Review }
import ./words

pub table Format | title: Str     | file_name: Str {
  list           | "Plain list"   | "unused-assets.txt"
  shell          | "Shell script" | "remove-unused-assets.sh"
  git            | "Git script"   | "git-remove-unused-assets.sh"
}

pub fn write(format: Format, project: Project, review: Review, doubts: [Doubt]) -> Text {
  var lines = List<Text>()

  // A script has to stop at its first failure, or it could remove what a stuck file refers to.
  if format != :list { lines.push("#!/bin/sh\nset -e") }
  lines.push(
    "# Removing {words.files(review.removals.size)} frees {review.freed.with_commas()} bytes."
  )
  lines.push("# Each file goes before the files that it uses.\n")
  for step in review.steps(project) {
    if step.size > 1 {
      lines.push("# These {step.size} files are a circle, and go together.")
    }

    for file in step.filter(it => doubts[it] != :clear) {
      lines.push("# Doubtful: {project.path(file)}")
    }

    lines.push(write_step(format, step.map(file => Text(project.path(file)))))
  }

  "{lines.join("\n")}\n"
}

fn write_step(format: Format, paths: [Text]) -> Text {
  quoted = paths.map(path => shlex.quote(path)).join(" ")
  match format {
    :list => paths.join("\n")
    :shell => "rm -- {quoted}"
    // Without that option, git would read a name such as rock[1].png as a wildcard.
    :git => "git --literal-pathspecs rm -- {quoted}"
  }
}
