// Lists a real folder, deletes every cluster, and runs the scripts that the page would give out.
import exec
import io
import /site/src/input/reading
import /site/src/input/sources { Sources }
import /site/src/rules/decisions { Decisions }
import /site/src/rules/doubts
import /site/src/rules/review { Review }
import /site/src/scripts { Format }

// A name that's badly quoted, or read as a wildcard, would remove one of these.
const in_game: List<Text> = ["main.scene", "a", "b", "rock1.png", "art/sea.png", "art/used.png"]

// The level uses all the rest, and the first two of those are a circle.
const level = "old/level.scene"

const held: List<Text> = [
  "old/ring 1.prefab", "old/ring 2.prefab", "a b", "*.png", "rock[1].png", "rock?.png", "art/*",
  "-rf", "--", "it's.png", "$(rm a)", "`rm b`", "x; rm a", "x && rm b", "x > made", "$HOME", "~",
  "#a", ":(top)a", ":!a", "x\"y.png", `12" vinyl.png`, "010 a.png", "Épée 語.png",
]

// This is the command that README.md gives.
const list_files = "find . -name .git -prune -o -type f -printf %s\\t%p\\n"

fn main() {
  for format in [Format.shell, :git] {
    check(format, is_level_missing: false)
    check(format, is_level_missing: true)
  }

  check(:shell, is_level_missing: false, is_from_spreadsheet: true)
}

// Just the leftovers go, but if the level can't be removed, nothing that it uses is.
fn check(format: Format, is_level_missing: Bool, is_from_spreadsheet: Bool = false) {
  expected_left = if is_level_missing { in_game + held } else { copy in_game }
  io.with_temp_folder(folder => {
    game: Path = "{folder}/game"
    io.make_folders("{game}/art")
    io.make_folders("{game}/old")
    for path in in_game + [level] + held { io.save(inside(game, path), "data", durable: false) }

    there = exec.Start { folder: game }
    _ = exec.output("git init --quiet", there, timeout: 20s)
    found = exec.output(list_files, there, timeout: 20s)
    files = if is_from_spreadsheet { as_spreadsheet(found) } else { found }
    io.save("{folder}/remove.sh", script_for(files, format))
    if is_level_missing { io.remove(inside(game, level)) }

    // Git only fails to remove a missing file if that was never committed.
    _ = exec.output("git add --all", there, timeout: 20s)
    _ = exec.output(
      "git -c user.name=Test -c user.email=test -c commit.gpgsign=false commit --quiet -m Start",
      there,
      timeout: 20s,
    )

    outcome = exec.run("sh ../remove.sh", there, timeout: 20s)
    left = io
      .walk(game, enter: name => name != ".git")
      .filter(entry => entry.stat.kind == :file)
      .map(entry => entry.name)
    if left.sorted() != expected_left.sorted() or (outcome.code() != 0) != is_level_missing {
      Console.print("{format.title}: it exited with {outcome.code()}, and left {left.join(", ")}")
      panic("a script didn't remove just what it should")
    }

    if exec.run("git --git-dir=.git fsck", there, timeout: 20s).code() != 0 {
      panic("a script damaged the project's history")
    }
  })
}

fn as_spreadsheet(found: Str) -> Text {
  found.lines().map(line => line.replace(`"`, `""`).replace("\t./", `,"`) + `"`).join("\r\n")
}

fn inside(folder: Path, name: Str) -> Path { folder.inside(name) else panic("a bad name") }

fn script_for(files: Str, format: Format) -> Text {
  var references = "main.scene -> a, b, rock1.png, art/sea.png, art/used.png\n"
  for path in held + ["art/used.png"] { references.add("{level} -> {path}\n") }
  references.add("{held[0]} -> {held[1]}\n{held[1]} -> {held[0]}\n")

  // The pattern makes every file doubtful, so that each odd name is in a comment too.
  checked = reading.read(Sources { files, references, shipped: "main.scene", patterns: "*" })
  if checked.problems.first() is some(problem) {
    Console.print(problem.message)
    panic("the lists were misread")
  }

  project = checked.project
  var decisions = Decisions {}
  for cluster in Review(project, Decisions {}).queue {
    for file in cluster.files { decisions.deleted.add(project.path(file)) }
  }

  scripts.write(format, project, Review(project, decisions), doubts.find(project))
}
