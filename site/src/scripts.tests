import ./input/reading
import ./input/sources { Sources }
import ./rules/decisions { Decisions }
import ./small_projects { imports, materials, rocks }

const awkward = Sources {
  files: "main 1\n-it's $(x).png 2\nb 4\na 1000",
  references: "a -> b, -it's $(x).png\nb -> a",
  shipped: "main",
  patterns: "*.png",
}

fn written(format: Format, pasted: Sources = awkward) -> Text {
  project = reading.read(pasted).project
  decisions = Decisions { deleted: Set.of(project.assets.map(asset => asset.path)) }
  write(format, project, Review(project, decisions), doubts.find(project))
}

test "a script removes a circle in one command, marks doubts and quotes odd names" {
  expect written(:shell) == """
    #!/bin/sh
    set -e
    # Removing 3 files frees 1,006 bytes.
    # Each file goes before the files that it uses.

    # These 2 files are a circle, and go together.
    rm -- a b
    # Doubtful: -it's $(x).png
    rm -- '-it'\\''s $(x).png'

    """
}

test "every format has the same files in the same order" {
  expect written(:list).lines().filter(line => line != "" and not line.starts_with("# "))
    == ["a", "b", "-it's $(x).png"]
  expect written(:git) == written(:shell).replace("rm --", "git --literal-pathspecs rm --")
}

test "a name that starts with # isn't taken for a comment in the plain list" {
  pasted = Sources { files: "1\t./main\n2\t./# old.png\n4\t./#a#", shipped: "main" }
  project = reading.read(pasted).project
  review = Review(project, Decisions { deleted: Set.of(["# old.png", "#a#"]) })
  listed = write(:list, project, review, doubts.find(project))
  expect listed.ends_with("\n\n./# old.png\n./#a#\n")
}

fn steps_written(format: Format, pasted: Sources) -> Text {
  written(format, pasted: pasted).cut_text("\n\n").1 else panic("a blank line ends the heading")
}

test "a file and its sidecars go in one command, and aren't called a circle" {
  expect steps_written(:shell, rocks)
    == "rm -- old.scene old.scene.meta\nrm -- rock.png rock.png.meta\nrm -- gone.png.meta\n"
  expect steps_written(:git, imports)
    == "git --literal-pathspecs rm -- a.png a.png.import a.png.import.meta\n"
  expect steps_written(:list, imports) == "a.png\na.png.import\na.png.import.meta\n"
}

test "two files that only share a sidecar aren't called a circle" {
  twins = Sources { ..materials, files: "boot.scene 1\na.meta 1\na 1\nA 1", references: "" }
  expect steps_written(:shell, twins) == "rm -- a A a.meta\n"
}

test "a circle that runs through a sidecar is counted without its sidecars" {
  expect steps_written(:shell, materials) == """
    # These 2 files are a circle, and go together with their sidecars.
    rm -- a.mat b.mat a.mat.meta b.mat.meta

    """
}
