import ../input/outcomes { queued }
import ../input/reading
import ../input/sources { Sources }
import ../large
import ../small_projects { folders, imports, materials, rocks }
import ./decisions { Decisions, Moves }
import ./doubts
import ./project { Project }
import ./review { Review }

test "a file and its sidecars are in one cluster, which is named for the file" {
  expect queued(Sources { ..rocks, endings: each(".meta", "META", "*.meta", ".meta\n.uid") })
    == ["old.scene 624", "gone.png.meta 32"]
  expect queued(imports) == ["a.png 111"] and queued(materials) == ["a.mat 33"]
}

test "with no endings, a sidecar is a cluster of its own" {
  expect queued(Sources { ..rocks, endings: "" }) == [
    "old.scene 600", "gone.png.meta 32", "rock.png.meta 16", "old.scene.meta 8", "sea.png.meta 4",
    "boot.scene.meta 2",
  ]
}

test "whatever ships or refers to a sidecar holds its file" {
  references = "{imports.references}\nboot.scene -> a.png.import.meta"
  expect queued(Sources { ..imports, references }).is_empty()
  expect queued(Sources { ..rocks, shipped: "*.meta" }).is_empty()
}

test "a folder's sidecar holds nothing in the folder, even if it ships" {
  expect queued(Sources { ..folders, shipped: each("boot.scene", "boot.scene\nart/old.meta") })
    == ["art/old/a.png 508", "art/old/b.png 70"]
}

test "no cluster of a large game is named for a sidecar" {
  set_time_limit(120s)
  clusters = queued(large.unity_game(".meta"))
  expect clusters.size == 1050 and not clusters.any(cluster => cluster.contains(".meta"))
}

// The steps that remove all that doesn't ship.
fn steps_of(pasted: Sources) -> List<Text> {
  project = reading.read(pasted).project
  everything = Decisions { deleted: Set.of(project.assets.map(asset => asset.path)) }
  Review(project, everything)
    .steps(project)
    .map(step => step.map(file => Text(project.path(file))).join(" "))
}

test "a sidecar goes in its file's step, after it, and a folder's goes after all that's inside" {
  expect steps_of(imports) == ["a.png a.png.import a.png.import.meta"]
  expect steps_of(materials) == ["a.mat b.mat a.mat.meta b.mat.meta"]
  expect steps_of(folders) == ["art/old/a.png art/old/a.png.meta", "art/old/b.png", "art/old.meta"]
  expect steps_of(Sources { ..folders, references: "art.meta -> art/" })
    == ["art/sea.png art/old/a.png art/old/b.png art/old/a.png.meta art/old.meta art.meta"]
}

test "sidecars leave each level's files together on the removal list" {
  names = ["boot", "a.png", "b.png", "a.scene", "b.scene"]
  pasted = Sources {
    files: names.map(name => "{name} 1\n{name}.meta 1\n").join(""),
    references: "a.scene -> a.png\nb.scene -> b.png",
    shipped: "boot",
    endings: ".meta",
  }

  expect steps_of(pasted)
    == ["a.scene a.scene.meta", "a.png a.png.meta", "b.scene b.scene.meta", "b.png b.png.meta"]
}

// A drawn project has some of these paths. Two of them differ only by case, and one is a file
// that's named like a folder.
const drawn_paths: List<Text> = [
  "a.meta.meta", "a.meta", "a", "A", "a.uid", "d.meta", "d.meta.uid", "d/b.meta", "d/b", "d/e.META",
  "d/e/c", "d/e/c.uid", "D", "d/e/f", "g.meta", "g.meta.uid",
]

type Slot = Int where 0 <= it < 16
type Few<T> = List<T> where it.size <= 5

data Drawn { left_out: Few<Slot>, pairs: Few<(Slot, Slot)>, shipped: Few<Slot>, has_uid: Bool }

fn Drawn.paths(self) -> List<Text> {
  drawn_paths.filter(path => not @left_out.any(slot => drawn_paths[slot] == path)) + ["boot"]
}

fn Drawn.endings(self) -> List<Text> {
  if @has_uid { [".meta", ".uid"] } else { [".meta"] }
}

// File n has 2^n bytes, so that a total shows just which files are in it.
fn Drawn.project(self) -> Project {
  paths = @paths()
  shipped = @shipped.map(slot => drawn_paths[slot]).filter(path => paths.has(path))
  pairs = @pairs.map(((from, to)) => (drawn_paths[from], drawn_paths[to]))
  checked = reading.read(Sources {
    files: List.filled_by(paths.size, at => "{paths[at]} {1 << at}").join("\n"),
    references: pairs.map(((from, to)) => "{from} -> {to}").join("\n"),
    shipped: (shipped + ["boot"]).join("\n"),
    patterns: "c.uid",
    endings: @endings().join("\n"),
  })

  expect not checked.has_errors()
  checked.project
}

// The ticket's words, tried on one pair of files at a time.
fn Drawn.is_sidecar_of(self, sidecar: Size, file: Size) -> Bool {
  paths = @paths()
  @endings().any(ending => paths[sidecar].lower_ascii() == paths[file].lower_ascii() + ending)
}

fn Drawn.is_sidecar_above(self, sidecar: Size, file: Size) -> Bool {
  paths = @paths()
  @endings().any(ending => {
    paths[sidecar].lower_ascii().strip_suffix(ending) is some(folder)
      and paths[file].lower_ascii().starts_with("{folder}/")
  })
}

// `result[a][b]` says whether b has to stay if a does.
fn Drawn.holds(self, project: Project) -> List<List<Bool>> {
  count = project.file_count()
  var holds = List.filled_by(count, a => {
    List.filled_by(count, b => {
      a == b
        or project.references.targets[a].has(b)
        or @is_sidecar_of(a, b)
        or @is_sidecar_of(b, a)
        or @is_sidecar_above(b, a)
    })
  })

  for via in 0..count {
    for a in 0..count {
      for b in 0..count {
        if holds[a][via] and holds[via][b] { holds[a][b] = true }
      }
    }
  }

  holds
}

test "clusters and doubts match a plain model" (drawn: Drawn) {
  project = drawn.project()
  holds = drawn.holds(project)
  files = List.filled_by(project.file_count(), file => Size(file))
  leftovers =
    files.filter(file => not files.any(it => project.assets[it].is_shipped and holds[it][file]))
  tops = leftovers.filter(top => leftovers.all(other => holds[top][other] or not holds[other][top]))
  var expected = Set<Int>()
  for top in tops {
    rivals = tops.filter(other => not holds[top][other])
    held = leftovers.filter(file => holds[top][file] and not rivals.any(it => holds[it][file]))
    expected.add(held.sum(file => 1 << file))
  }

  queue = Review(project, Decisions {}).queue
  expect Set.of(queue.map(cluster => cluster.bytes)) == expected
  expect queue.all(cluster => not files.any(file => drawn.is_sidecar_of(cluster.lead, file)))

  matched = files.filter(file => project.path(file) == "d/e/c.uid")
  expect doubts.find(project).map(doubt => doubt != :clear)
    == files.map(file => matched.any(it => holds[it][file]))
}

test "whatever is decided, no step parts a sidecar from its file, or from a folder that's in use" (
  drawn: Drawn,
  spared: Few<Slot>,
) {
  project = drawn.project()
  deleted = drawn_paths.filter(path => not spared.any(slot => drawn_paths[slot] == path))
  review = Review(project, Decisions { deleted: Set.of(deleted) })
  steps = review.steps(project)
  for sidecar in 0..project.file_count() {
    for file in 0..project.file_count() {
      if drawn.is_sidecar_of(sidecar, file) {
        expect review.standing(file) == review.standing(sidecar)
        expect review.places[file] == review.places[sidecar]
        expect steps.all(step => step.has(file) == step.has(sidecar))
      }

      is_due = drawn.is_sidecar_of(sidecar, file) or drawn.is_sidecar_above(sidecar, file)
      if is_due and review.removals.find(sidecar) is some(at) {
        expect review.removals[..at].has(file)
      }
    }
  }
}

test "a build adds and takes off just the deletions that a plain model does" (
  drawn: Drawn,
  spared: List<Slot>,
  kept: Slot?,
) {
  project = drawn.project()
  (holds, paths) = (drawn.holds(project), drawn.paths())
  files = List.filled_by(paths.size, file => Size(file))
  chosen = files.filter(file => not spared.any(slot => drawn_paths[slot] == paths[file]))
  var decisions = Decisions { deleted: Set.of(chosen.map(file => paths[file])) }
  if kept is some(slot) { decisions.kept.add(drawn_paths[slot]) }

  // A keep whose path isn't listed moves to another spelling.
  is_kept = paths.map(path => {
    decisions.kept.any(it => if paths.has(it) { it == path } else { it.equals_no_case_ascii(path) })
  })

  var wanted = copy chosen
  for _ in files {
    wanted = files.filter(file => wanted.any(it => it == file or drawn.is_sidecar_of(file, it)))
  }

  staying = files.filter(file => {
    project.assets[file].is_shipped or is_kept[file] or not wanted.has(file)
  })

  going = wanted.filter(file => not staying.any(it => holds[it][file]))
  expect decisions.carry_over(project) == Moves {
    joined: going.count(file => not chosen.has(file)),
    rescued: chosen.count(file => not going.has(file)),
  }

  expect decisions.deleted == Set.of(going.map(file => paths[file]))
}
