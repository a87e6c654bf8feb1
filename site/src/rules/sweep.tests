import ./decisions { Decisions }
import ./drawn { SomeFile, closure, drawn_links, file_count, links_of, project_of }
import ./review { Review }

fn sweep_of(project: Project, wanted: [Size]) -> Sweep {
  Sweep(project, Review(project, Decisions {}).fates, wanted)
}

test "a file that only wanted files share goes too, and after them" {
  sweep = sweep_of(project_of(links_of(4, [(1, 0), (2, 0), (2, 3)]), [], []), [0, 1, 2])
  expect sweep.files.sorted() == [0, 1, 2] and sweep.files.last() == 0
  expect (sweep.bytes, sweep.spared) == (1 + 2 + 4, 0)
}

test "a file that ships, or that another leftover uses, stays with all that it leads to" {
  project = project_of(links_of(6, [(0, 1), (2, 3), (3, 4), (5, 4)]), [0], [])
  expect sweep_of(project, [0, 1, 3, 4, 5]) == Sweep { files: [5], bytes: 32, spared: 4 }
}

test "part of a circle can't go" {
  project = project_of(links_of(2, [(0, 1), (1, 0)]), [], [])
  expect sweep_of(project, [0]) == Sweep { files: [], bytes: 0, spared: 1 }
  expect sweep_of(project, [0, 1]).bytes == 3
}

type Few<T> = List<T> where it.size <= 8

test "a sweep matches a plain model, and is just what deleting its files adds" (
  pairs: Few<(SomeFile, SomeFile)>,
  shipped: SomeFile,
  kept: SomeFile?,
  deleted: Few<SomeFile>,
  unwanted: Few<SomeFile>,
) {
  project = project_of(drawn_links(pairs), [shipped], [])
  var decisions = Decisions { deleted: Set.of(deleted.map(file => "f{file}")) }
  if kept is some(file) { decisions.kept.add("f{file}") }
  decisions.drop_refused(project)
  before = Review(project, decisions)

  leads = closure(pairs)
  present = List.filled_by(file_count, file => Size(file)).filter(it => not before.removals.has(it))
  staying =
    present.filter(file => file == shipped or kept == file or unwanted.any(it => it == file))
  going = present.filter(file => not staying.any(it => leads[it][file]))

  wanted = List
    .filled_by(file_count, file => Size(file))
    .filter(file => not unwanted.any(it => it == file))
  sweep = Sweep(project, before.fates, wanted)
  expect sweep.files.sorted() == going and sweep.bytes == going.sum(file => 1 << file)
  expect sweep.spared == wanted.count(file => present.has(file) and not going.has(file))

  for file in sweep.files { decisions.deleted.add("f{file}") }
  expect Review(project, decisions).freed == before.freed + sweep.bytes
}
