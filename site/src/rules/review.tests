import ./decisions { Moves }
import ./drawn { SomeFile, drawn_links, file_count, links_of, project_of }

test "every file is counted under one standing" {
  project = project_of(links_of(8, [(0, 1), (2, 3), (4, 6), (5, 6)]), [0], [])
  outcome = Review(project, Decisions { kept: Set.of(["f2"]), deleted: Set.of(["f7"]) })
  expect outcome.totals(project).map(total => (total.files, total.bytes))
    == [(2, 1 + 2), (2, 4 + 8), (1, 64), (2, 16 + 32), (1, 128)]
}

test "a circle is removed in one step, after what refers to it" {
  project = project_of(links_of(4, [(3, 1), (1, 2), (2, 1), (2, 0)]), [], [])
  outcome = Review(project, Decisions { deleted: Set.of(["f0", "f1", "f2", "f3"]) })
  expect outcome.steps(project) == [[3], [2, 1], [0]]
  expect outcome.freed == 15
}

test "deletions are dropped if their files are needed, or have gone" {
  project = project_of(links_of(3, [(0, 1)]), [], [])
  var decisions = Decisions { deleted: Set.of(["f1", "f2", "gone"]) }
  expect decisions.drop_refused(project) == 1
  expect decisions == Decisions { deleted: Set.of(["f2"]) }
}

test "among any keeps, a deletion frees just what its cluster showed" (
  pairs: List<(SomeFile, SomeFile)>,
  turns: List<(Bool, SomeFile)>,
) {
  project = project_of(drawn_links(pairs), [0], [])
  var decisions = Decisions {}, promised = 0
  for (keeps, file) in turns {
    before = Review(project, decisions)
    place = before.places[file] else continue
    if keeps {
      decisions.kept.add(project.path(file))
    } else {
      for held in before.queue[place].files { decisions.deleted.add(project.path(held)) }
      promised += before.queue[place].bytes
    }

    expect Review(project, decisions).freed == promised
  }
}

test "stopping after any step breaks no reference" (pairs: List<(SomeFile, SomeFile)>) {
  project = project_of(drawn_links(pairs), [0], [])
  everything = Decisions { deleted: Set.of(project.assets.map(asset => asset.path)) }
  var is_gone = List.filled(file_count, false)
  for step in Review(project, everything).steps(project) {
    for file in step { is_gone[file] = true }
    expect pairs.all(((from, to)) => is_gone[from] or not is_gone[to])
  }
}

test "a keep moves to its new spelling, or else waits for its file to come back" {
  project = project_of(links_of(3, []), [], [])
  var decisions = Decisions { kept: Set.of(["f0", "F1", "gone"]), deleted: Set.of(["f1", "f2"]) }
  expect decisions.carry_over(project) == Moves { rescued: 1 }
  expect decisions == Decisions { kept: Set.of(["f0", "f1", "gone"]), deleted: Set.of(["f2"]) }
}
