import ./drawn { SomeFile, closure, drawn_links, file_count, links_of, project_of }
import ./fates { Choice, decide }

fn queue_after(project: Project, deleted: [Size]) -> List<Cluster> {
  choices = List.filled_by(project.file_count(), file => {
    if deleted.has(file) { Choice.delete } else { Choice.undecided }
  })

  queue(project, decide(project, choices))
}

test "a file that two clusters hold counts for neither, until one of them goes" {
  project = project_of(links_of(5, [(1, 3), (2, 3), (3, 4), (1, 0)]), [0], [])
  expect queue_after(project, []).map(cluster => cluster.bytes) == [4, 2]
  expect queue_after(project, [2]) == [Cluster { lead: 1, files: [1, 3, 4], bytes: 2 + 8 + 16 }]
}

test "a circle that nothing refers to is one cluster, and each of its files counts once" {
  project = project_of(links_of(4, [(1, 2), (2, 3), (3, 1), (3, 0), (3, 0)]), [], [])
  expect queue_after(project, []) == [Cluster { lead: 3, files: [3, 1, 2, 0], bytes: 15 }]
}

test "the files that a deleted file held become clusters of their own" {
  project = project_of(links_of(4, [(0, 1), (0, 2), (1, 3)]), [], [])
  expect queue_after(project, [0]).map(cluster => cluster.bytes) == [2 + 8, 4]
}

test "clusters match a plain model" (pairs: List<(SomeFile, SomeFile)>, shipped: SomeFile) {
  leads = closure(pairs)
  leftovers = List.filled_by(file_count, file => file).filter(file => not leads[shipped][file])
  tops = leftovers.filter(top => leftovers.all(other => leads[top][other] or not leads[other][top]))

  var expected = Set<Int>()
  for top in tops {
    rivals = tops.filter(other => not leads[top][other])
    held = leftovers.filter(file => leads[top][file] and not rivals.any(it => leads[it][file]))
    expected.add(held.sum(file => 1 << file))
  }

  found = queue_after(project_of(drawn_links(pairs), [shipped], []), [])
  expect Set.of(found.map(cluster => cluster.bytes)) == expected
}

test "deleting cluster after cluster frees all that the game doesn't use" (
  pairs: List<(SomeFile, SomeFile)>,
) {
  project = project_of(drawn_links(pairs), [0], [])
  var deleted = List<Size>(), freed = 0
  while queue_after(project, deleted).first() is some(cluster) {
    deleted.extend(cluster.files)
    freed += cluster.bytes
  }

  is_used = closure(pairs)[0]
  expect freed
    == List.filled_by(file_count, file => if is_used[file] { 0 } else { 1 << file }).sum()
}
