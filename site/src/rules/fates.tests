import ./drawn { SomeFile, closure, drawn_links, file_count, links_of, project_of }

test "a choice to delete is refused while a file that stays refers to it" {
  project = project_of(links_of(7, [(0, 1), (2, 3), (4, 5)]), [0], [])
  fates = decide(project, [:delete, :delete, :keep, :delete, :undecided, :delete, :delete])
  expect fates == [:in_game, :in_game, :kept, :kept, :leftover, :leftover, :deleted]
}

test "a circle is deleted whole or not at all" {
  project = project_of(links_of(2, [(0, 1), (1, 0)]), [], [])
  expect decide(project, [:delete, :undecided]) == [:leftover, :leftover]
  expect decide(project, [:delete, :delete]) == [:deleted, :deleted]
}

test "fates match a plain model" (
  pairs: List<(SomeFile, SomeFile)>,
  shipped: SomeFile,
  choices: [Choice; 9],
) {
  leads = closure(pairs)
  files = List.filled_by(file_count, file => file)
  expected = files.map(file => {
    sources = files.filter(from => leads[from][file])
    if leads[shipped][file] { return Fate.in_game }
    if sources.any(from => choices[from] == :keep) { return Fate.kept }
    if sources.all(from => choices[from] == :delete) { Fate.deleted } else { Fate.leftover }
  })

  expect decide(project_of(drawn_links(pairs), [shipped], []), choices) == expected
}
