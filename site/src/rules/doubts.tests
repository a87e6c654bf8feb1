import ./drawn { links_of, project_of }

test "doubt spreads to what a matching file refers to, and not to what refers to it" {
  project = project_of(links_of(5, [(0, 1), (1, 2), (2, 3)]), [], ["nothing", "f1", "*3"])
  expect find(project) == [:clear, :matched, :needed, :matched, :clear]
}
