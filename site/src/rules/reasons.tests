import ./drawn { links_of, project_of }

test "the chain is the shortest from a shipped file, even if a kept one is nearer" {
  project = project_of(links_of(7, [(0, 1), (1, 2), (2, 3), (0, 2), (4, 3), (4, 5)]), [0], [])
  decisions = Decisions { kept: Set.of(["f4"]) }
  expect protecting_chain(3, project, decisions) == [0, 2, 3]
  expect protecting_chain(5, project, decisions) == [4, 5]
  expect protecting_chain(0, project, decisions) == [0]
  expect protecting_chain(6, project, decisions).is_empty()
}
