import ./rules/decisions { Decisions }
import ./rules/drawn { SomeFile, drawn_links, links_of, project_of }
import ./rules/review { Review }

fn diagrams(project: Project) -> List<Diagram> {
  Review(project, Decisions {}).queue.map(cluster => of(cluster, project))
}

test "a diagram has a cluster's own references, and stops at the first file outside it" {
  project = project_of(links_of(5, [(0, 1), (1, 0), (1, 2), (2, 2), (0, 3), (3, 4)]), [3], [])
  shown = diagrams(project)[0]
  expect shown.nodes.map(node => (node.file, node.is_member))
    == [(0, true), (1, true), (2, true), (3, false)]
  expect shown.arrows.map(arrow => (arrow.from.file, arrow.to.file))
    == [(0, 1), (0, 3), (1, 0), (1, 2)]
}

test "a wide cluster shows its largest files, and a deep one its first" {
  wide = project_of(links_of(30, List.filled_by(29, at => (Size(0), Size(at + 1)))), [], [])
  expect diagrams(wide)[0].nodes.map(node => node.file) == [0, 29, 28, 27, 26, 25, 24, 23, 22]
  deep = project_of(links_of(30, List.filled_by(29, at => (Size(at), Size(at + 1)))), [], [])
  expect diagrams(deep)[0].nodes.map(node => node.file) == [0, 1, 2, 3, 4]
}

fn touches(node: Node, point: (Int, Int)) -> Bool {
  0 <= point.0 - node.x <= box_width and 0 <= point.1 - node.y <= box_height
}

test "boxes fit without overlapping, and arrows join them" (pairs: List<(SomeFile, SomeFile)>) {
  for shown in diagrams(project_of(drawn_links(pairs), [0], [])) {
    for at, node in shown.nodes {
      expect 0 <= node.x <= shown.width - box_width and 0 <= node.y <= shown.height - box_height
      expect shown.nodes[..at].all(it => it.x != node.x or (it.y - node.y).abs() > box_height)
    }

    expect shown.arrows.all(it => touches(it.from, it.curve()[0]) and touches(it.to, it.curve()[3]))
  }
}
