import ./input/reading
import ./input/sources { Sources }
import ./rules/decisions { Decisions }
import ./rules/drawn { SomeFile, drawn_links, links_of, project_of }
import ./rules/review { Review }
import ./small_projects { imports, materials, rocks }

fn diagrams(project: Project) -> List<Diagram> {
  Review(project, Decisions {}).queue.map(cluster => of(cluster, project))
}

test "a diagram has a cluster's own references, and stops at the first file outside it" {
  project = project_of(links_of(5, [(0, 1), (1, 0), (1, 2), (2, 2), (0, 3), (3, 4)]), [3], [])
  shown = diagrams(project)[0]
  expect shown.nodes.map(node => (node.file, node.is_member))
    == [(0, true), (1, true), (2, true), (3, false)]
  expect shown.arrows.map(arrow => (arrow.from.file, arrow.to.file))
    == [(0, 1), (0, 3), (1, 0), (1, 2)]
}

test "a wide cluster shows its largest files, and a deep one its first" {
  wide = project_of(links_of(30, List.filled_by(29, at => (Size(0), Size(at + 1)))), [], [])
  expect diagrams(wide)[0].nodes.map(node => node.file) == [0, 29, 28, 27, 26, 25, 24, 23, 22]
  deep = project_of(links_of(30, List.filled_by(29, at => (Size(at), Size(at + 1)))), [], [])
  expect diagrams(deep)[0].nodes.map(node => node.file) == [0, 1, 2, 3, 4]
}

fn touches(node: Node, point: (Int, Int)) -> Bool {
  0 <= point.0 - node.x <= box_width and 0 <= point.1 - node.y <= node.height
}

test "boxes fit without overlapping, and arrows join them" (pairs: List<(SomeFile, SomeFile)>) {
  for shown in diagrams(project_of(drawn_links(pairs), [0], [])) {
    for at, node in shown.nodes {
      expect 0 <= node.x <= shown.width - box_width and 0 <= node.y <= shown.height - node.height
      expect shown.nodes[..at].all(it => it.x != node.x or (it.y - node.y).abs() > node.height)
    }

    expect shown.arrows.all(it => touches(it.from, it.curve()[0]) and touches(it.to, it.curve()[3]))
  }
}

// Each box of the largest cluster's diagram with all that's in it, and then each arrow.
fn drawing(pasted: Sources) -> List<Text> {
  project = reading.read(pasted).project
  shown = diagrams(project)[0]
  shown.nodes.map(it => ([it.file] + it.sidecars).map(file => Text(project.path(file))).join(" "))
    + shown.arrows.map(it => "{project.path(it.from.file)} -> {project.path(it.to.file)}")
}

test "a file's sidecars are in its box, and their arrows are that box's" {
  expect drawing(imports) == ["a.png a.png.import a.png.import.meta"]
  expect drawing(materials)
    == ["a.mat a.mat.meta", "b.mat b.mat.meta", "a.mat -> b.mat", "b.mat -> a.mat"]
  expect drawing(Sources {
    ..rocks,
    references: "boot.scene -> sea.png\nrock.png.meta -> sea.png.meta",
  }) == ["rock.png rock.png.meta", "sea.png sea.png.meta", "rock.png -> sea.png"]
}

test "a sidecar that two files share is drawn once" {
  expect drawing(Sources { ..materials, files: "boot.scene 1\na.meta 1\na 1\nA 1", references: "" })
    == ["a a.meta", "A", "a -> A", "A -> a"]
}

test "the sidecars of folders outside a cluster don't crowd out the assets that it uses" {
  names = List.filled_by(8, at => "a/b/{at}.png") + ["a/b/top", "a/b/boot", "a.meta", "a/b.meta"]
  pasted = Sources {
    files: names.map(name => "{name} 9\n").join("") + "x.png 1\ny.png 1",
    references: "a/b/top -> a/b/*.png, x.png, y.png",
    shipped: "a/b/boot\n?.png",
    endings: ".meta",
  }

  expect drawing(pasted)[9..11] == ["x.png", "y.png"]
}
