import ../rules/paths
import ./endings
import ./reading
import ./sources { Sources }

// What goes with the folder of the first of these files.
fn contents_for(files: [Text], pasted_endings: Str = "") -> List<Text> {
  checked = reading.read(Sources {
    files: files.map(path => "{path} 1\n").join("") + "boot 1",
    shipped: "boot",
    endings: pasted_endings,
  })

  expect not checked.has_errors()
  (project, catalog) = (checked.project, checked.catalog)
  contents(
    paths.folder(catalog.keys[0]),
    catalog,
    endings.listed_in(pasted_endings),
    project.sidecars,
  )
    .map(file => Text(project.path(file)))
    .sorted()
}

test "a folder has its files at any depth, and none of a folder with a like name" {
  expect contents_for(["old/a", "old/x/y/b", "old2/c", "old.png", "art/old/d", "ol/e"])
    == ["old/a", "old/x/y/b"]
}

test "a folder's name is compared widely" {
  expect contents_for(["Épée/a", "/épée/b", "E\u{301}PE\u{301}E/c", `res://épée\d`, "epee/e"]).size
    == 4
}

test "a folder's name is never a wildcard" {
  folder = each("o*", "ol?", "**")
  expect contents_for(["{folder}/a", "old/b", "old.meta"], ".meta") == ["{folder}/a"]
}

test "the folder above the project doesn't have what's further up" {
  expect contents_for(["../a", "../x/b", "../../c", "../..d/e"]) == ["../..d/e", "../a", "../x/b"]
}

test "a folder's own sidecars go with it, and so do theirs, but not its parent's or a stray" {
  own: List<Text> = ["a/.m/b", "a/.M.meta", "a/.m.meta.uid", "a/.m/.uid"]
  others: List<Text> = ["a.meta", "a/.meta", "a/.m.uid.meta", "a/.m2.meta", "a/.m.import"]
  expect contents_for(own + others, ".meta\n.uid") == own.sorted()
}

test "a sidecar that fits two endings is found once" {
  expect contents_for(["d/a", "d.x", "d.x.y"], ".x\n.y\n.x.y") == ["d.x", "d.x.y", "d/a"]
}

test "a file that shares the folder's sidecar isn't the folder's" {
  expect contents_for(["d/a", "D", "d.meta"], ".meta") == ["d.meta", "d/a"]
}
