// Mends decisions that an earlier version of the page saved under paths that it read differently.
import ./input/sources { unquote }
import ./rules/decisions { Decisions }
import ./rules/paths
import ./rules/project { Project }

// That version took "12"" vinyl.png" for a path, with all its quotes.
pub fn as_read_now(saved: Decisions, project: Project) -> Decisions {
  claim every asset in project.assets {
    if saved.kept.has(asset.path) { result.kept.has(asset.path) }
  }

  Decisions { kept: unquoted(saved.kept, project), deleted: unquoted(saved.deleted, project) }
}

fn unquoted(saved: Set<Text>, project: Project) -> Set<Text> {
  if not saved.keys().any(path => path.contains(`""`)) { return saved }
  listed = Set.of(project.assets.map(asset => asset.path))
  Set.of(saved.keys().map(path => {
    meant = paths.tidy(unquote(path))
    if listed.has(meant) and not listed.has(path) { meant } else { path }
  }))
}
