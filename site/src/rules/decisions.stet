// What someone has decided so far. Files are named by path, so that the decisions still make sense
// after a newer file list is pasted in.
import json { Json }
import ./fates { Choice, decide }
import ./paths
import ./project { Project }

pub data Decisions { kept: Set<Text> = Set(), deleted: Set<Text> = Set() }
pub Decisions is Json

pub fn Decisions.choices(self, project: Project) -> List<Choice> {
  project.assets.map(asset => @choice(asset.path))
}

fn Decisions.choice(self, path: Str) -> Choice {
  if @kept.has(path) { :keep } else if @deleted.has(path) { :delete } else { :undecided }
}

// The deletions that would be forgotten, because the project has no file with just that path.
pub fn Decisions.unlisted_deletions(self, project: Project) -> List<Text> {
  claim every path in @deleted { result.has(path) != project.lists(path) }
  claim every path in result { @deleted.has(path) }

  listed = Set.of(project.assets.map(asset => asset.path))
  @deleted.keys().filter(path => not listed.has(path))
}

// How many sidecars joined the removal list, and how many listed files had to come off it.
pub data Moves { joined: Int = 0, rescued: Int = 0 }

// Fits the decisions to a newer project.
pub fn Decisions.carry_over(edit self, project: Project) -> Moves {
  // A file that was kept is still kept, however the newer list spells it.
  claim every path in old @kept {
    every asset in project.assets {
      if asset.path == path
          or (paths.key(asset.path) == paths.key(path) and not project.lists(path)) {
        @kept.has(asset.path)
      }
    }
  }

  // Nothing more is deleted, apart from the sidecars of deleted files.
  claim every path in @deleted {
    (old @deleted).has(path) or goes_with(old @deleted, project, path)
  }

  @kept = respell(@kept, project.assets.map(asset => asset.path))
  joining = sidecars_to_join(@deleted, project)
  @deleted = Set.of(@deleted.keys() + joining)
  refused = @drop_refused(project)
  joined = joining.count(path => @deleted.has(path))
  Moves { joined, rescued: refused - (joining.size - joined) }
}

// The path is that of a deleted file, or of its sidecar, or of that one's, and so on.
spec fn goes_with(deleted: Set<Text>, project: Project, path: Text) -> Bool {
  opaque

  any sidecar, asset in project.assets {
    asset.path == path and any file, owner in project.assets {
      deleted.has(owner.path) and project.sidecars.of_files.reaches(file, sidecar)
    }
  }
}

fn sidecars_to_join(deleted: Set<Text>, project: Project) -> List<Text> {
  claim every path in result { goes_with(deleted, project, path) }

  is_deleted = project.assets.map(asset => deleted.has(asset.path))
  var joining = List<Text>()
  for file, goes in project.sidecars.of_files.reach(is_deleted) {
    if goes and not is_deleted[file] { joining.push(project.path(file)) }
  }

  joining
}

// A path that isn't listed gives way to those that differ only in spelling. If there are none it
// stays, in case its file comes back.
fn respell(kept: Set<Text>, listed: [Text]) -> Set<Text> {
  exact = Set.of(listed)
  unlisted_keys =
    Set.of(kept.keys().filter(path => not exact.has(path)).map(path => paths.key(path)))
  found = listed.filter(path => unlisted_keys.has(paths.key(path)))
  found_keys = Set.of(found.map(path => paths.key(path)))
  unmoved = kept.keys().filter(path => exact.has(path) or not found_keys.has(paths.key(path)))
  Set.of(unmoved + found)
}

// Forgets the deletions that can't go ahead, so that none takes effect later by surprise. It
// returns how many of those files are still in the project.
pub fn Decisions.drop_refused(edit self, project: Project) -> ignorable Size {
  claim identical(@kept, old @kept)
  claim every path in @deleted { (old @deleted).has(path) }

  var allowed = Set<Text>(), refused: Size = 0
  for file, fate in decide(project, @choices(project)) {
    if fate == :deleted {
      allowed.add(project.path(file))
    } else if @deleted.has(project.path(file)) {
      refused += 1
    }
  }

  @deleted = allowed
  refused
}
