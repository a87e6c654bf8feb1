// The project that the saved lists describe, deciding about its files, and which cluster is open.
import ./history { Snapshot }
import ./input/endings
import ./input/folders
import ./input/reading
import ./rules/decisions { Decisions }
import ./rules/doubts as doubting
import ./rules/paths
import ./rules/project { Project }
import ./rules/review { Review }
import ./rules/sweep { Sweep }
import ./saved

var chosen_place: Size = 0

live parsed = reading.read(saved.sources)
live listed_endings = endings.listed_in(saved.sources.endings)
pub live project = @parsed.project
pub live problems = @parsed.problems
pub live has_errors = @parsed.has_errors()
pub live doubts = doubting.find(@project)
pub live review = Review(@project, saved.decisions)

// The decisions that are in force, which each new one starts from. What's saved may be from a
// version of the page that read the lists differently, so a deletion that's refused now is left
// out, or a later change could bring it back.
pub live decisions = Decisions {
  kept: saved.decisions.kept,
  deleted: path_set(@review.removals, @project),
}

pub live place: Size = min(@chosen_place, max(@review.queue.size - 1, 0))
pub live open_cluster = @review.queue.get(@place)

pub fn return_to_sample() {
  saved.forget()
  history.clear()
  @chosen_place = 0
}

pub fn open(wanted: Int) {
  if 0 <= wanted < @review.queue.size { @chosen_place = wanted }
}

// A match is always marked. What a match uses only needs a mark if it could be deleted.
pub fn is_doubtful(file: Size) -> Bool {
  claim if @project.has_match(file) { result }
  claim if not @review.fates[file].is_protected() { result == @project.might_load(file) }

  @doubts[file] == :matched or (@doubts[file] == :needed and not @review.fates[file].is_protected())
}

pub fn without_doubtful(files: [Size]) -> List<Size> {
  claim every file in result { files.has(file) and not @project.has_match(file) }
  claim every file in files {
    if not @review.fates[file].is_protected() { result.has(file) != @project.might_load(file) }
  }

  files.filter(file => not is_doubtful(file))
}

// The key of the folder that the file is in. It's empty for a file at the top.
pub fn folder_of(file: Size) -> Text { paths.folder(@parsed.catalog.keys[file]) }

// What deleting the folder with this key would add to the removal list.
pub fn sweep_of(folder: Str) -> Sweep {
  // It takes nothing that's in use, and nothing from outside the folder but the folder's sidecars.
  claim every file in result.files {
    @review.fates.get(file) == :leftover
      and folders.belongs_to(folder, @parsed.catalog.keys, @listed_endings, @project.sidecars, file)
  }

  wanted = folders.contents(folder, @parsed.catalog, @listed_endings, @project.sidecars)
  Sweep(@project, @review.fates, wanted)
}

// Each path is that of a file that's on the removal list already, or is among the chosen ones.
spec fn are_meant(deleted: Set<Text>, project: Project, removals: [Size], chosen: [Size]) -> Bool {
  every path in deleted {
    any file in removals + chosen { project.assets.get(file)?.path == path }
  }
}

pub fn keep(file: Size) {
  claim before decide(next) { are_meant(next.deleted, @project, @review.removals, []) }

  var next = copy @decisions
  for member in @project.sidecars.family([file]) { next.kept.add(@project.path(member)) }
  decide(next)
}

pub fn delete(files: [Size]) {
  claim before decide(next) { are_meant(next.deleted, @project, @review.removals, files) }

  decide(with_deleted(@decisions, @project, @review.removals, files))
}

// This loop is outside `delete` so that its proof needn't read the page's state.
fn with_deleted(
  earlier: Decisions,
  project: Project,
  removals: [Size],
  files: [Size],
) -> Decisions {
  claim if are_meant(earlier.deleted, project, removals, []) {
    are_meant(result.deleted, project, removals, files)
  }

  var next = copy earlier
  for file in files { next.deleted.add(project.path(file)) }
  next
}

// What the file refers to comes off the removal list with it.
pub fn undecide(file: Size) {
  claim before decide(next) { are_meant(next.deleted, @project, @review.removals, []) }

  var next = copy @decisions
  for member in @project.sidecars.family([file]) {
    invariant are_meant(next.deleted, @project, @review.removals, [])

    _ = next.kept.swap_remove(@project.path(member))
    _ = next.deleted.swap_remove(@project.path(member))
  }

  decide(next)
}

// The open cluster stays open if it's still in the queue, even if it has moved.
fn decide(take next: Decisions) {
  lead = @open_cluster?.lead
  next.drop_refused(@project)
  if next == @decisions { return }
  history.record(snapshot())
  saved.set_decisions(next)
  if lead is some(file) and @review.places[file] is some(moved_to) { @chosen_place = moved_to }
}

pub fn step_back() {
  if history.step_back(snapshot()) is some(wanted) { return_to(wanted) }
}

pub fn step_forward() {
  if history.step_forward(snapshot()) is some(wanted) { return_to(wanted) }
}

fn snapshot() -> Snapshot { Snapshot { decisions: @decisions, place: @place } }

fn return_to(wanted: Snapshot) {
  saved.set_decisions(wanted.decisions)
  @chosen_place = wanted.place
}

fn path_set(files: [Size], project: Project) -> Set<Text> {
  claim are_meant(result, project, files, [])

  var found = Set<Text>()
  for file in files { found.add(project.path(file)) }
  found
}
