// The page's state: the project, what's been decided about it, and which cluster is open.
import storage
import extra/undo
import ./input/endings
import ./input/file_list
import ./input/folders
import ./input/reading
import ./input/sources { Sources }
import ./rules/decisions { Decisions, Moves }
import ./rules/doubts as doubting
import ./rules/paths
import ./rules/project { Project }
import ./rules/review { Review }
import ./rules/sweep { Sweep }
import ./sample/sample

// Each step is a copy of all the decisions, which may name tens of thousands of files.
const undo_steps = 200

// Undo also goes back to the cluster that was open.
type Snapshot { decisions: Decisions, place: Size }

type Origin = saved | unreadable | sample

// A browser that has lost the file with the lists refuses to read them, and that stands even once
// they're forgotten. One that refuses the decisions too may just allow the page no storage.
table origin_of(
  is_damaged: Bool,
  is_read: Bool,
  is_refused: Bool,
  is_all_refused: Bool,
  is_forgotten: Bool,
) -> Origin {
  true | _    | _    | _     | _     => :unreadable
  _    | true | _    | _     | _     => :saved
  _    | _    | true | false | false => :unreadable
  _    | _    | _    | _     | _     => :sample
}

// A real project's lists are too large for a slot, so each of these is a collection of one record.
const record = "current"
live saved_sources = storage.records<Sources>("sources", on.outside_change: @history.clear())
live saved_decisions = storage.records<Decisions>("decisions", on.outside_change: @history.clear())

var has_forgotten = false
var chosen_place: Size = 0
var history = undo.History<Snapshot>.new(max_steps: undo_steps)

pub live is_loading = @saved_sources.is_loading or @saved_decisions.is_loading

live origin = origin_of(
  @saved_sources.unreadable.has(record),
  @saved_sources.all.has(record),
  @saved_sources.is_unavailable,
  @saved_decisions.is_unavailable,
  @has_forgotten,
)

pub live is_sample = @origin == :sample
pub live are_lists_unreadable = @origin == :unreadable

// Lists that can't be read count as empty ones, which give no queue.
pub live sources = if @are_lists_unreadable {
  Sources {}
} else {
  @saved_sources.all.get(record) else sample.lanternfall
}

live recorded = @saved_decisions.all.get(record) else Decisions {}
pub live are_decisions_unreadable = @saved_decisions.unreadable.has(record)

live parsed = reading.read(@sources)
live listed_endings = endings.listed_in(@sources.endings)
pub live project = @parsed.project
pub live problems = @parsed.problems
pub live has_errors = @parsed.has_errors()
pub live doubts = doubting.find(@project)
pub live review = Review(@project, @recorded)

// What's recorded may be from a version of the page that read the lists differently. A deletion
// that's refused now is left out, or a later change could bring it back.
pub live decisions = Decisions {
  kept: @recorded.kept,
  deleted: paths_of(@review.removals, @project),
}

// What newer lists start from. Lists with an error are only partly read, so they can't say which
// deletions to leave out.
pub live carried = if @is_sample {
  Decisions {}
} else if @are_lists_unreadable or @has_errors {
  @recorded
} else {
  @decisions
}

pub live place: Size = min(@chosen_place, max(@review.queue.size - 1, 0))
pub live open_cluster = @review.queue.get(@place)
pub live can_undo = @history.can_undo()
pub live can_redo = @history.can_redo()

// Saved lists are read afresh, which may give a decided file another path than it was saved under.
task update_older_paths {
  run while not @is_loading

  updated = file_list.as_read_now(@recorded, @project)
  if updated != @recorded { @saved_decisions.set(record, updated) }
}

// The deletions that a build of this project would forget.
pub fn unlisted_deletions(newer: Project) -> List<Text> {
  claim result.is_empty() == every path in @carried.deleted { newer.lists(path) }

  unlisted = @carried.unlisted_deletions(newer)
  prove unlisted.is_empty() or (@carried.deleted.has(unlisted[0]) and not newer.lists(unlisted[0]))
  unlisted
}

// Decisions carry over.
pub fn use_sources(pasted: Sources) -> Moves {
  proved require not reading.read(pasted).has_errors()

  // Saved lists that can't be read are no reason to start from fewer decisions.
  claim before Decisions.carry_over(start, _) {
    if old @saved_sources.unreadable.has(record) { start == old @recorded }
  }

  if pasted == @sources { return Moves {} }

  // A build decides nothing, so it mustn't hide that this project's decisions were lost.
  are_lost = @are_decisions_unreadable and not @is_sample
  var next = copy @carried
  @saved_sources.set(record, pasted)
  moves = next.carry_over(@project)
  if not are_lost { @saved_decisions.set(record, next) }
  @history.clear()
  moves
}

pub fn return_to_sample() {
  @saved_sources.remove(record)
  @saved_decisions.remove(record)
  @has_forgotten = true
  @history.clear()
  @chosen_place = 0
}

pub fn open(wanted: Int) {
  if 0 <= wanted < @review.queue.size { @chosen_place = wanted }
}

// A match is always marked. What a match uses only needs a mark if it could be deleted.
pub fn is_doubtful(file: Size) -> Bool {
  claim if @project.has_match(file) { result }
  claim if not @review.fates[file].is_protected() { result == @project.might_load(file) }

  @doubts[file] == :matched or (@doubts[file] == :needed and not @review.fates[file].is_protected())
}

pub fn without_doubtful(files: [Size]) -> List<Size> {
  claim every file in result { files.has(file) and not @project.has_match(file) }
  claim every file in files {
    if not @review.fates[file].is_protected() { result.has(file) != @project.might_load(file) }
  }

  files.filter(file => not is_doubtful(file))
}

// The key of the folder that the file is in. It's empty for a file at the top.
pub fn folder_of(file: Size) -> Text { paths.folder(@parsed.catalog.keys[file]) }

// What deleting the folder with this key would add to the removal list.
pub fn sweep_of(folder: Str) -> Sweep {
  // It takes nothing that's in use, and nothing from outside the folder but the folder's sidecars.
  claim every file in result.files {
    @review.fates.get(file) == :leftover
      and folders.belongs_to(folder, @parsed.catalog.keys, @listed_endings, @project.sidecars, file)
  }

  wanted = folders.contents(folder, @parsed.catalog, @listed_endings, @project.sidecars)
  Sweep(@project, @review.fates, wanted)
}

// Each path is that of a file that's on the removal list already, or is among the chosen ones.
spec fn are_meant(deleted: Set<Text>, project: Project, removals: [Size], chosen: [Size]) -> Bool {
  every path in deleted {
    any file in removals + chosen { project.assets.get(file)?.path == path }
  }
}

pub fn keep(file: Size) {
  claim before decide(next) { are_meant(next.deleted, @project, @review.removals, []) }

  var next = copy @decisions
  for member in @project.sidecars.family([file]) { next.kept.add(@project.path(member)) }
  decide(next)
}

pub fn delete(files: [Size]) {
  claim before decide(next) { are_meant(next.deleted, @project, @review.removals, files) }

  decide(with_deleted(@decisions, @project, @review.removals, files))
}

fn with_deleted(
  earlier: Decisions,
  project: Project,
  removals: [Size],
  files: [Size],
) -> Decisions {
  claim if are_meant(earlier.deleted, project, removals, []) {
    are_meant(result.deleted, project, removals, files)
  }

  var next = copy earlier
  for file in files { next.deleted.add(project.path(file)) }
  next
}

// What the file refers to comes off the removal list with it.
pub fn undecide(file: Size) {
  claim before decide(next) { are_meant(next.deleted, @project, @review.removals, []) }

  var next = copy @decisions
  for member in @project.sidecars.family([file]) {
    invariant are_meant(next.deleted, @project, @review.removals, [])

    _ = next.kept.swap_remove(@project.path(member))
    _ = next.deleted.swap_remove(@project.path(member))
  }

  decide(next)
}

// The open cluster stays open if it's still in the queue, even if it has moved.
fn decide(take next: Decisions) {
  lead = @open_cluster?.lead
  next.drop_refused(@project)
  if next == @decisions { return }
  @history.record(snapshot())
  @saved_decisions.set(record, next)
  if lead is some(file) and @review.places[file] is some(moved_to) { @chosen_place = moved_to }
}

pub fn step_back() {
  var wanted = snapshot()
  if @history.undo(edit wanted) { return_to(wanted) }
}

pub fn step_forward() {
  var wanted = snapshot()
  if @history.redo(edit wanted) { return_to(wanted) }
}

fn snapshot() -> Snapshot { Snapshot { decisions: @decisions, place: @place } }

fn return_to(wanted: Snapshot) {
  @saved_decisions.set(record, wanted.decisions)
  @chosen_place = wanted.place
}

fn paths_of(files: [Size], project: Project) -> Set<Text> {
  claim are_meant(result, project, files, [])

  var found = Set<Text>()
  for file in files { found.add(project.path(file)) }
  found
}
