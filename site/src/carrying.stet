// Carries the decisions over to newer lists, and from an earlier version of the page.
import ./cleanup
import ./history
import ./input/reading
import ./input/sources { Sources }
import ./older_saves
import ./rules/decisions { Decisions, Moves }
import ./rules/project { Project }
import ./saved

// What newer lists start from. Lists that are damaged or have an error can't say which deletions to
// leave out, so then it's all that were saved.
live carried = if saved.is_sample {
  Decisions {}
} else if saved.are_lists_damaged or cleanup.has_errors {
  saved.decisions
} else {
  cleanup.decisions
}

// Saved lists are read afresh, which may give a decided file another path than it was saved under.
task update_older_paths {
  run while not saved.is_loading

  updated = older_saves.as_read_now(saved.decisions, cleanup.project)
  if updated != saved.decisions { saved.set_decisions(updated) }
}

// The deletions that a build of this project would forget. The claim and the step are here for
// app.stet's claim about builds, whose proof is near the prover's limit.
pub fn unlisted_deletions(newer: Project) -> List<Text> {
  claim result.is_empty() == every path in @carried.deleted { newer.lists(path) }

  unlisted = @carried.unlisted_deletions(newer)
  prove unlisted.is_empty() or (@carried.deleted.has(unlisted[0]) and not newer.lists(unlisted[0]))
  unlisted
}

// Saves newer lists, with the decisions fitted to them.
pub fn use_sources(pasted: Sources) -> Moves {
  proved require not reading.read(pasted).has_errors()

  // Damaged lists are no reason to start from fewer decisions.
  claim before Decisions.carry_over(start, _) {
    if old saved.findings.is_record_damaged { start == old saved.decisions }
  }

  if pasted == saved.sources { return Moves {} }

  // A build decides nothing, so it mustn't hide that this project's decisions are damaged.
  stay_damaged = saved.are_decisions_damaged and not saved.is_sample
  var next = copy @carried
  saved.set_sources(pasted)
  moves = next.carry_over(cleanup.project)
  if not stay_damaged { saved.set_decisions(next) }
  history.clear()
  moves
}
