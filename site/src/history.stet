// What Undo and Redo go back to.
import extra/undo
import ./rules/decisions { Decisions }

// Each step is a copy of all the decisions, which may name tens of thousands of files.
const undo_steps = 200

// Undo also goes back to the cluster that was open.
pub data Snapshot { decisions: Decisions, place: Size }

var steps = undo.History<Snapshot>.new(max_steps: undo_steps)

pub live can_undo = @steps.can_undo()
pub live can_redo = @steps.can_redo()

pub fn record(take before: Snapshot) { @steps.record(before) }

pub fn clear() { @steps.clear() }

// Each of these two is given how things stand, and returns how they should, if there's such a step.
pub fn step_back(take now: Snapshot) -> Snapshot? {
  if @steps.undo(edit now) { now } else { none }
}

pub fn step_forward(take now: Snapshot) -> Snapshot? {
  if @steps.redo(edit now) { now } else { none }
}
