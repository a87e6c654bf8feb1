// The lists and the decisions that the browser has saved, and what stands in for them if it has
// none. Either is *damaged* if the browser can't give back what was saved. Lists that come back
// whole may still have an *error* on some line, which is `cleanup.has_errors`.
import storage
import ./history
import ./input/sources { Sources }
import ./rules/decisions { Decisions }
import ./sample/sample

type Origin = intact | damaged | sample

pub data Findings {
  is_record_damaged: Bool,
  is_record_intact: Bool,
  are_lists_refused: Bool,
  are_decisions_refused: Bool,
  are_forgotten: Bool,
}

fn Findings.origin(self) -> Origin {
  if @is_record_damaged { return :damaged }
  if @is_record_intact { return :intact }

  // A browser that no longer has the lists' file refuses to read them, and that stands even once
  // they're forgotten. One that refuses the decisions too may just allow the page no storage.
  if @are_lists_refused and not @are_decisions_refused and not @are_forgotten {
    :damaged
  } else {
    :sample
  }
}

// A real project's lists are too large for a slot, so each of these is a collection of one record.
const record = "current"
live stored_sources = storage.records<Sources>("sources", on.outside_change: history.clear())
live stored_decisions = storage.records<Decisions>("decisions", on.outside_change: history.clear())

var has_forgotten = false

// These are gathered here and weighed by a plain function, for the prover's sake. The page's proofs
// are near its limit, and some fail if `origin` reads this state inside `and` or `or`.
pub live findings = Findings {
  is_record_damaged: @stored_sources.unreadable.has(record),
  is_record_intact: @stored_sources.all.has(record),
  are_lists_refused: @stored_sources.is_unavailable,
  are_decisions_refused: @stored_decisions.is_unavailable,
  are_forgotten: @has_forgotten,
}

live origin = @findings.origin()

pub live is_loading = @stored_sources.is_loading or @stored_decisions.is_loading
pub live is_sample = @origin == :sample
pub live are_lists_damaged = @origin == :damaged
pub live are_decisions_damaged = @stored_decisions.unreadable.has(record)

// Damaged lists count as empty ones, which give no queue.
pub live sources = if @are_lists_damaged {
  Sources {}
} else {
  @stored_sources.all.get(record) else sample.lanternfall
}

// These are just as they were saved, so some may not fit the lists. To show or change a decision,
// start from `cleanup.decisions`.
pub live decisions = @stored_decisions.all.get(record) else Decisions {}

pub fn set_sources(take pasted: Sources) { @stored_sources.set(record, pasted) }

pub fn set_decisions(take next: Decisions) { @stored_decisions.set(record, next) }

pub fn forget() {
  @stored_sources.remove(record)
  @stored_decisions.remove(record)
  @has_forgotten = true
}
