// The lists as they're being edited. They outlast a visit to another screen, and the queue isn't
// built from them until they've been checked.
import router
import widgets/dialog
import widgets/toasts
import ./carrying
import ./cleanup
import ./input/reading
import ./input/sources { Part, Problem, Sources }
import ./navigation
import ./saved
import ./words

pub var draft = Sources {}

// What the draft was before it was edited.
var original = Sources {}

// This is none unless the last check refused the draft.
var refusal: List<Problem>? = none

pub live is_changed = @draft != @original

// Damaged lists have a notice of their own, and no line to mend.
pub live problems = @refusal else if saved.are_lists_damaged { [] } else { cleanup.problems }
pub live is_refused = @problems.any(problem => problem.severity == :error)

// A list that hasn't been edited here follows another tab's changes, so a build won't undo them.
task follow_the_project {
  restart on saved.sources

  for part in Part.all {
    if @draft.text(part) == @original.text(part) { write(part, saved.sources.text(part)) }
  }

  @original = saved.sources
}

task guard_the_draft {
  run while @is_changed and @draft != Sources {}

  await router.ask_before_leaving("Leave without saving your lists?")
}

pub fn write(part: Part, text: Str) { @draft.text(part) = text }

pub fn discard() {
  @draft = saved.sources
  @refusal = none
}

// Clears the sample out of the fields, unless something has been typed there.
pub fn start_own_project() {
  if not @is_changed { @draft = Sources {} }
  navigation.show(:project)
}

pub action load(part: Part, file: File) {
  queue if running

  if await Files.read_text(file) is some(text) {
    write(part, text)
  } else {
    toasts.show("{Files.name(file)} couldn't be read as UTF-8 text.", kind: :error)
  }
}

pub action build_queue() {
  skip if running

  checked = reading.read(@draft)
  if checked.has_errors() {
    @refusal = checked.problems
    return
  }

  @refusal = none
  unlisted = carrying.unlisted_deletions(checked.project)
  if not unlisted.is_empty() {
    // Another tab could change the lists or delete more while the question is open.
    asked_about = copy @draft
    if not await confirm_forgetting(unlisted.size) { return }
    if @draft != asked_about or carrying.unlisted_deletions(checked.project) != unlisted {
      toasts.show("The project changed while you were being asked. Build it again.", kind: :warning)
      return
    }
  }

  moves = carrying.use_sources(@draft)
  navigation.show_cluster(0)
  if moves.joined > 0 {
    toasts.show(
      "{words.files(moves.joined)} joined the removal list, since a sidecar goes with the file that you'd deleted.",
      duration: 0s,
    )
  }

  if moves.rescued > 0 {
    they = if moves.rescued == 1 { "it" } else { "they" }
    toasts.show(
      "The new lists need {words.files(moves.rescued)} that you'd deleted, so {they} came off the removal list.",
      kind: :warning,
      duration: 0s,
    )
  }
}

fn confirm_forgetting(count: Size) -> Bool {
  await dialog.confirm(
    "Forget {words.files(count)} on the removal list?",
    detail: "Deleted files that aren't in the new file list will be forgotten, with no Undo. If they're listed again, they start undecided.",
    accept: "Forget and build",
    is_destructive: true,
  )
}

pub action forget_project() {
  skip if running

  is_sure = await dialog.confirm(
    "Forget this project?",
    detail: "Its lists and all your decisions will be erased from this browser.",
    accept: "Forget it",
    is_destructive: true,
  )
  if not is_sure { return }
  cleanup.return_to_sample()
  discard()
}
