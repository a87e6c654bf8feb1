// What a person can do about a file or a cluster, and what the page says when they've done it.
import widgets/dialog
import widgets/toasts
import ./cleanup
import ./rules/paths
import ./words

// A question names this many doubtful files at most.
const most_named = 3

pub fn keep(file: Size) {
  cleanup.keep(file)
  toasts.show("Kept {name_of(file)}, and all that it uses.")
}

pub fn stop_keeping(file: Size) {
  cleanup.undecide(file)
  toasts.show("Stopped keeping {name_of(file)}.")
}

pub fn put_back(file: Size) {
  listed_before = cleanup.review.removals.size
  cleanup.undecide(file)
  toasts.show(
    "Took {words.files(listed_before - cleanup.review.removals.size)} off the removal list."
  )
}

pub action delete(files: List<Size>) {
  skip if running

  if files.is_empty() { return }
  var chosen = copy files
  if files.any(file => cleanup.is_doubtful(file)) {
    // While the question is open, another tab could renumber the files or give them sidecars.
    asked_about = paths_of(files)
    if not await confirm_doubtful(files) or paths_of(files) != asked_about { return }
    chosen = cleanup.project.sidecars.family(files).keys()
  }

  freed_before = copy cleanup.review.freed
  cleanup.delete(chosen)
  toasts.show("Added {words.size(cleanup.review.freed - freed_before)} to the removal list.")
}

fn confirm_doubtful(files: [Size]) -> Bool {
  doubtful = files.filter(file => cleanup.is_doubtful(file))
  var names = doubtful[..min(most_named, doubtful.size)].map(file => name_of(file)).join(", ")
  if doubtful.size > most_named { names.add(" and {doubtful.size - most_named} more") }

  await dialog.confirm(
    "Delete {doubtful.size.with_noun("doubtful file", "doubtful files")}?",
    detail: "A script might load {names}. Nothing would look broken until that script ran.",
    accept: "Delete anyway",
    is_destructive: true,
  )
}

fn paths_of(files: [Size]) -> List<Text?> {
  files.map(file => cleanup.project.assets.get(file)?.path)
}

fn name_of(file: Size) -> Text { paths.name(cleanup.project.path(file)) }
