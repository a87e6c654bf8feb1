// What a person can do about a file, a cluster or a folder, and what the page says when they've
// done it.
import widgets/dialog
import widgets/toasts
import ./cleanup
import ./rules/paths
import ./words

// A question names this many doubtful files at most.
const most_named = 3

pub fn keep(file: Size) {
  cleanup.keep(file)
  toasts.show("Kept {name_of(file)}, and all that it uses.")
}

pub fn stop_keeping(file: Size) {
  cleanup.undecide(file)
  toasts.show("Stopped keeping {name_of(file)}.")
}

pub fn put_back(file: Size) {
  listed_before = cleanup.review.removals.size
  cleanup.undecide(file)
  toasts.show(
    "Took {words.files(listed_before - cleanup.review.removals.size)} off the removal list."
  )
}

pub action delete(files: List<Size>) {
  skip if running

  if files.is_empty() { return }
  var chosen = copy files
  if files.any(file => cleanup.is_doubtful(file)) {
    // While the question is open, another tab could renumber the files or give them sidecars.
    asked_about = current_paths(files)
    if not await confirm_doubtful(files) or current_paths(files) != asked_about { return }
    chosen = cleanup.project.sidecars.family(files).keys()
  }

  add_to_list(chosen)
}

pub action delete_folder(folder: Text) {
  skip if running

  files = cleanup.sweep_of(folder).files
  if files.any(file => cleanup.is_doubtful(file)) {
    asked_about = sizes_by_path(files)
    if not await confirm_doubtful(files) { return }

    // Another tab may have changed the lists or the decisions, and then the button's count is
    // wrong.
    files_now = cleanup.sweep_of(folder).files
    if sizes_by_path(files_now) == asked_about {
      add_to_list(files_now)
    } else {
      toasts.show("Another tab changed this folder, so nothing was deleted.")
    }
  } else {
    add_to_list(files)
  }
}

fn add_to_list(files: [Size]) {
  freed_before = copy cleanup.review.freed
  cleanup.delete(files)
  toasts.show("Added {words.size(cleanup.review.freed - freed_before)} to the removal list.")
}

fn confirm_doubtful(files: [Size]) -> Bool {
  doubtful = files.filter(file => cleanup.is_doubtful(file))
  var names = doubtful[..min(most_named, doubtful.size)].map(file => name_of(file)).join(", ")
  if doubtful.size > most_named { names.add(" and {doubtful.size - most_named} more") }

  await dialog.confirm(
    "Delete {doubtful.size.with_noun("doubtful file", "doubtful files")}?",
    detail: "A script might load {names}. Nothing would look broken until that script ran.",
    accept: "Delete anyway",
    is_destructive: true,
  )
}

// A position gives none if it's past the end of a newer file list.
fn current_paths(files: [Size]) -> List<Text?> {
  files.map(file => cleanup.project.assets.get(file)?.path)
}

fn sizes_by_path(files: [Size]) -> Map<Text, Size> {
  Map.of(files, file => (cleanup.project.assets[file].path, cleanup.project.assets[file].bytes))
}

fn name_of(file: Size) -> Text { paths.name(cleanup.project.path(file)) }
