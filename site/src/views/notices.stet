// What someone should know about the lists and decisions before they trust the queue.
import ../cleanup
import ../editing
import ../navigation
import ../saved

pub view Damage() {
  if saved.are_lists_damaged {
    <p class="alert warning" role="alert">
      "Your saved lists couldn't be read. Paste them in again, and your decisions will carry over."
    </p>
  }

  if saved.are_decisions_damaged {
    <p class="alert warning" role="alert">
      "Your saved decisions couldn't be read, so files that you kept may be in the queue again."
    </p>
  }
}

pub view Notices() {
  if editing.is_changed {
    <Notice button="Back to the lists" on.press={navigation.show(:project)}>
      "Your changes to the lists aren't in this queue yet."
    </Notice>
  } else if saved.is_sample {
    <Notice button="Paste in your own project" on.press={editing.start_own_project()}>
      "This is Lanternfall, a made-up game with years of leftovers. "
      "Keep or delete each cluster to build a removal list."
    </Notice>
  }

  if not cleanup.problems.is_empty() {
    <Notice button="See the warnings" on.press={navigation.show(:project)}>
      "Your lists have {cleanup.problems.size.with_noun("warning", "warnings")}. "
      "A misspelled reference or pattern can make a file look unused."
    </Notice>
  }
}

view Notice(button: Str, children: view(), on.press) {
  <p class="notice row">
    <span>children()</span><button class="link end" on.click={on.press()}>{button}</button>
  </p>
}
