// What the page's words mean, and its keys.
import widgets/dialog
import widgets/shortcuts
import ../keys

pub view Help(on.close) {
  <dialog.Dialog aria-label="How it works" on.close={on.close()}>
    <div class="stack">
      <h2>"How it works"</h2>
      <p>
        "A "
        <strong>"cluster"</strong>
        " starts at a file, or a circle of files, that nothing refers to. "
        "It has all that only they lead to. Whatever a shipped or kept file leads to is never offered."
      </p>
      <p>
        "A "
        <strong>"shared"</strong>
        " file is held by several clusters, and counts for none of them. "
        "It passes to the last of them that's left."
      </p>
      <p>
        "A "
        <strong>"doubtful"</strong>
        " file matches a loading pattern, or is needed by one that does. "
        "If you delete the rest of its cluster, it joins the queue as an orphan."
      </p>
      <p>
        "A "
        <strong>"sidecar"</strong>
        ", such as rock.png.meta, stays and goes with its file. A folder's stays while any file in "
        "that folder does. List their endings on the Project screen."
      </p>
      <p>
        <strong>"Delete folder"</strong>
        " takes the files in the open cluster's folder, at any depth, unless one that stays needs them."
      </p>
      <shortcuts.Sheet commands={keys.all_commands}/>
      <button on.click={on.close()}>"Close"</button>
    </div>
  </dialog.Dialog>
}
