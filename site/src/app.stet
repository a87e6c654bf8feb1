import icons { Icon }
import widgets/dialog
import widgets/toasts
import widgets/tooltips
import ./cleanup
import ./views/queue { Queue }

view Page() {
  <div class="app">
    <header class="top-bar">
      <h1><Icon name={icons.package_x}/>"Delete This Unused Asset"</h1>
      <History/>
    </header>
    <main><Queue/></main>
    <dialog.ConfirmDialog/>
    <toasts.ToastList/>
    <tooltips.Tooltips/>
  </div>
}

view History() {
  <div class="tools">
    <button
      class="ghost icon"
      aria-label="Undo"
      data-tip="Undo"
      disabled={not cleanup.can_undo}
      on.click={cleanup.step_back()}
    >
      <Icon name={icons.undo_2}/>
    </button>
    <button
      class="ghost icon"
      aria-label="Redo"
      data-tip="Redo"
      disabled={not cleanup.can_redo}
      on.click={cleanup.step_forward()}
    >
      <Icon name={icons.redo_2}/>
    </button>
  </div>
}
