import icons { Icon }
import widgets/dialog
import widgets/tabs
import widgets/toasts
import widgets/tooltips
import ./carrying
import ./cleanup
import ./history
import ./input/reading
import ./keys
import ./navigation { Screen }
import ./saved
import ./views/editor { Editor }
import ./views/files { AllFiles }
import ./views/help { Help }
import ./views/inspector { Inspector }
import ./views/notices { Damage, Notices }
import ./views/queue { Queue }
import ./views/removals { Removals }
import ./views/space { Space }

// No button or key deletes a doubtful file without a yes, including any that's added later.
claim before cleanup.delete(files) {
  dialog.confirm returned true or every file in files {
    if cleanup.is_doubtful(file) returns is_marked { not is_marked }
  }
}

// No build forgets the deletion of a file that's no longer listed without a yes.
claim before carrying.use_sources(pasted) {
  dialog.confirm returned true
    or if carrying.unlisted_deletions(reading.read(pasted).project) returns unlisted {
      unlisted.is_empty()
    }
}

view Page() {
  <div class="app" on.keydown={if not saved.is_loading { keys.press(event) }}>
    <header class="top-bar">
      <h1><Icon name={icons.package_x}/>"Delete This Unused Asset"</h1>
      <tabs.Tabs
        id="screens"
        aria-label="Screens"
        items={Screen.all}
        selected={navigation.screen}
        on.select={navigation.show(value)}
      >
        view label(screen) { {screen.title} }
      </tabs.Tabs>
      <Tools/>
    </header>
    <main>
      if saved.is_loading {
        <p class="muted">"Opening your project…"</p>
      } else {
        <CurrentScreen/>
      }
    </main>
    if navigation.inspected is some(file) { <Inspector file={file}/> }
    if navigation.is_help_open { <Help on.close={navigation.set_help_open(false)}/> }
    <dialog.ConfirmDialog/>
    <toasts.ToastList/>
    <tooltips.Tooltips/>
  </div>
}

view CurrentScreen() {
  <Damage/>
  if navigation.screen != :project {
    <Notices/>
    <Space/>
  }

  <tabs.Panel id="screens">
    match navigation.screen {
      :queue => <Queue/>
      :removals => <Removals/>
      :files => <AllFiles/>
      :project => <Editor/>
    }
  </tabs.Panel>
}

view Tools() {
  <div class="tools">
    <button
      class="ghost icon"
      aria-label="Undo"
      data-tip="Undo"
      disabled={not history.can_undo}
      on.click={cleanup.step_back()}
    >
      <Icon name={icons.undo_2}/>
    </button>
    <button
      class="ghost icon"
      aria-label="Redo"
      data-tip="Redo"
      disabled={not history.can_redo}
      on.click={cleanup.step_forward()}
    >
      <Icon name={icons.redo_2}/>
    </button>
    <button
      class="ghost icon"
      aria-label="Help"
      data-tip="Help"
      on.click={navigation.set_help_open(true)}
    >
      <Icon name={icons.circle_question_mark}/>
    </button>
  </div>
}
