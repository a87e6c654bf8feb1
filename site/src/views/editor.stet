// The five lists that describe a project.
import icons { Icon }
import uploads
import extra/code_view { CodeField }
import ../cleanup
import ../editing
import ../input/sources { Part, Problem }
import ../saved
import ../words
import ./parts { ShowMore }

// One mistake may be repeated on thousands of lines, so a list of problems starts with this many.
const first_problems = 5

// A browser takes seconds to lay out a field of several megabytes.
const max_field_bytes = 200_000

pub table title(part: Part) -> Str {
  :files      => "Files"
  :references => "References"
  :shipped    => "Shipped files"
  :patterns   => "Loading patterns"
  :endings    => "Sidecar endings"
}

table hint(part: Part) -> Str {
  :files      => "A path and a size on each line, in either order. Sizes are in bytes, or have a unit."
  :references => "A file, an arrow, and the files that it uses. Or use tabs or commas throughout."
  :shipped    => "Where the game starts: files, folders or wildcards. All that they lead to is safe."
  :patterns   => "The names that scripts build. Paste a format string, a wildcard or the expression."
  :endings    => "One on each line. With .meta, rock.png.meta stays and goes with rock.png."
}

table example(part: Part) -> Str {
  :files      => "levels/harbor.scene 38 MB\nart/rock.png,2400000"
  :references => "levels/harbor.scene -> art/sea.mat, art/rocks/"
  :shipped    => "game/boot.scene\nlevels/chapter_*.scene"
  :patterns   => "sfx/step_\{surface}_%02d.wav  # footsteps.lua:41\n\"icons/\" + item.name"
  :endings    => ".meta\n.import\n.uid"
}

pub view Editor() {
  <div class="stack">
    <header class="row">
      <hgroup>
        <h2>"Describe your project"</h2>
        <p>"It stays in this browser. When you paste in newer lists, your decisions carry over."</p>
      </hgroup>
      <div class="row end">
        if not saved.is_sample {
          <button class="ghost" on.click={editing.forget_project()}>"Forget this project"</button>
        }
        <button class="ghost" disabled={not editing.is_changed} on.click={editing.discard()}>
          "Discard changes"
        </button>
        <button class="primary" on.click={editing.build_queue()}>"Build the queue"</button>
      </div>
    </header>
    if editing.is_refused {
      <p class="alert danger" role="alert">
        "The queue wasn't built. Mend the errors below, and try again."
      </p>
    }
    <div class="halves lists">
      for part in Part.all { <PartField part={part}/> }
    </div>
    <p class="muted">
      "A comment is a line that's just #, or starts with # and a space. In the file list, one that "
      "could be a path and a size is an error. If a listed file or folder at the top has a name like "
      "“# Main”, the references, shipped files and patterns have no comments."
    </p>
  </div>
}

view PartField(part: Part) {
  <section class="panel stack list-{part.name}">
    <header>
      <hgroup><h3>{title(part)}</h3><p>{hint(part)}</p></hgroup>
      <uploads.FileButton
        class="small"
        aria-label="Open a list of {title(part).lower_ascii()}"
        multiple={false}
        on.files={for file in value { editing.load(part, file) }}
      >
        <Icon name={icons.folder_open}/>"Open"
      </uploads.FileButton>
    </header>
    <ListText part={part}/>
    <Problems found={editing.problems.filter(problem => problem.part == part)}/>
    if part == :patterns and not editing.is_changed { <PatternReadings/> }
  </section>
}

view ListText(part: Part) {
  var edits_anyway = false

  if @edits_anyway or editing.draft.text(part).size <= max_field_bytes {
    <TextField part={part}/>
  } else {
    <code_view.Lines text={editing.draft.text(part)} title={title(part)}/>
    <p class="row muted">
      "A list this long is slow to edit here."
      <button class="small end" on.click={@edits_anyway = true}>"Edit anyway"</button>
      <button class="small" on.click={editing.write(part, "")}>"Clear"</button>
    </p>
  }
}

view TextField(part: Part) {
  var text = copy editing.draft.text(part)

  // The field needs a var of its own, which has to follow a file that's opened or a discard.
  task follow_the_draft {
    restart on editing.draft

    @text = editing.draft.text(part)
  }

  <CodeField
    aria-label={title(part)}
    placeholder={example(part)}
    value={edit @text}
    on.input={editing.write(part, value)}
  />
}

view Problems(found: List<Problem>) {
  live errors_first =
    found.sorted_by(problem => (problem.severity != :error, problem.line else Int.max_value()))

  <ShowMore items={@errors_first} at_first={first_problems}>
    view list(shown) {
      if shown.is_empty() { return }
      <ul class="problems">
        for at, problem in shown key at {
          <li class={if problem.severity == :error { "danger" } else { "warning" }}>
            <strong>
              if problem.severity == :error { "Error" } else { "Warning" }
              if problem.line is some(line) { " on line {line}" }
            </strong>
            ": {problem.message}"
          </li>
        }
      </ul>
    }
  </ShowMore>
}

view PatternReadings() {
  <ul class="readings muted">
    for at, pattern in cleanup.project.patterns key at {
      count = cleanup.project.matches.count(found => found.has(Size(at)))
      <li><code>{pattern.shape}</code> " matches {words.files(count)}"</li>
    }
  </ul>
}
