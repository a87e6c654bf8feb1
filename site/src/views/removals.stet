// The removal list, and the text of it to copy or download.
import browser
import fields
import icons { Icon }
import extra/code_view
import extra/data_table { actions_column, column }
import ../cleanup
import ../navigation
import ../rules/paths
import ../rules/project { Project }
import ../scripts { Format }
import ../verdicts
import ../words
import ./files { DoubtMark, FileLink }
import ./parts { DecisionButton, DoubtNote }

data Removal { step: Int, file: Size, path: Text, bytes: Size }
Removal is fields.Fields

pub view Removals() {
  if cleanup.review.removals.is_empty() {
    <section class="panel finale">
      <Icon name={icons.list_ordered}/>
      <h2>"Nothing to remove yet"</h2>
      <p>"The clusters that you delete are listed here, in an order that breaks no reference."</p>
      <button class="primary" on.click={navigation.show(:queue)}>"Go to the queue"</button>
    </section>
  } else {
    <div class="halves"><Steps/><Export/></div>
  }
}

spec fn Removal.is_true_to(self, project: Project, steps: [List<Size>]) -> Bool {
  1 <= @step <= steps.size
    and steps[@step - 1].has(@file)
    and project.assets.get(@file) is some(asset)
    and @path == asset.path
    and @bytes == asset.bytes
}

fn numbered_removals(project: Project, steps: [List<Size>]) -> List<Removal> {
  claim result.map(row => row.file) == steps.flat_map(step => step)
  claim every row in result { row.is_true_to(project, steps) }

  var rows = List<Removal>()
  for at, step in steps {
    invariant rows.map(row => row.file) == steps[..at].flat_map(it => it)

    for done, file in step {
      invariant rows.map(row => row.file) == steps[..at].flat_map(it => it) + step[..done]

      asset = project.assets[file]
      rows.push(Removal { step: at + 1, file, path: asset.path, bytes: asset.bytes })
    }
  }

  rows
}

// The order is the point of this table, so it can't be sorted.
view Steps() {
  live rows = numbered_removals(cleanup.project, cleanup.review.steps(cleanup.project))
  live columns = [
    column("step", "Step", sortable: false, width: 56),
    column("path", "File", sortable: false, cell_class: "wrap"),
    column("bytes", "Size", sortable: false, width: 96),
    actions_column("Put back"),
  ]
  live table = data_table.table(@rows, row => row.path, @columns)

  <section class="panel stack">
    <hgroup>
      <h2>"Removing {words.files(@rows.size)} frees {words.size(cleanup.review.freed)}"</h2>
      <p>"Each file goes before the files that it uses, so you can stop after any step."</p>
    </hgroup>
    <data_table.Table table={@table} label="Files to remove" cell={RemovalCell}/>
    if @table.page_count > 1 { <data_table.Footer table={@table}/> }
  </section>
}

view RemovalCell(row: Removal, field: Text) {
  match field {
    "step" => "{row.step}"
    "bytes" => "{words.size(row.bytes)}"
    "path" => <span class="row">
      <FileLink file={row.file}/>
      if cleanup.project.is_in_circle(row.file) { <span class="badge">"Circle"</span> }
      <DoubtMark file={row.file}/>
    </span>
    else => <DecisionButton
      class="ghost icon small"
      aria-label="Put back {paths.name(row.path)}"
      data-tip="Put back, with all that it uses"
      on.press={verdicts.put_back(row.file)}
    >
      <Icon name={icons.archive_restore}/>
    </DecisionButton>
  }
}

view Export() {
  var format = Format.list
  live text = scripts.write(@format, cleanup.project, cleanup.review, cleanup.doubts)
  live doubtful = cleanup.review.removals.count(file => cleanup.is_doubtful(file))

  <section class="panel stack export">
    <hgroup>
      <h2>"Take it with you"</h2>
      <p>"This page never touches your files. Run a script from the top of your project."</p>
    </hgroup>
    if @doubtful > 0 {
      <DoubtNote summary="A script might load {words.files(@doubtful)} on this list by a constructed name."/>
    }
    <div class="row">
      <div class="segmented" role="group" aria-label="Format">
        for choice in Format.all {
          <button aria-pressed={choice == @format} on.click={@format = choice}>
            {choice.title}
          </button>
        }
      </div>
      <button class="primary end" on.click={Files.download(File([@text], @format.file_name))}>
        <Icon name={icons.download}/>"Download"
      </button>
    </div>
    <code_view.Code text={@text} title={@format.file_name} line_numbers={false}/>
  </section>
}
