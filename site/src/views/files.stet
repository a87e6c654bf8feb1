// Tables of files.
import fields
import extra/data_table { DataTable, column }
import ../cleanup
import ../navigation
import ../rules/paths
import ../words

pub data FileRow { file: Size, path: Text, standing: Text, doubt: Text, bytes: Size }
pub FileRow is fields.Fields

pub fn row_of(file: Size) -> FileRow {
  asset = cleanup.project.assets[file]
  FileRow {
    file,
    path: asset.path,
    standing: cleanup.review.standing(file).label,
    doubt: if cleanup.is_doubtful(file) { "Doubtful" } else { "Not doubtful" },
    bytes: asset.bytes,
  }
}

pub view AllFiles() {
  live rows = List.filled_by(cleanup.project.file_count(), file => row_of(file))
  live columns = [
    column("path", "File", cell_class: "wrap"),
    column("standing", "Standing", filter: true, width: 160, searchable: false),
    column("doubt", "Doubt", filter: true, width: 130, searchable: false),
    column("bytes", "Size", width: 120, searchable: false),
  ]
  live table = data_table.table(@rows, row => row.path, @columns, default_sort: "-bytes")

  <section class="panel"><DataTable table={@table} label="All files" cell={FileCell}/></section>
}

pub view ClusterFiles(files: List<Size>) {
  live rows = files.map(file => row_of(file))
  live columns = [
    column("path", "File", cell_class: "wrap"),
    column("doubt", "Doubt", width: 130, cell_class: "card-top"),
    column("bytes", "Size", width: 120, cell_class: "card-top"),
  ]
  live table = data_table.table(@rows, row => row.path, @columns, default_sort: "-bytes")

  <data_table.Table table={@table} label="Files in this cluster" cell={FileCell}/>
  if @table.page_count > 1 { <data_table.Footer table={@table}/> }
}

pub view FileCell(row: FileRow, field: Text) {
  match field {
    "path" => <span class="row"><FileLink file={row.file}/><StrayMark file={row.file}/></span>
    "standing" => <StandingMark file={row.file}/>
    "doubt" => <DoubtMark file={row.file}/>
    else => <span data-tip={words.exact_size(row.bytes)}>{words.size(row.bytes)}</span>
  }
}

pub view FileLink(file: Size) {
  path = cleanup.project.path(file)

  <button class="plain path file-link" on.click={navigation.inspect(file)}>
    <span class="muted">{paths.folder(path)}</span>{paths.name(path)}
  </button>
}

pub view StandingMark(file: Size) {
  standing = cleanup.review.standing(file)

  <span class="swatch is-{standing.name}">{standing.label}</span>
}

pub view DoubtMark(file: Size) {
  if cleanup.is_doubtful(file) { <span class="badge warning">"Doubtful"</span> }
}

pub view StrayMark(file: Size) {
  if cleanup.project.sidecars.is_stray(file) { <span class="badge">"Stray sidecar"</span> }
}
