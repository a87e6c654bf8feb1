// Lays out a cluster as a tree that grows to the right from its lead, along with the files outside
// the cluster that it refers to. A file's sidecars are drawn in its box.
import ./rules/clusters { Cluster }
import ./rules/project { Project }

pub const box_width = 196
const column_step = box_width + 52
const row_gap = 10

// If any box has a line for sidecars, all are as tall.
const short_box = 44
const tall_box = 59

// The margin leaves room for the arrows that go back round a circle.
const margin = 34

// A larger cluster is drawn in part. Two rows are saved for the files outside it.
const max_columns = 5
const max_member_rows = 8
const max_rows = max_member_rows + 2

pub data Node { key file: Size, sidecars: List<Size>, is_member: Bool, x: Int, y: Int, height: Int }
pub data Arrow { from: Node, to: Node }
pub data Diagram { nodes: List<Node>, arrows: List<Arrow>, width: Int, height: Int }

type Branch { file: Size, column: Size, children: List<Size> = [], y: Int = 0 }
type Tree { branches: List<Branch>, rows: Size = 1 }

pub fn of(cluster: Cluster, project: Project) -> Diagram {
  members = Set.of(cluster.files)
  var tree = Tree { branches: [Branch { file: cluster.lead, column: 0 }] }
  tree.grow(project, max_member_rows, file => members.has(file), file => members.has(file))

  // Nearly every file uses some folder's sidecar, so those get just the room that's left over.
  for wants_folders in [false, true] {
    tree.grow(
      project,
      max_rows,
      file => members.has(file),
      file => {
        not members.has(file) and project.sidecars.is_of_a_folder(file) == wants_folders
      },
    )
  }

  has_sidecars = tree.branches.any(it => not boxed_with(it.file, project).is_empty())
  box_height = if has_sidecars { tall_box } else { short_box }
  row_step = box_height + row_gap
  _ = tree.place(0, margin, row_step)

  last_column = tree.branches.map(branch => branch.column).max() else 0
  nodes = tree.branches.map(it => {
    Node {
      file: it.file,
      sidecars: boxed_with(it.file, project),
      is_member: members.has(it.file),
      x: margin + it.column * column_step,
      y: it.y,
      height: box_height,
    }
  })

  Diagram {
    arrows: arrows_among(nodes, project),
    nodes,
    width: 2 * margin + last_column * column_step + box_width,
    height: 2 * margin + (tree.rows - 1) * row_step + box_height,
  }
}

// The file whose box this one is drawn in. A sidecar that several files share is in the first
// one's.
fn box_of(file: Size, project: Project) -> Size {
  var box = file
  while project.sidecars.owners(box).first() is some(owner) { box = owner }
  box
}

fn boxed_with(file: Size, project: Project) -> List<Size> {
  project.sidecars.all_of(file).filter(sidecar => box_of(sidecar, project) == file)
}

// The boxes that anything in this file's box refers to.
fn boxes_used(file: Size, project: Project) -> List<Size> {
  ([file] + boxed_with(file, project)).flat_map(
    from => project.links.targets[from].map(to => box_of(to, project))
  )
}

// Adds files breadth first, for as long as they fit. A first child shares its parent's row.
fn Tree.grow(
  edit self,
  project: Project,
  row_limit: Size,
  is_parent: fn(Size) -> Bool,
  is_child: fn(Size) -> Bool,
) {
  var at: Size = 0
  while at < @branches.size {
    (parent, column) = (copy @branches[at].file, @branches[at].column + 1)
    if is_parent(parent) and column < max_columns {
      for file in targets_in_order(parent, project) {
        new_rows = if @branches[at].children.is_empty() { 0 } else { 1 }
        if @rows + new_rows > row_limit { break }
        if not is_child(file) or @branches.any(branch => branch.file == file) { continue }
        @rows += new_rows
        @branches[at].children.push(@branches.size)
        @branches.push(Branch { file, column })
      }
    }

    at += 1
  }
}

// A circle goes along the top, where its returning arrow has room. The largest files come next.
fn targets_in_order(file: Size, project: Project) -> List<Size> {
  ranks = project.order.ranks
  boxes_used(file, project).sorted_by(to => (ranks[to] != ranks[file], -project.assets[to].bytes))
}

// Gives each leaf a row from `top` down, and centers each parent. It returns the next free row's
// top.
fn Tree.place(edit self, at: Size, top: Int, row_step: Int) -> Int {
  var bottom = top
  for child in copy @branches[at].children { bottom = @place(child, bottom, row_step) }
  bottom = max(bottom, top + row_step)
  @branches[at].y = (top + bottom - row_step) / 2
  bottom
}

fn arrows_among(nodes: [Node], project: Project) -> List<Arrow> {
  var arrows = List<Arrow>()
  for from in nodes.filter(node => node.is_member) {
    used = boxes_used(from.file, project)
    for to in nodes {
      if to != from and used.has(to.file) { arrows.push(Arrow { from, to }) }
    }
  }

  arrows
}

// The four points of a Bézier curve from the edge of one box to the edge of the other.
pub fn Arrow.curve(self) -> [(Int, Int); 4] {
  (from_right, from_middle, to_middle) =
    (@from.x + box_width, @from.y + @from.height / 2, @to.y + @to.height / 2)
  if @to.x > @from.x {
    bend = (from_right + @to.x) / 2
    [(from_right, from_middle), (bend, from_middle), (bend - 12, to_middle), (@to.x, to_middle)]
  } else if @to.x == @from.x {
    bend = from_right + margin
    [(from_right, from_middle), (bend, from_middle), (bend, to_middle), (from_right, to_middle)]
  } else {
    (start, end, peak) =
      (@from.x + box_width / 2, @to.x + box_width / 2, min(@from.y, @to.y) - margin)
    [(start, @from.y), (start, peak), (end, peak), (end, @to.y)]
  }
}
