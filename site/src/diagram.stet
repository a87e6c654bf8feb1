// Lays out a cluster as a tree that grows to the right from its lead, along with the files outside
// the cluster that it refers to.
import ./rules/clusters { Cluster }
import ./rules/project { Project }

pub const box_width = 196
pub const box_height = 44
const column_step = box_width + 52
const row_step = box_height + 10

// The margin leaves room for the arrows that go back round a circle.
const margin = 34

// A larger cluster is drawn in part. Two rows are saved for the files outside it.
const max_columns = 5
const max_member_rows = 8
const max_rows = max_member_rows + 2

pub data Node { key file: Size, is_member: Bool, x: Int, y: Int }
pub data Arrow { from: Node, to: Node }
pub data Diagram { nodes: List<Node>, arrows: List<Arrow>, width: Int, height: Int }

type Branch { file: Size, column: Size, children: List<Size> = [], y: Int = 0 }
type Tree { branches: List<Branch>, rows: Size = 1 }

pub fn of(cluster: Cluster, project: Project) -> Diagram {
  members = Set.of(cluster.files)
  var tree = Tree { branches: [Branch { file: cluster.lead, column: 0 }] }
  tree.grow(project, max_member_rows, file => members.has(file), file => members.has(file))
  tree.grow(project, max_rows, file => members.has(file), file => not members.has(file))
  _ = tree.place(0, margin)

  last_column = tree.branches.map(branch => branch.column).max() else 0
  nodes = tree.branches.map(it => {
    Node {
      file: it.file,
      is_member: members.has(it.file),
      x: margin + it.column * column_step,
      y: it.y,
    }
  })

  Diagram {
    arrows: arrows_among(nodes, project),
    nodes,
    width: 2 * margin + last_column * column_step + box_width,
    height: 2 * margin + (tree.rows - 1) * row_step + box_height,
  }
}

// Adds files breadth first, for as long as they fit. A first child shares its parent's row.
fn Tree.grow(
  edit self,
  project: Project,
  row_limit: Size,
  is_parent: fn(Size) -> Bool,
  is_child: fn(Size) -> Bool,
) {
  var at: Size = 0
  while at < @branches.size {
    (parent, column) = (copy @branches[at].file, @branches[at].column + 1)
    if is_parent(parent) and column < max_columns {
      for file in targets_in_order(parent, project) {
        new_rows = if @branches[at].children.is_empty() { 0 } else { 1 }
        if @rows + new_rows > row_limit { break }
        if not is_child(file) or @branches.any(branch => branch.file == file) { continue }
        @rows += new_rows
        @branches[at].children.push(@branches.size)
        @branches.push(Branch { file, column })
      }
    }

    at += 1
  }
}

// A circle goes along the top, where its returning arrow has room. The largest files come next.
fn targets_in_order(file: Size, project: Project) -> List<Size> {
  ranks = project.order.ranks
  project.links.targets[file].sorted_by(to => (ranks[to] != ranks[file], -project.assets[to].bytes))
}

// Gives each leaf a row from `top` down, and centers each parent. It returns the next free row's
// top.
fn Tree.place(edit self, at: Size, top: Int) -> Int {
  var bottom = top
  for child in copy @branches[at].children { bottom = @place(child, bottom) }
  bottom = max(bottom, top + row_step)
  @branches[at].y = (top + bottom - row_step) / 2
  bottom
}

fn arrows_among(nodes: [Node], project: Project) -> List<Arrow> {
  var arrows = List<Arrow>()
  for from in nodes.filter(node => node.is_member) {
    for to in nodes {
      if to != from and project.links.targets[from.file].has(to.file) {
        arrows.push(Arrow { from, to })
      }
    }
  }

  arrows
}

// The four points of a Bézier curve from the edge of one box to the edge of the other.
pub fn Arrow.curve(self) -> [(Int, Int); 4] {
  (from_right, from_middle, to_middle) =
    (@from.x + box_width, @from.y + box_height / 2, @to.y + box_height / 2)
  if @to.x > @from.x {
    bend = (from_right + @to.x) / 2
    [(from_right, from_middle), (bend, from_middle), (bend - 12, to_middle), (@to.x, to_middle)]
  } else if @to.x == @from.x {
    bend = from_right + margin
    [(from_right, from_middle), (bend, from_middle), (bend, to_middle), (from_right, to_middle)]
  } else {
    (start, end, peak) =
      (@from.x + box_width / 2, @to.x + box_width / 2, min(@from.y, @to.y) - margin)
    [(start, @from.y), (start, peak), (end, peak), (end, @to.y)]
  }
}
