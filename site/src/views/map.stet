// A drawing of a cluster's files, and of the references that hold them together.
import unicode
import extra/zoomable { Zoomable }
import ../cleanup
import ../diagram { Arrow, Node, box_width }
import ../navigation
import ../rules/clusters { Cluster }
import ../rules/paths
import ../words

// A longer name wouldn't fit in its box.
const name_columns = 24

pub view ClusterMap(cluster: Cluster) {
  live shown = diagram.of(cluster, cleanup.project)
  live members_shown =
    @shown.nodes.filter(node => node.is_member).sum(node => 1 + node.sidecars.size)

  <figure>
    <Zoomable key={cluster.lead} label="Map of the cluster">
      <svg
        viewBox="0 0 {@shown.width} {@shown.height}"
        style.max-height="{@shown.height}px"
        role="group"
        aria-label="Files and references"
      >
        <marker
          id="arrowhead"
          viewBox="0 0 8 8"
          refX="7"
          refY="4"
          markerWidth="5"
          markerHeight="5"
          orient="auto"
        >
          <path d="M0 0L8 4L0 8z"/>
        </marker>
        for arrow in @shown.arrows key (arrow.from.file, arrow.to.file) { <Line arrow={arrow}/> }
        for node in @shown.nodes { <FileBox node={node} cluster_bytes={cluster.bytes}/> }
      </svg>
    </Zoomable>
    <figcaption>
      if @members_shown < cluster.files.size {
        <strong>"The map shows {@members_shown} of {words.files(cluster.files.size)}. "</strong>
      }
      "Arrows point to what a file uses. Dashed files are outside the cluster, and stay if it goes. "
      "Click a file for more."
    </figcaption>
  </figure>
}

view Line(arrow: Arrow) {
  [a, b, c, d] = arrow.curve()

  <path
    class="arrow"
    class.outside={not arrow.to.is_member}
    d="M{a.0} {a.1}C{b.0} {b.1} {c.0} {c.1} {d.0} {d.1}"
    marker-end="url(#arrowhead)"
  />
}

// A box is filled in proportion to the file's share of the cluster's space.
view FileBox(node: Node, cluster_bytes: Int) {
  asset = cleanup.project.assets[node.file]
  bytes = cleanup.project.bytes([node.file] + node.sidecars)

  <g
    class="file is-{cleanup.review.standing(node.file).name}"
    class.outside={not node.is_member}
    class.doubtful={node.is_member and cleanup.is_doubtful(node.file)}
    transform="translate({node.x} {node.y})"
    role="button"
    tabindex="0"
    on.click={navigation.inspect(node.file)}
    on.keydown.enter.prevent={navigation.inspect(node.file)}
    on.keydown.space.prevent={navigation.inspect(node.file)}
  >
    <rect class="frame" width={box_width} height={node.height} rx="7"/>
    if node.is_member {
      <rect class="share" width={box_width * bytes / max(cluster_bytes, 1)} height={node.height}/>
    }
    <text class="name" x="11" y="18">{unicode.truncate(paths.name(asset.path), name_columns)}</text>
    <text class="facts" x="11" y="34">{facts(node, bytes)}</text>
    if not node.sidecars.is_empty() {
      <text class="sidecars" x="11" y="49">{sidecars(node)}</text>
    }
  </g>
}

// What each sidecar adds to the file's name, or else how many there are, if that wouldn't fit.
fn sidecars(node: Node) -> Text {
  own = name_parts(node.file).size
  added = "+ {node.sidecars.map(file => ".{name_parts(file)[own..].join(".")}").join(", ")}"
  if unicode.display_width(added) <= name_columns { return added }
  "+ {node.sidecars.size.with_noun("sidecar", "sidecars")}"
}

fn name_parts(file: Size) -> List<Text> {
  paths.name(cleanup.project.path(file)).split('.').list().map(part => Text(part))
}

fn facts(node: Node, bytes: Int) -> Text {
  var parts: List<Text> = [words.size(bytes)]
  if not node.is_member {
    parts.push(cleanup.review.standing(node.file).label.lower_ascii())
  } else if cleanup.project.is_in_circle(node.file) {
    parts.push("in a circle")
  }

  if cleanup.is_doubtful(node.file) { parts.push("doubtful") }
  parts.join(" · ")
}
