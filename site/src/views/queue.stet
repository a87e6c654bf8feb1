// The list of clusters, beside the one that's open.
import icons { Icon }
import ../cleanup
import ../navigation
import ../rules/clusters { Cluster }
import ../rules/paths
import ../words
import ./cluster { ClusterDetail }
import ./files { StrayMark }

pub view Queue() {
  if cleanup.open_cluster is some(open) {
    <div class="queue-screen">
      <section class="clusters" aria-label="Clusters">
        <h2 class="caption">
          "{cleanup.review.queue.size.with_noun("cluster", "clusters")}, largest first"
        </h2>
        <ol id="queue">
          for place, it in cleanup.review.queue row_height 76 {
            <li><Entry cluster={it} place={place}/></li>
          }
        </ol>
      </section>
      <ClusterDetail cluster={open}/>
    </div>
  } else {
    <Finished/>
  }
}

view Entry(cluster: Cluster, place: Size) {
  live name = Text(paths.name(cleanup.project.path(cluster.lead)))
  live doubtful = cluster.files.count(file => cleanup.is_doubtful(file))
  live largest = max(cleanup.review.queue.first()?.bytes else 1, 1)

  <button class="plain entry" aria-current={place == cleanup.place} on.click={cleanup.open(place)}>
    <span class="entry-name">{@name}</span>
    <span class="entry-size">{words.size(cluster.bytes)}</span>
    <span class="entry-facts">
      <span>{words.files(cluster.files.size)}</span>
      <StrayMark file={cluster.lead}/>
      if @doubtful > 0 { <span class="badge warning">"{@doubtful} doubtful"</span> }
      match cluster.change(cleanup.project, cleanup.review.fates) {
        some(:orphaned) => <span class="badge primary">"Newly orphaned"</span>
        some(:grown) => <span class="badge primary">"Grew"</span>
        none => {}
      }
    </span>
    <span class="entry-bar" style.width="{100 * cluster.bytes / @largest}%"></span>
  </button>
}

view Finished() {
  live removals = cleanup.review.removals.size

  <section class="panel finale">
    <Icon name={icons.sparkles}/>
    <h2>"The queue is empty"</h2>
    if @removals == 0 {
      <p>"Every file is in the game or kept, so there's nothing to remove."</p>
    } else {
      <p>"Removing {words.files(@removals)} will free {words.size(cleanup.review.freed)}."</p>
      <button class="primary" on.click={navigation.show(:removals)}>"See the removal list"</button>
    }
  </section>
}
