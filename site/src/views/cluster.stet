// The cluster that's open, and the choice to keep or delete it.
import icons { Icon }
import ../cleanup
import ../rules/clusters { Cluster }
import ../rules/paths
import ../verdicts
import ../words
import ./files { ClusterFiles }
import ./map { ClusterMap }
import ./parts { DecisionButton, DoubtNote }

pub view ClusterDetail(cluster: Cluster) {
  live path = Text(cleanup.project.path(cluster.lead))
  live sidecars = cluster.files.count(file => cleanup.project.sidecars.is_sidecar(file))

  <article class="panel stack" aria-label="Open cluster">
    <header>
      <hgroup>
        <p class="path">{paths.folder(@path)}</p>
        <h2>{paths.name(@path)}</h2>
        <p class="story">{story(cluster)}</p>
        if @sidecars > 0 {
          <p class="sidecar-count">
            "{@sidecars.with_commas()} of its {words.files(cluster.files.size)} "
            if @sidecars == 1 { "is a sidecar." } else { "are sidecars." }
          </p>
        }
      </hgroup>
      <p class="gain"><strong>{words.size(cluster.bytes)}</strong>"held only by this cluster"</p>
    </header>
    <Choices cluster={cluster}/>
    <Warning cluster={cluster}/>
    <ClusterMap cluster={cluster}/>
    <ClusterFiles key={cluster.lead} files={cluster.files}/>
  </article>
}

fn story(cluster: Cluster) -> Text {
  ranks = cleanup.project.order.ranks
  circle = cluster.files.count(file => {
    ranks[file] == ranks[cluster.lead] and cleanup.project.is_in_circle(file)
  })

  held = cluster.files.size - max(circle, 1)
  is_orphaned = cluster.change(cleanup.project, cleanup.review.fates) == :orphaned
  users = if is_orphaned { "Only deleted files refer" } else { "Nothing else refers" }
  top = if circle == 0 { "this file" } else { "this circle of {circle} files" }
  if held == 0 { return "{users} to {top}." }
  "{users} to {top}, and it alone holds {held.with_noun("more file", "more files")}."
}

view Choices(cluster: Cluster) {
  live certain = cleanup.without_doubtful(cluster.files)
  live folder = cleanup.folder_of(cluster.lead)

  <div class="row">
    <DecisionButton class="keep" on.press={verdicts.keep(cluster.lead)}>
      <Icon name={icons.shield_check}/>"Keep cluster" <kbd aria-hidden="true">"K"</kbd>
    </DecisionButton>
    <DecisionButton class="delete" on.press={verdicts.delete(cluster.files)}>
      <Icon name={icons.trash_2}/>"Delete cluster" <kbd aria-hidden="true">"D"</kbd>
    </DecisionButton>
    if 0 < @certain.size < cluster.files.size {
      <DecisionButton class="certain" on.press={verdicts.delete(@certain)}>
        "Delete all but the doubtful ({words.size(cleanup.project.bytes(@certain))})"
        <kbd aria-hidden="true">"S"</kbd>
      </DecisionButton>
    }
    if @folder != "" {
      <FolderChoice folder={@folder} name={paths.folder(cleanup.project.path(cluster.lead))}/>
    }
  </div>
}

view FolderChoice(folder: Str, name: Str) {
  live sweep = cleanup.sweep_of(folder)

  <DecisionButton
    class="ghost folder"
    disabled={@sweep.files.is_empty()}
    on.press={verdicts.delete_folder(folder)}
  >
    <Icon name={icons.folder_x}/>
    "Delete folder {name} ({words.files(@sweep.files.size)}, {words.size(@sweep.bytes)})"
  </DecisionButton>
  if @sweep.spared > 0 {
    <p class="muted spared">
      "Deleting the folder leaves {words.files(@sweep.spared)} that the game, a kept file or a "
      "leftover outside it still needs."
    </p>
  }
}

view Warning(cluster: Cluster) {
  live doubtful = cluster.files.count(file => cleanup.is_doubtful(file))
  live needed = cluster.files.count(file => cleanup.doubts[file] == :needed)

  if @doubtful > 0 {
    <DoubtNote summary="A script might load {words.files(@doubtful)} here by a constructed name.">
      <ul>
        for at, files in files_by_pattern(cluster) key at {
          pattern = cleanup.project.patterns[at]
          <li>
            <code>{pattern.written}</code>
            if pattern.note != "" { " in {pattern.note}" }
            " matches {paths.name(cleanup.project.path(files[0]))}"
            if files.size > 1 { " and {files.size - 1} more" }
          </li>
        }
        if @needed > 0 {
          <li>"A file that matches a pattern uses {words.files(@needed)} here"</li>
        }
      </ul>
    </DoubtNote>
  }
}

fn files_by_pattern(cluster: Cluster) -> Map<Size, List<Size>> {
  var matched = Map<Size, List<Size>>()
  for file in cluster.files {
    for pattern in cleanup.project.matches[file] { matched.get_or_insert(pattern, []).push(file) }
  }

  matched
}
