// One file's details: why it stands as it does, and what it's tied to.
import icons { Icon }
import widgets/dialog
import ../cleanup
import ../navigation
import ../rules/paths
import ../rules/reasons
import ../verdicts
import ../words
import ./files { DoubtMark, FileLink, StandingMark, StrayMark }
import ./parts { DoubtNote, ShowMore }

// A common texture may have thousands of users, so a list starts with just this many.
const first_listed = 12

pub view Inspector(file: Size) {
  asset = cleanup.project.assets[file]

  <dialog.Sheet
    side={:right}
    class="inspector"
    aria-label="File details"
    on.close={navigation.stop_inspecting()}
  >
    <div class="stack details" tabindex="-1">
      <header>
        <hgroup>
          <p class="path">{paths.folder(asset.path)}</p><h2>{paths.name(asset.path)}</h2>
        </hgroup>
        <button class="ghost icon" aria-label="Close" on.click={navigation.stop_inspecting()}>
          <Icon name={icons.x}/>
        </button>
      </header>
      <p class="row">
        <strong>{words.size(asset.bytes)}</strong>
        <span class="muted">{words.exact_size(asset.bytes)}</span>
        <StandingMark file={file}/>
        <DoubtMark file={file}/>
        <StrayMark file={file}/>
      </p>
      if cleanup.is_doubtful(file) { <Doubts file={file}/> }
      <Reason file={file}/>
      <Belonging file={file}/>
      <FileList key={("users", file)} title="Used by" listed={cleanup.project.users(file)}/>
      <FileList key={("used", file)} title="Uses" listed={cleanup.project.uses(file)}/>
    </div>
  </dialog.Sheet>
}

view Doubts(file: Size) {
  <DoubtNote summary="A script might load this file.">
    <ul>
      for at in cleanup.project.matches[file] {
        pattern = cleanup.project.patterns[at]
        <li>
          "It matches "
          <code>{pattern.written}</code> if pattern.note != "" { " in {pattern.note}" }
        </li>
      }
      if cleanup.doubts[file] == :needed { <li>"A file that matches a pattern leads to it"</li> }
    </ul>
  </DoubtNote>
}

// Whose sidecar the file is, and which sidecars it has.
view Belonging(file: Size) {
  live own = cleanup.project.sidecars.all_of(file)

  if cleanup.project.sidecars.is_stray(file) {
    <p>"It has a sidecar's ending, but the rest of its path is no listed file or folder."</p>
  }

  for folder in cleanup.project.owning_folders(file) {
    <p>"This is the sidecar of the folder {folder}, and every file in there uses it."</p>
  }

  if cleanup.project.sidecars.is_of_a_file(file) {
    <FileList
      key={("owners", file)}
      title="Sidecar of"
      listed={cleanup.project.sidecars.owners(file)}
    />
  }

  if not @own.is_empty() {
    <FileList key={("sidecars", file)} title="Sidecars" listed={@own}/>
    <p class="muted">
      "With its sidecars, this file takes {words.size(cleanup.project.bytes(@own + [file]))}."
    </p>
  }
}

view Reason(file: Size) {
  match cleanup.review.fates[file] {
    :in_game | :kept => <Protection file={file}/>
    :leftover => <Holders file={file}/>
    :deleted => <button on.click={verdicts.put_back(file)}>"Take off the removal list"</button>
  }
}

view Protection(file: Size) {
  chain = reasons.protecting_chain(file, cleanup.project, cleanup.decisions)
  start = chain.first() else return
  ships = cleanup.project.assets[start].is_shipped

  if chain.size == 1 {
    <p>
      if ships { "This file ships with the game." } else { "You chose to keep this file." }
    </p>
  } else {
    holder = chain[chain.size - 2]
    name = paths.name(cleanup.project.path(holder))
    if cleanup.project.sidecars.owners(file).has(holder) {
      <p>"It stays because it's the sidecar of {name}."</p>
    } else if cleanup.project.sidecars.of_folders.targets[holder].has(file) {
      <p>"It stays because it's the sidecar of a folder that {name} is in."</p>
    }

    <FileList key={file} title="It stays because of this chain" listed={chain} is_chain/>
  }

  if not ships {
    <button on.click={verdicts.stop_keeping(start)}>
      "Stop keeping {paths.name(cleanup.project.path(start))}"
    </button>
  }
}

view Holders(file: Size) {
  leads = reasons.holding_leads(file, cleanup.project, cleanup.review)

  if leads.size > 1 {
    <p>"{leads.size} clusters hold this file. It joins the queue when just one of them is left."</p>
    <FileList key={file} title="Held by" listed={leads}/>
  }

  <div class="row">
    <button on.click={verdicts.keep(file)}>
      <Icon name={icons.shield_check}/>"Keep this file"
    </button>
    if cleanup.review.places[file] is some(place) {
      <button on.click={navigation.show_cluster(place)}>"Go to its cluster"</button>
    }
  </div>
}

view FileList(title: Str, listed: List<Size>, is_chain: Bool = false) {
  <section aria-label={title}>
    <h3 class="caption">{title}</h3>
    if listed.is_empty() { <p class="muted">"No file in the list."</p> }
    <ShowMore items={listed} at_first={first_listed}>
      view list(shown) {
        <ul class="related" class.chain={is_chain}>
          for file in shown {
            <li><FileLink file={file}/><DoubtMark file={file}/><StandingMark file={file}/></li>
          }
        </ul>
      }
    </ShowMore>
  </section>
}
