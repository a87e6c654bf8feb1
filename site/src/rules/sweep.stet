// Deleting files from any number of clusters at once.
import ./clusters { can_go }
import ./fates { Choice, Fate, decide }
import ./links { stays_within }
import ./project { Project }

// What would join the removal list, and how many more of the wanted files are still needed.
pub data Sweep { files: List<Size>, bytes: Int, spared: Size }

spec fn are_free(project: Project, fates: [Fate], wanted: [Size], files: [Size]) -> Bool {
  can_go(project, fates, files) and every file in files { wanted.has(file) }
}

// A wanted file goes unless it's gone already, or is protected, or a file that stays leads to it.
// Each cluster that's opened may ask this, so it only follows the wanted files' references.
pub fn Sweep.new(project: Project, fates: [Fate], wanted: [Size]) -> Sweep {
  require fates.size == project.file_count()

  // Only wanted leftovers go, and nothing that stays refers to one of them.
  claim are_free(project, fates, wanted, result.files)

  // No wanted file is spared without need.
  claim every files: List<Size> {
    if are_free(project, fates, wanted, files) {
      every file in files { result.files.has(file) }
    }
  }

  claim every file in result.files { result.files.count_of(file) == 1 }
  claim result.bytes == result.files.sum(file => project.assets[file].bytes)

  var goes = List.filled(fates.size, false)
  for done, file in wanted {
    invariant goes.size == fates.size and every it in 0..fates.size {
      goes[it] == (wanted[..done].has(it) and fates[it] == :leftover)
    }

    goes[file] = fates[file] == :leftover
  }

  var needed = wanted.filter(file => {
    goes[file]
      and project.links.sources[file].any(from => fates[from] != :deleted and not goes[from])
  })

  while needed.pop() is some(file) {
    invariant goes.size == fates.size and every it in needed { it < fates.size }
    invariant every it in 0..fates.size {
      if goes[it] {
        wanted.has(it)
          and fates[it] == :leftover
          and (needed.has(it)
            or every from in project.links.sources[it] { fates[from] == :deleted or goes[from] })
      }
    }

    invariant every files: List<Size> {
      if are_free(project, fates, wanted, files) {
        every it in files { goes[it] and not needed.has(it) }
      }
    }

    if not goes[file] { continue }
    goes[file] = false
    needed.extend(project.links.targets[file])
  }

  files = project.order.select(goes)
  spared = wanted.count(file => fates[file] != :deleted and not goes[file])
  Sweep { bytes: project.bytes(files), files, spared }
}

// Choosing files that can go adds all of them to the removal list, and changes nothing else on it.
pub proof fn adds_just_these(project: Project, before: [Choice], after: [Choice], files: [Size]) {
  require before.size == project.file_count() and after.size == before.size

  spec fates = decide(project, before)

  require can_go(project, fates, files)
  require every file in 0..after.size {
    (after[file] == :keep) == (before[file] == :keep)
      and (after[file] == :delete) == (fates[file] == :deleted or files.has(file))
  }

  claim every file, fate in decide(project, after) {
    (fate == :deleted) == (fates[file] == :deleted or files.has(file))
  }

  spec stays =
    range_list(0, fates.size).map(file => fates[file] != :deleted and not files.has(file))
  prove project.links.is_closed(stays)
  prove every from in 0..fates.size {
    every to in 0..fates.size {
      if project.links.reaches(from, to) and stays[from] { stays[to] }
    }
  } by {
    if project.links.reaches(from, to) { stays_within(project.links, stays, from, to) }
  }
}
