// Deleting files from any number of clusters at once.
import ./fates { Fate }
import ./project { Project }

// What would join the removal list, and how many more of the wanted files are still needed.
pub data Sweep { files: List<Size>, bytes: Int, spared: Size }

// A wanted file goes unless it's gone already, or is protected, or a file that stays leads to it.
// Each cluster that's opened may ask this, so it only follows the wanted files' references.
pub fn Sweep.new(project: Project, fates: [Fate], wanted: [Size]) -> Sweep {
  var goes = List.filled(fates.size, false)
  for file in wanted { goes[file] = fates[file] == :leftover }

  var needed = wanted.filter(file => {
    goes[file]
      and project.links.sources[file].any(from => fates[from] != :deleted and not goes[from])
  })

  while needed.pop() is some(file) {
    if not goes[file] { continue }
    goes[file] = false
    needed.extend(project.links.targets[file])
  }

  files = project.order.select(goes)
  spared = wanted.count(file => fates[file] != :deleted and not goes[file])
  Sweep { bytes: project.bytes(files), files, spared }
}
