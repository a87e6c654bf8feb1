// Why a file stays in the project.
import ./decisions { Decisions }
import ./project { Project }
import ./review { Review }

// For each file that leads to `file`, the next one on its shortest way there. The nearest are
// first.
fn ways_to(file: Size, project: Project) -> Map<Size, Size> {
  var next = Map<Size, Size>(), pending = Deque<Size>()
  next[file] = file
  pending.push_back(file)
  while pending.pop_front() is some(to) {
    for from in project.links.sources[to] {
      if next.has(from) { continue }
      next[from] = to
      pending.push_back(from)
    }
  }

  next
}

// A shortest chain of references to this file from a shipped one, or failing that from a kept one.
// It's empty if the file isn't protected.
pub fn protecting_chain(file: Size, project: Project, decisions: Decisions) -> List<Size> {
  next = ways_to(file, project)
  shipped = next.keys().first_where(from => project.assets[from].is_shipped)

  // A sidecar that was kept with its file stays for that file's sake.
  kept = next.keys().first_where(from => {
    decisions.kept.has(project.path(from))
      and not project.sidecars.owners(from).any(owner => decisions.kept.has(project.path(owner)))
  })

  var step = shipped else kept else return []
  var chain: List<Size> = [step]
  while step != file {
    step = next.get(step) else panic("every step on the way was found by the search")
    chain.push(step)
  }

  chain
}

// The leads of the clusters that hold this file, in the queue's order.
pub fn holding_leads(file: Size, project: Project, review: Review) -> List<Size> {
  next = ways_to(file, project)
  review.queue.map(cluster => cluster.lead).filter(lead => next.has(lead))
}
