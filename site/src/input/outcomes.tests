// Ways for tests to see what pasted lists come to.
import ../rules/decisions { Decisions }
import ../rules/review { Review }
import ./reading
import ./sources { Sources }

// Each cluster of the queue, as its top file and its size.
pub fn queued(pasted: Sources) -> List<Text> {
  checked = reading.read(pasted)
  expect not checked.has_errors()
  Review(checked.project, Decisions {}).queue
    .map(cluster => "{checked.project.path(cluster.lead)} {cluster.bytes}")
}

// Each problem, as in "error in shipped 2".
pub fn complaints(pasted: Sources) -> List<Text> {
  reading.read(pasted).problems.map(it => "{it.severity.name} in {it.part.name} {it.line else 0}")
}
