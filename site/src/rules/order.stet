// The order in which files can be removed without breaking a reference on the way.
import graph
import ./links { Links }

// Files that refer to each other in a circle share a rank, and any other file has its own.
pub type Order { pub readonly files: List<Size>, pub readonly ranks: List<Size> }
  claim every file in @files { file < @ranks.size }
  claim every file in 0..@ranks.size { @files.count_of(file) == 1 }
  claim every later in 0..@files.size {
    every earlier in 0..later { @ranks[@files[earlier]] <= @ranks[@files[later]] }
  }

// No file has an earlier rank than one that refers to it.
pub spec fn Order.is_safe(self, links: Links) -> Bool {
  @ranks.size == links.file_count()
    and every file in 0..@ranks.size { follows_its_sources(links, @ranks, file) }
}

pub spec fn follows_its_sources(links: Links, ranks: [Size], file: Size) -> Bool {
  every from in links.sources[file] { ranks[from] <= ranks[file] }
}

pub fn Order.new(links: Links) -> Order {
  claim result.is_safe(links)

  ranks = rank_files(links, reverse_postorder(links))
  var files: List<Size> = List.filled_by(ranks.size, file => file)

  // A circle's busiest file goes first, since a cluster is named after its first file.
  files.sort_by(file => (ranks[file], -links.targets[file].size))
  Order { files, ranks }
}

// The search starts at the files that nothing refers to, which keeps each level's files together.
fn reverse_postorder(links: Links) -> List<Size> {
  references = graph.Graph.of(links.targets, (edges, targets) => {
    for to in reverse targets { edges.add(to) }
  })

  starts = List
    .filled_by(links.file_count(), file => Int(file))
    .sorted_by(file => (not links.sources[file].is_empty(), -file))

  // allow(slow-guard): It's one pass over the files, each time that a project is read.
  references.postorder(starts).reversed().map(file => Size(file))
}

// Each turn ranks a file, along with all that lead to it and have no rank yet. That's safe however
// the turns are chosen. In reverse postorder it's Kosaraju's algorithm, so a rank is just a circle.
fn rank_files(links: Links, turns: [Size]) -> List<Size> {
  claim result.size == links.file_count()
  claim every file in 0..result.size { follows_its_sources(links, result, file) }

  unranked = turns.size
  var ranks: List<Size> = List.filled(links.file_count(), unranked)
  for rank, first in turns {
    var pending: List<Size> = [first]
    while pending.pop() is some(file) {
      invariant every other in 0..ranks.size { ranks[other] <= rank or ranks[other] == unranked }
      invariant every to in 0..ranks.size {
        every from in links.sources[to] {
          ranks[from] <= ranks[to] or (ranks[to] == rank and pending.has(from))
        }
      }

      if ranks[file] != unranked { continue }
      ranks[file] = rank
      pending.extend(links.sources[file])
    }
  }

  ranks
}

// The chosen files, each once, in this order.
pub fn Order.select(self, is_chosen: [Bool]) -> List<Size> {
  require is_chosen.size == @ranks.size
  claim every file in result { file < @ranks.size }
  claim every file in 0..@ranks.size {
    result.count_of(file) == if is_chosen[file] { 1 } else { 0 }
  }

  claim every later in 0..result.size {
    every earlier in 0..later { @ranks[result[earlier]] <= @ranks[result[later]] }
  }

  @files.filter(file => is_chosen[file])
}

pub fn Order.is_in_circle(self, links: Links, file: Size) -> Bool {
  links.targets[file].any(to => to != file and @ranks[to] == @ranks[file])
}
