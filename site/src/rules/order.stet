// The order in which files can be removed without breaking a reference on the way.
import ./links { Links, reaches_its_target, reaches_itself, stays_within }
import ./search { Search }
import ./sidecars { Sidecars }

// Files that refer to each other in a circle share a rank, as a file and its sidecars do. Any other
// file has its own.
pub type Order { pub readonly files: List<Size>, pub readonly ranks: List<Size> }
  claim every file in @files { file < @ranks.size }
  claim every file in 0..@ranks.size { @files.count_of(file) == 1 }
  claim every later in 0..@files.size {
    every earlier in 0..later { @ranks[@files[earlier]] <= @ranks[@files[later]] }
  }

// No file has an earlier rank than one that refers to it.
pub spec fn Order.is_safe(self, links: Links) -> Bool {
  @ranks.size == links.file_count()
    and every file in 0..@ranks.size { follows_its_sources(links, @ranks, file) }
}

pub spec fn follows_its_sources(links: Links, ranks: [Size], file: Size) -> Bool {
  every from in links.sources[file] { ranks[from] <= ranks[file] }
}

// Files share a rank only if each leads to the other.
pub spec fn ranks_are_circles(links: Links, ranks: [Size]) -> Bool {
  every from in 0..ranks.size {
    every to in 0..ranks.size {
      if ranks[from] == ranks[to] { links.reaches(from, to) }
    }
  }
}

// Ranks never fall along a chain of references, so a circle has just one.
pub proof fn rank_follows_chain(order: Order, links: Links, from: Size, to: Size) {
  require order.is_safe(links) and links.reaches(from, to)
  claim order.ranks[from] <= order.ranks[to]

  stays_within(links, order.ranks.map(rank => rank >= order.ranks[from]), from, to)
}

pub fn Order.new(links: Links, sidecars: Sidecars) -> Order {
  require sidecars.file_count() == links.file_count()
  claim result.is_safe(links) and ranks_are_circles(links, result.ranks)
  claim if sidecars.are_tied_by(links) { sidecars.follow_their_files(result.files) }

  tops = List.filled_by(links.file_count(), file => is_top(file, links, sidecars))
  ranks = rank_files(links, Search(links, tops))
  turns = List.filled_by(ranks.size, file => turn_of(file, links, sidecars))
  var files: List<Size> = List.filled_by(ranks.size, file => file)
  files.sort_by(file => (ranks[file], turns[file]))
  Order { files, ranks }
}

// Nothing refers to the file but its own sidecars.
fn is_top(file: Size, links: Links, sidecars: Sidecars) -> Bool {
  not sidecars.is_sidecar(file)
    and links.sources[file].all(from => sidecars.of_files.targets[file].has(from))
}

// A circle's busiest file goes first, since a cluster is named after its first file. Sidecars wait
// for all the rest.
fn turn_of(file: Size, links: Links, sidecars: Sidecars) -> (Bool, (Int, Int)) {
  if sidecars.is_sidecar(file) { return (true, sidecars.places[file]) }
  implied = sidecars.of_files.targets[file].size + sidecars.of_folders.targets[file].size
  (false, (implied - links.targets[file].size, 0))
}

// Each turn ranks a file, along with all that lead to it and have no rank yet. That's safe however
// the turns are chosen. In reverse postorder it's Kosaraju's algorithm, so a rank is just a circle.
fn rank_files(links: Links, search: Search) -> List<Size> {
  proved require search.is_complete(links)
  claim result.size == links.file_count()
  claim every file in 0..result.size { follows_its_sources(links, result, file) }
  claim ranks_are_circles(links, result)

  unranked = search.finished.size
  var ranks: List<Size> = List.filled(links.file_count(), unranked)
  for rank in 0..unranked {
    first = search.finished[unranked - 1 - rank]
    var pending: List<Size> = [first]
    while pending.pop() is some(file) {
      invariant every other in 0..ranks.size { ranks[other] <= rank or ranks[other] == unranked }
      invariant every to in 0..ranks.size {
        every from in links.sources[to] {
          ranks[from] <= ranks[to] or (ranks[to] == rank and pending.has(from))
        }
      }

      invariant every at in unranked - rank..unranked { ranks[search.finished[at]] != unranked }
      invariant ranks[first] != unranked or pending.has(first)
      invariant every other in 0..ranks.size {
        ranks[other] == unranked
          or links.are_in_circle(other, search.finished[unranked - 1 - ranks[other]])
      }

      // What's waiting for this rank is in a circle with `first`.
      invariant every other in pending {
        other < ranks.size
          and (ranks[other] != unranked
            or (links.are_in_circle(other, first)
              and search.entered[first] <= search.entered[other]))
      }

      if ranks[file] != unranked { continue }

      // A user with no rank finished no later than `first`, and after the search came to this file.
      // So the search came to it by way of `first`.
      prove every from in links.sources[file] {
        if ranks[from] == unranked {
          links.are_in_circle(from, first) and search.entered[first] <= search.entered[from]
        }
      } by {
        reaches_its_target(links, from, file)
      }

      ranks[file] = rank
      pending.extend(links.sources[file])
    }
  }

  ranks
}

// The chosen files, each once, in this order.
pub fn Order.select(self, is_chosen: [Bool]) -> List<Size> {
  require is_chosen.size == @ranks.size
  claim every file in result { file < @ranks.size }
  claim every file in 0..@ranks.size {
    result.count_of(file) == if is_chosen[file] { 1 } else { 0 }
  }

  claim every later in 0..result.size {
    every earlier in 0..later { @ranks[result[earlier]] <= @ranks[result[later]] }
  }

  claim every sidecars: Sidecars {
    if sidecars.follow_their_files(@files) { sidecars.follow_their_files(result) }
  }

  @files.filter(file => is_chosen[file])
}

// A file and its own sidecars share a rank, but it takes another file to make a circle of them.
pub fn Order.is_in_circle(self, links: Links, sidecars: Sidecars, file: Size) -> Bool {
  if sidecars.is_of_a_file(file) { return false }
  family = sidecars.family([file])
  family.any(
    from => links.targets[from].any(to => @ranks[to] == @ranks[file] and not family.has(to))
  )
}
