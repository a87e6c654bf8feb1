// A depth-first search of all the files, with what's needed to prove that it finds the circles.
import ./links { Links, reaches_its_target }

pub type Search {
  // The files in postorder.
  pub readonly finished: List<Size>,
  // For each file, how many had finished when the search came to it.
  pub readonly entered: List<Size>,
  is_seen: List<Bool>,
}

// A file that the search is inside, and how many of its targets are still to be tried.
type Visit { file: Size, left: Size }

// All that finished between the search's coming to this file and `end` was reached by way of it.
spec fn Search.went_through(self, links: Links, file: Size, end: Int) -> Bool {
  @entered[file] <= end and every at in @entered[file]..end {
    links.reaches(file, @finished[at]) and @entered[file] <= @entered[@finished[at]]
  }
}

// Each file finished after the search had come to all of its targets.
spec fn Search.is_sound(self, links: Links) -> Bool {
  @entered.size == links.file_count()
    and @is_seen.size == links.file_count()
    and (every file in @finished { file < links.file_count() and @is_seen[file] })
    and (every entry in @entered { entry <= @finished.size })
    and (every at, file in @finished { @went_through(links, file, at) })
    and every at, file in @finished {
      every to in links.targets[file] { @is_seen[to] and @entered[to] <= at }
    }
}

pub spec fn Search.is_complete(self, links: Links) -> Bool {
  @is_sound(links) and every file in 0..links.file_count() { @finished.has(file) }
}

// The search starts at the top files, which keeps each level's files together.
pub fn Search.new(links: Links, is_top: [Bool]) -> Search {
  require is_top.size == links.file_count()
  claim result.is_complete(links)

  count = links.file_count()
  var starts: List<Size> = List.filled_by(count, file => file)
  starts.sort_by(file => (not is_top[file], -file))
  prove every file in 0..count { starts.has(file) }

  var search = Search {
    finished: [],
    entered: List.filled(count, 0),
    is_seen: List.filled(count, false),
  }

  for start in starts {
    if not search.is_seen[start] { search.explore(links, start) }
  }

  search
}

fn Search.explore(edit self, links: Links, start: Size) {
  proved require @is_sound(links) and start < links.file_count() and not @is_seen[start]
  proved require every file in 0..links.file_count() {
    if @is_seen[file] { @finished.has(file) }
  }

  claim @is_sound(links) and @is_seen[start]
  claim every file in 0..links.file_count() {
    (if (old self).is_seen[file] { @is_seen[file] }) and if @is_seen[file] { @finished.has(file) }
  }

  var path: List<Visit> = [@enter(links, start)]
  while path.last() is some(last) {
    invariant every file in 0..links.file_count() {
      if @is_seen[file] {
        @finished.has(file) or any at in 0..path.size { path[at].file == file }
      }
    }

    invariant every visit in path {
      visit.file < links.file_count()
        and @is_seen[visit.file]
        and visit.left <= links.targets[visit.file].size
    }

    invariant every visit in path { @went_through(links, visit.file, @finished.size) }
    invariant every visit in path {
      every tried in visit.left..links.targets[visit.file].size {
        @is_seen[links.targets[visit.file][tried]]
      }
    }

    // Each file on the path leads to those after it.
    invariant every inner in 0..path.size {
      every outer in 0..inner {
        links.reaches(path[outer].file, path[inner].file)
          and @entered[path[outer].file] <= @entered[path[inner].file]
      }
    }

    (file, left) = (copy last.file, copy last.left)
    if left == 0 {
      @finished.push(file)
      _ = path.pop()
      continue
    }

    path[path.size - 1].left = left - 1
    to = links.targets[file][left - 1]
    if not @is_seen[to] { path.push(@enter(links, to)) }
  }
}

fn Search.enter(edit self, links: Links, file: Size) -> Visit {
  @is_seen[file] = true
  @entered[file] = @finished.size
  Visit { file, left: links.targets[file].size }
}
