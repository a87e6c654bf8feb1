// The references between files. A file is known here by its position in the file list, and a set of
// files is a list with a flag for each.

pub data Reference { from: Size, to: Size }

// `targets[file]` has the files that it refers to, and `sources[file]` those that refer to it.
pub type Links { pub readonly targets: List<List<Size>>, pub readonly sources: List<List<Size>> }
  claim @sources.size == @targets.size
  claim every from in 0..@targets.size {
    every to in @targets[from] { to < @targets.size and @sources[to].has(from) }
  }
  claim every to in 0..@sources.size {
    every from in @sources[to] { from < @targets.size and @targets[from].has(to) }
  }

pub fn Links.new(file_count: Size, references: [Reference]) -> Links {
  require references.all(it => it.from < file_count and it.to < file_count)
  claim result.file_count() == file_count
  claim every reference in references { result.targets[reference.from].has(reference.to) }
  claim every from in 0..file_count {
    every to in result.targets[from] { references.has(Reference { from, to }) }
  }

  var links = Links {
    targets: List.filled(file_count, List<Size>()),
    sources: List.filled(file_count, List<Size>()),
  }

  for reference in references { links.add(reference.from, reference.to) }
  links
}

fn Links.add_users(edit self, users: [Size], to: Size) {
  require to < @file_count()
  proved require every from in users { from < @file_count() }
  claim @file_count() == (old self).file_count()
  claim every one in 0..@file_count() {
    every other in 0..@file_count() {
      @targets[one].has(other)
        == ((old self).targets[one].has(other) or (other == to and users.has(one)))
    }
  }

  for from in users { @add(from, to) }
}

fn Links.add(edit self, from: Size, to: Size) {
  require from < @file_count() and to < @file_count()

  @targets[from].push(to)
  @sources[to].push(from)
}

// Has each of `users[file]` refer to that file too.
pub fn Links.add_all(edit self, users: [List<Size>]) {
  require users.size == @file_count()
  proved require every to in 0..users.size {
    every from in users[to] { from < users.size }
  }

  claim @file_count() == users.size
  claim every from in 0..users.size {
    every to in 0..users.size {
      @targets[from].has(to) == ((old self).targets[from].has(to) or users[to].has(from))
    }
  }

  for done, files in users {
    invariant @file_count() == users.size and every from in 0..users.size {
      every to in 0..users.size {
        @targets[from].has(to)
          == ((old self).targets[from].has(to) or (to < done and users[to].has(from)))
      }
    }

    @add_users(files, done)
  }
}

pub fn Links.file_count(self) -> Size { @targets.size }

// No file in the set refers to one that's outside it.
pub spec fn Links.is_closed(self, set: [Bool]) -> Bool {
  set.size == @file_count() and every from in 0..set.size {
    if set[from] {
      every to in @targets[from] { set[to] }
    }
  }
}

pub spec fn is_within(part: [Bool], whole: [Bool]) -> Bool {
  part.size == whole.size and every file in 0..part.size {
    if part[file] { whole[file] }
  }
}

// Each of these files refers to the next.
pub spec fn Links.is_chain(self, chain: [Size]) -> Bool {
  chain.size > 0
    and (every file in chain { file < @file_count() })
    and (every at in 1..chain.size { @targets[chain[at - 1]].has(chain[at]) })
}

// Any closed set that has `from` has `to` too, so it's the same file or a chain leads there.
pub spec fn Links.reaches(self, from: Int, to: Int) -> Bool {
  opaque

  0 <= from < @file_count() and 0 <= to < @file_count() and every set: List<Bool> {
    if @is_closed(set) and set[from] { set[to] }
  }
}

pub spec fn Links.are_in_circle(self, one: Int, other: Int) -> Bool {
  @reaches(one, other) and @reaches(other, one)
}

pub proof fn reaches_itself(links: Links, file: Size) {
  require file < links.file_count()
  claim links.reaches(file, file)
}

pub proof fn reaches_its_target(links: Links, from: Size, to: Size) {
  require from < links.file_count() and links.targets[from].has(to)
  claim links.reaches(from, to)
}

pub proof fn stays_within(links: Links, set: [Bool], from: Int, to: Int) {
  require links.is_closed(set) and links.reaches(from, to)
  claim 0 <= from < set.size and 0 <= to < set.size and if set[from] { set[to] }
}

pub proof fn reaches_through(links: Links, from: Int, via: Int, to: Int) {
  require links.reaches(from, via) and links.reaches(via, to)

  about links.reaches(from, via), links.reaches(via, to)
  claim links.reaches(from, to)
}

// Any closed set that has the starts has these files too, so the starts lead to each of them.
pub spec fn Links.leads_to(self, starts: [Bool], files: [Bool]) -> Bool {
  every set: List<Bool> {
    if is_within(starts, set) and @is_closed(set) { is_within(files, set) }
  }
}

spec fn Links.has_targets_in(self, file: Size, set: [Bool]) -> Bool {
  every to in @targets[file] { set[to] }
}

// Returns the starts and all that they lead to, and nothing else.
pub fn Links.reach(self, starts: [Bool]) -> List<Bool> {
  require starts.size == @file_count()
  claim is_within(starts, result) and @is_closed(result) and @leads_to(starts, result)
  claim every file in 0..result.size {
    result[file] == any start in 0..starts.size { starts[start] and @reaches(start, file) }
  }

  var is_reached: List<Bool> = starts, pending = List<Size>()
  for file in 0..starts.size {
    if starts[file] { pending.push(file) }
  }

  while pending.pop() is some(from) {
    // Nothing is marked that the starts don't lead to.
    invariant is_within(starts, is_reached) and @leads_to(starts, is_reached)
    invariant every file in 0..starts.size {
      if is_reached[file] {
        starts[file] or any start in 0..starts.size { starts[start] and @reaches(start, file) }
      }
    }

    invariant every file in pending { file < starts.size and is_reached[file] }
    invariant every file in 0..starts.size {
      if is_reached[file] { pending.has(file) or @has_targets_in(file, is_reached) }
    }

    for at, to in @targets[from] {
      invariant every done in 0..at { is_reached[@targets[from][done]] }
      invariant every file in 0..starts.size {
        if is_reached[file] and file != from {
          pending.has(file) or @has_targets_in(file, is_reached)
        }
      }

      if is_reached[to] { continue }
      proof reaches_its_target(self, from, to)
      is_reached[to] = true
      pending.push(to)
    }
  }

  is_reached
}
