// Where a cleanup has got to. The page draws all its lists and totals from one of these.
import ./clusters {
  Cluster, can_go, counts_each_file_once, hangs_together, is_queued_or_shared, share_no_file,
}
import ./decisions { Decisions }
import ./fates { Fate, are_consistent, chain_is_protected, decide }
import ./project { Project }

// This is a file's fate, with the leftovers split by whether one cluster holds them or several do.
pub table Standing | label: Str {
  in_game          | "In the game"
  kept             | "Kept"
  shared           | "Shared"
  queued           | "In the queue"
  deleted          | "To remove"
}

pub type Review {
  pub readonly fates: List<Fate>,
  pub readonly queue: List<Cluster>,
  pub readonly removals: List<Size>,
  pub readonly freed: Int,
  // For each file, the position in the queue of the cluster that has it.
  pub readonly places: List<Size?>,
}
  claim @places.size == @fates.size

spec fn starts_at_shipped_or_kept(project: Project, decisions: Decisions, chain: [Size]) -> Bool {
  project.links.is_chain(chain)
    and (project.assets[chain[0]].is_shipped or decisions.kept.has(project.assets[chain[0]].path))
}

pub spec fn is_in_use(project: Project, decisions: Decisions, file: Size) -> Bool {
  any from, asset in project.assets {
    (asset.is_shipped or decisions.kept.has(asset.path)) and project.links.reaches(from, file)
  }
}

spec fn Review.spares(self, file: Size) -> Bool {
  not @removals.has(file) and every cluster in @queue { not cluster.files.has(file) }
}

spec fn Review.treats_alike(self, one: Size, other: Size) -> Bool {
  @removals.has(one) == @removals.has(other)
    and every cluster in @queue { cluster.files.has(one) == cluster.files.has(other) }
}

// Whatever refers to a removed file is removed too, either before it or along with it.
spec fn breaks_no_reference(project: Project, removals: [Size]) -> Bool {
  every at, file in removals {
    every from in project.links.sources[file] {
      removals[..at].has(from)
        or (removals.has(from) and project.order.ranks[from] == project.order.ranks[file])
    }
  }
}

spec fn is_in_rank_order(project: Project, files: [Size]) -> Bool {
  (every file in files { file < project.file_count() }) and every later in 0..files.size {
    every earlier in 0..later {
      project.order.ranks[files[earlier]] <= project.order.ranks[files[later]]
    }
  }
}

pub fn Review.new(project: Project, decisions: Decisions) -> Review {
  // Nothing reachable from a shipped or kept file is offered for deletion, or removed.
  claim every chain: List<Size> {
    if starts_at_shipped_or_kept(project, decisions, chain) { result.spares(chain[chain.size - 1]) }
  }

  // Every other file is on the removal list, in a cluster, or shared by two. So the queue is only
  // empty when the work is done, and a cluster has all that it alone holds.
  claim every file in 0..project.file_count() {
    is_in_use(project, decisions, file)
      or result.removals.has(file)
      or is_queued_or_shared(project, result.queue, file)
  }

  claim every cluster in result.queue { hangs_together(project, cluster) }
  claim every file, fate in result.fates {
    fate.is_protected() == is_in_use(project, decisions, file)
  }

  // Each cluster shows space that only it holds, and the largest comes first.
  claim every cluster in result.queue { can_go(project, result.fates, cluster.files) }
  claim every at in 1..result.queue.size { result.queue[at - 1].bytes >= result.queue[at].bytes }

  // Freed space counts each file once.
  claim every cluster in result.queue { counts_each_file_once(project, cluster) }
  claim share_no_file(result.queue)
  claim result.freed == result.removals.sum(file => project.assets[file].bytes)
  claim every file in result.removals { result.removals.count_of(file) == 1 }

  // The removal list has only what was chosen, in a safe order.
  claim every file in result.removals { decisions.deleted.has(project.assets[file].path) }
  claim every file, fate in result.fates { result.removals.has(file) == (fate == :deleted) }
  claim breaks_no_reference(project, result.removals)
  claim is_in_rank_order(project, result.removals)

  // A file and its sidecars are never parted, and a cluster isn't named for one of those.
  claim every file in 0..project.file_count() {
    every sidecar in project.sidecars.of_files.targets[file] { result.treats_alike(file, sidecar) }
  }

  claim project.sidecars.follow_their_files(result.removals)
  claim every cluster in result.queue { not project.sidecars.is_of_a_file(cluster.lead) }

  // A folder's sidecar isn't removed while a file in the folder stays.
  claim every file in 0..project.file_count() {
    every sidecar in project.sidecars.of_folders.targets[file] {
      if result.removals.has(sidecar) { result.removals.has(file) }
    }
  }

  // A deletion goes ahead if the file isn't in use, and all that lead to it were chosen too.
  claim every file in 0..project.file_count() {
    result.removals.has(file)
      or is_in_use(project, decisions, file)
      or any from, asset in project.assets {
        project.links.reaches(from, file) and not decisions.deleted.has(asset.path)
      }
  }

  // A file's standing says where it really is.
  claim result.fates.size == project.file_count()
  claim every file in 0..project.file_count() {
    (result.standing(file) == :queued) == any cluster in result.queue { cluster.files.has(file) }
  }

  claim every file, found in result.places {
    if found is some(place) {
      place < result.queue.size and result.queue[place].files.has(file)
    }
  }

  decided = decide(project, decisions.choices(project))
  prove every chain: List<Size> {
    if starts_at_shipped_or_kept(project, decisions, chain) {
      decided[chain[chain.size - 1]].is_protected()
    }
  } by {
    chain_is_protected(project, decided, chain)
  }

  queue = clusters.queue(project, decided)
  removals = project.order.select(decided.map(fate => fate == :deleted))
  places = find_places(queue, project.file_count())
  proof sidecars_share_fates(project, decided, queue)
  Review { freed: project.bytes(removals), fates: decided, queue, removals, places }
}

// A file and its sidecar each refer to the other, so neither can go without it.
proof fn sidecars_share_fates(project: Project, fates: [Fate], queue: [Cluster]) {
  require are_consistent(project, fates)
  require every cluster in queue { can_go(project, fates, cluster.files) }
  claim every file in 0..fates.size {
    every sidecar in project.sidecars.of_files.targets[file] {
      (fates[file] == :deleted) == (fates[sidecar] == :deleted)
        and every cluster in queue { cluster.files.has(file) == cluster.files.has(sidecar) }
    }
  }

  claim every file in 0..fates.size {
    every sidecar in project.sidecars.of_folders.targets[file] {
      if fates[sidecar] == :deleted { fates[file] == :deleted }
    }
  }

  prove every file in 0..fates.size {
    every sidecar in project.sidecars.of_files.targets[file] {
      project.links.sources[file].has(sidecar) and project.links.sources[sidecar].has(file)
    }
  }
}

fn find_places(queue: [Cluster], file_count: Size) -> List<Size?> {
  claim result.size == file_count
  claim every file, found in result {
    if found is some(place) {
      place < queue.size and queue[place].files.has(file)
    } else {
      every cluster in queue { not cluster.files.has(file) }
    }
  }

  var places = List<Size?>.filled(file_count, none)
  for place, cluster in queue {
    for file in cluster.files { places[file] = place }
  }

  places
}

pub fn Review.standing(self, file: Size) -> Standing {
  require file < @fates.size

  match @fates[file] {
    :in_game => :in_game
    :kept => :kept
    :leftover => if @places[file] is none { :shared } else { :queued }
    :deleted => :deleted
  }
}

pub data Total { key standing: Standing, files: Int = 0, bytes: Int = 0 }

// There's a total for each standing, which counts each of the first `count` files that stand so
// once.
spec fn Review.adds_up(self, project: Project, totals: [Total], count: Int) -> Bool {
  require count <= @fates.size == project.file_count()

  totals.size == Standing.all.size and every at, total in totals {
    Int(total.standing) == at
      and total.files == range_list(0, count).count(file => @standing(file) == total.standing)
      and total.bytes == range_list(0, count)
        .sum(file => if @standing(file) == total.standing { project.assets[file].bytes } else { 0 })
  }
}

pub fn Review.totals(self, project: Project) -> List<Total> {
  require @fates.size == project.file_count()
  claim @adds_up(project, result, project.file_count())

  var totals = Standing.all.map(standing => Total { standing })
  for file, asset in project.assets {
    invariant @adds_up(project, totals, file)

    edit total = totals[Int(@standing(file))]
    total.files += 1
    total.bytes += asset.bytes
  }

  totals
}

// Each step has one rank, and comes after those with lower ranks.
spec fn go_by_rank(project: Project, steps: [List<Size>]) -> Bool {
  (every step in steps {
    step.size > 0 and every file in step {
      file < project.file_count() and project.order.ranks[file] == project.order.ranks[step[0]]
    }
  })
    and every later in 0..steps.size {
      every earlier in 0..later {
        project.order.ranks[steps[earlier][0]] < project.order.ranks[steps[later][0]]
      }
    }
}

// Whatever refers to a file goes in the same step or an earlier one.
spec fn can_stop_after_any(project: Project, steps: [List<Size>]) -> Bool {
  every at, step in steps {
    every file in step {
      every from in project.links.sources[file] {
        any done in 0..at + 1 { steps[done].has(from) }
      }
    }
  }
}

// Files only go together if each leads to the other.
spec fn are_circles(project: Project, steps: [List<Size>]) -> Bool {
  every step in steps {
    every file in step {
      every other in step { project.links.reaches(file, other) }
    }
  }
}

// A file's sidecar goes in the file's own step, and a folder's no sooner than any file inside.
spec fn leave_no_sidecar_apart(project: Project, steps: [List<Size>]) -> Bool {
  every at, step in steps {
    every file in 0..project.file_count() {
      (every sidecar in project.sidecars.of_files.targets[file] {
        step.has(file) == step.has(sidecar)
      })
        and every sidecar in project.sidecars.of_folders.targets[file] {
          if step.has(sidecar) {
            any done in 0..at + 1 { steps[done].has(file) }
          }
        }
    }
  }
}

// The removals in steps. A step is one file, or a circle of files, along with their sidecars.
pub fn Review.steps(self, project: Project) -> List<List<Size>> {
  claim result.flat_map(step => step) == @removals
  claim every step in result { step.size > 0 }

  // `Review.new` claims these two conditions of its project.
  claim if is_in_rank_order(project, @removals) and breaks_no_reference(project, @removals) {
    can_stop_after_any(project, result) and are_circles(project, result)
  }

  claim if is_in_rank_order(project, @removals) and breaks_no_reference(project, @removals) {
    leave_no_sidecar_apart(project, result)
  }

  ranks = project.order.ranks
  var steps = List<List<Size>>()
  for at, file in @removals {
    invariant steps.flat_map(step => step) == @removals[..at]
    invariant every step in steps { step.size > 0 }
    invariant every done in 0..at {
      any step in steps { step.has(@removals[done]) }
    }

    invariant every step in steps {
      every it in step { @removals.has(it) }
    }

    invariant (at == 0) == steps.is_empty()
    invariant at == 0 or steps[steps.size - 1].has(@removals[at - 1])
    invariant if is_in_rank_order(project, @removals) { go_by_rank(project, steps) }

    if at == 0 or ranks[file] != ranks[@removals[at - 1]] { steps.push([]) }
    steps[steps.size - 1].push(file)
  }

  prove if is_in_rank_order(project, @removals) and breaks_no_reference(project, @removals) {
    can_stop_after_any(project, steps) and leave_no_sidecar_apart(project, steps)
  } by {
    rank_order_is_safe(project, @removals, steps)
    sidecars_keep_step(project, steps)
  }

  steps
}

// A file's user is removed too, and has no higher a rank, so its step can't be a later one.
proof fn rank_order_is_safe(project: Project, removals: [Size], steps: [List<Size>]) {
  require go_by_rank(project, steps) and breaks_no_reference(project, removals)
  require every file in removals {
    any step in steps { step.has(file) }
  }

  require every step in steps {
    every file in step { removals.has(file) }
  }

  claim can_stop_after_any(project, steps)

  prove every step in steps {
    every file in step {
      every from in project.links.sources[file] {
        removals.has(from) and project.order.ranks[from] <= project.order.ranks[file]
      }
    }
  }
}

// Neither a file nor its sidecar goes later than the other, and no file is in two steps.
proof fn sidecars_keep_step(project: Project, steps: [List<Size>]) {
  require go_by_rank(project, steps) and can_stop_after_any(project, steps)
  claim leave_no_sidecar_apart(project, steps)

  prove every file in 0..project.file_count() {
    (every sidecar in project.sidecars.of_files.targets[file] {
      project.links.sources[file].has(sidecar)
        and project.links.sources[sidecar].has(file)
        and project.order.ranks[file] == project.order.ranks[sidecar]
    })
      and every sidecar in project.sidecars.of_folders.targets[file] {
        project.links.sources[sidecar].has(file)
      }
  }
}
