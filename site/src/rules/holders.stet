// Which cluster holds each leftover file. A cluster starts at its lead, which is a file that
// nothing refers to, or one of a circle that nothing else refers to.
import ./fates { Fate, are_consistent }
import ./links { Links, reaches_its_target, reaches_itself, stays_within }
import ./order { rank_follows_chain }
import ./project { Project }

pub type Holder = nobody | only(lead: Size) | several

fn join(first: Holder, second: Holder) -> Holder {
  if first == :nobody { return second }
  if second == :nobody or second == first { first } else { :several }
}

// Whatever holds `from` holds `to` as well.
pub spec fn passes_on(holders: [Holder], from: Size, to: Size) -> Bool {
  holders[from] == :nobody or holders[to] == holders[from] or holders[to] == :several
}

// Only leftovers are held, and each passes its holders on to the leftovers that it refers to.
pub spec fn are_settled(project: Project, fates: [Fate], holders: [Holder]) -> Bool {
  holders.size == fates.size
    and (every file in 0..fates.size { holders[file] == :nobody or fates[file] == :leftover })
    and every from in 0..fates.size {
      every to in project.links.targets[from] {
        fates[to] != :leftover or passes_on(holders, from, to)
      }
    }
}

pub spec fn is_lead(holders: [Holder], file: Int) -> Bool {
  0 <= file < holders.size and holders[file] is :only(lead) and lead == file
}

// The lead that `holder` names does reach the file, and `several` means that two leads do.
pub spec fn is_true_of(links: Links, holders: [Holder], holder: Holder, file: Size) -> Bool {
  match holder {
    :nobody => true
    :only(lead) => is_lead(holders, lead) and links.reaches(lead, file)
    :several => any one in 0..holders.size {
      is_lead(holders, one) and links.reaches(one, file) and any other in 0..holders.size {
        other != one and is_lead(holders, other) and links.reaches(other, file)
      }
    }
  }
}

pub spec fn are_true(links: Links, holders: [Holder]) -> Bool {
  every file, holder in holders { is_true_of(links, holders, holder, file) }
}

// All that a held file leads to is held too, unless it's protected.
proof fn holding_follows_chain(
  project: Project,
  fates: [Fate],
  holders: [Holder],
  from: Size,
  to: Size,
) {
  require are_consistent(project, fates) and are_settled(project, fates, holders)
  require project.links.reaches(from, to) and holders[from] != :nobody
  claim holders[to] != :nobody or fates[to].is_protected()

  stays_within(
    project.links,
    range_list(0, fates.size).map(file => holders[file] != :nobody or fates[file].is_protected()),
    from,
    to,
  )
}

// A sidecar's file is earlier in the order, and has passed its holder on.
proof fn sidecar_is_held_already(project: Project, fates: [Fate], holders: [Holder], at: Size) {
  require are_consistent(project, fates) and are_settled(project, fates, holders)
  require at < project.order.files.size and fates[project.order.files[at]] == :leftover
  require every done in 0..at {
    if fates[project.order.files[done]] == :leftover {
      holders[project.order.files[done]] != :nobody
    }
  }

  claim if project.sidecars.is_of_a_file(project.order.files[at]) {
    holders[project.order.files[at]] != :nobody
  }

  sidecar = project.order.files[at]
  if project.sidecars.owners(sidecar).first() is some(owner) {
    prove fates[owner] == :leftover and project.order.files.has(owner)
  }
}

pub fn find(project: Project, fates: [Fate]) -> List<Holder> {
  require fates.size == project.file_count()
  proved require are_consistent(project, fates)
  claim are_settled(project, fates, result) and are_true(project.links, result)
  claim every file in project.order.files {
    if fates[file] == :leftover { result[file] != :nobody }
  }

  claim every file in 0..result.size {
    if is_lead(result, file) { not project.sidecars.is_of_a_file(file) }
  }

  var holders = List.filled(fates.size, Holder.nobody)

  // In this order, a file that no earlier cluster has reached can only be a lead.
  for at, file in project.order.files {
    invariant every lead in 0..holders.size {
      if is_lead(holders, lead) {
        any done in 0..at { project.order.files[done] == lead }
      }
    }

    if fates[file] == :leftover and holders[file] == :nobody {
      proof sidecar_is_held_already(project, fates, holders, at)

      // If an earlier lead reached this file, it would hold it. If this file reached that lead,
      // they'd share a rank, and so be in one circle.
      prove every lead in 0..holders.size {
        if is_lead(holders, lead) {
          not project.links.reaches(lead, file) and not project.links.reaches(file, lead)
        }
      } by {
        if project.links.reaches(lead, file) {
          holding_follows_chain(project, fates, holders, lead, file)
        }

        if project.links.reaches(file, lead) {
          rank_follows_chain(project.order, project.links, file, lead)
        }
      }

      spread(project, fates, edit holders, file)
    }
  }

  holders
}

// A file's holder changes at most twice, so all the clusters together take linear time.
fn spread(project: Project, fates: [Fate], edit holders: List<Holder>, lead: Size) {
  proved require fates.size == project.file_count() and are_settled(project, fates, holders)
  proved require lead < fates.size and fates[lead] == :leftover
  proved require are_true(project.links, holders) and holders[lead] == :nobody
  proved require every other in 0..holders.size {
    if is_lead(holders, other) {
      not project.links.reaches(other, lead) and not project.links.reaches(lead, other)
    }
  }

  claim are_settled(project, fates, holders) and are_true(project.links, holders)
  claim every file in 0..fates.size {
    is_lead(holders, file) == (is_lead(old holders, file) or file == lead)
  }

  claim every file in 0..fates.size {
    if (old holders)[file] != :nobody { holders[file] != :nobody }
  }

  spec with_lead = holders.with_item_at(lead, :only(lead))
  proof reaches_itself(project.links, lead)
  var pending: List<(Size, Holder)> = [(lead, :only(lead))]
  while pending.pop() is some((file, offered)) {
    invariant holders.size == fates.size
    invariant holders[lead] != :nobody or pending.has((lead, :only(lead)))
    invariant every from in 0..fates.size {
      every to in project.links.targets[from] {
        fates[to] != :leftover or passes_on(holders, from, to) or pending.has((to, holders[from]))
      }
    }

    invariant every other in 0..fates.size {
      if is_lead(with_lead, other) {
        is_lead(holders, other) or (other == lead and holders[lead] == :nobody)
      }
    }

    invariant every other, holder in holders { is_true_of(project.links, with_lead, holder, other) }
    invariant every offer in pending {
      offer.0 < fates.size
        and project.links.reaches(lead, offer.0)
        and offer.1 != :nobody
        and is_true_of(project.links, with_lead, offer.1, offer.0)
    }

    joined = join(holders[file], offered)
    if fates[file] != :leftover or joined == holders[file] { continue }
    prove is_true_of(project.links, with_lead, joined, file)
    prove every to in project.links.targets[file] {
      project.links.reaches(lead, to) and is_true_of(project.links, with_lead, joined, to)
    } by {
      reaches_its_target(project.links, file, to)
    }

    holders[file] = joined
    pending.append(project.links.targets[file].map(to => (to, joined)))
  }
}
