// Which cluster holds each leftover file. A cluster starts at its lead, which is a file that
// nothing refers to, or one of a circle that nothing else refers to.
import ./fates { Fate }
import ./project { Project }

pub type Holder = nobody | only(lead: Size) | several

fn join(first: Holder, second: Holder) -> Holder {
  if first == :nobody { return second }
  if second == :nobody or second == first { first } else { :several }
}

// Whatever holds `from` holds `to` as well.
pub spec fn passes_on(holders: [Holder], from: Size, to: Size) -> Bool {
  holders[from] == :nobody or holders[to] == holders[from] or holders[to] == :several
}

// Only leftovers are held, and each passes its holders on to the leftovers that it refers to.
pub spec fn are_settled(project: Project, fates: [Fate], holders: [Holder]) -> Bool {
  holders.size == fates.size
    and (every file in 0..fates.size { holders[file] == :nobody or fates[file] == :leftover })
    and every from in 0..fates.size {
      every to in project.links.targets[from] {
        fates[to] != :leftover or passes_on(holders, from, to)
      }
    }
}

pub fn find(project: Project, fates: [Fate]) -> List<Holder> {
  require fates.size == project.file_count()
  claim are_settled(project, fates, result)
  claim every file in project.order.files {
    if fates[file] == :leftover { result[file] != :nobody }
  }

  var holders = List.filled(fates.size, Holder.nobody)

  // In this order, a file that no earlier cluster has reached can only be a lead.
  for file in project.order.files {
    if fates[file] == :leftover and holders[file] == :nobody {
      spread(project, fates, edit holders, file)
    }
  }

  holders
}

// A file's holder changes at most twice, so all the clusters together take linear time.
fn spread(project: Project, fates: [Fate], edit holders: List<Holder>, lead: Size) {
  proved require fates.size == project.file_count() and are_settled(project, fates, holders)
  proved require lead < fates.size and fates[lead] == :leftover
  claim are_settled(project, fates, holders) and holders[lead] != :nobody
  claim every file in 0..fates.size {
    if (old holders)[file] != :nobody { holders[file] != :nobody }
  }

  var pending: List<(Size, Holder)> = [(lead, :only(lead))]
  while pending.pop() is some((file, offered)) {
    invariant holders.size == fates.size
    invariant holders[lead] != :nobody or pending.has((lead, :only(lead)))
    invariant every from in 0..fates.size {
      every to in project.links.targets[from] {
        fates[to] != :leftover or passes_on(holders, from, to) or pending.has((to, holders[from]))
      }
    }

    joined = join(holders[file], offered)
    if fates[file] != :leftover or joined == holders[file] { continue }
    holders[file] = joined
    pending.append(project.links.targets[file].map(to => (to, joined)))
  }
}
