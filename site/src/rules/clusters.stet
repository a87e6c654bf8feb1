// The queue of leftover clusters.
import ./fates { Fate, are_consistent }
import ./holders { Holder, is_lead }
import ./project { Project }

// A lead, and the leftovers that no other lead reaches. The files are in a safe order for removal.
pub data Cluster { key lead: Size, files: List<Size>, bytes: Int }

// The files are all leftovers, and nothing else that's still in the project refers to any of them.
pub spec fn can_go(project: Project, fates: [Fate], files: [Size]) -> Bool {
  every file in files {
    file < fates.size
      and fates[file] == :leftover
      and every from in project.links.sources[file] { fates[from] == :deleted or files.has(from) }
  }
}

pub spec fn counts_each_file_once(project: Project, cluster: Cluster) -> Bool {
  cluster.bytes == cluster.files.sum(file => project.assets[file].bytes)
    and every file in cluster.files { cluster.files.count_of(file) == 1 }
}

pub spec fn share_no_file(clusters: [Cluster]) -> Bool {
  every later in 0..clusters.size {
    every earlier in 0..later {
      every file in clusters[earlier].files { not clusters[later].files.has(file) }
    }
  }
}

// The lead is in the cluster, and leads to all the rest. So two clusters are never shown as one.
pub spec fn hangs_together(project: Project, cluster: Cluster) -> Bool {
  cluster.files.has(cluster.lead)
    and every file in cluster.files { project.links.reaches(cluster.lead, file) }
}

// The file is in a cluster, or else two clusters lead to it.
pub spec fn is_queued_or_shared(project: Project, clusters: [Cluster], file: Size) -> Bool {
  any one in clusters {
    one.files.has(file)
      or (project.links.reaches(one.lead, file) and any other in clusters {
        other.lead != one.lead and project.links.reaches(other.lead, file)
      })
  }
}

pub fn queue(project: Project, fates: [Fate]) -> List<Cluster> {
  proved require are_consistent(project, fates)
  claim every cluster in result { can_go(project, fates, cluster.files) }
  claim every cluster in result { counts_each_file_once(project, cluster) }
  claim share_no_file(result)
  claim every cluster in result { hangs_together(project, cluster) }
  claim every cluster in result { not project.sidecars.is_of_a_file(cluster.lead) }
  claim every file, fate in fates {
    if fate == :leftover { is_queued_or_shared(project, result, file) }
  }

  claim every at in 1..result.size { result[at - 1].bytes >= result[at].bytes }

  held_by = holders.find(project, fates)
  var clusters = List<Cluster>()
  for lead, files in group(project.order.files, held_by) {
    invariant every cluster in clusters {
      cluster.lead < lead
        and cluster.files == held_only_by(cluster.lead, project.order.files, held_by)
    }

    invariant every cluster in clusters {
      can_go(project, fates, cluster.files) and counts_each_file_once(project, cluster)
    }

    invariant share_no_file(clusters)
    invariant every cluster in clusters { hangs_together(project, cluster) }
    invariant every done in 0..lead {
      if is_lead(held_by, done) {
        any cluster in clusters { cluster.lead == done }
      }
    }

    if not files.is_empty() {
      clusters.push(Cluster { lead, files, bytes: project.bytes(files) })
    }
  }

  clusters.sort_by(cluster => -cluster.bytes)
  clusters
}

spec fn held_only_by(lead: Size, files: [Size], held_by: [Holder]) -> [Size] {
  files.filter(file => held_by[file] == :only(lead))
}

// For each file, the files that it alone holds.
fn group(files: [Size], held_by: [Holder]) -> List<List<Size>> {
  proved require every file in files { file < held_by.size }
  claim result.size == held_by.size
  claim every lead in 0..result.size { result[lead] == held_only_by(lead, files, held_by) }

  var groups = List.filled(held_by.size, List<Size>())
  for file in files {
    if held_by[file] is :only(lead) { groups[lead].push(file) }
  }

  groups
}

// An `orphaned` cluster's lead was held by a file that's now deleted. One that has `grown` has
// taken over files that it used to share with a deleted one.
pub type Change = orphaned | grown

pub fn Cluster.change(self, project: Project, fates: [Fate]) -> Change? {
  let_go = try @files.first_where(file => {
    project.links.sources[file].any(from => fates[from] == :deleted)
  })

  if project.order.ranks[let_go] == project.order.ranks[@lead] { :orphaned } else { :grown }
}
