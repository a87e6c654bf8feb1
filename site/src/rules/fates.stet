// What becomes of each file. It's all worked out afresh from the choices, and no set of choices can
// make it unsafe, so they may be stale or in any order.
import ./project { Project }

pub type Choice = undecided | keep | delete

// A file that's `in_game` is reachable from a shipped file, and one that's `kept` from a kept file.
// Only a `leftover` can be offered for deletion.
pub type Fate = in_game | kept | leftover | deleted

pub fn Fate.is_protected(self) -> Bool { self is :in_game | :kept }

// Whatever a protected file refers to is protected, and no file that stays refers to a deleted one.
pub spec fn are_consistent(project: Project, fates: [Fate]) -> Bool {
  fates.size == project.file_count() and every from in 0..fates.size {
    every to in project.links.targets[from] {
      (if fates[from].is_protected() { fates[to].is_protected() })
        and (if fates[to] == :deleted { fates[from] == :deleted })
    }
  }
}

pub fn decide(project: Project, choices: [Choice]) -> List<Fate> {
  require choices.size == project.file_count()

  // The claims below imply all of this but the result's size. `Review.new` needs it in this form,
  // for `clusters.queue`, `chain_is_protected` and `sidecars_share_fates`.
  claim are_consistent(project, result)

  // A file is protected just when a shipped or kept file leads to it, or is that file.
  claim every file in 0..result.size {
    result[file].is_protected() == any from in 0..result.size {
      (project.assets[from].is_shipped or choices[from] == :keep)
        and project.links.reaches(from, file)
    }
  }

  // Any other is deleted just when that was chosen for it, and for all that lead to it.
  claim every file in 0..result.size {
    (result[file] == :deleted)
      == (not result[file].is_protected() and every from in 0..result.size {
        if project.links.reaches(from, file) { choices[from] == :delete }
      })
  }

  links = project.links
  count = choices.size
  is_in_game = links.reach(project.assets.map(asset => asset.is_shipped))
  is_kept = links.reach(choices.map(choice => choice == :keep))
  stays = links.reach(
    List.filled_by(count, file => is_in_game[file] or is_kept[file] or choices[file] != :delete)
  )
  List.filled_by(count, file => fate_of(is_in_game[file], is_kept[file], stays[file]))
}

table fate_of(is_in_game: Bool, is_kept: Bool, stays: Bool) -> Fate {
  true | _    | _    => :in_game
  _    | true | _    => :kept
  _    | _    | true => :leftover
  _    | _    | _    => :deleted
}

// Protection follows a chain of references of any length.
pub proof fn chain_is_protected(project: Project, fates: [Fate], chain: [Size]) {
  require are_consistent(project, fates) and project.links.is_chain(chain)
  require fates[chain[0]].is_protected()
  claim every at in 0..chain.size { fates[chain[at]].is_protected() }
}
