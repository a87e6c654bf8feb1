// Which files the game might load, though no reference says so.
import ./project { Project }

// A `matched` file fits a loading pattern. If that were loaded, the `needed` files would be too.
pub type Doubt = clear | matched | needed

pub fn find(project: Project) -> List<Doubt> {
  claim result.size == project.file_count()
  claim every file, doubt in result {
    (doubt == :matched) == project.has_match(file) and (doubt != :clear) == project.might_load(file)
  }

  has_match = project.matches.map(found => not found.is_empty())
  is_needed = project.links.reach(has_match)
  List.filled_by(project.file_count(), file => doubt_of(has_match[file], is_needed[file]))
}

table doubt_of(has_match: Bool, is_needed: Bool) -> Doubt {
  true | _    => :matched
  _    | true => :needed
  _    | _    => :clear
}
