// Turns the four pasted texts into a project.
import ../rules/links { Links }
import ../rules/patterns { Pattern }
import ../rules/project { Project }
import ./catalog { Catalog }
import ./file_list
import ./references
import ./sources { Line, Part, Problem, Sources, lines_of }

pub data Reading { project: Project, problems: List<Problem> }

pub fn Reading.has_errors(self) -> Bool { @problems.any(problem => problem.severity == :error) }

pub fn read(pasted: Sources) -> Reading {
  var problems = List<Problem>()
  var assets = file_list.read(pasted.files, edit problems)
  if assets.is_empty() { problems.push(missing(:files, "List at least one file.")) }

  catalog = Catalog(assets)
  found = references.read(pasted.references, catalog, edit problems)
  if pasted.references.is_blank() and not assets.is_empty() {
    message = "With no references, every file that isn't named as shipped looks unused."
    problems.push(Problem { part: :references, line: none, severity: :warning, message })
  }

  for file in read_shipped(pasted.shipped, catalog, edit problems) + found.from_outside {
    assets[file].is_shipped = true
  }

  links = Links(assets.size, found.between.keys())
  pattern_lines = lines_of(:patterns, pasted.patterns)
  project = Project(assets, links, pattern_lines.map(line => read_pattern(line.text)))
  problems.append(idle_patterns(pattern_lines, project))
  Reading { project, problems }
}

fn missing(part: Part, message: Str) -> Problem {
  Problem { part, line: none, severity: :error, message }
}

// A slip here could put the whole game in the queue, so every line has to match something.
fn read_shipped(pasted: Str, catalog: Catalog, edit problems: List<Problem>) -> List<Size> {
  lines = lines_of(:shipped, pasted)
  if lines.is_empty() {
    problems.push(
      missing(:shipped, "Name at least one file that ships, or the whole game looks unused.")
    )
  }

  var shipped = List<Size>()
  for line in lines {
    files = catalog.covered_by(sources.unquote(line.text))
    if files.is_empty() {
      problems.push(line.error("Nothing in the file list matches {line.text}."))
    }

    shipped.extend(files)
  }

  shipped
}

fn read_pattern(line: Str) -> Pattern {
  (written, note) = line.replace("\t", " ").cut_text(" # ")
  Pattern(written.trim(), note: note?.trim() else "")
}

fn idle_patterns(lines: [Line], project: Project) -> List<Problem> {
  used = Set.of(project.matches.flat_map(found => found))
  var warnings = List<Problem>()
  for at, line in lines {
    if used.has(at) { continue }
    warnings.push(
      line.warning("This reads as {project.patterns[at].shape}, which matches no file.")
    )
  }

  warnings
}
