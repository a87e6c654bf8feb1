// Turns the five pasted texts into a project.
import ../rules/links { Links }
import ../rules/paths
import ../rules/patterns { Pattern }
import ../rules/project { Asset, Project }
import ./catalog { Catalog, covers }
import ./comments { Comments, looks_like_comment, top_name }
import ./endings
import ./file_list
import ./references { Found }
import ./sources { Line, Part, Problem, Sources, has_error, unquote }

pub data Reading { project: Project, catalog: Catalog, comments: Comments, problems: List<Problem> }

pub fn Reading.has_errors(self) -> Bool { @problems.any(problem => problem.severity == :error) }

// A file refers to all that its lines name. If a line's user isn't listed, what it names ships.
spec fn loses_no_reference(lines: [Line], keys: [Text], project: Project) -> Bool {
  opaque

  keys.size == project.file_count() and every line in lines {
    if references.split(line.text) is some((source, _, used)) {
      every to, target in project.assets {
        if references.names(used, source, keys[to]) {
          (target.is_shipped or keys.has(paths.key(source))) and every from in 0..keys.size {
            if keys[from] == paths.key(source) { project.links.targets[from].has(to) }
          }
        }
      }
    }
  }
}

pub fn read(pasted: Sources) -> Reading {
  // The lines below leave out comments, unless a listed name at the top looks like one.
  claim (result.comments.clashing_name is not none)
    == any asset in result.project.assets { looks_like_comment(top_name(asset.path)) }

  // No shipped file is lost, and a slip that would leave the game unprotected is an error.
  claim every line in result.comments.lines_of(:shipped, pasted.shipped) {
    every asset in result.project.assets {
      if covers(paths.key(unquote(line.text)), paths.key(asset.path)) { asset.is_shipped }
    }
  }

  claim every line in result.comments.lines_of(:shipped, pasted.shipped) {
    result.has_errors() or any asset in result.project.assets {
      covers(paths.key(unquote(line.text)), paths.key(asset.path))
    }
  }

  claim result.has_errors() or any asset in result.project.assets { asset.is_shipped }

  spec keys = result.project.assets.map(asset => paths.key(asset.path))
  claim result.catalog.keys == keys
  claim result.has_errors()
    or loses_no_reference(
      result.comments.lines_of(:references, pasted.references),
      keys,
      result.project,
    )

  // A line that looks like the rest of the one above is never taken for a new reference.
  claim result.has_errors()
    or references.are_laid_out_alike(result.comments.lines_of(:references, pasted.references))

  // Each sidecar belongs to just the files and folders that its path says, and no ending is lost.
  claim endings.are_found_by(endings.listed_in(pasted.endings), keys, result.project.sidecars)
  claim result.has_errors() or endings.are_all_readable(pasted.endings)

  // No pattern is lost.
  claim result.project.patterns.size == result.comments.lines_of(:patterns, pasted.patterns).size
  claim every at, line in result.comments.lines_of(:patterns, pasted.patterns) {
    if read_pattern(line.text) returns pattern { result.project.patterns[at] == pattern }
  }

  var problems = List<Problem>()
  var assets = file_list.read(pasted.files, edit problems)
  if assets.is_empty() { problems.push(missing(:files, "List at least one file.")) }

  catalog = Catalog(assets)
  comments = Comments(assets)
  reference_lines = comments.lines_of(:references, pasted.references)
  found = references.read(reference_lines, catalog, edit problems)
  if pasted.references.is_blank() and not assets.is_empty() {
    message = "With no references, every file that isn't named as shipped looks unused."
    problems.push(Problem { part: :references, line: none, severity: :warning, message })
  }

  sidecars = endings.read(pasted.endings, catalog, edit problems)
  shipped_lines = comments.lines_of(:shipped, pasted.shipped)
  shipped = read_shipped(shipped_lines, catalog, edit problems)
  mark_shipped(edit assets, shipped)
  mark_shipped(edit assets, found.from_outside)
  prove has_error(problems) or assets[shipped[0]].is_shipped

  links = Links(assets.size, found.between.keys())
  pattern_lines = comments.lines_of(:patterns, pasted.patterns)
  project = Project(assets, links, sidecars, pattern_lines.map(line => read_pattern(line.text)))
  prove has_error(problems) or loses_no_reference(reference_lines, catalog.keys, project) by {
    if not has_error(problems) { found_is_kept(reference_lines, catalog.keys, found, project) }
  }

  prove has_error(problems) or every line in shipped_lines {
    any asset in project.assets { covers(paths.key(unquote(line.text)), paths.key(asset.path)) }
  }

  problems.append(idle_patterns(pattern_lines, project))
  Reading { project, catalog, comments, problems }
}

proof fn found_is_kept(lines: [Line], keys: [Text], found: Found, project: Project) {
  require keys.size == project.file_count()
  require every file in found.from_outside { file < keys.size and project.assets[file].is_shipped }
  require every reference in found.between {
    reference.from < keys.size and project.links.targets[reference.from].has(reference.to)
  }

  require found.has_uses_of(lines, keys)
  claim loses_no_reference(lines, keys, project)
}

fn mark_shipped(edit assets: List<Asset>, files: [Size]) {
  claim assets.size == (old assets).size
  claim every file, before in old assets {
    assets[file] == Asset { ..before, is_shipped: before.is_shipped or files.has(file) }
  }

  for file in files { assets[file].is_shipped = true }
}

fn missing(part: Part, message: Str) -> Problem {
  Problem { part, line: none, severity: :error, message }
}

// A slip here could put the whole game in the queue, so every line has to match something.
fn read_shipped(lines: [Line], catalog: Catalog, edit problems: List<Problem>) -> List<Size> {
  claim every file in result { file < catalog.keys.size }
  claim every file, key in catalog.keys {
    result.has(file) == any line in lines { covers(paths.key(unquote(line.text)), key) }
  }

  claim every line in lines {
    has_error(problems) or any key in catalog.keys { covers(paths.key(unquote(line.text)), key) }
  }

  claim has_error(problems) or not result.is_empty()
  claim (old problems).is_prefix_of(problems)

  if lines.is_empty() {
    problems.push(
      missing(:shipped, "Name at least one file that ships, or the whole game looks unused.")
    )
  }

  var shipped = List<Size>()
  for line in lines {
    files = catalog.covered_by(unquote(line.text))
    if files.is_empty() {
      problems.push(line.error("Nothing in the file list matches {line.text}."))
    }

    prove has_error(problems) or covers(paths.key(unquote(line.text)), catalog.keys[files[0]])
    shipped.extend(files)
  }

  shipped
}

fn read_pattern(line: Str) -> Pattern {
  (written, note) = line.replace("\t", " ").cut_text(" # ")
  Pattern(written.trim(), note: note?.trim() else "")
}

fn idle_patterns(lines: [Line], project: Project) -> List<Problem> {
  used = Set.of(project.matches.flat_map(found => found))
  var warnings = List<Problem>()
  for at, line in lines {
    if used.has(at) { continue }
    warnings.push(
      line.warning("This reads as {project.patterns[at].shape}, which matches no file.")
    )
  }

  warnings
}
