// The terms in which the survey's claims are stated.
part of survey

// The office drive, if it doesn't change during the survey.
spec data Drive {
  files: Map<List<u8>, FileId>,
  real_paths: Map<List<u8>, Text>,
  contents: Map<FileId, List<u8>>,
}

// Whether every look at the drive so far has agreed with `drive`.
spec fn is_seen(drive: Drive) -> Bool {
  (every originals.identify(path) returned found { drive.files.get(path.bytes) == found })
    and (every originals.real_path(path) returned real { drive.real_paths.get(path.bytes) == real })
    and every originals.read_all(_, id) returned bytes { drive.contents.get(id) == bytes }
}

// The first path in the search order at which there's a file.
spec fn first_path(drive: Drive, scope: Scope, reference: Reference, origin: Origin) -> List<u8>? {
  scope.search_paths(reference.name, reference.use, origin)
    .first_where(path => drive.files.has(path))
}

// Whether a reference may be given this target, when it's read from `origin`.
spec fn is_right(
  drive: Drive,
  scope: Scope,
  reference: Reference,
  origin: Origin,
  target: Target,
) -> Bool {
  first = first_path(drive, scope, reference, origin)
  match target {
    :file(id) => first is some(path) and drive.files.get(path) == id
    :font_folder => reference.use == :font_folder
    :built_in =>
      first is none and reference.use == :include and search.built_in_files.has(reference.name)
    :unresolved => true
  }
}

spec fn are_right(drive: Drive, scope: Scope, links: [Link], origin: Origin) -> Bool {
  every link in links { is_right(drive, scope, link.reference, origin, link.target) }
}

spec fn source_of(project: Project, id: FileId) -> Source? {
  if project.files.get(id) is some(file) and file.content is :source(source) {
    source
  } else {
    none
  }
}

spec fn has_problem(project: Project, id: FileId) -> Bool {
  any problem in project.problems { problem.source == id }
}

// A file that's reached is in the project, and a reference that's left unresolved is reported.
spec fn is_accounted_for(target: Target, source: FileId, project: Project) -> Bool {
  match target {
    :file(id) => project.files.has(id)
    :unresolved => has_problem(project, source)
    :font_folder | :built_in => true
  }
}

spec fn are_accounted_for(links: [Link], source: FileId, project: Project) -> Bool {
  every link in links { is_accounted_for(link.target, source, project) }
}

spec fn are_links_of(links: [Link], all: [Reference]) -> Bool {
  links.size == all.size and every index in 0..links.size { links[index].reference == all[index] }
}

// Each source's links are all of its references, and are right for each way that it's reached.
spec fn is_sound(drive: Drive, scope: Scope, project: Project) -> Bool {
  every id: FileId {
    if source_of(project, id) is some(source) { is_sound_source(drive, scope, project, id, source) }
  }
}

spec fn is_sound_source(
  drive: Drive,
  scope: Scope,
  project: Project,
  id: FileId,
  source: Source,
) -> Bool {
  drive.contents.get(id) == source.bytes
    and references.find(source.bytes, source.language) returns found
    and are_links_of(source.links, found.files)
    and (found.computed.is_empty() or has_problem(project, id))
    and are_accounted_for(source.links, id, project)
    and not source.origins.is_empty()
    and every origin in source.origins { are_right(drive, scope, source.links, origin) }
}

// How a score is read.
spec fn first_visit(drive: Drive, path: Str) -> Visit? {
  source = try drive.files.get((try drive.real_paths.get(path.bytes)).bytes)
  folder = try drive.real_paths.get(search.parent_of(path))
  Visit {
    source,
    origin: Origin { score_folder: folder, source_folder: folder, language: :lilypond },
  }
}

// How the file at `path` is read, if it's included or loaded.
spec fn visit_at(drive: Drive, path: [u8], use: Use, from: Origin) -> Visit? {
  if use is not :include | :load | :primitive_load { return none }
  origin = Origin {
    score_folder: from.score_folder,
    source_folder: try drive.real_paths.get(search.parent_of(path)),
    language: if use == :include { :lilypond } else { :scheme },
  }

  Visit { source: try drive.files.get(path), origin }
}

spec fn next_visit(drive: Drive, scope: Scope, reference: Reference, from: Origin) -> Visit? {
  visit_at(drive, try first_path(drive, scope, reference, from), reference.use, from)
}

spec fn is_read(project: Project, visit: Visit) -> Bool {
  source_of(project, visit.source) is some(source)
    and source.language == visit.origin.language
    and source.origins.has(visit.origin)
}

spec fn has_score(drive: Drive, project: Project, path: Str) -> Bool {
  first_visit(drive, path) is some(visit)
    and project.scores.has(visit.source)
    and is_read(project, visit)
}

// Whatever a source includes or loads has been read too, unless it's waiting or is left out.
spec fn is_complete(drive: Drive, scope: Scope, project: Project, waiting: [Visit]) -> Bool {
  every id: FileId {
    if source_of(project, id) is some(source) {
      every origin in source.origins {
        every link in source.links {
          if next_visit(drive, scope, link.reference, origin) is some(next) {
            is_read(project, next) or waiting.has(next) or project.holders.has(next.source)
          }
        }
      }
    }
  }
}

// Each score is read, and all that it includes or loads, but for the holders of restricted fonts.
// Every reference in those either leads to the first file in the search order, for each way that
// its source is reached, or is reported.
spec fn is_survey_of(drive: Drive, scope: Scope, scores: [Text], project: Project) -> Bool {
  (every path in scores { has_score(drive, project, path) })
    and is_sound(drive, scope, project)
    and is_complete(drive, scope, project, [])
}
