// The terms in which the survey's claims are stated.
part of survey

// The office drive, if it doesn't change during the survey.
spec data Drive { files: Map<List<u8>, FileId> }

// Whether every look at the drive so far has agreed with `drive`.
spec fn is_seen(drive: Drive) -> Bool {
  every originals.identify(path) returned found { drive.files.get(path.bytes) == found }
}

// The first path in the search order at which there's a file.
spec fn first_path(
  drive: Drive,
  order: SearchOrder,
  reference: Reference,
  origin: Origin,
) -> List<u8>? {
  search.search_paths(order, reference.name, reference.use, origin)
    .first_where(path => drive.files.has(path))
}

// Whether a reference may be given this target, when it's read from `origin`.
spec fn is_right(
  drive: Drive,
  order: SearchOrder,
  reference: Reference,
  origin: Origin,
  target: Target,
) -> Bool {
  first = first_path(drive, order, reference, origin)
  match target {
    :file(id) => first is some(path) and drive.files.get(path) == id
    :font_folder => reference.use == :font_folder
    :built_in =>
      first is none and reference.use == :include and search.built_in_files.has(reference.name)
    :unresolved => true
  }
}

spec fn are_right(drive: Drive, order: SearchOrder, links: [Link], origin: Origin) -> Bool {
  every link in links { is_right(drive, order, link.reference, origin, link.target) }
}

spec fn source_of(project: Project, id: FileId) -> Source? {
  if project.files.get(id) is some(file) and file.content is :source(source) {
    source
  } else {
    none
  }
}

spec fn has_problem(project: Project, id: FileId) -> Bool {
  any problem in project.problems { problem.source == id }
}

// A file that's reached is in the project, and a reference that's left unresolved is reported.
spec fn is_accounted_for(target: Target, source: FileId, project: Project) -> Bool {
  match target {
    :file(id) => project.files.has(id)
    :unresolved => has_problem(project, source)
    :font_folder | :built_in => true
  }
}

spec fn are_accounted_for(links: [Link], source: FileId, project: Project) -> Bool {
  every link in links { is_accounted_for(link.target, source, project) }
}

spec fn are_links_of(links: [Link], all: [Reference]) -> Bool {
  links.size == all.size and every index in 0..links.size { links[index].reference == all[index] }
}

// Each source's links are all of its references, and are right for each way that it's reached.
spec fn is_sound(drive: Drive, order: SearchOrder, project: Project) -> Bool {
  every id: FileId {
    if source_of(project, id) is some(source) { is_sound_source(drive, order, project, id, source) }
  }
}

spec fn is_sound_source(
  drive: Drive,
  order: SearchOrder,
  project: Project,
  id: FileId,
  source: Source,
) -> Bool {
  references.find(source.bytes, source.language) returns found
    and are_links_of(source.links, found.files)
    and (found.computed.is_empty() or has_problem(project, id))
    and are_accounted_for(source.links, id, project)
    and not source.origins.is_empty()
    and every origin in source.origins { are_right(drive, order, source.links, origin) }
}

// What follows is only needed by the proofs.

spec fn is_same_source(earlier: Source?, later: Source?) -> Bool {
  match (earlier, later) {
    (some(a), some(b)) => a.bytes == b.bytes
      and a.language == b.language
      and a.links == b.links
      and a.origins == b.origins
    (none, none) => true
    else => false
  }
}

spec fn loses_nothing(earlier: Project, later: Project) -> Bool {
  every id: FileId {
    (if earlier.files.has(id) { later.files.has(id) })
      and if has_problem(earlier, id) { has_problem(later, id) }
  }
}

spec fn only_adds(earlier: Project, later: Project) -> Bool {
  loses_nothing(earlier, later)
    and every id: FileId { is_same_source(source_of(earlier, id), source_of(later, id)) }
}

spec fn keeps_others(earlier: Project, later: Project, changed: FileId) -> Bool {
  loses_nothing(earlier, later) and every id: FileId {
    id == changed or is_same_source(source_of(earlier, id), source_of(later, id))
  }
}

spec fn are_rivals(a: Target, b: Target) -> Bool {
  a != b and a != :unresolved and b != :unresolved
}

spec fn are_merged(merged: [Link], earlier: [Link], later: [Link]) -> Bool {
  merged.size == earlier.size and every index in 0..min(merged.size, later.size) {
    merged[index].reference == earlier[index].reference
      and merged[index].target
        == if earlier[index].target == later[index].target {
          later[index].target
        } else {
          Target.unresolved
        }
  }
}
