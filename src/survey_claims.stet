// The terms in which the survey's claims are stated.
part of survey

// The office drive, if it doesn't change during the survey.
spec data Drive { files: Map<List<u8>, FileId> }

// Whether every look at the drive so far has agreed with `drive`.
spec fn is_seen(drive: Drive) -> Bool {
  every originals.identify(path) returned found { drive.files.get(path.bytes) == found }
}

// The first path in the search order at which there's a file.
spec fn first_path(
  drive: Drive,
  order: SearchOrder,
  reference: Reference,
  origin: Origin,
) -> List<u8>? {
  search.search_paths(order, reference.name, reference.use, origin)
    .first_where(path => drive.files.has(path))
}

// Whether a reference may be given this target, when it's read from `origin`.
spec fn is_right(
  drive: Drive,
  order: SearchOrder,
  reference: Reference,
  origin: Origin,
  target: Target,
) -> Bool {
  first = first_path(drive, order, reference, origin)
  match target {
    :file(id) => first is some(path) and drive.files.get(path) == id
    :font_folder => reference.use == :font_folder
    :built_in =>
      first is none and reference.use == :include and search.built_in_files.has(reference.name)
    :unresolved => true
  }
}
