// Finds the files that go along to be looked at. Their references aren't followed.
part of survey

// It isn't a source, so it's copied whole. Either it's judged as a font, or it holds no restricted
// one.
pub spec fn is_fit_to_attach(id: FileId, file: Original, policy: Policy) -> Bool {
  file.content is :font(_) or (file.content is not :source(_) and was_cleared(id, policy))
}

// Each is judged as a data file is, so that a restricted font can't travel as an attachment.
pub fn find_attachments(paths: [Text], policy: Policy) -> Attachments {
  claim if succeeds {
    every id, file in result.files { result.holders.has(id) or is_fit_to_attach(id, file, policy) }
  }

  var work = Survey { scope: :office(search.SearchOrder {}), library: Library() }
  for given in paths {
    for (path, id) in originals.attached_files(given) { work.add(id, path, :data_file) }
  }

  for id, file in work.project.files { originals.check_readable(file.path, id) }
  holders = find_holders(work.project, policy)
  Attachments { files: work.project.files, holders }
}
