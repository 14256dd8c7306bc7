// Finds the files that go along to be looked at. Their references aren't followed.
part of survey

// It isn't a source, so it's copied whole. Either it's judged as a font, or it holds no restricted
// one.
pub spec fn is_fit_to_attach(id: FileId, file: Original, policy: Policy) -> Bool {
  file.content is :font(_) or (file.content is not :source(_) and was_cleared(id, policy))
}

// Each is judged as a data file is, so that a restricted font can't travel as an attachment.
pub fn find_attachments(paths: [Text], policy: Policy) -> Attachments {
  claim if succeeds {
    every id, file in result.files { result.holders.has(id) or is_fit_to_attach(id, file, policy) }
  }

  var files = Map<FileId, Original>()
  for given in paths {
    invariant every _, found in files { found.content is not :source(_) }

    for (path, id) in originals.attached_files(given) {
      edit file = files.get_or_insert_by(id, () => read_original(id, path, :data_file))
      record_use(edit file, path, :data_file)
    }
  }

  for id, file in files { originals.check_readable(file.path, id) }
  Attachments { holders: find_holders(files, scores: [], policy: policy), files }
}
