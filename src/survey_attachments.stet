// Finds the files that go along to be looked at. Their references aren't followed.
part of survey

// Each is judged as a data file is, so that a restricted font can't travel as an attachment.
pub fn find_attachments(paths: [Text], policy: Policy) -> Attachments {
  var work = Survey { order: SearchOrder {}, library: Library() }
  for given in paths {
    for (path, id) in originals.attached_files(given) { work.add(id, path, :data_file) }
  }

  for id, file in work.project.files { originals.check_readable(file.path, id) }
  holders = find_holders(work.project, policy)
  Attachments { files: work.project.files, holders }
}
