// Finds the graphics and data files that hold a restricted font.
part of survey

// A file that counts as a font is judged as one instead.
fn may_hold_fonts(file: Original) -> Bool {
  match file.content {
    :graphic | :other => true
    :source(_) => file.is_graphic_or_data
    :font(_) => false
  }
}

// Whether the file was read, and no pattern matches a font that was found in it.
spec fn was_cleared(id: FileId, policy: Policy) -> Bool {
  policy.restrict.is_empty() or any originals.read_embedded_fonts(_, read) returned names {
    read == id and every name in names {
      every pattern in policy.restrict { not licensing.names_embedded(pattern, name) }
    }
  }
}

// Whether each file was read, and is given all the restricted fonts that were found in it.
spec fn are_holders(holders: Holders, policy: Policy) -> Bool {
  every id, fonts in holders {
    not fonts.is_empty() and any originals.read_embedded_fonts(_, read) returned names {
      read == id and fonts == names.filter(name => policy.restricts_embedded(name))
    }
  }
}

fn find_holders(files: Map<FileId, Original>, scores: [FileId], policy: Policy) -> Holders {
  claim if succeeds { are_holders(result, policy) }
  claim if succeeds {
    every id, file in files {
      if may_hold_fonts(file) { result.has(id) or was_cleared(id, policy) }
    }
  }

  var holders = Holders()
  if policy.restrict.is_empty() { return holders }
  for id, file in files {
    if not may_hold_fonts(file) { continue }
    names = originals.read_embedded_fonts(file.path, id)
    fonts = names.filter(name => policy.restricts_embedded(name))
    if fonts.is_empty() { continue }

    // A score has no reference to list, so it stops the run, as a missing one does.
    if scores.has(id) {
      fail BadSource {
        path: file.path,
        line: 1,
        message: "it holds the restricted font {fonts[0]}",
      }
    }

    holders[id] = fonts
  }

  holders
}
