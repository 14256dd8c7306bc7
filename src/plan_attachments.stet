// Adds the attachments to a plan, once the files that the scores use have their places.
part of plan

// An attachment that has no place, since it holds a restricted font.
pub data KeptBack { path: Text, name: Text, font: Text }

pub data BadAttachment { path: Text, message: Text }

// Whether every earlier file has the same place and contents, and is judged by the same rules.
pub spec fn Plan.keeps(self, earlier: Plan) -> Bool {
  @policy == earlier.policy
    and keeps_files(earlier.project, @project)
    and every id, place in earlier.places { @places.get(id) == place }
}

spec fn keeps_files(earlier: Project, later: Project) -> Bool {
  later.scores == earlier.scores
    and identical(later.problems, earlier.problems)
    and every id, file in earlier.files {
      later.files.get(id) is some(now) and only_gains_names(file, now)
    }
}

spec fn only_gains_names(earlier: Original, later: Original) -> Bool {
  identical(earlier, Original { ..later, aliases: earlier.aliases })
    and every alias in earlier.aliases { later.aliases.has(alias) }
}

pub spec fn Plan.accounts_for(self, id: FileId, file: Original) -> Bool {
  @places.has(id) or any kept in @kept_back { kept.path == file.path }
}

// Whether no reference that's left as written ends with this name, in any case.
spec fn is_out_of_reach(name: Str, found: Project) -> Bool {
  every written: Text {
    if is_left_as_written(found, written) { unicode.name_key(name) != unicode.name_key(written) }
  }
}

pub fn Plan.attach(edit self, attached: Attachments) {
  claim if succeeds { @keeps(old self) }

  // All that's added is in attachments/, and isn't known to hold a restricted font.
  claim if succeeds {
    every id, place in @places {
      if not (old @places).has(id) {
        place.folder == :attachments
          and identical(@project.files.get(id), attached.files.get(id))
          and not attached.holders.has(id)
          and not (old @project).holders.has(id)
      }
    }
  }

  // No attachment is forgotten.
  claim if succeeds {
    every id, file in attached.files { @accounts_for(id, file) }
  }

  claim if succeeds {
    every id, place in @places {
      (old @places).has(id) or is_out_of_reach(place.name, old @project)
    }
  }

  var ids = List<FileId>()
  for id, file in attached.files {
    invariant identical(@places, old @places) and keeps_files(old @project, @project)
    invariant every held, _ in (old @project).holders { @project.holders.has(held) }
    invariant every new in ids {
      not @places.has(new) and not attached.holders.has(new) and not (old @project).holders.has(new)
    }

    invariant every done, seen in attached.files {
      _rest.has(done) or ids.has(done) or @accounts_for(done, seen)
    }

    if not @absorb(id, file, attached.holders) { ids.push(id) }
  }

  first = ids.first() else return
  if @places.any((_, place) => unicode.name_key(place.path()) == Folder.attachments.name) {
    fail BadAttachment {
      path: attached.files[first].path,
      message: "the scores use a file called attachments, so the folder can't have that name",
    }
  }

  @enclose(ids, attached.files)
}

// Deals with an attachment that gets no place of its own, or returns false if it needs one.
fn Plan.absorb(edit self, id: FileId, file: Original, holders: Holders) -> Bool {
  claim identical(@places, old @places) and keeps_files(old @project, @project)
  claim every held, _ in (old @project).holders { @project.holders.has(held) }
  claim every kept in old @kept_back { @kept_back.has(kept) }
  claim if succeeds and result { @accounts_for(id, file) }
  claim if succeeds and not result {
    not @places.has(id) and not holders.has(id) and not @project.holders.has(id)
  }

  if edit @project.files.get(id) is some(used) {
    merge_attached(edit used, file, holders.has(id))
    return true
  }

  fonts = copy @project.holders.get(id) else holders.get(id) else return false
  @kept_back.push(KeptBack { path: file.path, name: file.name(), font: fonts[0] })
  @project.holders[id] = fonts
  true
}

// Their names are chosen last, so a namesake can't push out a file that the scores use.
fn Plan.enclose(edit self, ids: [FileId], files: Map<FileId, Original>) {
  proved require every id in ids { not @places.has(id) }

  claim @keeps(old self) and every id in ids { @places.has(id) }
  claim every id, place in @places {
    (old @places).has(id)
      or (ids.has(id)
        and place.folder == :attachments
        and identical(@project.files.get(id), files.get(id))
        and is_out_of_reach(place.name, old @project))
  }

  taken = reserved_names(@project) + @places.map((_, place) => place.name)

  // No attachment comes back, so its other names needn't be kept for it.
  applicants =
    ids.map(id => Applicant { first: Wish { name: files[id].name(), path: files[id].path } })
  names = naming.choose(applicants, taken)
  prove every name in names { is_out_of_reach(name, @project) }
  prove every _, place in @places { taken.has(place.name) }
  for index, id in ids {
    invariant @keeps(old self) and @places.keys() == @project.files.keys()
    invariant every done in ids[..index] { @places.has(done) }
    invariant every other, place in @places {
      (old @places).get(other) == place
        or (identical(@project.files.get(other), files.get(other))
          and place.folder == :attachments
          and any i in 0..index { ids[i] == other and place.name == names[i] })
    }

    @project.files[id] = files[id]
    @places[id] = Place { folder: :attachments, name: names[index] }
  }
}

// A file that the scores use is gathered once, at their place for it. A font's place can be left
// empty, if one of its new names is restricted. Any other file's can't.
fn merge_attached(edit used: Original, attached: Original, holds_font: Bool) {
  claim only_gains_names(old used, used)

  if used.content is :font(_) {
    used.aliases.add_all(attached.aliases)
  } else if holds_font {
    fail BadAttachment {
      path: used.path,
      message: "the scores use it, and it holds a restricted font",
    }
  } else if attached.content is :font(_) {
    fail BadAttachment {
      path: used.path,
      message: "it's named as a font, and used as something else",
    }
  }
}
