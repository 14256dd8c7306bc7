// Adds the attachments to a plan, once the files that the scores use have their places.
part of plan

// An attachment that has no place, since it holds a restricted font.
pub data KeptBack { file: Original, font: Text }

pub data BadAttachment { path: Text, message: Text }

pub fn Plan.attach(edit self, attached: Attachments) {
  var ids = List<FileId>()
  for id, file in attached.files {
    if edit @project.files.get(id) is some(used) {
      merge_attached(edit used, file, attached.holders.has(id))
    } else if (copy @project.holders.get(id) else attached.holders.get(id)) is some(fonts) {
      @kept_back.push(KeptBack { file, font: fonts[0] })
      @project.holders[id] = fonts
    } else {
      ids.push(id)
    }
  }

  first = ids.first() else return
  if @places.any((_, place) => unicode.name_key(place.path()) == "attachments") {
    fail BadAttachment {
      path: attached.files[first].path,
      message: "the scores use a file called attachments, so the folder can't have that name",
    }
  }

  taken = reserved_names(@project) + @places.map((_, place) => place.name)
  names = naming.choose(ids.map(id => wish_of(attached.files[id])), taken)
  for index, id in ids {
    @project.files[id] = attached.files[id]
    @places[id] = Place { folder: :attachments, name: names[index] }
  }
}

// A file that the scores use is gathered once, at their place for it. A font's place can be left
// empty, if one of its new names is restricted. Any other file's can't.
fn merge_attached(edit used: Original, attached: Original, holds_font: Bool) {
  if used.content is :font(_) {
    for name in attached.all_names { used.all_names.push_unique(name) }
  } else if holds_font {
    fail BadAttachment {
      path: used.path,
      message: "the scores use it, and it holds a restricted font",
    }
  } else if attached.content is :font(_) {
    fail BadAttachment {
      path: used.path,
      message: "it's named as a font, and used as something else",
    }
  }
}
