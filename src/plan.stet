// Lays out the new folder. Every source goes at its top, so a reference means the same whether
// LilyPond starts from the score's folder or from the including file's, and never needs a `..`.
import unicode
import ./licensing { Policy }
import ./naming { Applicant, Wish }
import ./originals { FileId }
import ./project { Attachments, Content, Holders, Original, Project }
import ./search

part plan_attachments

// The note to the engraver.
pub const note_name = "READ-ME.txt"

pub table Folder | prefix: Str {
  top            | ""
  graphics       | "graphics/"
  fonts          | "fonts/"
  attachments    | "attachments/"
}

pub data Place { folder: Folder, name: Text }

// The path from the top of the new folder. Copies are saved by it, and references use it.
pub fn Place.path(self) -> Text {
  claim any prefix in ["", "graphics/", "fonts/", "attachments/"] {
    result.bytes == prefix.bytes + @name.bytes
  }

  @folder.prefix + @name
}

pub type Plan {
  pub readonly project: Project,
  pub readonly policy: Policy,
  pub readonly places: Map<FileId, Place>,
  pub readonly kept_back: List<KeptBack> = [],
}
  // Each file has exactly one place.
  claim @places.keys() == @project.files.keys()
  // No place is outside the new folder.
  claim every _, place in @places { naming.is_plain(place.name.bytes) }
  // No copy takes the note's name.
  claim every _, place in @places { unicode.name_key(place.name) != unicode.name_key(note_name) }
  // Different files have different names, even on a disk that ignores case.
  claim every id, place in @places {
    every other_id, other in @places {
      if id != other_id { unicode.name_key(place.name) != unicode.name_key(other.name) }
    }
  }

pub fn Plan.new(take found: Project, policy: Policy) -> Plan {
  claim identical(result.project, old found) and result.policy == policy
  claim every _, place in result.places { place.folder != :attachments }

  // A reference that's left as written doesn't come to name some other file's copy.
  claim every name: Text {
    if is_left_as_written(result.project, name) {
      every _, place in result.places { unicode.name_key(place.name) != unicode.name_key(name) }
    }
  }

  ids = found.files.keys()
  names = naming.choose(naming.applicants_in(found), reserved_names(found))
  var places = Map<FileId, Place>()
  for index, id in ids {
    invariant places.keys() == ids[..index]
    invariant every i in 0..index { places.get(ids[i])?.name == names[i] }

    places[id] = Place { folder: folder_for(found.files[id].content), name: names[index] }
  }

  Plan { project: found, policy, places }
}

// A font that isn't copied still has a place, which is left empty for the engraver's own copy.
pub fn Plan.copies(self, id: FileId) -> Bool {
  claim result == (@policy.restriction(@project, id) is none)

  @policy.restriction(@project, id) is none
}

pub fn Plan.copies_a_font(self) -> Bool {
  @project.files.any((id, file) => file.content is :font(_) and @copies(id))
}

// Whether a copy may refer to fonts/, even if no font is copied into it.
pub fn Plan.has_font_folder(self) -> Bool {
  @project.files.any((id, file) => match file.content {
    :font(_) => @places[id].folder == :fonts
    :source(source) => source.links.any(link => link.target == :font_folder)
    :graphic | :other => false
  })
}

// Whether a reference that couldn't be followed ends with this name.
spec fn is_left_as_written(found: Project, name: Str) -> Bool {
  any _, file in found.files {
    file.content is :source(source) and any link in source.links {
      link.target == :unresolved and search.name_of(link.reference.name) == name
    }
  }
}

// No copy may take the name in a reference that's left as written, or it would be reached by
// mistake. LilyPond reads some of its own files without being asked, so they're all reserved.
fn reserved_names(found: Project) -> List<Text> {
  claim result.has(note_name)
  claim every _, file in found.files {
    if file.content is :source(source) {
      every link in source.links {
        if link.target == :unresolved { result.has(search.name_of(link.reference.name)) }
      }
    }
  }

  var names = search.built_in_files + [Folder.graphics.name, Folder.fonts.name, note_name]
  for _, file in found.files {
    :source(source) = file.content else continue
    for link in source.links {
      if link.target == :unresolved { names.push(search.name_of(link.reference.name)) }
    }
  }

  names
}

fn folder_for(content: Content) -> Folder {
  match content {
    :source(_) | :other => :top
    :graphic => :graphics
    :font(_) => :fonts
  }
}
