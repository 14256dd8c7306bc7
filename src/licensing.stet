// Decides which fonts may be passed on.
import glob
import unicode
import ./font_files { Face, Font }
import ./originals { FileId }
import ./project { Project, Twin }

// The name of a family, a face or a file, in which * and ? are wildcards. A path, quotes, a list or
// a comment would match nothing, and so restrict nothing.
pub type Pattern = Text where is_pattern(it), "takes just one font's name, with no folder or quotes"

const false_starts: List<Text> = ["'", "`", "“", "”", "„", "‘", "’", "«", "»", "="]

fn is_pattern(text: Str) -> Bool {
  not text.is_blank()
    and not false_starts.any(sign => text.starts_with(sign))
    and not text.bytes.any(byte => byte is '/' | '\\' | '"' | '#' | ',' | ';')
}

// The publisher's own rules.
pub data Policy { restrict: List<Pattern> = [], allow: List<Pattern> = [] }

pub table Restriction | reason: Str {
  by_publisher        | "restricted by the publisher"
  by_licence          | "marked as under a restricted licence"
  embedding_only      | "marked as only for embedding in documents"
  unreadable          | "its licence flags can't be read"
  nameless            | "its names can't be read, and may be restricted"
}

// Whether the pattern matches a name of the font's file, of the music font that the file is part
// of, of a face, or of a face's family.
spec fn names_font(pattern: Str, font: Font, file_names: [Text]) -> Bool {
  (any name in file_names {
    fits(pattern, name) or (font_files.music_family(name) is some(family) and fits(pattern, family))
  })
    or any face in font.faces {
      fits(pattern, face.name)
        or (any name in face.other_names { fits(pattern, name) })
        or any family in face.families { fits(pattern, family) }
    }
}

// Whether the pattern matches the name of a font in a graphic, or its part before the first hyphen.
pub spec fn names_embedded(pattern: Str, name: Str) -> Bool {
  fits(pattern, name) or fits(pattern, name.cut('-').0)
}

// Spaces are ignored, unless a ? stands for one.
spec fn fits(pattern: Str, name: Str) -> Bool {
  glob.matches_wildcard(font_files.name_key(pattern), font_files.name_key(name))
    or glob.matches_wildcard(unicode.name_key(pattern), unicode.name_key(name))
}

// Returns why one of the project's files can't be passed on, or none if it can.
pub fn Policy.restriction(self, project: Project, id: FileId) -> Restriction? {
  claim if project.files.get(id) is some(original) and original.content is :font(font) {
    result == @judge_alone(font, original.all_names())
      or (result == :by_publisher and @restricts_a_twin_of(project, id))
  } else {
    result is none
  }

  // A font that the publisher restricts doesn't leave as another file of its face.
  claim if project.files.get(id)?.content is some(:font(_)) {
    every files in project.twins {
      every twin in files {
        every pattern in @restrict {
          if names_font(pattern, twin.font, twin.names) and any other in files { other.id == id } {
            result == :by_publisher
          }
        }
      }
    }
  }

  file = project.files[id]
  :font(font) = file.content else return none
  if @restricts_a_twin_of(project, id) { return :by_publisher }
  @judge_alone(font, file.all_names())
}

fn Policy.restricts_a_twin_of(self, project: Project, id: FileId) -> Bool {
  project.twins.any(files => {
    files.any(twin => twin.id == id) and files.any(twin => @restricts_twin(project, twin))
  })
}

// A twin has the names that lead to it in its font folder. If it's in the project too, a reference
// or an attachment may have reached it by others.
fn Policy.restricts_twin(self, project: Project, twin: Twin) -> Bool {
  @restricts_font(twin.font, twin.names)
    or (project.files.get(twin.id) is some(file) and @restricts_font(twin.font, file.all_names()))
}

// Judges a font's file without regard to its twins. `file_names` are all the names that lead to it.
pub fn Policy.judge_alone(self, font: Font, file_names: [Text]) -> Restriction? {
  // Nothing that the publisher allows lifts a restriction, whether it's theirs or the font's.
  claim if font.permission == :nothing { result is not none }
  claim (result == :by_publisher)
    == any pattern in @restrict { names_font(pattern, font, file_names) }

  // A font in doubt is passed on only if the publisher allows it, by its file or by every face.
  claim if result is none and font.permission != :installing {
    (any name in file_names {
      any pattern in @allow { fits(pattern, name) }
    })
      or (font.faces.size > 0 and every face in font.faces {
        any family in face.families {
          any pattern in @allow { fits(pattern, family) }
        }
      })
  }

  // If a restriction might apply to a name that wasn't read, only the file's whole name will do.
  claim if result is none and font.permission != :installing and font.lacks_names() {
    @restrict.is_empty() or any pattern in @allow {
      any name in file_names { font_files.name_key(pattern) == font_files.name_key(name) }
    }
  }

  // A free font is withheld only by the publisher.
  claim if font.permission == :installing { result is none or result == :by_publisher }

  if @restricts_font(font, file_names) { return :by_publisher }

  // A collection is one file, so all of its faces go or none.
  is_allowed = matches_any(@allow, file_names)
    or (not font.faces.is_empty() and font.faces.all(face => matches_any(@allow, face.families)))
  may_be_restricted =
    font.lacks_names() and not @restrict.is_empty() and not spells_out(@allow, file_names)
  match font.permission {
    :installing => none
    :nothing => :by_licence
    :embedding_only | :unknown if is_allowed and may_be_restricted => :nameless
    :embedding_only | :unknown if is_allowed => none
    :embedding_only => :embedding_only
    :unknown => :unreadable
  }
}

fn Policy.restricts_font(self, font: Font, file_names: [Text]) -> Bool {
  claim result == any pattern in @restrict { names_font(pattern, font, file_names) }

  @restrict.any(pattern => matches_font(pattern, font, file_names))
}

// Whether a font with this name keeps back the file that it's embedded in, whatever is allowed.
pub fn Policy.restricts_embedded(self, name: Str) -> Bool {
  claim result == any pattern in @restrict { names_embedded(pattern, name) }

  @restrict.any(pattern => matches_embedded(pattern, name))
}

fn spells_out(patterns: [Pattern], names: [Text]) -> Bool {
  patterns.any(
    pattern => names.any(name => font_files.name_key(pattern) == font_files.name_key(name))
  )
}

pub fn matches_font(pattern: Str, font: Font, file_names: [Text]) -> Bool {
  claim result == names_font(pattern, font, file_names)

  file_names.any(name => matches_file(pattern, name))
    or font.faces.any(face => matches_face(pattern, face))
}

pub fn matches_embedded(pattern: Str, name: Str) -> Bool {
  matches(pattern, name) or matches(pattern, name.cut('-').0)
}

fn matches_file(pattern: Str, name: Str) -> Bool {
  matches(pattern, name)
    or (font_files.music_family(name) is some(family) and matches(pattern, family))
}

fn matches_face(pattern: Str, face: Face) -> Bool {
  matches(pattern, face.name)
    or face.other_names.any(name => matches(pattern, name))
    or face.families.any(family => matches(pattern, family))
}

fn matches_any(patterns: [Pattern], names: [Text]) -> Bool {
  names.any(name => patterns.any(pattern => matches(pattern, name)))
}

fn matches(pattern: Str, name: Str) -> Bool {
  glob.matches_wildcard(font_files.name_key(pattern), font_files.name_key(name))
    or glob.matches_wildcard(unicode.name_key(pattern), unicode.name_key(name))
}
