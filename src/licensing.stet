// Decides which fonts may be passed on.
import glob
import unicode
import ./font_files { Face, Font }

// The name of a family, a face or a file, in which * and ? are wildcards. A path, quotes, a list or
// a comment would match nothing, and so restrict nothing.
pub type Pattern = Text where is_pattern(it), "takes just one font's name, with no folder or quotes"

const false_starts: List<Text> = ["'", "`", "“", "”", "„", "‘", "’", "«", "»", "="]

fn is_pattern(text: Str) -> Bool {
  not text.is_blank()
    and not false_starts.any(sign => text.starts_with(sign))
    and not text.bytes.any(byte => byte is '/' | '\\' | '"' | '#' | ',' | ';')
}

// The publisher's own rules.
pub data Policy { restrict: List<Pattern> = [], allow: List<Pattern> = [] }

pub table Restriction | reason: Str {
  by_publisher        | "restricted by the publisher"
  by_licence          | "marked as under a restricted licence"
  embedding_only      | "marked as only for embedding in documents"
  unreadable          | "its licence flags can't be read"
  nameless            | "its names can't be read, and may be restricted"
}

// Whether the pattern matches a name of the font's file, of the music font that the file is part
// of, of a face, or of a face's family.
pub spec fn names_font(pattern: Str, font: Font, file_names: [Text]) -> Bool {
  (any name in file_names {
    fits(pattern, name) or (font_files.music_family(name) is some(family) and fits(pattern, family))
  })
    or any face in font.faces {
      fits(pattern, face.name)
        or (any name in face.other_names { fits(pattern, name) })
        or any family in face.families { fits(pattern, family) }
    }
}

// Whether the pattern matches the name of a font in a graphic, or its part before the first hyphen.
pub spec fn names_embedded(pattern: Str, name: Str) -> Bool {
  fits(pattern, name) or fits(pattern, name.cut('-').0)
}

// Spaces are ignored, unless a ? stands for one.
pub spec fn fits(pattern: Str, name: Str) -> Bool {
  glob.matches_wildcard(font_files.name_key(pattern), font_files.name_key(name))
    or glob.matches_wildcard(unicode.name_key(pattern), unicode.name_key(name))
}

// Returns none if the font may be passed on. `file_names` are all the names that lead to its file.
pub fn Policy.restriction(self, font: Font, file_names: [Text]) -> Restriction? {
  // Nothing that the publisher allows lifts a restriction, whether it's theirs or the font's.
  claim if font.permission == :nothing { result is not none }
  claim (result == :by_publisher)
    == any pattern in @restrict { names_font(pattern, font, file_names) }

  // A font in doubt is passed on only if the publisher allows it, by its file or by every face.
  claim if result is none and font.permission != :installing {
    (any name in file_names {
      any pattern in @allow { fits(pattern, name) }
    })
      or (font.faces.size > 0 and every face in font.faces {
        any family in face.families {
          any pattern in @allow { fits(pattern, family) }
        }
      })
  }

  // If a restriction might apply to a name that wasn't read, only the file's whole name will do.
  claim if result is none and font.permission != :installing and font.lacks_names() {
    @restrict.is_empty() or any pattern in @allow {
      any name in file_names { font_files.name_key(pattern) == font_files.name_key(name) }
    }
  }

  // A free font is withheld only by the publisher.
  claim if font.permission == :installing { result is none or result == :by_publisher }

  is_restricted = file_names.any(name => matches_file(@restrict, name))
    or font.faces.any(face => matches_face(@restrict, face))
  if is_restricted { return :by_publisher }

  // A collection is one file, so all of its faces go or none.
  is_allowed = matches_any(@allow, file_names)
    or (not font.faces.is_empty() and font.faces.all(face => matches_any(@allow, face.families)))
  may_be_restricted =
    font.lacks_names() and not @restrict.is_empty() and not spells_out(@allow, file_names)
  match font.permission {
    :installing => none
    :nothing => :by_licence
    :embedding_only | :unknown if is_allowed and may_be_restricted => :nameless
    :embedding_only | :unknown if is_allowed => none
    :embedding_only => :embedding_only
    :unknown => :unreadable
  }
}

// Whether a font with this name keeps back the file that it's embedded in, whatever is allowed.
pub fn Policy.restricts_embedded(self, name: Str) -> Bool {
  claim result == any pattern in @restrict { names_embedded(pattern, name) }

  matches(@restrict, name) or matches(@restrict, name.cut('-').0)
}

fn spells_out(patterns: [Pattern], names: [Text]) -> Bool {
  patterns.any(
    pattern => names.any(name => font_files.name_key(pattern) == font_files.name_key(name))
  )
}

fn matches_file(patterns: [Pattern], name: Str) -> Bool {
  matches(patterns, name)
    or (font_files.music_family(name) is some(family) and matches(patterns, family))
}

fn matches_face(patterns: [Pattern], face: Face) -> Bool {
  matches(patterns, face.name)
    or matches_any(patterns, face.other_names)
    or matches_any(patterns, face.families)
}

fn matches_any(patterns: [Pattern], names: [Text]) -> Bool {
  names.any(name => matches(patterns, name))
}

fn matches(patterns: [Pattern], name: Str) -> Bool {
  patterns.any(
    pattern => glob.matches_wildcard(font_files.name_key(pattern), font_files.name_key(name))
      or glob.matches_wildcard(unicode.name_key(pattern), unicode.name_key(name))
  )
}
