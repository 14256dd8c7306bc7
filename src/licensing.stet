// Decides which fonts may be passed on.
import glob
import ./font_files { Font }

// The name of a family, a face or a file, in which * and ? are wildcards. A path, quotes or a
// comment would match nothing, and so restrict nothing.
pub type Pattern = Text where is_pattern(it), "takes just a font's name, with no folder or quotes"

fn is_pattern(text: Str) -> Bool {
  not text.is_blank()
    and not text.starts_with("'")
    and not text.bytes.any(byte => byte is '/' | '\\' | '"' | '#')
}

// The publisher's own rules.
pub data Policy { restrict: List<Pattern> = [], allow: List<Pattern> = [] }

pub table Restriction | reason: Str {
  by_publisher        | "restricted by the publisher"
  by_licence          | "marked as under a restricted licence"
  embedding_only      | "marked as only for embedding in documents"
  unreadable          | "its licence flags can't be read"
}

// Returns none if the font may be passed on. `file_names` are all the names that lead to its file.
pub fn Policy.restriction(self, font: Font, file_names: [Text]) -> Restriction? {
  // Nothing that the publisher allows lifts a restriction, whether it's theirs or the font's.
  claim if font.permission == :nothing { result is not none }
  claim every name in file_names {
    if matches(@restrict, name) { result is not none }
  }

  claim every face in font.faces {
    every family in face.families {
      if matches(@restrict, family) { result is not none }
    }
  }

  // A font in doubt isn't passed on by default, and a free one is.
  claim if @allow.is_empty() and font.permission != :installing { result is not none }
  claim if @restrict.is_empty() and font.permission == :installing { result is none }

  is_restricted = matches_any(@restrict, file_names)
    or font.faces.any(
      face => matches_any(@restrict, face.families) or matches(@restrict, face.name)
    )
  if is_restricted { return :by_publisher }

  // A collection is one file, so all of its faces go or none.
  is_allowed = matches_any(@allow, file_names)
    or (not font.faces.is_empty() and font.faces.all(face => matches_any(@allow, face.families)))
  match font.permission {
    :installing => none
    :nothing => :by_licence
    :embedding_only | :unknown if is_allowed => none
    :embedding_only => :embedding_only
    :unknown => :unreadable
  }
}

fn matches_any(patterns: [Pattern], names: [Text]) -> Bool {
  names.any(name => matches(patterns, name))
}

fn matches(patterns: [Pattern], name: Str) -> Bool {
  patterns.any(
    pattern => glob.matches_wildcard(font_files.name_key(pattern), font_files.name_key(name))
  )
}
