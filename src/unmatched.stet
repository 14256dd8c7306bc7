// Finds the `restrict` patterns that match no font, and so may be mistakes.
import io
import ./font_files { Font }
import ./licensing { Pattern, Policy }
import ./originals { FileId }
import ./project { Project }

// Returns each pattern once, in order. Whatever can't be read in a font folder is passed over,
// since a warning mustn't stop the run.
pub fn restrictions(policy: Policy, found: Project) -> List<Pattern> {
  var patterns = Set.of(policy.restrict).keys()
  for _, file in found.files {
    if file.content is :font(font) { drop_matches(edit patterns, font, file.all_names()) }
  }

  for _, fonts in found.holders {
    patterns.retain(pattern => not fonts.any(name => licensing.matches_embedded(pattern, name)))
  }

  var searched = Set<Text>()
  for folder in found.font_folders {
    if patterns.is_empty() { break }
    real = originals.real_path(folder) catch _ { continue }
    if not searched.add(real) { continue }
    for (path, id) in originals.files_at(folder, on_failure: _ => {}) {
      drop_matches_at(edit patterns, path, id) catch io.Error(_) {}
    }
  }

  patterns
}

fn drop_matches_at(edit patterns: List<Pattern>, path: Str, id: FileId) {
  names = originals.names_along(path)
  if originals.read_font(path, id) is some(font) {
    drop_matches(edit patterns, font, names)
  } else if names.any(name => font_files.has_font_extension(name)) {
    drop_matches(edit patterns, Font {}, names)
  }
}

fn drop_matches(edit patterns: List<Pattern>, font: Font, file_names: [Text]) {
  patterns.retain(pattern => not licensing.matches_font(pattern, font, file_names))
}
