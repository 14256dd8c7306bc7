// Where a reference is looked for, and in what order.
import ./references { Use }
import ./tokens { Language }
import ./trail { Entry }

pub data SearchOrder {
  folders: List<Text> = [],
  font_folders: List<Text> = [],
  relative_includes: Bool = true,  // as LilyPond's option of that name
}

// Where a reference stands. LilyPond is taken to run in the score's folder.
pub data Origin { score_folder: Text, source_folder: Text, language: Language }

// One reading of a source. A source may be reached in several ways, and its references are followed
// for each. A survey knows it by its FileId, and a rehearsal by its path, as it may not be there
// yet.
pub data Visit<Id> { source: Id, origin: Origin }

// Returns how the file that a reference finds at `path` is read, or none if it isn't included or
// loaded. If the file is a link, its own references start from beside the link.
pub fn Origin.next<E>(self, path: Str, use: Use, real_path: fn(Str) -> Text fails E) -> Origin? {
  language: Language = match use {
    :include => :lilypond
    :load | :primitive_load => :scheme
    :graphic | :data_file | :font_file | :font_folder => return none
  }

  Origin { score_folder: @score_folder, source_folder: real_path(folder_of(path)), language }
}

// The search order: for some uses beside the source, then beside the score, then each folder.
pub spec fn paths_in_order(
  order: SearchOrder,
  name: Str,
  use: Use,
  origin: Origin,
) -> List<List<u8>> {
  if name.bytes.first() == '/' { return [name.bytes] }

  beside_source =
    (use == :include and order.relative_includes) or (use == :load and origin.language == :scheme)
  later = [joined(origin.score_folder, name)] + order.folders.map(folder => joined(folder, name))
  if not beside_source or origin.source_folder == origin.score_folder { return later }
  [joined(origin.source_folder, name)] + later
}

// Returns the paths that a reference's name may mean. It reaches the first one that's there.
pub fn SearchOrder.candidates(self, name: Str, use: Use, origin: Origin) -> List<Text> {
  claim result == paths_in_order(self, name, use, origin)

  if name.starts_with("/") { return [name] }

  looks_beside_source = match use {
    :include => @relative_includes
    :load => origin.language == :scheme
    :primitive_load | :graphic | :data_file | :font_file | :font_folder => false
  }

  var folders = List<Text>()
  if looks_beside_source { folders.push(origin.source_folder) }
  folders.push_unique(origin.score_folder)
  folders.extend(@folders)
  folders.map(folder => join(folder, name))
}

pub fn wanted_by(use: Use) -> Entry {
  if use == :font_folder { :folder } else { :file }
}

// The files that come with LilyPond, which every engraver has. They're searched last.
pub const built_in_files: List<Text> = """
  arabic articulate bagpipe base-tkit catalan chord-modifiers-init chord-repetition-init
  context-mods-init declarations-init deutsch drumpitch-init dynamic-scripts-init english
  engraver-init espanol event-listener festival grace-init graphviz-init gregorian guile-debugger
  hel-arabic init italiano lilypond-book-preamble makam midi-init music-functions-init nederlands
  norsk paper-defaults-init performer-init persian piano-tkit portugues predefined-fretboards-init
  predefined-guitar-fretboards predefined-guitar-ninth-fretboards predefined-mandolin-fretboards
  predefined-ukulele-fretboards property-init satb scale-definitions-init scheme-sandbox
  script-init spanners-init ssaattbb staff-tkit string-tunings-init suomi svenska swing
  text-replacements titling-init toc-init turkish-makam vlaams vocal-tkit voice-tkit
  """.words()
  .map(stem => "{stem}.ly")

pub fn is_built_in_file(name: Str, use: Use) -> Bool {
  use == :include and built_in_files.has(name)
}

// Whether a module's file is in one of the folders that come with Guile or LilyPond.
pub fn is_built_in_module(file: Str) -> Bool {
  file.cut('/').0 is "guile.scm" | "guile-user.scm" | "lily.scm" | "rnrs.scm" | "ice-9" | "lily"
    | "oop" | "rnrs" | "scheme" | "scm" | "srfi" | "sxml" | "system" | "web"
}

pub spec fn joined(folder: [u8], name: [u8]) -> [u8] {
  if name.first() == '/' { return name }
  if folder.last() == '/' { folder + name } else { folder + ['/'] + name }
}

pub fn join(folder: Str, name: Str) -> Text {
  claim result == joined(folder, name)

  if name.starts_with("/") { name } else { "{folder.trim_suffix("/")}/{name}" }
}

pub spec fn parent_of(path: [u8]) -> [u8] {
  slash = path.find_last_where(byte => byte == '/') else return ".".bytes
  if slash == 0 { "/".bytes } else { path[..slash] }
}

pub fn folder_of(path: Str) -> Str {
  claim result == parent_of(path)

  match path.cut_last('/') {
    (_, none) => "."
    ("", _) => "/"
    (folder, _) => folder
  }
}

pub fn name_of(path: Str) -> Str { path.cut_last('/').1 else path }

expect folder_of("a.ly") == "." and folder_of("/a.ly") == "/" and folder_of("a/b/c.ly") == "a/b"
expect join("/", "a") == "/a" and join("a", "../b") == "a/../b" and join("a", "/b") == "/b"
