// What a survey finds: the files that the scores use, and where each reference leads. A plan
// adds the attachments after those.
import ./font_files { Font }
import ./lines { Lines }
import ./originals { FileId }
import ./problems { Problem }
import ./references { FontRequest, Reference, Use }
import ./search { Origin }
import ./tokens { Language }

pub data Project {
  scores: List<FileId> = [],
  files: Map<FileId, Original> = Map(),
  font_folders: Set<Text> = Set(),  // those that are configured, and those that sources add
  absent_fonts: Set<Text> = Set(),  // asked for by name, but in no font folder
  holders: Holders = Map(),         // left out of `files`
  twins: List<List<Twin>> = [],     // each face that's gathered from among several files
  problems: Set<Problem<FileId>> = Set(),
}

// One of a face's files in the place that it's gathered from. It needn't be in the project, so it
// has the names that lead to it there.
pub data Twin { id: FileId, font: Font, names: List<Text> }

// The files that hold restricted fonts, with those fonts' names in each file's order.
pub type Holders = Map<FileId, List<Text>>

// The files that the publisher attached, in order. Here the holders are among `files`.
pub data Attachments { files: Map<FileId, Original>, holders: Holders }

pub data Original {
  path: Text,                   // absolute, with no links in it
  aliases: Set<Alias> = Set(),  // in the order that they were met
  content: Content,
  is_graphic_or_data: Bool = false,  // by any of its uses or names, even if it's a source too
}

// One way to a file. Through links, it may have several.
pub data Alias {
  name: Text,           // the last step of the path that reached it
  targets: List<Text>,  // if that's a symbolic link, each name that it leads on to
  real_path: Text,      // Each hard link has its own.
}

// Returns the name by which it was first reached.
pub fn Original.name(self) -> Str { @aliases.key_at(0).name }

// Returns each name on any way to it, since a pattern may restrict it by any of them.
pub fn Original.all_names(self) -> List<Text> {
  claim every alias in @aliases { lists(result, alias) }
  claim every name in result {
    any alias in @aliases { alias.name == name or alias.targets.has(name) }
  }

  var names = List<Text>()
  for alias in @aliases {
    invariant every done in @aliases { _rest.has(done) or lists(names, done) }
    invariant every name in names {
      any done in @aliases { done.name == name or done.targets.has(name) }
    }

    names.push(alias.name)
    names.extend(alias.targets)
  }

  Set.of(names).into_list()
}

spec fn lists(names: [Text], alias: Alias) -> Bool {
  names.has(alias.name) and every target in alias.targets { names.has(target) }
}

pub type Content = source(Source) | font(Font) | graphic | other

pub data Source {
  bytes: List<u8>,
  language: Language,
  lines: Lines,
  font_requests: List<FontRequest>,
  links: List<Link> = [],
  origins: List<Origin> = [],       // each way in which its references have been followed
  needs_font_folder: Bool = false,  // It's a score that asks for a font which was found.
}

// Returns each name that it refers to, once for each use.
pub fn Source.distinct_references(self) -> Set<(Text, Use)> {
  Set.of(@links.map(link => (link.reference.name, link.reference.use)))
}

pub data FontMention { request: FontRequest, line: Int }

pub fn Source.font_mentions(self) -> List<FontMention> {
  @font_requests.map(request => FontMention { request, line: @lines.number_at(request.offset) })
}

pub data Link { reference: Reference, target: Target }

pub type Target =
  | file(FileId)
  | font_folder
  | built_in    // one of LilyPond's own files
  | unresolved  // A Problem says why.
