// Follows the scores through the office as it will be, once the corrections are copied over it.
import ./draft { Draft }
import ./office { Office }
import ./project { Project }
import ./references { Use }
import ./search { Origin }

// Files are known by their real paths in the office.
pub type Rehearsal {
  pub readonly office: Office,
  pub readonly drafts: Map<Text, Draft>,
  staying: Map<Text, Set<(Text, Use)>>,  // the references in each source that isn't replaced
  origins: Map<Text, List<Origin>> = Map(),
}

pub fn Rehearsal.new(
  take office: Office,
  take drafts: Map<Text, Draft>,
  today: Project,
) -> Rehearsal {
  var staying = Map<Text, Set<(Text, Use)>>()
  for _, file in today.files {
    if file.content is :source(source) and not drafts.has(file.path) {
      staying[file.path] = source.distinct_references()
    }
  }

  Rehearsal { office, drafts, staying }
}

// Returns each way in which a source will be read.
pub fn Rehearsal.origins_of(self, path: Str) -> List<Origin> { @origins.get(path) else [] }

// A spelling depends on how its source is read, and through a link, how a source is read depends on
// the spelling that reaches it. No origin is ever taken back, so this ends, and has all that count.
pub fn Rehearsal.follow(edit self, starts: [(Text, Origin)]) {
  var waiting = Set<Text>()
  for (path, origin) in starts { @note(path, origin, edit waiting) }
  while not waiting.is_empty() {
    for path in replace(edit waiting, Set()) {
      origins = @origins_of(path)
      for (name, use) in @references_in(path) {
        for origin in origins {
          reached = @office.reach(name, use, origin) else continue
          if reached.next is some(next) { @note(reached.path, next, edit waiting) }
        }
      }
    }
  }
}

fn Rehearsal.note(edit self, path: Str, origin: Origin, edit waiting: Set<Text>) {
  edit known = @origins.get_or_insert(path, [])
  if known.has(origin) { return }
  known.push(origin)
  waiting.add(path)
}

// A file outside the project isn't read. Only a reference that's been listed can reach one.
fn Rehearsal.references_in(self, path: Str) -> Set<(Text, Use)> {
  source = @drafts.get(path) else return @staying.get(path) else Set()
  Set.of(source.needs.map(need => {
    ((need.choose(@office, @origins[path]) else need.engraver).name, need.use)
  }))
}
