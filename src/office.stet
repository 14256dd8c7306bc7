// The office drive as it will be, once some new files have been copied onto it.
import unicode
import ./originals { FileId }
import ./project { Project }
import ./references { Use }
import ./search { Origin, SearchOrder, Visit }
import ./trail { Entry, Trail }

pub type Office {
  pub readonly base: Text,  // the deepest folder that holds all the originals, apart from fonts
  pub readonly order: SearchOrder,
  paths: Map<FileId, Text>,
  added: Map<Text, Entry> = Map(),
  listings: Map<Text, Listing> = Map(),
}

// The paths in one folder, by their names without case.
type Listing = Map<Text, List<Text>>

// A file or a folder that a reference reaches.
pub data Reached {
  path: Text,     // real, and the same for each hard link to one original
  next: Origin?,  // how its own references are followed, if it's included or loaded
}

pub fn Reached.visit(self) -> Visit<Text>? { Visit { source: @path, origin: try @next } }

pub type Placing = placed(path: Text) | clash(path: Text)

pub fn Office.new(found: Project, order: SearchOrder) -> Office {
  paths = found.files.filter_map((_, file) => {
    if file.content is :font(_) { none } else { some(file.path) }
  })

  Office {
    base: common_folder(paths),
    order: SearchOrder { ..order, folders: order.folders.map(path => originals.real_path(path)) },
    paths: Map.of_pairs(found.files.map((id, file) => (id, file.path))),
  }
}

fn common_folder(paths: [Text]) -> Text {
  var folder: Text = search.folder_of(paths[0])
  while paths.any(path => trail.below(folder, path) is none) { folder = search.folder_of(folder) }
  folder
}

pub fn Office.is_new(self, path: Str) -> Bool { @added.has(path) }

pub fn Office.reach(self, name: Str, use: Use, origin: Origin) -> Reached? {
  for candidate in @order.candidates(name, use, origin) {
    Trail { end, entry, .. } = @follow(candidate)
    if entry != search.wanted_by(use) { continue }

    path = if originals.identify(end) is some(id) { @paths.get(id) else end } else { end }
    next = origin.next(candidate, use, folder => @follow(folder).end)
    return Reached { path, next }
  }

  none
}

// Returns each path that a reference reaches from any of the origins, once.
pub fn Office.reach_all(self, name: Str, use: Use, origins: [Origin]) -> List<Text> {
  Set.of(origins.filter_map(origin => @reach(name, use, origin)?.path)).keys()
}

fn Office.follow(self, path: Str) -> Trail {
  trail.follow(path, step => @added.get(step) else originals.entry_at(step))
}

// Adds a file at the path `name` below the real folder `home`, unless something is in its way.
pub fn Office.add(edit self, home: Str, name: Str) -> Placing {
  steps = trail.steps_of(name)
  if @occupant(home, steps) is some(path) { return :clash(path) }

  // Copying a folder over a link either fails or replaces the link, so the place is past any links.
  var folder: Text = home
  for step in steps[..steps.size - 1] {
    next = search.join(folder, step)
    followed = @follow(next)
    if trail.below(@base, followed.end) is none { return :clash(next) }
    if followed.entry is none { @add_entry(folder, step, :folder) }
    folder = followed.end
  }

  @add_entry(folder, search.name_of(name), :file)
  :placed(search.join(folder, search.name_of(name)))
}

// Returns what would be in a new file's way on a disk that ignores case.
fn Office.occupant(edit self, home: Str, steps: [Text]) -> Text? {
  var folders: List<Text> = [home]
  for index, step in steps {
    for folder in replace(edit folders, []) {
      for path in @namesakes(folder, step) {
        followed = @follow(path)
        if index == steps.size - 1 or followed.entry != :folder { return path }
        folders.push_unique(followed.end)
      }
    }
  }

  none
}

fn Office.namesakes(edit self, folder: Str, name: Str) -> List<Text> {
  @read_listing(folder)
  @listings[folder].get(unicode.name_key(name)) else []
}

fn Office.add_entry(edit self, folder: Str, name: Str, take entry: Entry) {
  @read_listing(folder)
  path = search.join(folder, name)
  @listings[folder].get_or_insert(unicode.name_key(name), []).push(path)
  if entry == :folder { @listings[path] = Listing() }
  @added[path] = entry
}

fn Office.read_listing(edit self, folder: Str) {
  if @listings.has(folder) { return }
  paths = originals.names_in(folder).map(name => search.join(folder, name))
  @listings[folder] = paths.group_by(path => unicode.name_key(search.name_of(path)))
}
