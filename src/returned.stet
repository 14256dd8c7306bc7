// The project as the engraver had it: what's in BACK, and from SENT whatever BACK lacks. A file's
// name here is its path from the top of either.
import ./originals
import ./plan { Folder, Plan }
import ./references { Use }
import ./search { Origin, SearchOrder }
import ./trail { Entry }

pub data Returned {
  back: Text,  // Both folders are real paths.
  sent: Text,
  in_back: Map<Text, Entry>,
  in_sent: Map<Text, Entry>,
  order: SearchOrder,                 // The engraver has none of the office's folders.
  withheld: Map<Text, Text> = Map(),  // the office's font that each of these places stands for
}

// Where a path leads.
pub data Spot {
  name: Text,
  path: Text?,      // where it is on the disk, or none if it's out of the project
  way: List<Text>,  // the names of the links that were followed, and of what they led to
}

pub fn Returned.read(back: Str, sent: Str, relative_includes: Bool = true) -> Returned {
  Returned {
    back: originals.real_path(back),
    sent: originals.real_path(sent),
    in_back: originals.entries_below(back),
    in_sent: originals.entries_below(sent),
    order: SearchOrder { relative_includes },
  }
}

// Adds the places that were left empty. An empty fonts/ is easily lost on the way, as in an
// archive.
pub fn Returned.add_font_places(edit self, plan: Plan) {
  fonts = Folder.fonts.name
  if plan.has_font_folder() and not @in_sent.has(fonts) { @in_sent[fonts] = :folder }
  for id, file in plan.project.files {
    if not plan.copies(id) { @withheld[plan.places[id].path()] = file.path }
  }
}

pub fn Returned.was_sent(self, name: Str) -> Bool {
  @in_sent.get(name) is some(entry) and entry != :folder
}

// Returns where a reference leads, or none if it finds nothing.
pub fn Returned.spot(self, name: Str, use: Use, origin: Origin) -> Spot? {
  for path in @order.candidates(name, use, @as_in_back(origin)) {
    if @find(path, search.wanted_by(use)) is some(spot) { return spot }
  }

  none
}

pub fn Returned.leads_out(self, name: Str, use: Use, origin: Origin) -> Bool {
  @spot(name, use, origin) is some(spot) and spot.path is none
}

// A source that's taken from SENT looks for its files in BACK all the same.
fn Returned.as_in_back(self, origin: Origin) -> Origin {
  Origin {
    ..origin,
    score_folder: search.join(@back, @name_at(origin.score_folder)),
    source_folder: search.join(@back, @name_at(origin.source_folder)),
  }
}

// One of the two folders may be inside the other, so the nearer one counts.
fn Returned.name_at(self, real_path: Str) -> Text {
  [@back, @sent].filter_map(top => trail.below(top, real_path)).min_by(name => name.size)
    else panic("sources are only read from inside the project")
}

pub fn Returned.file_named(self, name: Str) -> Spot? { @find(search.join(@back, name), :file) }

// Returns none if a search for what's `wanted` has to go on. It ends at a path that leads out,
// whatever is there, since the engraver's drive isn't this one.
fn Returned.find(self, path: Str, wanted: Entry) -> Spot? {
  followed = trail.follow(path, step => @entry_at(step))
  way = @names_of(followed.crossings.map(crossing => crossing.link) + [followed.end])
  aliases = @names_of(followed.crossings.map(crossing => crossing.whole) + [followed.end])

  // A sent file keeps its name, even if the engraver has made it a link to another.
  known = aliases.first_where(alias => @was_sent(alias) or @withheld.has(alias))
  if wanted == :file and known is some(name) and @withheld.get(name) is some(font) {
    return Spot { name, path: font, way }
  }

  end = trail.below(@back, followed.end) else return Spot { name: followed.end, path: none, way }
  if followed.entry != wanted { return none }

  // A source that's a link looks for its files beside the link.
  in_back = followed.crossings.first()?.whole else followed.end
  on_disk = if @in_back.has(end) { in_back } else { search.join(@sent, end) }
  Spot { name: known else end, path: on_disk, way }
}

fn Returned.names_of(self, paths: [Text]) -> List<Text> {
  paths.filter_map(path => trail.below(@back, path))
}

// Nothing is seen outside the project, but for the folders that lead down to it.
fn Returned.entry_at(self, path: Str) -> Entry? {
  if trail.below(path, @back) is not none { return :folder }
  name = try trail.below(@back, path)
  @in_back.get(name) else @in_sent.get(name)
}
