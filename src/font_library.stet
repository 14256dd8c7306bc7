// Finds the files of a font that's asked for by name.
import ./font_files { FaceKey, Font, name_key }
import ./originals { FileId }
import ./references { FontRequest, is_style_or_size }
import ./search

// A file that has one face of a family. Each file of a music font counts as a face.
pub data Offer { id: FileId, path: Text, face: FaceKey, revision: i32 }

pub data Choice {
  offers: List<Offer> = [],
  twins: List<List<Offer>> = [],  // for each face in those files, all its files in that location
}

pub data Family { key: Text, is_music: Bool }

// What one font file or folder offers.
data Shelf {
  families: Map<Family, List<Offer>> = Map(),
  faces: Map<FaceKey, List<Offer>> = Map(),
  faces_in: Map<(FileId, Bool), Set<FaceKey>> = Map(),  // by file, and whether it's used for music
}

pub type Library { shelves: Map<Text, Shelf> = Map() }

pub fn Library.new() -> Library { Library {} }

// Returns every family that the name can mean. A music font's name is part of its files' names, so
// it means only the longest that's there.
pub fn Library.find(edit self, request: FontRequest, locations: [Text]) -> Choice {
  families = possible_families(request)
  if not request.is_music { return @choose(families, locations) }
  for family in families {
    choice = @choose([family], locations)
    if not choice.offers.is_empty() { return choice }
  }

  Choice {}
}

// Returns every face of the families, since any text may be made bold or italic. Each comes from
// the newest of its files in the first of `locations` that has it. A location is a font file or a
// folder. A file is offered by each of its paths, since any of their names may be restricted.
fn Library.choose(edit self, families: [Family], locations: [Text]) -> Choice {
  var choice = Choice {}, faces = Set<FaceKey>(), files = Set<FileId>()
  for location in locations {
    key = @read(location)
    shelf = @shelves[key]
    shelved = families.flat_map(family => shelf.families.get(family) else [])

    // The sort is stable, so of equal revisions the one that was found first is taken.
    for offer in shelved.sorted_by(one => -Int(one.revision)) {
      if not faces.add(offer.face) or not files.add(offer.id) { continue }
      for face in shelf.faces_in[(offer.id, families[0].is_music)] {
        if shelf.faces[face].size > 1 { choice.twins.push(shelf.faces[face]) }
      }
    }

    for offer in shelved {
      if files.has(offer.id) { choice.offers.push_unique(offer) }
    }
  }

  choice
}

pub fn Library.has(edit self, family: Family, locations: [Text]) -> Bool {
  for location in locations {
    key = @read(location)
    if @shelves[key].families.has(family) { return true }
  }

  false
}

// Returns the key of the location's shelf. A folder is read once, however each score spells its
// path. A file's own spelling is kept, since a link's name may be restricted.
fn Library.read(edit self, location: Str) -> Text {
  if @shelves.has(location) { return location }
  key: Text = if originals.is_folder(location) { originals.real_path(location) } else { location }
  if not @shelves.has(key) { @shelves[key] = read_shelf(key) }
  key
}

// One face of a file, and the families that it's found by.
data Listing { face: FaceKey, revision: i32, family_keys: List<Text>, is_music: Bool }

fn Listing.families(self) -> List<Family> {
  @family_keys.map(key => Family { key, is_music: @is_music })
}

fn listings_of(font: Font, file_name: Str) -> List<Listing> {
  var listings = font.faces.map(face => {
    family_keys = face.families.map(family => name_key(family))
    Listing { face: face.key(), revision: face.revision, family_keys, is_music: false }
  })

  if font_files.music_family(file_name) is some(key) {
    face = FaceKey { name: name_key(file_name) }
    revision = font.faces.first()?.revision else 0
    listings.push(Listing { face, revision, family_keys: [key], is_music: true })
  }

  listings
}

// Returns each family that a file is found by, if it has this name.
pub fn families_of(font: Font, file_name: Str) -> List<Family> {
  listings_of(font, file_name).flat_map(listing => listing.families())
}

const built_in_keys: List<Text> = [
  "serif",
  "sans",
  "sans-serif",
  "monospace",
  "LilyPond Serif",
  "LilyPond Sans Serif",
  "LilyPond Monospace",
  "Emmentaler",
  "C059",
  "Nimbus Sans",
  "Nimbus Mono PS",
  "TeX Gyre Schola",
  "TeX Gyre Heros",
  "TeX Gyre Cursor",
].map(name => name_key(name))

// Whether every copy of LilyPond has the font.
pub fn is_built_in(request: FontRequest) -> Bool {
  possible_families(request).any(family => family.is_built_in())
}

pub fn Family.is_built_in(self) -> Bool { built_in_keys.has(@key) }

// In "Times New Roman Bold 12", any of the last three words might be a style or a size. This
// returns each family that the name may mean, from the longest to the shortest.
pub fn possible_families(request: FontRequest) -> List<Family> {
  var words = request.name.words().list(), keys: List<Text> = [name_key(request.name)]
  while request.may_have_style
      and words.size > 1
      and words.pop() is some(word)
      and is_style_or_size(word) {
    keys.push(name_key(words.join("")))
  }

  keys.map(key => Family { key, is_music: request.is_music })
}

fn read_shelf(location: Str) -> Shelf {
  var shelf = Shelf {}
  for (path, id) in originals.files_at(location, on_failure: e => fail e) {
    font = originals.read_font(path, id) else continue
    for listing in listings_of(font, search.name_of(path)) { shelf.add(id, path, listing) }
  }

  shelf
}

fn Shelf.add(edit self, id: FileId, path: Str, listing: Listing) {
  offer = Offer { id, path, face: listing.face, revision: listing.revision }
  for family in listing.families() { @families.get_or_insert(family, []).push(offer) }
  @faces.get_or_insert(offer.face, []).push(offer)
  @faces_in.get_or_insert((id, listing.is_music), Set()).add(offer.face)
}
