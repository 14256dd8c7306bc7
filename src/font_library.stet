// Finds the files of a font that's asked for by name.
import ./font_files { name_key }
import ./originals { FileId }
import ./references { FontRequest, is_style_or_size }
import ./search

// A file that has one face of a family.
pub data Offer { id: FileId, path: Text, face: Text }

data Family { key: Text, is_music: Bool }

// For each font file or folder that has been read, what it offers of each family.
pub type Library { shelves: Map<Text, Map<Family, List<Offer>>> = Map() }

pub fn Library.new() -> Library { Library {} }

// Returns every face of the family, since any text may be made bold or italic. Each comes from the
// first of `locations` that has it. A location is a font file or a folder. A file is offered by
// each of its paths, since any of their names may be restricted.
pub fn Library.find(edit self, request: FontRequest, locations: [Text]) -> List<Offer> {
  for key in possible_families(request) {
    var offers = List<Offer>(), faces = Set<Text>()
    for location in locations {
      if not @shelves.has(location) { @shelves[location] = read_shelf(location) }
      shelved = @shelves[location].get(Family { key, is_music: request.is_music }) else continue
      for offer in shelved {
        if faces.add(offer.face) or offers.any(other => other.id == offer.id) {
          offers.push_unique(offer)
        }
      }
    }

    if not offers.is_empty() { return offers }
  }

  []
}

const built_in_families: List<Text> = [
  "serif",
  "sans",
  "sans-serif",
  "monospace",
  "LilyPond Serif",
  "LilyPond Sans Serif",
  "LilyPond Monospace",
  "Emmentaler",
  "C059",
  "Nimbus Sans",
  "Nimbus Mono PS",
  "TeX Gyre Schola",
  "TeX Gyre Heros",
  "TeX Gyre Cursor",
]

// Whether every copy of LilyPond has the font.
pub fn is_built_in(request: FontRequest) -> Bool {
  keys = possible_families(request)
  built_in_families.any(family => keys.has(name_key(family)))
}

// In "Times New Roman Bold 12", any of the last three words might be a style or a size. This
// returns the key of each family that the name may mean, from the longest to the shortest.
fn possible_families(request: FontRequest) -> List<Text> {
  if not request.may_have_style { return [name_key(request.name)] }

  var words = request.name.words().list(), keys: List<Text> = [name_key(request.name)]
  while words.size > 1 and words.pop() is some(word) and is_style_or_size(word) {
    keys.push(name_key(words.join("")))
  }

  keys
}

fn read_shelf(location: Str) -> Map<Family, List<Offer>> {
  var shelf = Map<Family, List<Offer>>()
  for (path, id) in originals.files_at(location, on_failure: e => fail e) {
    font = originals.read_font(path, id) else continue
    for face in font.faces {
      for family in face.families {
        offer = Offer { id, path, face: name_key(face.name) }
        shelf.get_or_insert(Family { key: name_key(family), is_music: false }, []).push(offer)
      }
    }

    file_name = search.name_of(path)
    if font_files.music_family(file_name) is some(key) {
      shelf.get_or_insert(Family { key, is_music: true }, [])
        .push(Offer { id, path, face: name_key(file_name) })
    }
  }

  shelf
}
