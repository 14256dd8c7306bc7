import io
import system { FakeDisk }
import ./drive { put, symlink }
import ./licensing { Policy }
import ./plan { Plan }
import ./planning { plan_of }
import ./sample_fonts { NameRecord, collection, sample_font }
import ./search { SearchOrder }
import ./survey

with Fs, Disk, FileInfo, FileControl = FakeDisk.new()

fn request(name: Str, is_music: Bool = false) -> FontRequest {
  FontRequest { name, is_music, offset: 0 }
}

fn paths_for(wanted: FontRequest) -> List<Text> {
  var library = Library()
  library.find(wanted, ["/first", "/second"]).offers.map(offer => offer.path)
}

test "each face comes from the first folder that has it" {
  put("/first/deep/1.otf", sample_font("House Serif"))
  put("/first/licence.txt", "")
  put("/second/2.otf", sample_font("House Serif"))
  put("/second/3.otf", sample_font("House Serif", "Bold"))
  put("/second/4.otf", sample_font("House"))
  name = each("House Serif", "houseserif", "House Serif Semi-Bold Italic 10.5")
  expect paths_for(request(name)) == ["/first/deep/1.otf", "/second/3.otf"]
  expect paths_for(request("House Sans")) == []
}

test "a word that might be a style may be part of the family, or may not" {
  put("/first/1.otf", sample_font("Old"))
  put("/second/2.otf", sample_font("Old Roman"))
  expect paths_for(request("Old Roman Bold")) == ["/first/1.otf", "/second/2.otf"]

  for name in ["old-20", "oldroman-20"] { put("/first/{name}.otf", sample_font("Emmentaler")) }
  expect paths_for(request("Old Roman", is_music: true)) == ["/first/oldroman-20.otf"]
}

test "links are followed, even round a loop or to nothing" {
  put("/elsewhere/1.otf", sample_font("A"))
  symlink("/first/more", "/elsewhere")
  symlink("/first/again", "/first")
  symlink("/first/gone.otf", "/nowhere")
  expect paths_for(request("A")) == ["/first/more/1.otf"]
}

test "a folder that can't be read isn't passed over, since a later one may have the face" {
  put("/first/deep/1.otf", sample_font("A"))
  Fs.denied = ["/first/deep"]
  expect paths_for(request("A")) fails io.Error { reason: :denied, .. }
}

test "a music font is found by the names of its files" {
  for name in ["quill-11", "quill-20", "quill-brace", "quill-text"] {
    put("/first/{name}.otf", sample_font("Emmentaler"))
  }

  expect paths_for(request("Quill", is_music: true))
    == ["/first/quill-11.otf", "/first/quill-20.otf", "/first/quill-brace.otf"]
}

test "a music font's newest files are taken, and their faces may share a name" {
  for name in ["1/quill-11", "1/quill-20"] { put("/first/{name}.otf", sample_font("Alpha")) }
  put("/first/2/quill-20.otf", sample_font("Alpha", revision: 0x20000))
  put("/score.ly", `fonts.music = "quill"`)
  found = survey.survey(["/score.ly"], :office(SearchOrder { font_folders: ["/first"] }))
  expect found.problems.is_empty()
  expect found.files.values()[1..].map(file => file.path)
    == ["/first/1/quill-11.otf", "/first/2/quill-20.otf"]
}

test "a font folder may itself be hidden" {
  put("/.fonts/1.otf", sample_font("A"))
  var library = Library()
  expect library.find(request("A"), ["/.fonts"]).offers.size == 1
}

test "LilyPond's own fonts are known" {
  expect is_built_in(request(each("sans-serif", "emmentaler", "TeX Gyre Schola Bold")))
  expect not is_built_in(request("Serif Deluxe"))
}

table Title | text: Str {
  plain     | "Quill"
  spaced    | "Old Quill"
  dashed    | "LV-Goldenage"
  numbered  | "Quill-20"
}

table Ending | text: Str {
  bare       | ".otf"
  sized      | "-20.otf"
  capitals   | "-BRACE.OTF"
}

data Shelved { stem: Title, ending: Ending, family: Title }

test "the name that finds a font also restricts it" (files: List<Shelved>) {
  for file in files {
    put("/first/{file.stem.text}{file.ending.text}", sample_font(file.family.text))
  }

  var library = Library()
  for title in Title.all {
    for is_music in [false, true] {
      for offer in library.find(request(title.text, is_music), ["/first"]).offers {
        font = originals.read_font(offer.path, offer.id) else panic("only fonts are offered")
        expect licensing.matches_font(title.text, font, [search.name_of(offer.path)])
      }
    }
  }
}

// All of these are called Regular. The score asks for Alpha.
table Design | family: Str | weight: u16 | width: u16 {
  plain      | "Alpha"     | 400         | 5
  light      | "Alpha"     | 300         | 5
  narrow     | "Alpha"     | 400         | 3
  other      | "Beta"      | 400         | 5
}

table Nook | prefix: Str | is_hidden: Bool {
  top      | ""          | false
  below    | "v2/"       | false
  dotted   | "."         | true
  trash    | ".Trash/"   | true
}

table Revision | number: u32 {
  one          | 0x10000
  later        | 0x18000
  two          | 0x20000
}

type Place = first | second
type Ban = free | also_free | by_file | by_postscript_name
type Designs = List<(Design, Revision)> where 1 <= it.size <= 2
data Stored { place: Place, nook: Nook, designs: Designs, ban: Ban, is_attached: Bool }
type Stock = List<Stored> where it.size <= 6

fn Stored.path(self, number: Size) -> Text { "/{@place.name}/{@nook.prefix}{number}.otf" }

fn Stored.has(self, design: Design) -> Bool { @designs.any(pair => pair.0 == design) }

fn Stored.is_restricted(self) -> Bool { @ban is :by_file | :by_postscript_name }

fn plan_for(stock: [Stored]) -> Plan {
  var policy = Policy {}, attached = List<Text>()
  for place in Place.all { put("/{place.name}/licence.txt", "") }
  for number, file in stock {
    fonts = file.designs.map(
      ((design, revision)) => sample_font(
        design.family,
        weight: design.weight,
        width: design.width,
        revision: revision.number,
        more_names: [NameRecord { id: 6, text: "Cut{number}" }],
      )
    )

    put(file.path(number), if fonts is [font] { font } else { collection(fonts) })
    if file.ban == :by_file { policy.restrict.push("*{number}.otf") }
    if file.ban == :by_postscript_name { policy.restrict.push("Cut{number}") }
    if file.is_attached { attached.push(file.path(number)) }
  }

  put("/score.ly", `#(ly:font-config-add-directory "first") fonts.serif = "Alpha"`)
  plan_of(["/score.ly"], SearchOrder { font_folders: ["/second"] }, policy, attached)
}

// The number of the file that the score gets this face from.
fn file_used(stock: [Stored], design: Design) -> Size? {
  var ranks = List<(Int, Int, Int, Size)>()
  for number, file in stock {
    for (own, revision) in file.designs {
      if own == design and not file.nook.is_hidden {
        ranks.push((Int(file.place), -Int(revision), Int(file.nook), number))
      }
    }
  }

  ranks.min_by(rank => rank)?.3
}

test "each face's newest file in the first place goes, unless one of its files is restricted" (
  stock: Stock,
) {
  used = Set.of([Design.plain, :light, :narrow].filter_map(design => file_used(stock, design)))
  var banned = Set<(Place, Design)>()
  for file in stock {
    if file.nook.is_hidden or not file.is_restricted() { continue }
    for (design, _) in file.designs {
      if used.any(number => stock[number].place == file.place and stock[number].has(design)) {
        banned.add((file.place, design))
      }
    }
  }

  plan = plan_for(stock)
  var sent = List<Stored>()
  for number, file in stock {
    id = originals.identify(file.path(number)) else panic("it was just saved")
    expect (plan.places.get(id)?.folder == :fonts) == used.has(number)
    if not plan.places.has(id) { continue }

    is_banned = file.is_restricted()
      or (not file.nook.is_hidden and file.designs.any(pair => banned.has((file.place, pair.0))))
    expect plan.policy.restriction(plan.project, id) == if is_banned { :by_publisher } else { none }
    if used.has(number) and not is_banned { sent.push(file) }
  }

  has_rivals = Design.all.any(design => sent.count(file => file.has(design)) > 1)
  expect plan.project.problems.map(problem => problem.trouble)
    == if has_rivals { [:rival_fonts("Alpha")] } else { [] }
}

type Word = light | condensed | bold | text
type Words = List<Word> where it.size <= 3

fn alpha_with(words: [Word]) -> Text { "Alpha" + words.map(word => " {word.name}").join("") }

test "every family that a name means without its last style words is offered, and no other" (
  asked: Words,
  shelved: List<(Place, Words)>,
) {
  var expected = Map<Words, Text>()
  for number, (place, words) in shelved.sorted_by(pair => Int(pair.0)) {
    path = "/{place.name}/{number.zero_pad(5)}.otf"
    put(path, sample_font(alpha_with(words)))
    is_meant = asked.first_items(words.size) == words and not asked[words.size..].has(:text)
    if is_meant and not expected.has(words) { expected[words] = path }
  }

  expect paths_for(request(alpha_with(asked) + each("", " 12"))).sorted() == expected.values()
}
