import file_details
import system { FakeDisk }
import ./drive { put, symlink }
import ./planning { plan_of }
import ./sample_fonts { sample_font }
import ./search { SearchOrder }

with Fs, Disk, FileInfo, FileControl = FakeDisk.new()

// The score uses a file as a graphic, and a link to that file is attached.
fn plan_with_link(link: Str, contents: [u8]) -> Plan {
  put("/job/score.ly", `\epsfile #X #9 "a.eps"`)
  put("/job/a.eps", contents)
  symlink("/desk/{link}", "/job/a.eps")
  policy = Policy { restrict: ["Minion*"], allow: ["b.pfa"] }
  plan_of(["/job/score.ly"], policy: policy, attached: ["/desk"])
}

test "a font that's attached under a restricted name is withheld, and keeps its place" {
  plan = plan_with_link("Minion.otf", sample_font("Free"))
  expect plan.places.map((_, place) => place.path()) == ["score.ly", "fonts/a.eps"]
  expect not plan.copies_a_font()
}

test "a face is withheld if another of its files is attached under a restricted name" {
  for name in ["a.otf", "b.otf"] { put("/type/{name}", sample_font("Free")) }
  symlink("/desk/Minion.otf", "/type/b.otf")
  put("/job/score.ly", `fonts.serif = "Free"`)
  policy = Policy { restrict: ["Minion*"] }
  order = SearchOrder { font_folders: ["/type"] }
  expect plan_of(["/job/score.ly"], order, policy).copies_a_font()
  expect not plan_of(["/job/score.ly"], order, policy, attached: ["/desk"]).copies_a_font()
}

test "a graphic can't be attached under a font's name" {
  expect plan_with_link("Minion.pfa", "%!") fails BadAttachment { path: "/job/a.eps", .. }
}

test "a graphic that's kept back can't go as an allowed font" {
  plan = plan_with_link("b.pfa", "%!/FontName/Minion")
  expect plan.places.size == 1 and plan.kept_back.map(kept => kept.font) == ["Minion"]
}

// The names are few and alike, so that they often clash.
table Step | text: Str {
  a        | "a"
  upper    | "A"
  b        | "b"
}

type Steps = List<Step> where it.size <= 3
data Spot { folders: Steps, name: Step }

fn Spot.path(self) -> Text {
  "{@folders.map(step => "/{step.text}").join("")}/{@name.text}.ily"
}

// A link has a spot of its own. `turn` says where the file comes once the office has reordered
// them.
type Way = direct | soft_link(Spot) | hard_link(Spot)
data Use { file: u8, way: Way, is_score: Bool, turn: u8 }
type Spots = List<Spot> where 1 <= it.size <= 4

// Returns the path that the use is written with.
fn Use.write(self, files: [Spot]) -> Text {
  file = files[Int(@file) % files.size].path()
  (:soft_link(spot) | :hard_link(spot)) = @way else return file
  link = spot.path()
  if originals.identify(link) is not none { return link }
  if @way is :soft_link(_) {
    symlink(link, file)
  } else {
    put(search.join(search.folder_of(link), "unused"), "")
    file_details.make_hard_link(system.any_path(file), system.any_path(link))
  }

  link
}

// Returns the file that's sent under each name. /main.ly includes those that aren't scores.
fn files_by_place(uses: [Use], files: [Spot]) -> Map<Text, FileId> {
  included = uses.filter(use => not use.is_score)
  put("/main.ly", included.map(use => "\\include \"{use.write(files)}\"\n").join(""))
  scores = uses.filter(use => use.is_score).map(use => use.write(files)) + ["/main.ly"]
  plan = plan_of(scores)
  Map.of_pairs(plan.places.map((id, place) => (place.path(), id)))
    .filter((place, _) => place != "main.ly")
}

test "reordering the includes and the scores never gives one file's name to another" (
  files: Spots,
  uses: List<Use>,
) {
  for file in files { put(file.path(), "") }
  for use in uses { _ = use.write(files) }
  sent = files_by_place(uses, files)
  for reordered in [uses.reversed(), uses.sorted_by(use => use.turn)] {
    today = files_by_place(reordered, files)
    for place, id in sent { expect (today.get(place) else id) == id }
    if uses.all(use => use.way == :direct) { expect today == sent }
  }
}

// The file's name, after those of its last few folders.
fn Spot.title(self, count: Size) -> Text {
  (@folders.last_items(count).map(step => "{step.text}-")).join("") + @name.text
}

test "each namesake takes the fewest folders' names that tell it from the others" (
  drawn: List<Spot>,
  are_scores: Bool,
) {
  spots = Set.of(drawn.filter(spot => not spot.folders.is_empty())).keys()
  if spots.size > 255 { return }
  for spot in spots { put(spot.path(), "") }
  uses = List.filled_by(spots.size, index => {
    Use { file: u8(index), way: :direct, is_score: are_scores, turn: 0 }
  })

  var expected = Map<Text, FileId>(), counts = Map<Text, Int>()
  for spot in spots.sorted_by(one => one.path()) {
    // Nothing tells apart two paths that differ only in case.
    others = spots.filter(other => other.path().lower_ascii() != spot.path().lower_ascii())
    is_alone = spots.count(other => other.title(0).equals_no_case_ascii(spot.title(0))) == 1
    var count = if is_alone { 0 } else { 1 }
    while others.any(other => other.title(count).equals_no_case_ascii(spot.title(count))) {
      count += 1
    }

    title = spot.title(count)
    counts.increment(title.lower_ascii())
    number = counts[title.lower_ascii()]
    expected["{title}{if number == 1 { "" } else { "-{number}" }}.ily"] =
      originals.identify(spot.path()) else panic("it was just saved")
  }

  expect files_by_place(uses, spots) == expected
}

fn places_of(includes: [Str]) -> List<Text> {
  put("/job/score.ly", includes.map(name => "\\include \"{name}\"\n").join(""))
  plan = plan_of(["/job/score.ly"])
  plan.places.values()[1..].map(place => place.path())
}

test "a file keeps its name, though another is later reached by it through a link" {
  for name in ["a.ily", "old/b.ily"] { put("/job/{name}", "") }
  symlink("/job/b.ily", "a.ily")
  expect places_of(["a.ily", "b.ily", "old/b.ily"]) == ["a.ily", "b.ily"]
  expect places_of(["b.ily", "a.ily", "old/b.ily"]) == ["job-b.ily", "old-b.ily"]
}

test "two files that are each reached by the same two names don't swap them" {
  for (file, link) in [("x/a.ily", "x/b.ily"), ("y/b.ily", "y/a.ily")] {
    put("/job/{file}", "")
    symlink("/job/{link}", "/job/{file}")
  }

  expect places_of(["x/a.ily", "x/b.ily", "y/b.ily", "y/a.ily"]) == ["x-a.ily", "y-b.ily"]
  expect places_of(["x/b.ily", "x/a.ily", "y/a.ily", "y/b.ily"]) == ["x-b.ily", "y-a.ily"]
}
