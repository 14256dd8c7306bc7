// Gathers from generated office drives, and compares the folder with a model of the search.
import io
import system { FakeDisk }
import unix { FakeProcess }
import ./drive { put, symlink }
import ./licensing { Policy }
import ./sample_fonts { sample_font }
import ./search { SearchOrder }
import ./survey

with Fs, Disk, FileInfo, FileControl = FakeDisk.new(), Process = FakeProcess {}

table Area | path: Str {
  job      | "/drive/job"
  parts    | "/drive/job/parts"
  house    | "/drive/house"
  archive  | "/drive/old/house"
}

// The names are few and alike, so that they often clash.
table Name | text: Str     | command: Str                | ending: Str {
  lower    | "a.ily"       | `\include`                  | ""
  upper    | "A.ily"       | `\include`                  | ""
  prefixed | "house-a.ily" | `\include`                  | ""
  english  | "english.ly"  | `\include`                  | ""
  logo     | "logo.eps"    | `\epsfile #X #9`            | ""
  free     | "free.otf"    | "#(ly:font-config-add-font" | ")"
  locked   | "locked.otf"  | "#(ly:font-config-add-font" | ")"
}

type Spelling = bare | absolute(Area) | through_link(Area)
data Mention { name: Name, spelling: Spelling }
data Spot { area: Area, name: Name }
data Office { score: List<Mention>, mentions: List<(Spot, List<Mention>)>, gaps: List<Spot> }

fn Spot.path(self) -> Text { "{@area.path}/{@name.text}" }

fn Mention.line(self) -> Text {
  path = match @spelling {
    :bare => "{@name.text}"
    :absolute(area) => "{area.path}/{@name.text}"
    :through_link(area) => "/drive/job/../to-{area.name}/{@name.text}"
  }

  "{@name.command} \"{path}\"{@name.ending}"
}

fn Office.mentions_in(self, spot: Spot) -> List<Mention> {
  if spot.name.command != `\include` { return [] }
  @mentions.filter(pair => pair.0 == spot).flat_map(pair => pair.1)
}

// Each file holds its own path, so that its copy can be told from every other.
fn source_text(path: Str, mentions: [Mention]) -> Text {
  "% {path}\n" + mentions.map(mention => "{mention.line()}\n").join("")
}

fn Office.contents(self, spot: Spot) -> List<u8> {
  match spot.name {
    :free => sample_font(spot.path())
    :locked => sample_font(spot.path(), flags: 2)
    else => source_text(spot.path(), @mentions_in(spot)).into_bytes()
  }
}

fn Office.write(self) {
  put("/drive/job/score.ly", source_text("score", @score))
  for area in Area.all {
    put("{area.path}/unused.ily", "")
    symlink("/drive/to-{area.name}", area.path)
    for name in Name.all {
      spot = Spot { area, name }
      if not @gaps.has(spot) { put(spot.path(), @contents(spot)) }
    }
  }
}

fn Office.reaches(self, mention: Mention, from: Area) -> Spot? {
  areas: List<Area> = match mention.spelling {
    :absolute(area) | :through_link(area) => [area]
    :bare if mention.name.command == `\include` => [from, :job, :archive, :house]
    :bare => [:job, :archive, :house]
  }

  areas.map(area => Spot { area, name: mention.name }).first_where(spot => not @gaps.has(spot))
}

// Follows a copy's references beside its original's, and notes the place that each file has got.
fn Office.compare(self, text: Str, mentions: [Mention], area: Area, edit places: Map<Spot, Text>) {
  sent = io.Folder.open_to_read("sent")  // No path can lead out of a Folder.
  lines = text.lines()
  expect lines.size == 1 + mentions.size
  for index, mention in mentions {
    line = lines[1 + index]
    place = line.split('"').get(1) else panic("a reference has a string")
    spot = @reaches(mention, area) else {
      expect line == mention.line() and not sent.exists(mention.name.text)
      continue
    }

    expect line == "{mention.name.command} \"{place}\"{mention.name.ending}"
    if places.get(spot) is some(earlier) {
      expect place == earlier
      continue
    }

    places[spot] = place
    match spot.name {
      :locked => expect not sent.exists(place) and sent.read_text("READ-ME.txt").contains(place)
      :free | :logo => expect sent.read(place) == @contents(spot)
      else => {
        included = sent.read_text(place)
        expect included.starts_with("% {spot.path()}\n")
        @compare(included, @mentions_in(spot), spot.area, edit places)
      }
    }
  }
}

fn files_below(folder: Path) -> List<(Text, List<u8>)> {
  entries = io.walk(folder, _ => true).filter(entry => entry.stat.kind == :file)
  entries.map(entry => (entry.name, io.read(entry.path)))
}

test "each reference reaches the one copy of its file, and nothing else is copied" (
  office: Office,
) {
  office.write()
  drive_before = files_below("/drive")
  order = SearchOrder { folders: [Area.archive.path, Area.house.path] }
  save(Plan(survey.survey(["/drive/job/score.ly"], order), Policy {}), "sent")

  var places = Map<Spot, Text>()
  office.compare(io.read_text("sent/score.ly"), office.score, :job, edit places)

  names = files_below("sent").map(file => file.0.lower_ascii())

  // the score and the note
  expect names.size == places.count((spot, _) => spot.name != :locked) + 2
  expect Set.of(names).size == names.size
  expect files_below("/drive") == drive_before
}
