// Gathers from generated office drives, and compares the folder with a model of the search.
import file_details
import io
import system { FakeDisk }
import unix { FakeProcess }
import ./drive { put, symlink }
import ./licensing { Policy }
import ./sample_fonts { sample_font }
import ./search { SearchOrder }
import ./survey

with Fs, Disk, FileInfo, FileControl = FakeDisk.new(), Process = FakeProcess {}

table Area | path: Str {
  job      | "/drive/job"
  parts    | "/drive/job/parts"
  house    | "/drive/house"
  archive  | "/drive/old/house"
}

// The names are few and alike, so that they often clash.
table Name | text: Str     | command: Str                | ending: Str {
  lower    | "a.ily"       | `\include`                  | ""
  upper    | "A.ily"       | `\include`                  | ""
  prefixed | "house-a.ily" | `\include`                  | ""
  english  | "english.ly"  | `\include`                  | ""
  score    | "score.ly"    | `\include`                  | ""
  scheme   | "a.scm"       | "#(load"                    | ")"
  raw      | "b.scm"       | "#(primitive-load"          | ")"
  logo     | "logo.eps"    | `\epsfile #X #9`            | ""
  free     | "free.otf"    | "#(ly:font-config-add-font" | ")"
  locked   | "locked.otf"  | "#(ly:font-config-add-font" | ")"
}

type Spelling =
  | bare
  | absolute(Area)
  | through_link(Area)
  | soft_link(Shortcut)
  | hard_link(Shortcut)

// A link in one area to a file in another.
data Shortcut { beside: Area, to: Area }
data Mention { name: Name, spelling: Spelling }
data Spot { area: Area, name: Name }

data Office {
  score: Area,
  other_scores: List<Area>,
  folders: List<Area>,
  relative_includes: Bool,
  in_scores: List<Mention>,
  in_namesakes: List<(Name, Name)>,  // Every file with the first name has the second, bare.
  mentions: List<(Spot, List<Mention>)>,
  gaps: List<Spot>,
}

fn Spot.path(self) -> Text { "{@area.path}/{@name.text}" }

fn Spot.is_scheme(self) -> Bool { @name is :scheme | :raw }

fn Spot.is_source(self) -> Bool { @name is not :logo | :free | :locked }

fn Mention.path(self) -> Text {
  match @spelling {
    :bare => "{@name.text}"
    :absolute(area) => "{area.path}/{@name.text}"
    :through_link(area) => "/drive/job/../to-{area.name}/{@name.text}"
    :soft_link(link) => "{link.beside.path}/soft-{link.to.name}-{@name.text}"
    :hard_link(link) => "{link.beside.path}/hard-{link.to.name}-{@name.text}"
  }
}

fn Mention.line(self, path: Str, within: Spot) -> Text {
  line = "{@name.command} \"{path}\"{@name.ending}"
  if not within.is_scheme() { return line }
  line.strip_prefix("#") else "#\{ {line} #}"
}

fn Office.scores(self) -> List<Spot> {
  ([@score] + @other_scores).map(area => Spot { area, name: :score })
}

fn Office.has(self, spot: Spot) -> Bool { @scores().has(spot) or not @gaps.has(spot) }

fn Office.mentions_in(self, spot: Spot) -> List<Mention> {
  if not spot.is_source() { return [] }
  var all = @mentions.filter(pair => pair.0 == spot).flat_map(pair => pair.1)
  if spot.name == :score { all.extend(@in_scores) }
  for (within, name) in @in_namesakes {
    if within == spot.name { all.push(Mention { name, spelling: :bare }) }
  }

  all
}

// Each file holds its own path, so that its copy can be told from every other. `path_for` gives
// the string in the mention with this index.
fn Office.contents(self, spot: Spot, path_for: fn(Int, Mention) -> Text) -> List<u8> {
  if spot.name == :free { return sample_font(spot.path()) }
  if spot.name == :locked { return sample_font(spot.path(), flags: 2) }

  var text = "{if spot.is_scheme() { ";" } else { "%" }} {spot.path()}\n"
  for index, mention in @mentions_in(spot) {
    text.add("{mention.line(path_for(index, mention), spot)}\n")
  }

  text.into_bytes()
}

fn Office.write(self) {
  var mentions = Set<Mention>()
  for area in Area.all {
    put("{area.path}/unused.ily", "")
    symlink("/drive/to-{area.name}", area.path)
    for name in Name.all {
      spot = Spot { area, name }
      if @has(spot) {
        put(spot.path(), @contents(spot, (_, mention) => mention.path()))
      }

      mentions.extend(@mentions_in(spot))
    }
  }

  for mention in mentions {
    (:soft_link(link) | :hard_link(link)) = mention.spelling else continue
    target = Spot { area: link.to, name: mention.name }
    if mention.spelling is :soft_link(_) {
      symlink(mention.path(), target.path())
    } else if @has(target) {
      file_details.make_hard_link(system.any_path(target.path()), system.any_path(mention.path()))
    }
  }
}

// A file as it's read for one score. Through a link, it may seem to be in another area.
data Reading { spot: Spot, beside: Area, score: Area }

fn Office.reaches(self, mention: Mention, from: Reading) -> Reading? {
  looks_beside = (mention.name.command == `\include` and @relative_includes)
    or (mention.name == :scheme and from.spot.is_scheme())
  areas: List<Area> = match mention.spelling {
    :absolute(area) | :through_link(area) => [area]
    :soft_link(link) | :hard_link(link) => [link.to]
    :bare if looks_beside => [from.beside, from.score] + @folders
    :bare => [from.score] + @folders
  }

  spot = try areas.map(area => Spot { area, name: mention.name }).first_where(spot => @has(spot))
  beside = if mention.spelling is :soft_link(link) | :hard_link(link) {
    link.beside
  } else {
    spot.area
  }

  Reading { spot, beside, score: from.score }
}

fn Office.readings(self) -> List<Reading> {
  var all = @scores().map(spot => Reading { spot, beside: spot.area, score: spot.area }), done = 0
  while done < all.size {
    reading = all[done]
    for mention in @mentions_in(reading.spot) {
      if @reaches(mention, reading) is some(next) { all.push_unique(next) }
    }

    done += 1
  }

  all
}

fn files_below(folder: Path) -> List<(Text, List<u8>)> {
  entries = io.walk(folder, _ => true).filter(entry => entry.stat.kind == :file)
  entries.map(entry => (entry.name, io.read(entry.path)))
}

fn Office.check(self) {
  @write()
  drive_before = files_below("/drive")
  order = SearchOrder {
    folders: @folders.map(area => copy area.path),
    relative_includes: @relative_includes,
  }

  plan = Plan(survey.survey(@scores().map(spot => spot.path()), order), Policy {})
  save(plan, "sent")

  readings = @readings()
  places = Map.of(readings, reading => {
    id = originals.identify(reading.spot.path()) else panic("only what's there is read")
    (reading.spot, plan.places[id].path())
  })

  sent = io.Folder.open_to_read("sent")  // No path can lead out of a Folder.
  note = sent.read_text("READ-ME.txt")
  var problems = Set<(Text, Int)>()
  for spot, place in places {
    if spot.name == :locked {
      expect not sent.exists(place) and note.contains(place)
      continue
    }

    expected = @contents(spot, (index, mention) => {
      own = readings.filter(reading => reading.spot == spot)
      targets = Set.of(own.map(reading => @reaches(mention, reading)?.spot)).keys()
      if targets is [some(target)] { return places[target] }

      // It's left as written, so it mustn't reach some other file's copy.
      expect not sent.exists(search.name_of(mention.path()))
      is_built_in = mention.path() == "english.ly" and targets.size == 1
      if not is_built_in { problems.add((place, index + 2)) }
      mention.path()
    })

    expect sent.read(place) == expected
  }

  expect problems
    == Set.of(plan.project.problems.map(found => (plan.places[found.source].path(), found.line)))
  for (place, line) in problems { expect note.contains("  {place}:{line}: ") }
  for score in @scores() { expect note.lines().has("  {places[score]}") }

  names = files_below("sent").map(file => file.0.lower_ascii())
  expect names.size == places.count((spot, _) => spot.name != :locked) + 1  // with the note
  expect Set.of(names).size == names.size
  expect files_below("/drive") == drive_before
}

test "each reference reaches the one copy of its file, and nothing else is copied" (
  office: Office,
) {
  set_time_limit(120s)
  office.check()
}
