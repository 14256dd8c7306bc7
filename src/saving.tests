// Gathers from generated office drives, and compares the folder with a model of the search.
import file_details
import io
import system { FakeDisk }
import unix { FakeProcess }
import ./drive { put, symlink }
import ./engraving { Job }
import ./planning { plan_of }
import ./references
import ./sample_fonts { sample_font }
import ./search { Origin, SearchOrder }
import ./survey

with Fs, Disk, FileInfo, FileControl = FakeDisk.new(), Process = FakeProcess {}

table Area | path: Str {
  job      | "/drive/job"
  parts    | "/drive/job/parts"
  house    | "/drive/house"
  archive  | "/drive/old/house"
}

// The names are few and alike, so that they often clash.
table Name | text: Str     | command: Str                | ending: Str {
  lower    | "a.ily"       | `\include`                  | ""
  upper    | "A.ily"       | `\include`                  | ""
  prefixed | "house-a.ily" | `\include`                  | ""
  english  | "english.ly"  | `\include`                  | ""
  score    | "score.ly"    | `\include`                  | ""
  scheme   | "a.scm"       | "#(load"                    | ")"
  raw      | "b.scm"       | "#(primitive-load"          | ")"
  logo     | "logo.eps"    | `\epsfile #X #9`            | ""
  free     | "free.otf"    | "#(ly:font-config-add-font" | ")"
  locked   | "locked.otf"  | "#(ly:font-config-add-font" | ")"
}

type Spelling =
  | bare
  | absolute(Area)
  | through_link(Area)
  | soft_link(Shortcut)
  | hard_link(Shortcut)

// A link in one area to a file in another.
data Shortcut { beside: Area, to: Area }
data Mention { name: Name, spelling: Spelling }
data Spot { area: Area, name: Name }

data Office {
  score: Area,
  other_scores: List<Area>,
  folders: List<Area>,
  relative_includes: Bool,
  in_scores: List<Mention>,
  in_namesakes: List<(Name, Name)>,  // Every file with the first name has the second, bare.
  mentions: List<(Spot, List<Mention>)>,
  gaps: List<Spot>,
}

fn Spot.path(self) -> Text { "{@area.path}/{@name.text}" }

fn Spot.is_scheme(self) -> Bool { @name is :scheme | :raw }

fn Spot.is_source(self) -> Bool { @name is not :logo | :free | :locked }

fn Mention.path(self) -> Text {
  match @spelling {
    :bare => "{@name.text}"
    :absolute(area) => "{area.path}/{@name.text}"
    :through_link(area) => "/drive/job/../to-{area.name}/{@name.text}"
    :soft_link(link) => "{link.beside.path}/soft-{link.to.name}-{@name.text}"
    :hard_link(link) => "{link.beside.path}/hard-{link.to.name}-{@name.text}"
  }
}

fn Mention.line(self, path: Str, within: Spot) -> Text {
  line = "{@name.command} \"{path}\"{@name.ending}"
  if not within.is_scheme() { return line }
  line.strip_prefix("#") else "#\{ {line} #}"
}

fn Office.scores(self) -> List<Spot> {
  ([@score] + @other_scores).map(area => Spot { area, name: :score })
}

fn Office.has(self, spot: Spot) -> Bool { @scores().has(spot) or not @gaps.has(spot) }

fn Office.mentions_in(self, spot: Spot) -> List<Mention> {
  if not spot.is_source() { return [] }
  var all = @mentions.filter(pair => pair.0 == spot).flat_map(pair => pair.1)
  if spot.name == :score { all.extend(@in_scores) }
  for (within, name) in @in_namesakes {
    if within == spot.name { all.push(Mention { name, spelling: :bare }) }
  }

  all
}

// Each file holds its own path, so that its copy can be told from every other. `path_for` gives
// the string in the mention with this index.
fn Office.contents(self, spot: Spot, path_for: fn(Int, Mention) -> Text) -> List<u8> {
  if spot.name == :free { return sample_font(spot.path()) }
  if spot.name == :locked { return sample_font(spot.path(), flags: 2) }

  var text = "{if spot.is_scheme() { ";" } else { "%" }} {spot.path()}\n"
  for index, mention in @mentions_in(spot) {
    text.add("{mention.line(path_for(index, mention), spot)}\n")
  }

  text.into_bytes()
}

fn Office.write(self) {
  var mentions = Set<Mention>()
  for area in Area.all {
    put("{area.path}/unused.ily", "")
    symlink("/drive/to-{area.name}", area.path)
    for name in Name.all {
      spot = Spot { area, name }
      if @has(spot) {
        put(spot.path(), @contents(spot, (_, mention) => mention.path()))
      }

      mentions.extend(@mentions_in(spot))
    }
  }

  for mention in mentions {
    (:soft_link(link) | :hard_link(link)) = mention.spelling else continue
    target = Spot { area: link.to, name: mention.name }
    if mention.spelling is :soft_link(_) {
      symlink(mention.path(), target.path())
    } else if @has(target) {
      file_details.make_hard_link(system.any_path(target.path()), system.any_path(mention.path()))
    }
  }
}

// A file as it's read for one score. Through a link, it may seem to be in another area.
data Reading { spot: Spot, beside: Area, score: Area }

fn Office.reaches(self, mention: Mention, from: Reading) -> Reading? {
  looks_beside = (mention.name.command == `\include` and @relative_includes)
    or (mention.name == :scheme and from.spot.is_scheme())
  areas: List<Area> = match mention.spelling {
    :absolute(area) | :through_link(area) => [area]
    :soft_link(link) | :hard_link(link) => [link.to]
    :bare if looks_beside => [from.beside, from.score] + @folders
    :bare => [from.score] + @folders
  }

  spot = try areas.map(area => Spot { area, name: mention.name }).first_where(spot => @has(spot))
  beside = if mention.spelling is :soft_link(link) | :hard_link(link) {
    link.beside
  } else {
    spot.area
  }

  Reading { spot, beside, score: from.score }
}

fn Office.readings(self) -> List<Reading> {
  var all = @scores().map(spot => Reading { spot, beside: spot.area, score: spot.area }), done = 0
  while done < all.size {
    reading = all[done]
    for mention in @mentions_in(reading.spot) {
      if @reaches(mention, reading) is some(next) { all.push_unique(next) }
    }

    done += 1
  }

  all
}

fn files_below(folder: Path) -> List<(Text, List<u8>)> {
  entries = io.walk(folder, _ => true).filter(entry => entry.stat.kind == :file)
  entries.map(entry => (entry.name, io.read(entry.path)))
}

fn Office.order(self) -> SearchOrder {
  SearchOrder {
    folders: @folders.map(area => copy area.path),
    relative_includes: @relative_includes,
  }
}

fn Office.places(self, plan: Plan) -> Map<Spot, Text> {
  Map.of(@readings(), reading => {
    id = originals.identify(reading.spot.path()) else panic("only what's there is read")
    (reading.spot, plan.places[id].path())
  })
}

fn Office.check(self) {
  @write()
  drive_before = files_below("/drive")
  plan = plan_of(@scores().map(spot => spot.path()), @order())
  save(plan, "sent")

  readings = @readings()
  places = @places(plan)

  sent = io.Folder.open_to_read("sent")  // No path can lead out of a Folder.
  note = sent.read_text("READ-ME.txt")
  var problems = Set<(Text, Int)>()
  for spot, place in places {
    if spot.name == :locked {
      expect not sent.exists(place) and note.contains(place)
      continue
    }

    expected = @contents(spot, (index, mention) => {
      own = readings.filter(reading => reading.spot == spot)
      targets = Set.of(own.map(reading => @reaches(mention, reading)?.spot)).keys()
      if targets is [some(target)] { return places[target] }

      // It's left as written, so it mustn't reach some other file's copy.
      expect not sent.exists(search.name_of(mention.path()))
      is_built_in = mention.path() == "english.ly" and targets.size == 1
      if not is_built_in { problems.add((place, index + 2)) }
      mention.path()
    })

    expect sent.read(place) == expected
  }

  expect problems
    == Set.of(plan.project.problems.map(found => (plan.places[found.source].path(), found.line)))
  for (place, line) in problems { expect note.contains("  {place}:{line}: ") }
  for score in @scores() { expect note.lines().has("  {places[score]}") }

  names = files_below("sent").map(file => file.0.lower_ascii())
  expect names.size == places.count((spot, _) => spot.name != :locked) + 1  // with the note
  expect Set.of(names).size == names.size
  expect files_below("/drive") == drive_before
}

test "each reference reaches the one copy of its file, and nothing else is copied" (
  office: Office,
) {
  set_time_limit(120s)
  office.check()
}

test "attaching adds one exact copy of each other file, and leaves the scores' copies alone" (
  office: Office,
  chosen: List<Spot>,
) {
  set_time_limit(120s)
  office.write()
  scores = office.scores().map(spot => spot.path())
  attached = chosen.filter(spot => office.has(spot))
  save(plan_of(scores, office.order()), "plain")
  save(plan_of(scores, office.order(), attached: attached.map(spot => spot.path())), "sent")

  used = office.readings().map(reading => reading.spot)
  enclosed = Set.of(attached).keys().filter(spot => not used.has(spot) and spot.name != :locked)
  note = io.read_text("sent/READ-ME.txt")
  places = note.lines().filter(line => line.starts_with("  attachments/"))
  expect places.size == enclosed.size

  var expected = Map.of_pairs(files_below("plain"))
  expected["READ-ME.txt"] = note.bytes
  for index, spot in enclosed {
    expected[places[index].trim()] = office.contents(spot, (_, mention) => mention.path())
  }

  expect Map.of_pairs(files_below("sent")) == expected
  expect Set.of(expected.map((path, _) => search.name_of(path).lower_ascii())).size == expected.size
}

// The engraver adds a line to a source. Files are picked by their numbers among those so far.
data Correction { source: u8, addition: Addition }
type Addition = comment | known(file: u8) | new(NewFile)
data NewFile { folder: Subfolder, name: Name, is_taken: Bool }

table Subfolder | prefix: Str {
  top           | ""
  parts         | "parts/"
}

type Corrections = List<Correction> where 1 <= it.size <= 10
data Trip { corrections: Corrections, changed_in_office: u8? }

// A file's first line tells it from every other, wherever it's copied to.
type Mark = List<u8>

fn mark_of(path: Str) -> Mark {
  bytes = io.read(system.any_path(path))
  if bytes.starts_with("OTTO") { bytes } else { bytes.cut('\n').0 }
}

fn add_line(path: Str, line: Str) { io.open_to_write(system.any_path(path)).add("{line}\n") }

fn Spot.comment(self, text: Str) -> Text { "{if @is_scheme() { ";" } else { "%" }} {text}" }

// Reads the scores from the disk, and returns all that the reference on each line reaches.
fn read_through(job: Job, skipped: Set<(Mark, Int)> = Set()) -> Map<(Mark, Int), Set<Mark>> {
  var reached = Map<(Mark, Int), Set<Mark>>(), done = 0
  var visits = job.scores.map(path => (path, survey.first_visit_to(path).origin))
  while done < visits.size {
    (path, origin) = copy visits[done]
    done += 1
    text = io.read(system.any_path(path))
    for reference in references.find(text, origin.language).files {
      line = (mark_of(path), text[..reference.start].count(byte => byte == '\n') + 1)
      if skipped.has(line) { continue }

      edit marks = reached.get_or_insert(line, Set())
      candidates = job.order.candidates(reference.name, reference.use, origin)
      target = candidates.first_where(one => originals.identify(one) is not none) else {
        marks.add(if reference.name == "english.ly" { "built in".bytes } else { "missing".bytes })
        continue
      }

      marks.add(mark_of(target))
      if reference.use is :graphic | :font_file { continue }
      next = Origin {
        ..origin,
        source_folder: originals.real_path(search.folder_of(target)),
        language: if reference.use == :include { :lilypond } else { :scheme },
      }

      visits.push_unique((originals.real_path(target), next))
    }
  }

  reached
}

// Works in /desk, which has all the `files`, and returns the names of those that are changed.
fn Trip.engrave(self, take files: Map<Text, Spot>) -> Set<Text> {
  var changed = Set<Text>()
  for correction in @corrections {
    sources = files.keys().filter(name => files[name].is_source())
    source = sources[Int(correction.source) % sources.size]
    changed.add(source)
    add_line("/desk/{source}", files[source].comment("proofed"))
    target: Text = match correction.addition {
      :comment => continue
      :known(number) => files.keys()[Int(number) % files.size]
      :new(file) => file.folder.prefix + file.name.text
    }

    if correction.addition is :new(file) and not files.has(target) {
      files[target] = Spot { area: :job, name: file.name }
      put("/desk/{target}", files[target].comment("new and proofed: {target}\n"))
      changed.add(target)
    }

    mention = Mention { name: files[target].name, spelling: :bare }
    add_line("/desk/{source}", mention.line(target, files[source]))
  }

  changed
}

// Writes in place, as cp does, so that hard links stay one file.
fn copy_over(base: Str) {
  for (name, bytes) in files_below("/out") {
    path = search.join(base, name)
    if originals.identify(path) is none { put(path, bytes) }
    expect mark_of(path) == mark_of("/out/{name}")
    file = io.open_to_write(system.any_path(path))
    file.resize(0)
    file.write_at(0, bytes)
  }
}

fn Trip.check(self, job: Job, sent: Map<Text, Spot>) {
  for (name, bytes) in files_below("/sent") { put("/desk/{name}", bytes) }
  for name, spot in sent {
    if spot.name == :locked { put("/desk/{name}", mark_of(spot.path())) }
  }

  changed = @engrave(sent)
  for name in changed {
    put("/back/{name}", io.read(system.any_path("/desk/{name}")))
  }

  sources = sent.values().filter(spot => spot.is_source())
  ours = @changed_in_office.map(number => sources[Int(number) % sources.size])
  if ours is some(spot) { add_line(spot.path(), spot.comment("ours")) }

  in_office = read_through(job)
  at_desk = read_through(Job {
    scores: sent.keys()
      .filter(name => job.scores.has(sent[name].path()))
      .map(name => "/desk/{name}"),
    order: SearchOrder { relative_includes: job.order.relative_includes },
  })

  untouched = [files_below("/drive"), files_below("/sent"), files_below("/back")]
  plan = job.plan_return()
  save_return(plan, "/out")
  expect [files_below("/drive"), files_below("/sent"), files_below("/back")] == untouched
  copy_over(plan.base)

  // No change is lost without being listed.
  drive = Map.of(files_below("/drive"), file => (mark_of("/drive/{file.0}"), file.0))
  if ours is some(spot) {
    expect io.read(system.any_path(spot.path())).contains("ours")
  }

  listed = plan.changes.refusals.keys() + plan.changes.left_behind
  came_back = changed.filter(name => not listed.has(name)).map(name => mark_of("/desk/{name}"))
  for mark in came_back { expect drive.has(mark) }
  for name, spot in sent {
    if changed.has(name) {
      expect io.read(system.any_path(spot.path())).contains("proofed") == not listed.has(name)

      // A file that was sent for an ambiguous reference may be one that no score reaches.
      is_used =
        job.scores.has(spot.path()) or at_desk.any((_, marks) => marks.has(mark_of(spot.path())))
      expect plan.changes.left_behind.has(name) == not is_used
      expect plan.changes.refusals.has(name) == (is_used and ours == spot)
    }
  }

  // Each reference reaches what it should, unless it or its file was listed, or it reached nothing.
  var skipped = Set.of(
    plan.changes.problems.map(
      problem => (mark_of(search.join("/desk", problem.source)), problem.line)
    )
  )
  var meant = in_office.filter((line, _) => not came_back.has(line.0))
  skipped.extend(meant.filter((_, marks) => marks.has("missing".bytes)).keys())
  for line, marks in at_desk {
    if not came_back.has(line.0) { continue }
    meant[line] = marks
    if listed.any(name => not sent.has(name) and marks.has(mark_of("/desk/{name}"))) {
      skipped.add(line)
    }
  }

  for line, marks in read_through(job, skipped) { expect meant[line].has_all(marks) }
}

test "after a return, references reach what they should, and no change is lost" (
  drawn: Office,
  trip: Trip,
) {
  set_time_limit(120s)
  var office = drawn
  for correction in trip.corrections {
    if correction.addition is :new(file) and not file.is_taken {
      office.gaps.push(Spot { area: office.score, name: file.name })
    }
  }

  office.write()
  job = Job { scores: office.scores().map(spot => spot.path()), order: office.order() }
  job.send()
  trip.check(job, Map.of_pairs(office.places(job.plan()).map((spot, place) => (place, spot))))
}
