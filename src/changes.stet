// Compares a returned project with what was sent, and with what gathering would send today.
import io
import ./font_library { Family }
import ./originals { FileId }
import ./plan { Folder, Plan }
import ./problems { Problem, ReturnTrouble }
import ./project { FontMention, Project, Source }
import ./references { Reference, Use }
import ./returned { Returned, Spot }
import ./rewrite
import ./search
import ./survey { BadSource }
import ./tokens { Language }

pub data Changes {
  files: Map<Text, ReturnedFile>,  // all that the scores reach, but for holders of restricted fonts
  left_behind: List<Text>,
  sent_families: Set<Family>,  // and those that were withheld
  refusals: Map<Text, Refusal> = Map(),
  problems: List<Problem<Text>> = [],  // the references that can't be brought back
}

// Whether the files are as they were found, and all that was listed still is.
pub spec fn Changes.keeps(self, earlier: Changes) -> Bool {
  identical(@files, earlier.files)
    and @left_behind == earlier.left_behind
    and (every name, _ in earlier.refusals { @refusals.has(name) })
    and every problem in earlier.problems { @problems.has(problem) }
}

pub data ReturnedFile {
  path: Text,
  id: FileId,
  state: State,
  original: FileId?,
  is_font: Bool,
  text: List<u8>? = none,  // if it's a source
  language: Language = :lilypond,
  mentions: List<Mention> = [],
  fonts: List<FontMention> = [],
  reaches: Set<Text> = Set(),  // by any reference, even an ambiguous one
}

pub type State = unchanged | corrected | new

// A reference, and the name of what it reached for the engraver.
pub data Mention { reference: Reference, line: Int, aim: Aim }

pub type Aim =
  | file(name: Text)
  | font_folder(name: Text)
  | built_in
  | unresolved  // A Problem says why.

// Why a corrected or new file can't be brought back.
pub type Refusal = changed_in_office | attachment | no_longer_a_source | clash(other: Text)

pub fn Refusal.message(self, name: Str) -> Text {
  match self {
    :changed_in_office => "{name} has changed in the office"
    :attachment => "{name} was sent as an attachment"
    :no_longer_a_source =>
      "{name} is no longer used as a source, so its references can't be restored"
    :clash(other) => "{name} clashes with {other}"
  }
}

// Whether it's to be brought back, unless it's refused.
pub fn ReturnedFile.is_offered(self) -> Bool { @state != :unchanged and not @is_font }

pub fn Changes.comes_back(self, name: Str) -> Bool {
  @files.get(name) is some(file) and file.is_offered() and not @refusals.has(name)
}

// Returns the names that a score reaches, from the nearest to the farthest.
pub fn Changes.used_by(self, score: Str) -> Set<Text> {
  var names = Set<Text>(), waiting = Deque<Text>()
  waiting.push_back(score)
  while waiting.pop_front() is some(name) {
    if names.add(name) and @files.get(name) is some(file) {
      for next in file.reaches { waiting.push_back(next) }
    }
  }

  names
}

pub fn find(plan: Plan, returned: Returned) -> Changes {
  // The office's work isn't overwritten: a corrected file's original is as it was when it was sent.
  claim if succeeds { are_in_step(result.files, result.refusals, returned.sent) }

  scores = plan.project.scores.map(id => score_named(plan.places[id].path(), returned))
  project = survey.survey(scores.filter_map(score => score.path), :returned(returned), plan.policy)

  var walk = Walk { waiting: Deque.of(scores) }
  walk.name_files(plan, returned, project)
  var changes = Changes {
    left_behind: left_behind(returned, walk.passed),
    sent_families: sent_families(plan, returned),
    files: walk.files,
  }

  changes.find_problems(project)
  changes.refusals = refusals(changes.files, plan, returned.sent)
  changes
}

// A score has no reference to list, so it stops the run, as it does in gathering.
fn score_named(name: Str, returned: Returned) -> Spot {
  path = search.join(returned.back, name)
  spot = returned.file_named(name) else fail io.Error { path, reason: :missing }
  if spot.path is none {
    fail BadSource { path, line: 1, message: "it leads out of the returned project" }
  }

  spot
}

data Walk {
  waiting: Deque<Spot>,
  files: Map<Text, ReturnedFile> = Map(),
  passed: Set<Text> = Set(),  // the files and links on the way to anything but a font
}

// The survey takes linked files to be one. Here each sent name counts, since each has its original.
fn Walk.name_files(edit self, plan: Plan, returned: Returned, project: Project) {
  gathered = Map.of(plan.places.keys(), id => (plan.places[id].path(), id))
  while @waiting.pop_front() is some(spot) {
    if spot.path is some(path) and not @files.has(spot.name) {
      id = originals.identify(path) else fail io.Error { path, reason: :changed }
      if not project.holders.has(id) {
        surveyed = project.files.get(id) else fail io.Error { path, reason: :changed }
        state = state_of(spot.name, path, returned)
        original = if state == :new { none } else { gathered.get(spot.name) }
        is_font = surveyed.content is :font(_)
          or (original is some(own) and plan.project.files[own].content is :font(_))

        var file = ReturnedFile { path: surveyed.path, id, state, original, is_font }
        if surveyed.content is :source(source) { @read(source, returned, edit file) }
        @files[spot.name] = file
      }
    }

    if @files.get(spot.name)?.is_font == true { continue }

    // A sent file that's only reached under another's name doesn't come back to its own original.
    @passed.extend(spot.way.filter(name => {
      name == spot.name or spot.path is none or not returned.was_sent(name)
    }))
  }
}

fn Walk.read(edit self, source: Source, returned: Returned, edit file: ReturnedFile) {
  var names = Map<(Text, Use), Text>()
  for (written, use) in source.distinct_references() {
    for origin in source.origins {
      spot = returned.spot(written, use, origin) else continue
      names[(written, use)] = spot.name
      if use == :font_folder {
        @passed.extend(spot.way)
      } else {
        file.reaches.add(spot.name)
        @waiting.push_back(spot)
      }
    }
  }

  file.text = source.bytes
  file.language = source.language
  file.fonts = source.font_mentions()
  file.mentions = source.links.map(link => {
    reference = link.reference
    aim: Aim = match link.target {
      :file(_) => :file(names[(reference.name, reference.use)])
      :font_folder => :font_folder(names[(reference.name, reference.use)])
      :built_in => :built_in
      :unresolved => :unresolved
    }

    Mention { reference, line: source.lines.number_at(reference.start), aim }
  })
}

fn state_of(name: Str, path: Str, returned: Returned) -> State {
  if returned.withheld.has(name) { return :unchanged }
  if not returned.was_sent(name) { return :new }
  if originals.are_equal(path, search.join(returned.sent, name)) { :unchanged } else { :corrected }
}

fn left_behind(returned: Returned, passed: Set<Text>) -> List<Text> {
  var names = List<Text>()
  for name, entry in returned.in_back {
    if entry == :folder or passed.has(name) { continue }
    is_as_sent = returned.in_sent.get(name) == entry
      and (entry != :file
        or originals.are_equal(search.join(returned.back, name), search.join(returned.sent, name)))
    if not is_as_sent { names.push(name) }
  }

  names
}

// The office may have stopped using a font since it was sent, so SENT is read too.
fn sent_families(plan: Plan, returned: Returned) -> Set<Family> {
  var families = Set<Family>()
  for id, file in plan.project.files {
    :font(font) = file.content else continue
    families.extend(font_library.families_of(font, plan.places[id].name))
  }

  for name, entry in returned.in_sent {
    if entry != :file or not name.starts_with(Folder.fonts.prefix) { continue }
    path = search.join(returned.sent, name)
    id = originals.identify(path) else fail io.Error { path, reason: :changed }
    font = originals.read_font(path, id) else continue
    families.extend(font_library.families_of(font, search.name_of(name)))
  }

  families
}

spec fn are_in_step(
  files: Map<Text, ReturnedFile>,
  refused: Map<Text, Refusal>,
  sent: Str,
) -> Bool {
  every name, file in files {
    if file.state == :corrected and not file.is_font and not refused.has(name) {
      any gathers_into(_, id, path) returned answer {
        answer and file.original == id and path.bytes == search.joined(sent, name)
      }
    }
  }
}

fn refusals(files: Map<Text, ReturnedFile>, plan: Plan, sent: Str) -> Map<Text, Refusal> {
  claim if succeeds { are_in_step(files, result, sent) }

  var refused = Map<Text, Refusal>()
  for name, file in files {
    if file.state != :corrected or file.is_font { continue }
    if refusal(name, file, plan, search.join(sent, name)) is some(why) { refused[name] = why }
  }

  refused
}

// A return's plan has no attachments, so only its place shows that a sent file was one.
fn is_attachment(sent_name: Str) -> Bool { sent_name.starts_with(Folder.attachments.prefix) }

fn refusal(name: Str, corrected: ReturnedFile, plan: Plan, sent_path: Str) -> Refusal? {
  if is_attachment(name) { return :attachment }
  id = corrected.original else return :changed_in_office
  if not gathers_into(plan, id, sent_path) { return :changed_in_office }

  // If its references aren't read, the ones that gathering rewrote can't be restored.
  if corrected.text is none
      and plan.project.files[id].content is :source(source)
      and rewrite.copy_of(source, plan.places) != source.bytes {
    return :no_longer_a_source
  }

  none
}

// Whether gathering would give this original's copy the bytes that are at `path`.
fn gathers_into(plan: Plan, id: FileId, path: Str) -> Bool {
  original = plan.project.files[id]
  :source(source) = original.content else return originals.are_equal(original.path, path)
  originals.identify(path) is some(sent)
    and originals.read_all(path, sent) == rewrite.copy_of(source, plan.places)
}

// Lists the survey's problems, and leaves unresolved each reference that has no counterpart.
fn Changes.find_problems(edit self, project: Project) {
  by_source = project.problems.keys().group_by(problem => problem.source)
  for name in @files.keys() {
    var problems = List<Problem<Text>>()
    for problem in by_source.get(@files[name].id) else [] {
      problems.push(Problem { source: name, line: problem.line, trouble: problem.trouble })
    }

    for index in 0..@files[name].mentions.size {
      trouble = @trouble(@files[name].mentions[index], @files[name].state) else continue
      edit mention = @files[name].mentions[index]
      problems.push(Problem { source: name, line: mention.line, trouble: :in_return(trouble) })
      mention.aim = :unresolved
    }

    @problems.append(problems.sorted_by(problem => problem.line))
  }
}

fn Changes.trouble(self, mention: Mention, source: State) -> ReturnTrouble? {
  written = mention.reference.name
  match mention.aim {
    :font_folder(name) if name != Folder.fonts.name => :no_font_folder(written)
    :file(name) if @files[name].state == :new => {
      if @files[name].is_font { :new_font(written) } else { none }
    }
    // If the source is as it was sent, that's a change in the office alone.
    :file(name) if @files[name].original is none and source != :unchanged => {
      if is_attachment(name) { :attachment(written) } else { :no_original(written) }
    }
    else => none
  }
}
