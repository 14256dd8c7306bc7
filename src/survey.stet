// Follows every reference from the scores, to find the files that they really use.
import io
import ./font_files { FaceKey, Font }
import ./font_library { Choice, Library, Offer }
import ./licensing { Policy }
import ./lines { Lines }
import ./naming
import ./originals { FileId }
import ./postscript
import ./problems { Problem, Trouble }
import ./project { Alias, Attachments, Holders, Link, Original, Project, Source, Target, Twin }
import ./references { FontRequest, Found, Reference, Use }
import ./scope { Scope }
import ./search { Origin }
import ./tokens { Language }

part survey_fonts, survey_graphics, survey_attachments, survey_claims, survey_proofs

// A source that can't be made sense of.
pub data BadSource { path: Text, line: Int, message: Text }

type Visit = search.Visit<FileId>

type Survey {
  scope: Scope,
  library: Library,
  project: Project = Project {},
  scanned: Map<FileId, Found> = Map(),     // A source is only read once.
  uses: Set<(FileId, Text, Use)> = Set(),  // Each path's links are only followed once for a use.
  font_choices: List<FontChoice> = [],
  twins: Set<List<Offer>> = Set(),
}
  // What's remembered of a source is what a new scan would find.
  claim every id: FileId {
    if source_of(@project, id) is some(source) {
      @scanned.get(id) is some(scanned)
        and references.find(source.bytes, source.language) returns found
        and found == scanned
    }
  }

// The state of the walk from one score.
data Walk { waiting: Deque<Visit> = Deque(), fonts: ScoreFonts = ScoreFonts {} }

pub fn survey(scores: [Text], scope: Scope, policy: Policy = Policy {}) -> Project {
  claim every drive: Drive {
    if succeeds and is_seen(drive) { is_survey_of(drive, scope, scores, result) }
  }

  // No graphic or data file in the project holds a restricted font, so none can be copied.
  claim if succeeds {
    every id, file in result.files {
      if may_hold_fonts(file) { was_cleared(id, policy) }
    }
  }

  // A file is left out only for a restricted font that was found in it.
  claim if succeeds { are_holders(result.holders, policy) }

  // A later reference may show that a file is a font, or that a source is a graphic too. So files
  // are judged once all are known, and the scores are followed again without those that can't go.
  var holders = Holders()
  loop {
    invariant are_holders(holders, policy)

    found = follow_scores(scores, scope, policy, holders)
    more = find_holders(found.files, found.scores, policy)
    if more.is_empty() { return found }
    for id, fonts in more { holders[id] = fonts }
  }
}

fn follow_scores(scores: [Text], scope: Scope, policy: Policy, holders: Holders) -> Project {
  claim if succeeds { identical(result.holders, holders) }
  claim every drive: Drive {
    if succeeds and is_seen(drive) { is_survey_of(drive, scope, scores, result) }
  }

  order = scope.order()

  // If a drive isn't mounted, the search would quietly take a file from a later folder.
  for folder in order.folders + order.font_folders { originals.check_folder(folder) }

  font_folders = Set.of(order.font_folders)
  var work = Survey { scope, library: Library(), project: Project { font_folders, holders } }
  for index, score in scores {
    invariant every drive: Drive {
      if is_seen(drive) {
        is_on_track(drive, scope, work.project, [])
          and every path in scores[..index] { has_score(drive, work.project, path) }
      }
    }

    work.follow_score(score)
  }

  work.project.twins = work.twins.map(offers => offers.map(offer => read_twin(offer)))
  work.report_rival_fonts(policy)
  work.report_renamed_fonts()
  work.project
}

fn Survey.follow_score(edit self, path: Str) {
  claim if succeeds {
    forgets_nothing(old @project, @project)
      and every id in old @project.scores { @project.scores.has(id) }
  }

  claim every drive: Drive {
    if succeeds and is_seen(drive) and is_on_track(drive, @scope, old @project, []) {
      is_on_track(drive, @scope, @project, []) and has_score(drive, @project, path)
    }
  }

  first = first_visit_to(path)
  @add(first.source, path, :include)
  @project.scores.push_unique(first.source)
  proof additions_keep_track(@scope, old @project, @project)
  fonts = @walk_from(first)
  spec walked = @project
  @add_fonts(first.source, fonts)
  proof additions_keep_track(@scope, walked, @project)
}

pub fn first_visit_to(path: Str) -> Visit {
  claim every drive: Drive {
    if succeeds and is_seen(drive) { first_visit(drive, path) == result }
  }

  real = originals.real_path(path)
  if originals.is_folder(real) { fail io.Error { path, reason: :is_folder } }
  score = originals.identify(real) else fail io.Error { path, reason: :not_file }
  folder = originals.real_path(search.folder_of(path))
  origin = Origin { score_folder: folder, source_folder: folder, language: :lilypond }
  Visit { source: score, origin }
}

fn Survey.walk_from(edit self, first: Visit) -> ScoreFonts {
  claim if succeeds {
    is_read(@project, first) and forgets_nothing(old @project, @project)
  }

  claim if succeeds { @project.scores == old @project.scores }
  claim every drive: Drive {
    if succeeds and is_seen(drive) and is_on_track(drive, @scope, old @project, []) {
      is_on_track(drive, @scope, @project, [])
    }
  }

  var walk = Walk {}, visited = Set<Visit>()
  walk.waiting.push_back(first)
  while walk.waiting.pop_front() is some(visit) {
    invariant every done in visited { is_read(@project, done) }
    invariant is_read(@project, first) or walk.waiting.items().has(first)
    invariant every drive: Drive {
      if is_seen(drive) and is_on_track(drive, @scope, old @project, []) {
        is_on_track(drive, @scope, @project, walk.waiting.items())
      }
    }

    proof read_needs_no_visit(@scope, @project, visit, walk.waiting.items())
    if visited.add(visit) { @visit(visit, edit walk) }
  }

  walk.fonts
}

fn Survey.add(edit self, id: FileId, path: Str, use: Use) {
  claim if succeeds { only_adds(old @project, @project) and @project.files.has(id) }

  edit file = @project.files.get_or_insert_by(id, () => read_original(id, path, use))
  if @uses.add((id, path, use)) { record_use(edit file, path, use) }
}

// A font is a font whatever refers to it, so that a restricted one can't travel as a graphic. A
// source counts as `other` until it's scanned.
fn read_original(id: FileId, reached_by: Str, use: Use) -> Original {
  path = originals.real_path(reached_by)
  if originals.read_font(path, id) is some(font) { return Original { path, content: :font(font) } }
  Original { path, content: if use == :graphic { :graphic } else { :other } }
}

fn record_use(edit file: Original, path: Str, use: Use) {
  real_path = originals.real_path(path)
  names = originals.names_along(path)
  file.aliases.add(Alias { name: names[0], targets: names[1..], real_path })
  if use is :graphic | :data_file or names.any(name => postscript.has_extension(name)) {
    file.is_graphic_or_data = true
  }

  if use == :font_file or names.any(name => font_files.has_font_extension(name)) {
    if file.content is :source(_) { fail font_as_source(file.path) }
    if file.content is not :font(_) { file.content = :font(Font {}) }
  }
}

fn font_as_source(path: Str) -> BadSource {
  BadSource { path, line: 1, message: "it's used as both a font and a source" }
}

fn Survey.visit(edit self, visit: Visit, edit walk: Walk) {
  claim every drive: Drive {
    if succeeds and is_seen(drive) and is_sound(drive, @scope, old @project) {
      is_sound(drive, @scope, @project)
    }
  }

  claim if succeeds {
    is_read(@project, visit) and forgets_nothing(old @project, @project)
  }

  claim if succeeds {
    walk.keeps(old walk) and @project.scores == old @project.scores
  }

  claim every drive: Drive {
    if succeeds
        and is_seen(drive)
        and is_on_track(drive, @scope, old @project, [visit] + (old walk).waiting.items()) {
      is_complete(drive, @scope, @project, walk.waiting.items())
    }
  }

  found = @scan(visit.source, visit.origin.language)
  links = @follow_all(found.files, visit, edit walk)
  spec followed = links
  @record_links(visit, links)
  for request in found.fonts { walk.fonts.requests.push((visit.source, request)) }
  @report_unfollowed(found, visit)
  proof visit_completes(
    @scope,
    old @project,
    @project,
    visit,
    followed,
    (old walk).waiting.items(),
    walk.waiting.items(),
  )
}

fn Survey.follow_all(edit self, all: [Reference], from: Visit, edit walk: Walk) -> List<Link> {
  claim if succeeds { only_adds(old @project, @project) and walk.keeps(old walk) }
  claim if succeeds {
    are_links_of(result, all) and are_accounted_for(result, from.source, @project)
  }

  claim every drive: Drive {
    if succeeds and is_seen(drive) {
      are_right(drive, @scope, result, from.origin)
        and are_waiting(drive, @scope, result, from.origin, walk.waiting.items(), @project.holders)
    }
  }

  var links = List<Link>()
  for reference in all {
    links.push(Link { reference, target: @follow(reference, from, edit walk) })
  }

  links
}

fn Survey.report_unfollowed(edit self, found: Found, visit: Visit) {
  claim identical(@project.files, old @project.files) and only_adds(old @project, @project)
  claim if succeeds and not found.computed.is_empty() { has_problem(@project, visit.source) }

  for switch in found.switches {
    if switch.relative_includes != @scope.order().relative_includes {
      @report(visit.source, switch.offset, :other_search_order)
    }
  }

  for used in found.modules {
    if @is_office_module(used.file, visit.origin) {
      @report(visit.source, used.offset, :scheme_module(used.file))
    }
  }

  for computed in found.computed {
    @report(visit.source, computed.offset, :computed(computed.command))
  }
}

// An office may put its own module in a folder with a built-in name, as in scm/house.scm.
fn Survey.is_office_module(self, file: Str, origin: Origin) -> Bool {
  not search.is_built_in_module(file)
    or @scope.candidates(file, :data_file, origin).any(path => originals.identify(path) is not none)
}

fn Survey.scan(edit self, id: FileId, language: Language) -> Found {
  claim if succeeds { keeps_others(old @project, @project, id) }
  claim every drive: Drive {
    if succeeds and is_seen(drive) and source_of(old @project, id) is none {
      source_of(@project, id) is some(source) and drive.contents.get(id) == source.bytes
    }
  }

  claim if succeeds {
    source_of(@project, id) is some(source)
      and source.language == language
      and references.find(source.bytes, language) returns found
      and found == result
      and if source_of(old @project, id) is some(earlier) {
        source == earlier
      } else {
        source.origins.is_empty()
      }
  }

  edit file = @project.files[id]
  if file.content is :source(source) {
    if source.language == language { return @scanned[id] }
    fail BadSource { path: file.path, line: 1, message: "it's used as both LilyPond and Scheme" }
  }

  if file.content is :font(_) { fail font_as_source(file.path) }

  bytes = originals.read_all(file.path, id)
  lines = Lines(bytes)

  // No reference would be found in UTF-16, so it would seem to need nothing.
  if bytes.find(0) is some(offset) {
    line = lines.number_at(offset)
    fail BadSource { path: file.path, line, message: "it isn't plain text, so save it as UTF-8" }
  }

  found = references.find(bytes, language) catch unclosed {
    line = lines.number_at(unclosed.offset)
    fail BadSource { path: file.path, line, message: "a string, comment or expression never ends" }
  }

  file.content = :source(Source { bytes, language, lines, font_requests: found.fonts })
  @scanned[id] = found
  found
}

fn Survey.follow(edit self, reference: Reference, from: Visit, edit walk: Walk) -> Target {
  claim if succeeds {
    only_adds(old @project, @project) and is_accounted_for(result, from.source, @project)
  }

  claim every drive: Drive {
    if succeeds and is_seen(drive) { is_right(drive, @scope, reference, from.origin, result) }
  }

  claim if succeeds { walk.keeps(old walk) }
  claim every drive: Drive {
    if succeeds
        and is_seen(drive)
        and next_visit(drive, @scope, reference, from.origin) is some(next) {
      walk.waiting.items().has(next) or @project.holders.has(next.source)
    }
  }

  paths = @scope.candidates(reference.name, reference.use, from.origin)
  for index, path in paths {
    invariant only_adds(old @project, @project) and walk.keeps(old walk)
    invariant every drive: Drive {
      if is_seen(drive) and reference.use != :font_folder {
        every earlier in paths[..index] { not drive.files.has(earlier.bytes) }
      }
    }

    if @reach(path, reference, from, edit walk) is some(target) { return target }
  }

  trouble = @scope.why_unreached(reference, from.origin) else return :built_in
  @report(from.source, reference.start, trouble)
  :unresolved
}

// Takes in what's at `path`, or returns none if the search has to go on.
fn Survey.reach(
  edit self,
  path: Str,
  reference: Reference,
  from: Visit,
  edit walk: Walk,
) -> Target? {
  claim if succeeds { only_adds(old @project, @project) }
  claim if succeeds and result is some(target) { is_accounted_for(target, from.source, @project) }
  claim if succeeds and reference.use == :font_folder { result is none or result == :font_folder }
  claim every drive: Drive {
    if succeeds and is_seen(drive) and reference.use != :font_folder {
      if drive.files.get(path.bytes) is some(id) {
        result == if @project.holders.has(id) { Target.unresolved } else { Target.file(id) }
      } else {
        result is none
      }
    }
  }

  claim if succeeds { walk.keeps(old walk) }
  claim every drive: Drive {
    if succeeds
        and is_seen(drive)
        and visit_at(drive, path.bytes, reference.use, from.origin) is some(next) {
      walk.waiting.items().has(next) or @project.holders.has(next.source)
    }
  }

  use = reference.use
  if use == :font_folder {
    if not originals.is_folder(path) { return none }
    walk.fonts.locations.push_unique(path)
    @project.font_folders.add(path)
    return :font_folder
  }

  id = try originals.identify(path)
  if @project.holders.get(id) is some(fonts) {
    @report(from.source, reference.start, :holds_font(reference.name, fonts[0]))
    return :unresolved
  }

  @add(id, path, use)
  if use == :font_file { walk.fonts.locations.push_unique(path) }
  if from.origin.next(path, use, folder => originals.real_path(folder)) is some(origin) {
    walk.waiting.push_back(Visit { source: id, origin })
  }

  :file(id)
}

// A source has only one copy, so each of its references has to lead to the same file on each visit.
fn Survey.record_links(edit self, visit: Visit, take links: List<Link>) {
  claim keeps_others(old @project, @project, visit.source)
  claim source_of(old @project, visit.source) is some(earlier)
    and source_of(@project, visit.source) is some(source)
    and source.bytes == earlier.bytes
    and source.language == earlier.language
    and source.origins == earlier.origins + [visit.origin]
    and if earlier.origins.is_empty() {
      source.links == old links
    } else {
      are_merged(source.links, earlier.links, old links)
        and every index in 0..min(earlier.links.size, (old links).size) {
          if disagree(earlier.links[index].target, (old links)[index].target) {
            has_problem(@project, visit.source)
          }
        }
    }

  :source(source) =
    edit @project.files[visit.source].content else panic("a source is scanned first")
  source.origins.push(visit.origin)
  if source.origins.size == 1 {
    source.links = links
    return
  }

  ambiguous = merge(edit source.links, links)
  for reference in ambiguous {
    @report(visit.source, reference.start, :ambiguous(reference.name))
  }
}

// Leaves unresolved each link that now leads elsewhere, and returns those that were found both
// times.
fn merge(edit links: List<Link>, later: [Link]) -> List<Reference> {
  claim are_merged(links, old links, later)
  claim every index in 0..min(links.size, later.size) {
    if disagree((old links)[index].target, later[index].target) { not result.is_empty() }
  }

  var ambiguous = List<Reference>()
  for index, edit earlier in links {
    target = later[index].target
    if earlier.target == target { continue }
    if earlier.target != :unresolved and target != :unresolved { ambiguous.push(earlier.reference) }
    earlier.target = :unresolved
  }

  ambiguous
}

fn Survey.report(edit self, source: FileId, offset: Size, take trouble: Trouble) {
  claim identical(@project.files, old @project.files) and only_adds(old @project, @project)
  claim has_problem(@project, source)

  :source(text) = @project.files[source].content else panic("a source is scanned first")
  line = text.lines.number_at(offset)
  @project.problems.add(Problem { source, line, trouble })
}
