// Follows the scores through the office as it will be, once the corrections are copied over it.
import ./baseline { Baseline }
import ./draft { Draft, Goal }
import ./office { Office, Reached }
import ./problems { Problem }
import ./project { Project, Source }
import ./references { Reference, Use }
import ./search { Origin, Visit }

// Files are known by their real paths in the office.
pub type Rehearsal {
  pub readonly office: Office,
  pub readonly drafts: Map<Text, Draft>,
  staying: Map<Text, Set<(Text, Use)>>,  // the references in each source that isn't replaced
  origins: Map<Text, List<Origin>> = Map(),
  leads: Map<Visit<Text>, List<(Use, Reached)>> = Map(),  // what each of those readings reaches
}

pub fn Rehearsal.new(
  take office: Office,
  take drafts: Map<Text, Draft>,
  project: Project,
) -> Rehearsal {
  var staying = Map<Text, Set<(Text, Use)>>()
  for _, file in project.files {
    if file.content is :source(source) and not drafts.has(file.path) {
      staying[file.path] = source.distinct_references()
    }
  }

  Rehearsal { office, drafts, staying }
}

// Returns each way in which a source will be read.
pub fn Rehearsal.origins_of(self, path: Str) -> List<Origin> { @origins.get(path) else [] }

// A spelling depends on how its source is read, and through a link, how a source is read depends on
// the spelling that reaches it. No origin is ever taken back, so this ends, and has all that count.
pub fn Rehearsal.follow(edit self, starts: [Visit<Text>]) {
  var waiting = Set<Text>()
  for visit in starts { @note(visit, edit waiting) }
  while not waiting.is_empty() {
    for path in replace(edit waiting, Set()) {
      visits = @origins_of(path).map(origin => Visit { source: path, origin })
      for visit in visits { @leads[visit] = [] }
      for (name, use) in @references_in(path) {
        for visit in visits {
          reached = @office.reach(name, use, visit.origin) else continue
          @leads[visit].push((use, reached))
          if reached.visit() is some(next) { @note(next, edit waiting) }
        }
      }
    }
  }
}

fn Rehearsal.note(edit self, visit: Visit<Text>, edit waiting: Set<Text>) {
  edit known = @origins.get_or_insert(visit.source, [])
  if known.has(visit.origin) { return }
  known.push(visit.origin)
  waiting.add(visit.source)
}

// A file outside the project isn't read. Only a reference that's been listed can reach one.
fn Rehearsal.references_in(self, path: Str) -> Set<(Text, Use)> {
  source = @drafts.get(path) else return @staying.get(path) else Set()
  Set.of(source.needs.map(need => {
    ((need.choose(@office, @origins[path]) else need.engraver).name, need.use)
  }))
}

// The sources that one score reads, and the font files and folders that they add.
pub data Reading { sources: Set<Text> = Set(), font_locations: Set<Text> = Set() }

// The score has to have been followed.
pub fn Rehearsal.reading_of(self, score: Visit<Text>) -> Reading {
  var reading = Reading {}, visited = Set<Visit<Text>>(), waiting = Deque.of([score])
  while waiting.pop_front() is some(visit) {
    if not visited.add(visit) { continue }
    reading.sources.add(visit.source)
    for (use, reached) in @leads[visit] {
      if use is :font_file | :font_folder { reading.font_locations.add(reached.path) }
      if reached.visit() is some(next) { waiting.push_back(next) }
    }
  }

  reading
}

// What the corrections would do to the references in the sources that stay.
pub data Harm {
  caught: Map<Text, Text> = Map(),  // by each new file or folder, what a reference is meant for
  problems: List<Problem<Text>> = [],
}

pub fn Rehearsal.harm(self, baseline: Baseline) -> Harm {
  var harm = Harm {}
  for _, file in baseline.plan.project.files {
    if file.content is :source(source) and @staying.has(file.path) {
      @check(file.path, source, baseline, edit harm)
    }
  }

  harm
}

fn Rehearsal.check(self, path: Str, source: Source, baseline: Baseline, edit harm: Harm) {
  var strays = Set<(Text, Use)>()
  for (name, use) in @staying[path] {
    for origin in @origins_of(path) {
      // If the source is read in a new way, any of the old ways says what's meant.
      old_ways: List<Origin> = if source.origins.has(origin) { [origin] } else { source.origins }
      goal = goal_of(name, use, baseline.office.reach_all(name, use, old_ways))
      reached = @office.reach(name, use, origin)?.path
      if goal.accepts(reached) { continue }

      if reached is some(catcher) and @office.is_new(catcher) {
        harm.caught[catcher] = if goal is :one_of(meant) { meant[0] } else { "LilyPond's {name}" }
      } else {
        strays.add((name, use))
      }
    }
  }

  if strays.is_empty() { return }
  for link in source.links {
    Reference { name, use, start, .. } = link.reference
    if strays.has((name, use)) {
      line = source.lines.number_at(start)
      harm.problems.push(Problem { source: path, line, trouble: :ambiguous(name) })
    }
  }
}

// A reference that reaches nothing isn't meant for any file, so a new one may supply it.
fn goal_of(name: Str, use: Use, take reached_today: List<Text>) -> Goal {
  if not reached_today.is_empty() { return :one_of(reached_today) }
  if search.is_built_in_file(name, use) { :built_in } else { :anything }
}
