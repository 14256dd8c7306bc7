// Finds the fonts that the scores ask for by name, and would lose by a return.
import ./baseline { Baseline }
import ./changes { Changes }
import ./font_library { Family, Library }
import ./problems { Problem }
import ./project { FontMention }
import ./rehearsal { Rehearsal }
import ./search { Visit }
import ./trial { Trial }

// A request for a family that was sent or withheld, and what's listed if that isn't found.
data Wanted { family: Family, problem: Problem<Text> }

// What each source wants, by its real path in the office.
type Wants = Map<Text, List<Wanted>>

// A family that the score already asks for in vain isn't lost by the return.
pub fn find(baseline: Baseline, changes: Changes, trial: Trial) -> List<Problem<Text>> {
  if changes.sent_families.is_empty() { return [] }

  project = baseline.plan.project
  var wants_today = Wants()
  for _, file in project.files {
    :source(source) = file.content else continue
    wants_today[file.path] = wanted_in(file.path, source.font_mentions(), changes.sent_families)
  }

  var wants_later = copy wants_today
  for name, file in changes.files {
    if changes.comes_back(name) and file.text is not none {
      wants_later[trial.paths[name]] = wanted_in(name, file.fonts, changes.sent_families)
    }
  }

  scores = baseline.first_visits()
  var unchanged = Rehearsal(baseline.office, Map(), project)
  var library = Library(), problems = Set<Problem<Text>>()
  for score in scores {
    missed = unmet(score, trial.rehearsal, wants_later, edit library)
    if missed.is_empty() { continue }

    unchanged.follow(scores)  // Only the first call has anything to do.
    missed_today = unmet(score, unchanged, wants_today, edit library).map(wanted => wanted.family)
    for wanted in missed {
      if not missed_today.has(wanted.family) { problems.add(wanted.problem) }
    }
  }

  problems.keys()
}

fn wanted_in(source: Str, fonts: [FontMention], sent: Set<Family>) -> List<Wanted> {
  fonts.flat_map(mention => {
    FontMention { request, line } = mention
    font_library.possible_families(request)
      .filter(family => sent.has(family) and not family.is_built_in())
      .map(family => Wanted {
        family,
        problem: Problem { source, line, trouble: :in_return(:lost_font(request.name)) },
      })
  })
}

fn unmet(
  score: Visit<Text>,
  rehearsal: Rehearsal,
  wants: Wants,
  edit library: Library,
) -> List<Wanted> {
  reading = rehearsal.reading_of(score)
  locations = reading.font_locations.keys() + rehearsal.office.order.font_folders
  var missed = List<Wanted>()
  for path in reading.sources {
    for wanted in wants.get(path) else [] {
      if not library.has(wanted.family, locations) { missed.push(wanted) }
    }
  }

  missed
}
