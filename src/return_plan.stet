// Lays out the folder of corrections, to be copied over the office's BASE.
import ./changes { Changes, Refusal }
import ./draft { Counterparts, Draft, Habits }
import ./lost_fonts
import ./office { Office }
import ./originals { FileId }
import ./plan { Plan }
import ./problems { Problem, ReturnTrouble }
import ./project { Project }
import ./rehearsal { Rehearsal }
import ./search { Origin, SearchOrder, Visit }
import ./survey
import ./trail

pub type ReturnPlan {
  pub readonly base: Text,
  pub readonly changes: Changes,
  pub readonly arrivals: Map<Text, Arrival>,  // by their names in BACK
}
  // Only corrected and new files come back, and never a font or one that's refused.
  claim every name, _ in @arrivals {
    @changes.files.get(name) is some(file)
      and file.state != :unchanged
      and not file.is_font
      and not @changes.refusals.has(name)
  }
  // None of the engraver's other work is dropped without a reason.
  claim every name, file in @changes.files {
    file.state == :unchanged or file.is_font or @arrivals.has(name) or @changes.refusals.has(name)
  }

pub data Arrival {
  place: Text,      // its path from the top of BASE
  text: List<u8>?,  // a source with its references restored. Any other file is copied whole.
}

// `scores` and `order` are those that `plan` was made with.
pub fn ReturnPlan.new(
  plan: Plan,
  take found: Changes,
  scores: [Text],
  order: SearchOrder,
) -> ReturnPlan {
  claim if succeeds { keeps(old found, result.changes) }

  today = Office(plan.project, order)
  starts = scores.map(score => survey.first_visit_to(score))
  first_reads = starts.map(score => Visit {
    source: plan.project.files[score.source].path,
    origin: score.origin,
  })

  home = folder_for_new_files(starts[0], plan.project, today.base)
  font_folder = only_font_folder(plan.project, today)

  // Without a file that's refused, other spellings may do, so it's all worked out again.
  loop {
    var later = today
    counterparts = Counterparts { files: place(edit found, plan, home, edit later), font_folder }
    var trial = Rehearsal(later, drafts(found, plan, today, counterparts), plan.project)
    trial.follow(first_reads)
    follow_past_refusals(edit trial, starts, plan, found, counterparts)
    harm = trial.harm(plan.project, today)
    if harm.caught.is_empty() {
      lost = lost_fonts.find(first_reads, plan.project, today, trial, found, counterparts.files)
      found.problems.extend(harm.problems + lost)
      return lay_out(found, counterparts, trial)
    }

    refuse_catchers(edit found, counterparts.files, harm.caught)
  }
}

// Whether the files are as they were found, and all that was listed still is.
spec fn keeps(earlier: Changes, later: Changes) -> Bool {
  identical(later.files, earlier.files)
    and later.left_behind == earlier.left_behind
    and (every name, _ in earlier.refusals { later.refusals.has(name) })
    and every problem in earlier.problems { later.problems.has(problem) }
}

// A new folder may catch a reference to a font folder, and then all that's in it is refused.
fn refuse_catchers(edit found: Changes, paths: Map<Text, Text>, caught: Map<Text, Text>) {
  claim keeps(old found, found)

  for name, path in paths {
    var step: Str = path
    while step != "/" and not caught.has(step) { step = search.folder_of(step) }
    if caught.get(step) is some(meant) { found.refusals[name] = :clash(meant) }
  }
}

pub fn ReturnPlan.is_stopped(self) -> Bool {
  not @changes.refusals.is_empty() or not @changes.problems.is_empty()
}

// If the score is a link, the folder that it's run in may be outside BASE.
fn folder_for_new_files(score: Visit<FileId>, today: Project, base: Str) -> Text {
  if trail.below(base, score.origin.score_folder) is not none { return score.origin.score_folder }
  search.folder_of(today.files[score.source].path)
}

// Returns the one font folder that the sources add, or else one that holds all the project's fonts.
fn only_font_folder(found: Project, today: Office) -> Text? {
  var added = Set<Text>(), fonts = List<Text>()
  for _, file in found.files {
    if file.content is :font(_) { fonts.push(file.path) }
    :source(source) = file.content else continue
    for link in source.links {
      if link.target == :font_folder {
        added.extend(today.reach_all(link.reference.name, :font_folder, source.origins))
      }
    }
  }

  if added.keys() is [only] { return only }
  var folders = found.font_folders.map(folder => originals.real_path(folder))
  folders.push(search.folder_of(try fonts.first()))
  folders.first_where(folder => fonts.all(font => trail.below(folder, font) is not none))
}

// Returns each file's path in the office, and refuses each new one whose place is taken.
fn place(edit found: Changes, plan: Plan, home: Str, edit later: Office) -> Map<Text, Text> {
  claim keeps(old found, found)

  var paths = Map<Text, Text>()
  for name, file in found.files {
    if file.original is some(id) {
      paths[name] = plan.project.files[id].path
    } else if found.comes_back(name) {
      match later.add(home, name) {
        :placed(path) => paths[name] = path
        :clash(path) => found.refusals[name] = :clash(path)
      }
    }
  }

  paths
}

fn drafts(
  found: Changes,
  plan: Plan,
  today: Office,
  counterparts: Counterparts,
) -> Map<Text, Draft> {
  var by_path = Map<Text, Draft>()
  for name, file in found.files {
    text = file.text else continue
    if not found.comes_back(name) { continue }
    habits = if file.original is some(id) and plan.project.files[id].content is :source(original) {
      Habits(original, plan, today)
    } else {
      Habits {}
    }

    by_path[counterparts.files[name]] = Draft(text, file.mentions, habits, counterparts)
  }

  by_path
}

// A score may use a source only through one that's left out, which is then merged by hand.
fn follow_past_refusals(
  edit trial: Rehearsal,
  scores: [Visit<FileId>],
  plan: Plan,
  found: Changes,
  counterparts: Counterparts,
) {
  for score in scores {
    score_folder = score.origin.score_folder
    for name in found.used_by(plan.places[score.source].path()) {
      path = counterparts.files.get(name) else continue
      is_read = trial.origins_of(path).any(origin => origin.score_folder == score_folder)
      if is_read or not trial.drafts.has(path) { continue }
      language = found.files[name].language
      origin = Origin { score_folder, source_folder: search.folder_of(path), language }
      trial.follow([Visit { source: path, origin }])
    }
  }
}

fn lay_out(take found: Changes, counterparts: Counterparts, trial: Rehearsal) -> ReturnPlan {
  claim if succeeds { keeps(old found, result.changes) }

  base = trial.office.base
  var arrivals = Map<Text, Arrival>(), problems = List<Problem<Text>>()
  for name, file in found.files {
    if not found.comes_back(name) { continue }
    path = counterparts.files[name]
    arrivals[name] = Arrival {
      place: trail.below(base, path) else panic("only fonts are outside BASE"),
      text: if file.text is none { none } else { restore(name, path, trial, edit problems) },
    }
  }

  found.problems.append(problems)
  ReturnPlan { base, changes: found, arrivals }
}

// A reference for which no spelling will do is listed, and stays as written.
fn restore(name: Str, path: Str, trial: Rehearsal, edit problems: List<Problem<Text>>) -> List<u8> {
  source = trial.drafts[path]
  chosen = source.needs.map(need => need.choose(trial.office, trial.origins_of(path)))
  for slot in source.slots {
    index = slot.need else continue
    if chosen[index] is not none { continue }
    need = source.needs[index]
    written = need.engraver.name
    trouble: ReturnTrouble = if need.goal == :built_in {
      :hidden(written)
    } else {
      :no_font_folder(written)
    }

    problems.push(Problem { source: name, line: slot.line, trouble: :in_return(trouble) })
  }

  source.fill(List.filled_by(chosen.size, index => chosen[index] else source.needs[index].engraver))
}
