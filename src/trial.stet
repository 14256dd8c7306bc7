// Tries a return out on a model of the office, to settle which files come back and how they're
// read.
import ./baseline { Baseline }
import ./changes { Changes }
import ./draft { Counterparts, Draft, Habits }
import ./office { Office }
import ./rehearsal { Harm, Rehearsal }
import ./search { Origin, Visit }

pub data Trial {
  paths: Map<Text, Text>,  // where each returned file will be in the office, by its name in BACK
  rehearsal: Rehearsal,
  harm: Harm,
}

// Refuses each new file that would catch another's reference, and returns the trial of the rest.
// Without a file that's refused, other spellings may do, so it's all worked out again.
pub fn settle(baseline: Baseline, edit changes: Changes) -> Trial {
  claim changes.keeps(old changes)

  loop {
    trial = Trial(baseline, edit changes)
    if trial.harm.caught.is_empty() { return trial }
    trial.refuse_catchers(edit changes)
  }
}

fn Trial.new(baseline: Baseline, edit changes: Changes) -> Trial {
  claim changes.keeps(old changes)

  var office = baseline.office
  paths = place(baseline, edit changes, edit office)
  var rehearsal = Rehearsal(office, drafts(baseline, changes, paths), baseline.plan.project)
  rehearsal.follow(baseline.first_visits())
  follow_past_refusals(baseline, changes, paths, edit rehearsal)
  Trial { paths, harm: rehearsal.harm(baseline), rehearsal }
}

// Returns each file's path in the office, and refuses each new one whose place is taken.
fn place(baseline: Baseline, edit changes: Changes, edit office: Office) -> Map<Text, Text> {
  claim changes.keeps(old changes)

  home = baseline.folder_for_new_files()
  var paths = Map<Text, Text>()
  for name, file in changes.files {
    if file.original is some(id) {
      paths[name] = baseline.plan.project.files[id].path
    } else if changes.comes_back(name) {
      match office.add(home, name) {
        :placed(path) => paths[name] = path
        :clash(path) => changes.refusals[name] = :clash(path)
      }
    }
  }

  paths
}

// Returns a draft of each source that comes back, by its path in the office.
fn drafts(baseline: Baseline, changes: Changes, paths: Map<Text, Text>) -> Map<Text, Draft> {
  counterparts = Counterparts { files: paths, font_folder: baseline.font_folder }
  originals = baseline.plan.project.files
  var by_path = Map<Text, Draft>()
  for name, file in changes.files {
    text = file.text else continue
    if not changes.comes_back(name) { continue }
    habits = if file.original is some(id) and originals[id].content is :source(original) {
      Habits(original, baseline)
    } else {
      Habits {}
    }

    by_path[paths[name]] = Draft(text, file.mentions, habits, counterparts)
  }

  by_path
}

// A score may use a source only through one that's left out, which is then merged by hand.
fn follow_past_refusals(
  baseline: Baseline,
  changes: Changes,
  paths: Map<Text, Text>,
  edit rehearsal: Rehearsal,
) {
  for score in baseline.scores {
    score_folder = score.first_visit.origin.score_folder
    for name in changes.used_by(score.sent_name) {
      path = paths.get(name) else continue
      is_read = rehearsal.origins_of(path).any(origin => origin.score_folder == score_folder)
      if is_read or not rehearsal.drafts.has(path) { continue }
      language = changes.files[name].language
      origin = Origin { score_folder, source_folder: search.folder_of(path), language }
      rehearsal.follow([Visit { source: path, origin }])
    }
  }
}

// A new folder may catch a reference to a font folder, and then all that's in it is refused.
fn Trial.refuse_catchers(self, edit changes: Changes) {
  claim changes.keeps(old changes)

  for name, path in @paths {
    var step: Str = path
    while step != "/" and not @harm.caught.has(step) { step = search.folder_of(step) }
    if @harm.caught.get(step) is some(meant) { changes.refusals[name] = :clash(meant) }
  }
}
