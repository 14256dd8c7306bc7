// Lays out the folder of corrections, to be copied over the office's BASE.
import ./baseline { Baseline }
import ./changes { Changes }
import ./lost_fonts
import ./problems { Problem, ReturnTrouble }
import ./trail
import ./trial { Trial }

pub type ReturnPlan {
  pub readonly base: Text,
  pub readonly changes: Changes,
  pub readonly arrivals: Map<Text, Arrival>,  // by their names in BACK
}
  // Only corrected and new files come back, and never a font or one that's refused.
  claim every name, _ in @arrivals {
    @changes.files.get(name) is some(file)
      and file.state != :unchanged
      and not file.is_font
      and not @changes.refusals.has(name)
  }
  // None of the engraver's other work is dropped without a reason.
  claim every name, file in @changes.files {
    file.state == :unchanged or file.is_font or @arrivals.has(name) or @changes.refusals.has(name)
  }

pub data Arrival {
  place: Text,      // its path from the top of BASE
  text: List<u8>?,  // a source with its references restored. Any other file is copied whole.
}

pub fn ReturnPlan.new(baseline: Baseline, take changes: Changes) -> ReturnPlan {
  claim if succeeds { result.changes.keeps(old changes) }

  settled = trial.settle(baseline, edit changes)
  lost = lost_fonts.find(baseline, changes, settled)
  changes.problems.extend(settled.harm.problems + lost)
  lay_out(changes, settled)
}

pub fn ReturnPlan.is_stopped(self) -> Bool {
  not @changes.refusals.is_empty() or not @changes.problems.is_empty()
}

fn lay_out(take changes: Changes, trial: Trial) -> ReturnPlan {
  claim if succeeds { result.changes.keeps(old changes) }

  base = trial.rehearsal.office.base
  var arrivals = Map<Text, Arrival>(), problems = List<Problem<Text>>()
  for name, file in changes.files {
    if not changes.comes_back(name) { continue }
    arrivals[name] = Arrival {
      place: trail.below(base, trial.paths[name]) else panic("only fonts are outside BASE"),
      text: if file.text is none { none } else { restore(name, trial, edit problems) },
    }
  }

  changes.problems.append(problems)
  ReturnPlan { base, changes, arrivals }
}

// A reference for which no spelling will do is listed, and stays as written.
fn restore(name: Str, trial: Trial, edit problems: List<Problem<Text>>) -> List<u8> {
  rehearsal = trial.rehearsal
  path = trial.paths[name]
  source = rehearsal.drafts[path]
  chosen = source.needs.map(need => need.choose(rehearsal.office, rehearsal.origins_of(path)))
  for slot in source.slots {
    index = slot.need else continue
    if chosen[index] is not none { continue }
    need = source.needs[index]
    written = need.engraver.name
    trouble: ReturnTrouble = if need.goal == :built_in {
      :hidden(written)
    } else {
      :no_font_folder(written)
    }

    problems.push(Problem { source: name, line: slot.line, trouble: :in_return(trouble) })
  }

  source.fill(List.filled_by(chosen.size, index => chosen[index] else source.needs[index].engraver))
}
