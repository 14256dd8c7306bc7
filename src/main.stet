// gather SCORE... --to FOLDER
// gather SCORE... --sent SENT --returned BACK --to FOLDER
//
// Surveys the scores, prints the plan, and makes the folder once the user agrees.
import cli
import error
import file_details
import file_trees
import io
import system
import ./baseline { Baseline }
import ./changes
import ./configuration { Configuration, paths_of, lines_of, values_of }
import ./licensing { Pattern, Policy }
import ./originals
import ./plan { Plan }
import ./report
import ./return_plan { ReturnPlan }
import ./returned { Returned }
import ./saving
import ./search { SearchOrder }
import ./survey
import ./unmatched

part main_settings, main_return

// The originals are never touched: the only write makes a new folder, and replaces nothing.
claim never uses files except [
  files.read,
  file_trees.save_tree_with,
  file_trees.TreeWriter.add_file,
  file_trees.TreeWriter.add_folder,
]

claim before file_trees.save_tree_with(_, tree, _) {
  not tree.replace_target and not tree.allow_empty_target
}

// No file gets into the folder except through the functions that leave restricted fonts out.
claim never uses file_trees.TreeWriter.add_file except [saving.fill, saving.fill_return]

// Gathers LilyPond scores, and the includes, graphics and fonts that they use, into one new folder.
data Options {
  scores: Scores,
  to: cli.File,                // the folder to make, which mustn't exist yet
  sent: cli.File?,             // your copy of the folder that you sent
  returned: cli.File?,         // bring back the corrections in this folder
  config: List<cli.File>,      // read more folders, font rules and attachments from this file
  search: List<cli.File>,      // look here for includes and graphics, in the order given
  fonts: List<cli.File>,       // look here for fonts, in the order given
  no_relative_includes: Bool,  // don't look beside the including file first
  restrict: List<Pattern>,     // never copy the fonts with this name, which may have * and ?
  allow: List<Pattern>,        // copy these fonts, unless they're restricted outright
  attach: List<cli.File>,      // send this file, or this folder's files, in attachments/
  incomplete: Bool,            // copy even if something can't be followed or brought back
  preview: Bool,               // only show the plan
  yes: Bool,                   // copy without asking
}
  where not (preview and yes), "--preview and --yes can't both be given",
    (sent is none) == (returned is none), "--sent and --returned go together"

type Scores = List<cli.File> where it.size > 0

Options is cli.Cli {
  scores as "SCORE",
  to as "--to FOLDER",
  sent as "--sent SENT",
  returned as "--returned BACK",
  config as "-c --config FILE",
  search as "-I --search FOLDER",
  fonts as "--fonts FOLDER",
  restrict as "--restrict NAME",
  allow as "--allow NAME",
  attach as "--attach PATH",
  preview as "-n --preview",
  yes as "-y --yes"
}

fn Options.score_paths(self) -> List<Text> { @scores.map(score => copy score.text()) }

// Why a run ended without making the folder.
table Reason  | exit_code: u8 {
  refused     | 1
  bad_input   | 2
  not_written | 3
}

data Stop { reason: Reason, message: Text }

fn main() -> u8 {
  options = cli.read<Options>("gather") catch e { return cli.report(e) }
  {
    if options.sent is some(sent) and options.returned is some(back) {
      bring_back(options, sent, back)
    } else {
      gather(options)
    }
  } catch stop {
    return io.report(stop.reason.exit_code, "gather: {system.unquoted_line(stop.message)}")
  }

  0
}

fn gather(options: Options) {
  claim file_trees.save_tree_with.calls.size <= 1
  claim if options.preview { file_trees.save_tree_with never called }
  claim before file_trees.save_tree_with(_, _, _) { options.yes or user_agrees returned true }
  claim before saving.save(saved, _) {
    last plan_with_attachments(given) returned made and given == options and identical(made, saved)
  }

  claim before saving.save(saved, _) { show_preview(plan: saved) returned _ }
  claim before saving.save(saved, _) { options.incomplete or saved.project.problems.is_empty() }
  claim if succeeds and not options.preview {
    saving.save(destination: options.to.path()) returned _
  }

  claim never uses files except [files.read, saving.save]

  plan = plan_with_attachments(options)
  show_preview(plan, options.to.text())
  warn_of_unmatched_restrictions(plan)
  if not plan.project.problems.is_empty() and not options.incomplete {
    fail Stop {
      reason: :refused,
      message: "some references can't be followed: mend them, or pass --incomplete",
    }
  }

  if not may_copy(options) { return }
  save_or_stop(options.to, () => saving.save(plan, options.to.path()))
  io.print_error("Gathered into {options.to.text()}.")
}

// Returns false for a preview, and fails if the folder can't be made or the user declines.
fn may_copy(options: Options) -> Bool {
  check_destination(options.to)
  if options.preview { return false }
  if not options.yes and not user_agrees() {
    fail Stop { reason: :refused, message: "nothing was copied" }
  }

  true
}

// Saving checks this too, but only after the user has answered.
fn check_destination(destination: cli.File) {
  existing = file_details.metadata(destination.path(), follow: false) catch e {
    fail cannot_make(destination, e.unquoted())
  }

  if existing is not none { fail cannot_make(destination, "it already exists") }

  above = destination.setting().parent_folder()
  found = io.stat("{above}") catch e { fail cannot_make(destination, e.unquoted()) }
  if found?.kind != :folder { fail cannot_make(destination, "there's no folder {above}") }
}

fn cannot_make(destination: cli.File, why: Str) -> Stop {
  Stop { reason: :not_written, message: "can't make {destination.text()}: {why}" }
}

fn save_or_stop(destination: cli.File, save: fn() fails io.Error | error.Error) {
  save() catch e {
    message = match e {
      io.Error(failure) => failure.unquoted()
      error.Error { code: "exists", .. } => "it already exists"
      error.Error(failure) => "{failure}"
    }

    fail cannot_make(destination, message)
  }
}

fn read_or_stop<T: Owned>(work: fn() -> T fails survey.BadSource | io.Error) -> T {
  work() catch e {
    message = match e {
      survey.BadSource(bad) => "{bad.path}:{bad.line}: {bad.message}"
      io.Error(failure) => failure.unquoted()
    }

    fail Stop { reason: :bad_input, message }
  }
}

fn plan_scores(options: Options, settings: Configuration) -> Plan {
  claim if succeeds { result.policy == settings.policy }
  claim before survey.survey(scores, scope, policy) {
    scores == options.scores.map(score => score.text())
      and scope == :office(settings.order)
      and policy == settings.policy
  }

  claim if succeeds {
    last survey.survey returned found and identical(found, result.project)
  }

  claim if succeeds {
    every _, place in result.places { place.folder != :attachments }
  }

  Configuration { order, policy, .. } = settings
  Plan(read_or_stop(() => survey.survey(options.score_paths(), :office(order), policy)), policy)
}

fn plan_with_attachments(options: Options) -> Plan {
  claim before plan_scores(given, used) { given == options and are_settings_of(used, options) }

  // Attaching never changes the place of a file that the scores use, and adds none outside
  // attachments/.
  claim if succeeds {
    last plan_scores(given, _) returned made
      and given == options
      and result.keeps(made)
      and every id, place in result.places { made.places.has(id) or place.folder == :attachments }
  }

  claim if succeeds {
    every id, place in result.places {
      if place.folder == :attachments {
        result.project.files.get(id) is some(file)
          and survey.is_fit_to_attach(id, file, result.policy)
      }
    }
  }

  claim if succeeds {
    last survey.find_attachments returned found
      and every id, file in found.files { result.accounts_for(id, file) }
  }

  settings = read_settings(options)
  var plan = plan_scores(options, settings)
  attached = read_or_stop(() => survey.find_attachments(settings.to_attach, plan.policy))
  plan.attach(attached) catch bad {
    fail Stop { reason: :bad_input, message: "can't attach {bad.path}: {bad.message}" }
  }

  plan
}

fn show_preview(plan: Plan, destination: Str) {
  claim if succeeds { io.printed() == report.preview(plan, destination).bytes }

  print_preview(report.preview(plan, destination))
}

fn print_preview(preview: Str) {
  io.write_stdout(preview) catch e {
    fail Stop { reason: :not_written, message: "the preview was lost: {e.unquoted()}" }
  }
}

fn warn_of_unmatched_restrictions(plan: Plan) {
  if not plan.copies_a_font() { return }
  for pattern in unmatched.restrictions(plan.policy, plan.project) {
    io.print_error("gather: restrict \"{pattern}\" matches no font")
  }
}

fn user_agrees() -> Bool {
  io.print_error("\nCopy these files? [y/N]")
  answer = io.read_stdin_line(system.no_limit) catch e {
    fail Stop { reason: :bad_input, message: e.unquoted() }
  }

  answer is some(line) and line.trim().lower_ascii() is "y" | "yes"
}
