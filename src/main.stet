// gather SCORE... --to FOLDER
//
// Surveys the scores, prints the plan, and makes the folder once the user agrees.
import cli
import error
import file_details
import file_trees
import io
import system
import ./configuration { Configuration, folders_of, lines_of, values_of }
import ./licensing { Pattern, Policy }
import ./plan { Plan }
import ./report
import ./saving
import ./search { SearchOrder }
import ./survey
import ./unmatched

part main_settings

// The originals are never touched: the only write makes a new folder, and replaces nothing.
claim never uses files except [
  files.read,
  file_trees.save_tree_with,
  file_trees.TreeWriter.add_file,
  file_trees.TreeWriter.add_folder,
]

claim before file_trees.save_tree_with(_, tree, _) {
  not tree.replace_target and not tree.allow_empty_target
}

// No file gets into the folder except through the function that leaves restricted fonts out.
claim before file_trees.TreeWriter.add_file(_, _, _, _) inside saving.fill { true }

// Gathers LilyPond scores, and the includes, graphics and fonts that they use, into one new folder.
data Options {
  scores: Scores,
  to: cli.File,                // the folder to make, which mustn't exist yet
  config: List<cli.File>,      // read more folders and font rules from this file
  search: List<cli.File>,      // look here for includes and graphics, in the order given
  fonts: List<cli.File>,       // look here for fonts, in the order given
  no_relative_includes: Bool,  // don't look beside the including file first
  restrict: List<Pattern>,     // never copy the fonts with this name, which may have * and ?
  allow: List<Pattern>,        // copy these fonts, unless they're restricted outright
  incomplete: Bool,            // copy even if some references can't be followed
  preview: Bool,               // only show the plan
  yes: Bool,                   // copy without asking
} where not (preview and yes), "--preview and --yes can't both be given"

type Scores = List<cli.File> where it.size > 0

Options is cli.Cli {
  scores as "SCORE",
  to as "--to FOLDER",
  config as "-c --config FILE",
  search as "-I --search FOLDER",
  fonts as "--fonts FOLDER",
  restrict as "--restrict NAME",
  allow as "--allow NAME",
  preview as "-n --preview",
  yes as "-y --yes"
}

// Why a run ended without making the folder.
table Reason  | exit_code: u8 {
  refused     | 1
  bad_input   | 2
  not_written | 3
}

data Stop { reason: Reason, message: Text }

fn main() -> u8 {
  options = cli.read<Options>("gather") catch e { return cli.report(e) }
  run(options) catch stop {
    return io.report(stop.reason.exit_code, "gather: {system.unquoted_line(stop.message)}")
  }

  0
}

fn run(options: Options) {
  claim file_trees.save_tree_with.calls.size <= 1
  claim if options.preview { file_trees.save_tree_with never called }
  claim before file_trees.save_tree_with(_, _, _) { options.yes or user_agrees returned true }
  claim before saving.save(saved, _) {
    last make_plan(given) returned made and given == options and identical(made, saved)
  }

  claim before saving.save(saved, _) { show_preview(plan: saved) returned _ }
  claim before saving.save(saved, _) { options.incomplete or saved.project.problems.is_empty() }
  claim if succeeds and not options.preview {
    saving.save(destination: options.to.path()) returned _
  }

  claim never uses files except [files.read, saving.save]

  plan = make_plan(options)
  show_preview(plan, options.to.text())
  warn_of_unmatched_restrictions(plan)
  if not plan.project.problems.is_empty() and not options.incomplete {
    fail Stop {
      reason: :refused,
      message: "some references can't be followed: mend them, or pass --incomplete",
    }
  }

  check_destination(options.to)
  if options.preview { return }
  if not options.yes and not user_agrees() {
    fail Stop { reason: :refused, message: "nothing was copied" }
  }

  saving.save(plan, options.to.path()) catch e {
    message = match e {
      io.Error(failure) => failure.unquoted()
      error.Error { code: "exists", .. } => "it already exists"
      error.Error(failure) => "{failure}"
    }

    fail cannot_make(options.to, message)
  }

  io.print_error("Gathered into {options.to.text()}.")
}

// Saving checks this too, but only after the user has answered.
fn check_destination(destination: cli.File) {
  existing = file_details.metadata(destination.path(), follow: false) catch e {
    fail cannot_make(destination, e.unquoted())
  }

  if existing is not none { fail cannot_make(destination, "it already exists") }

  above = destination.setting().parent_folder()
  found = io.stat("{above}") catch e { fail cannot_make(destination, e.unquoted()) }
  if found?.kind != :folder { fail cannot_make(destination, "there's no folder {above}") }
}

fn cannot_make(destination: cli.File, why: Str) -> Stop {
  Stop { reason: :not_written, message: "can't make {destination.text()}: {why}" }
}

fn make_plan(options: Options) -> Plan {
  claim if succeeds {
    any read_config_files(given) returned files {
      given == options and is_policy_of(result.policy, options, files)
    }
  }

  claim before survey.survey(scores, order, policy) {
    scores == options.scores.map(score => score.text())
      and any read_config_files(given) returned files {
        given == options
          and is_order_of(order, options, files)
          and is_policy_of(policy, options, files)
      }
  }

  claim if succeeds {
    last survey.survey returned found and identical(found, result.project)
  }

  Configuration { order, policy } = configure(options, read_config_files(options))
  project = survey.survey(options.scores.map(score => copy score.text()), order, policy) catch e {
    message = match e {
      survey.BadSource(bad) => "{bad.path}:{bad.line}: {bad.message}"
      io.Error(failure) => failure.unquoted()
    }

    fail Stop { reason: :bad_input, message }
  }

  Plan(project, policy)
}

fn show_preview(plan: Plan, destination: Str) {
  claim if succeeds { io.printed() == report.preview(plan, destination).bytes }

  io.write_stdout(report.preview(plan, destination)) catch e {
    fail Stop { reason: :not_written, message: "the preview was lost: {e.unquoted()}" }
  }
}

fn warn_of_unmatched_restrictions(plan: Plan) {
  if not plan.copies_a_font() { return }
  for pattern in unmatched.restrictions(plan.policy, plan.project) {
    io.print_error("gather: restrict \"{pattern}\" matches no font")
  }
}

fn user_agrees() -> Bool {
  io.print_error("\nCopy these files? [y/N]")
  answer = io.read_stdin_line(system.no_limit) catch e {
    fail Stop { reason: :bad_input, message: e.unquoted() }
  }

  answer is some(line) and line.trim().lower_ascii() is "y" | "yes"
}
