import cli
import io
import system
import ./plan { Plan }
import ./report
import ./search { SearchOrder }
import ./survey

// Gathers LilyPond scores, and the includes, graphics and fonts that they use, into one new folder.
data Options {
  scores: Scores,
  to: cli.File,                // the folder to make, which mustn't exist yet
  search: List<cli.File>,      // look here for includes and graphics, in the order given
  no_relative_includes: Bool,  // don't look beside the including file first
}

type Scores = List<cli.File> where it.size > 0

Options is cli.Cli {
  scores as "SCORE", to as "--to FOLDER", search as "-I --search FOLDER"
}

const exit_refused: u8 = 1
const exit_bad_input: u8 = 2
const exit_not_written: u8 = 3

fn stop(exit_code: u8, message: Str) -> u8 {
  io.report(exit_code, "gather: {system.unquoted_line(message)}")
}

fn main() -> u8 {
  options = cli.read<Options>("gather") catch e { return cli.report(e) }
  order = SearchOrder {
    folders: options.search.map(folder => folder.text()),
    relative_includes: not options.no_relative_includes,
  }

  project = survey.survey(options.scores.map(score => copy score.text()), order) catch e {
    return match e {
      survey.BadSource(bad) => stop(exit_bad_input, "{bad.path}:{bad.line}: {bad.message}")
      io.Error(failure) => stop(exit_bad_input, failure.unquoted())
    }
  }

  plan = Plan(project)
  io.write_stdout(report.preview(plan, options.to.text())) catch e {
    return stop(exit_not_written, "the preview was lost: {e.unquoted()}")
  }

  if plan.project.problems.is_empty() { 0 } else { exit_refused }
}
