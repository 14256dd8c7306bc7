// Brings the engraver's corrections back.
part of main

fn bring_back(options: Options, sent: cli.File, back: cli.File) {
  claim file_trees.save_tree_with.calls.size <= 1
  claim if options.preview { file_trees.save_tree_with never called }
  claim before file_trees.save_tree_with(_, _, _) { options.yes or user_agrees returned true }
  claim before saving.save_return(saved, _) {
    last plan_return(given, _, _) returned made and given == options and identical(made, saved)
  }

  claim before saving.save_return(saved, _) { show_return_preview(plan: saved) returned _ }
  claim before saving.save_return(saved, _) {
    not saved.arrivals.is_empty()
      and (options.incomplete
        or (saved.changes.refusals.is_empty() and saved.changes.problems.is_empty()))
  }

  // SENT and BACK are never touched.
  claim before saving.save_return(_, destination) {
    io.is_within(destination, sent.path()) returned false
      and io.is_within(destination, back.path()) returned false
  }

  claim never uses files except [files.read, saving.save_return]

  check_apart(options.to, sent)
  check_apart(options.to, back)
  plan = plan_return(options, sent.text(), back.text())
  show_return_preview(plan, options.to.text())
  if plan.is_stopped() and not options.incomplete {
    fail Stop {
      reason: :refused,
      message: "some changes can't be brought back: mend them, or pass --incomplete",
    }
  }

  if plan.arrivals.is_empty() {
    io.print_error("Nothing to bring back.")
    return
  }

  if not may_copy(options) { return }
  save_or_stop(options.to, () => saving.save_return(plan, options.to.path()))
  io.print_error("Brought back into {options.to.text()}.")
}

// Fails unless `folder` is a folder, and the destination is outside it.
fn check_apart(destination: cli.File, folder: cli.File) {
  originals.check_folder(folder.text()) catch e {
    fail Stop { reason: :bad_input, message: e.unquoted() }
  }

  is_inside = io.is_within(destination.path(), folder.path()) catch e {
    fail cannot_make(destination, e.unquoted())
  }

  if is_inside {
    fail Stop { reason: :bad_input, message: "{destination.text()} is inside {folder.text()}" }
  }
}

fn plan_return(options: Options, sent: Str, back: Str) -> ReturnPlan {
  claim before plan_scores(given, used) { given == options and are_settings_of(used, options) }

  claim before return_plan.ReturnPlan.new(_, given) {
    last changes.find returned compared and identical(compared, given)
  }

  claim if succeeds {
    last return_plan.ReturnPlan.new returned made and identical(made, result)
  }

  settings = read_settings(options)
  plan = plan_scores(options, settings)
  read_or_stop(() => {
    var returned = Returned.read(back, sent, settings.order.relative_includes)
    returned.add_font_places(plan)
    compared = changes.find(plan, returned)
    ReturnPlan(Baseline(plan, options.score_paths(), settings.order), compared)
  })
}

fn show_return_preview(plan: ReturnPlan, destination: Str) {
  claim if succeeds {
    io.printed() == report.return_preview(plan, destination).bytes
  }

  print_preview(report.return_preview(plan, destination))
}
