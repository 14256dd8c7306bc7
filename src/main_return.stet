// Brings the engraver's corrections back.
part of main

fn bring_back(options: Options, sent: cli.File, back: cli.File) {
  check_apart(options.to, sent)
  check_apart(options.to, back)
  plan = plan_return(options, sent.text(), back.text())
  print_preview(report.return_preview(plan, options.to.text()))
  if plan.is_stopped() and not options.incomplete {
    fail Stop {
      reason: :refused,
      message: "some changes can't be brought back: mend them, or pass --incomplete",
    }
  }

  if plan.arrivals.is_empty() {
    io.print_error("Nothing to bring back.")
    return
  }

  if not may_copy(options) { return }
  save_or_stop(options.to, () => saving.save_return(plan, options.to.path()))
  io.print_error("Brought back into {options.to.text()}.")
}

// Fails unless `folder` is a folder, and the destination is outside it.
fn check_apart(destination: cli.File, folder: cli.File) {
  originals.check_folder(folder.text()) catch e {
    fail Stop { reason: :bad_input, message: e.unquoted() }
  }

  is_inside = io.is_within(destination.path(), folder.path()) catch e {
    fail cannot_make(destination, e.unquoted())
  }

  if is_inside {
    fail Stop { reason: :bad_input, message: "{destination.text()} is inside {folder.text()}" }
  }
}

fn plan_return(options: Options, sent: Str, back: Str) -> ReturnPlan {
  Gathering { plan, order } = make_plan(options)
  read_or_stop(() => {
    var returned = Returned.read(back, sent)
    returned.add_font_places(plan)
    found = changes.find(plan, returned, order.relative_includes)
    ReturnPlan(plan, found, options.score_paths(), order)
  })
}
