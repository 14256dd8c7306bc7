// Makes the folder of corrections.
part of saving

// As with `save`, it appears whole or not at all. It fails if one of its files has changed since
// the plan was made, or what that file would replace has.
pub fn save_return(plan: ReturnPlan, destination: Path) {
  claim if succeeds {
    any fill_return(_, filled) returned _ { identical(filled, plan) }
  }

  claim before file_trees.save_tree_with(path, _, _) { path == destination }

  file_trees.save_tree_with(destination, tree_options(), tree => fill_return(edit tree, plan))
}

fn fill_return(edit tree: file_trees.TreeWriter, plan: ReturnPlan) {
  claim never uses files except [add_arrival]
  claim before add_arrival(_, given, _) { identical(given, plan) }
  claim if succeeds {
    every name, _ in plan.arrivals { add_arrival(name: name) returned _ }
  }

  for name, _ in plan.arrivals { add_arrival(edit tree, plan, name) }
}

fn add_arrival(edit tree: file_trees.TreeWriter, plan: ReturnPlan, name: Str) {
  proved require plan.arrivals.has(name)

  claim before file_trees.TreeWriter.add_file(_, path, _, _) { path == plan.arrivals[name].place }
  claim if succeeds { file_trees.TreeWriter.add_file returned _ }

  // A source is saved as it was restored. Any other file is read from the engraver's.
  claim before add_bytes(_, _, bytes) { plan.arrivals[name].text == bytes }
  claim before add_whole_file(_, _, file) {
    plan.arrivals[name].text is none and any io.File.stat(examined) returned stat {
      examined.name == file.name and plan.changes.files.get(name)?.id == stat
    }
  }

  claim never uses files except [files.read, add_bytes, add_whole_file]

  arrival = plan.arrivals[name]
  from = plan.changes.files[name]
  in_office = search.join(plan.base, arrival.place)
  if originals.identify(in_office) != from.original {
    fail io.Error { path: in_office, reason: :changed }
  }

  _ = originals.with_file(from.path, from.id, file => {
    if arrival.text is some(text) {
      add_bytes(edit tree, arrival.place, text)
    } else {
      add_whole_file(edit tree, arrival.place, file)
    }
  })
}
