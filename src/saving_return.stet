// Makes the folder of corrections.
part of saving

// As with `save`, it appears whole or not at all. It fails if one of its files has changed since
// the plan was made, or what that file would replace has.
pub fn save_return(plan: ReturnPlan, destination: Path) {
  file_trees.save_tree_with(destination, tree_options(), tree => fill_return(edit tree, plan))
}

fn fill_return(edit tree: file_trees.TreeWriter, plan: ReturnPlan) {
  for name, arrival in plan.arrivals {
    add_arrival(edit tree, plan.base, arrival, plan.changes.files[name])
  }
}

fn add_arrival(edit tree: file_trees.TreeWriter, base: Str, arrival: Arrival, from: ReturnedFile) {
  in_office = search.join(base, arrival.place)
  if originals.identify(in_office) != from.original {
    fail io.Error { path: in_office, reason: :changed }
  }

  _ = originals.with_file(from.path, from.id, file => {
    if arrival.text is some(text) {
      add_bytes(edit tree, arrival.place, text)
    } else {
      add_whole_file(edit tree, arrival.place, file)
    }
  })
}
