// Makes the new folder. Nothing else in the program writes to the disk.
import file_trees
import system
import ./originals { FileId }
import ./plan { Plan, note_name }
import ./report
import ./rewrite

// The folder appears whole or not at all. It fails if something is already at `destination`, or if
// an original has changed since the plan was made.
pub fn save(plan: Plan, destination: Path) {
  options = system.TreeOptions {
    max_total_bytes: Size.largest(),
    max_entries: Size.largest(),
    mode: 0o666,
  }

  file_trees.save_tree_with(destination, options, tree => fill(edit tree, plan))
}

fn fill(edit tree: file_trees.TreeWriter, plan: Plan) {
  claim never uses files except [add_copy, add_note, file_trees.TreeWriter.add_folder]

  // Every file that isn't restricted is copied.
  claim if succeeds {
    every id, _ in plan.project.files {
      if plan.restriction(id) is none { add_copy(id: id) returned _ }
    }
  }

  if plan.has_font_folder() { tree.add_folder("fonts") }
  for id, _ in plan.project.files {
    if plan.restriction(id) is none { add_copy(edit tree, plan, id) }
  }

  add_note(edit tree, plan)
}

fn add_note(edit tree: file_trees.TreeWriter, plan: Plan) {
  tree.add_file(note_name, add => add(report.note(plan)))
}

fn add_copy(edit tree: file_trees.TreeWriter, plan: Plan, id: FileId) {
  // A restricted font is never copied.
  proved require plan.restriction(id) is none

  // A copy is saved at the place that references to its file are given.
  claim before file_trees.TreeWriter.add_file(_, path, _, _) {
    plan.places.get(id) is some(place) and path == place.path()
  }

  original = plan.project.files[id]
  originals.with_file(original.path, id, file => {
    tree.add_file(plan.places[id].path(), add => {
      if original.content is :source(source) {
        add(rewrite.copy_of(source, plan.places))
      } else {
        file.read_with(piece => add(piece))
      }
    })
  })
}
