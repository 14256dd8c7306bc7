// Makes the new folder. Nothing else in the program writes to the disk.
import file_trees
import io
import system
import ./originals { FileId }
import ./plan { Folder, Plan, note_name }
import ./report
import ./return_plan { ReturnPlan }
import ./rewrite
import ./search

part saving_return

// The folder appears whole or not at all. It fails if something is already at `destination`, or if
// an original has changed since the plan was made.
pub fn save(plan: Plan, destination: Path) {
  claim if succeeds {
    any fill(_, filled) returned _ { identical(filled, plan) }
  }

  claim before file_trees.save_tree_with(path, _, _) { path == destination }

  file_trees.save_tree_with(destination, tree_options(), tree => fill(edit tree, plan))
}

// A corrected file has its original's path, whatever that is.
fn tree_options() -> system.TreeOptions {
  system.TreeOptions {
    max_total_bytes: Size.largest(),
    max_entries: Size.largest(),
    max_depth: Size.largest(),
    allow_control_chars: true,
    mode: 0o666,
  }
}

fn fill(edit tree: file_trees.TreeWriter, plan: Plan) {
  claim never uses files except [add_copy, add_note, file_trees.TreeWriter.add_folder]

  // Every file that isn't restricted is copied.
  claim if succeeds {
    every id, _ in plan.project.files {
      if plan.copies(id) { add_copy(id: id) returned _ }
    }
  }

  claim before add_copy(_, given, _) { identical(given, plan) }
  claim if succeeds {
    any add_note(_, given) returned _ { identical(given, plan) }
  }

  if plan.has_font_folder() { tree.add_folder(Folder.fonts.name) }
  for id, _ in plan.project.files {
    if plan.copies(id) { add_copy(edit tree, plan, id) }
  }

  add_note(edit tree, plan)
}

fn add_note(edit tree: file_trees.TreeWriter, plan: Plan) {
  claim if succeeds {
    add_bytes(path: note_name, bytes: report.note(plan).bytes) returned _
  }

  claim before add_bytes(_, path, bytes) { path == note_name and bytes == report.note(plan).bytes }
  claim never uses files except [add_bytes]

  add_bytes(edit tree, note_name, report.note(plan))
}

fn add_copy(edit tree: file_trees.TreeWriter, plan: Plan, id: FileId) {
  // A restricted font is never copied.
  proved require plan.copies(id)

  // A copy is saved at the place that references to its file are given.
  claim before file_trees.TreeWriter.add_file(_, path, _, _) {
    plan.places.get(id) is some(place) and path == place.path()
  }

  claim if succeeds { file_trees.TreeWriter.add_file returned _ }

  // A source is saved as it was rewritten. Any other file is read from the original itself.
  claim before add_bytes(_, _, bytes) {
    plan.project.files.get(id)?.content is some(:source(source))
      and bytes == rewrite.copy_of(source, plan.places)
  }

  claim before add_whole_file(_, _, file) {
    plan.project.files.get(id)?.content is not some(:source(_))
      and any io.File.stat(examined) returned stat { examined.name == file.name and stat == id }
  }

  claim never uses files except [files.read, add_bytes, add_whole_file]

  original = plan.project.files[id]
  path = plan.places[id].path()
  _ = originals.with_file(original.path, id, file => {
    if original.content is :source(source) {
      add_bytes(edit tree, path, rewrite.copy_of(source, plan.places))
    } else {
      add_whole_file(edit tree, path, file)
    }
  })
}

// All that has gone into one new file. Only proofs keep it.
type Saved = ProofOnly<List<u8>>

fn add_bytes(edit tree: file_trees.TreeWriter, path: Str, bytes: [u8]) -> ignorable Saved {
  claim if succeeds {
    result == bytes and file_trees.TreeWriter.add_file(name: path) returned _
  }

  var saved: Saved = proof_only([])
  tree.add_file(path, add => add_piece(add, bytes, edit saved))
  saved
}

// A graphic may be too large to hold in memory, so it's copied a piece at a time.
fn add_whole_file(edit tree: file_trees.TreeWriter, path: Str, file: io.File) -> ignorable Saved {
  claim every contents: List<u8> {
    if succeeds and io.holds(file.name, contents) { result == contents }
  }

  var saved: Saved = proof_only([])
  tree.add_file(path, add => add_pieces(add, file, edit saved))
  saved
}

fn add_pieces<E>(add: fn([u8]) fails E, file: io.File, edit saved: Saved) {
  claim every contents: List<u8> {
    if succeeds and io.holds(file.name, contents) { saved == old saved + contents }
  }

  var input = file.reader()
  while input.fill(1) > 0 {
    invariant every contents: List<u8> {
      if io.holds(file.name, contents) {
        input.position() <= contents.size and saved == old saved + contents[..input.position()]
      }
    }

    add_piece(add, input.buffered(), edit saved)
    input.skip(input.buffered().size)
  }
}

// A claim can't name the calls of `add`, so this has to be its only caller.
fn add_piece<E>(add: fn([u8]) fails E, piece: [u8], edit saved: Saved) {
  add(piece)
  saved = proof_only(saved + piece)
}
