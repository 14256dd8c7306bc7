// Helpers that fill a test's fake disk.
import file_details
import io
import system
import ./search

pub fn put(path: Str, contents: [u8]) {
  io.make_folders(system.any_path(search.folder_of(path)))
  io.save(system.any_path(path), contents)
}

pub fn symlink(path: Str, target: Str) {
  io.make_folders(system.any_path(search.folder_of(path)))
  file_details.make_symlink(system.any_path(target), system.any_path(path))
}
