// Reads the office drive. A source may name any file at all, so paths are plain text here.
import file_details
import io
import system
import ./embedded_fonts
import ./font_files { Font }
import ./search
import ./trail { Entry, max_links }

// Tells one file from another, whatever path, symbolic link or hard link leads to it. Its size and
// time are part of it, so a file that has been edited is no longer the same one.
pub type FileId = system.Stat

fn to_path(path: Str) -> Path { system.any_path(path) }

// Returns none if there's no regular file there. It fails if it can't tell, since a search that
// went on might take another file of the same name.
pub fn identify(path: Str) -> FileId? {
  stat = try io.stat(to_path(path))
  if stat.kind == :file { stat } else { none }
}

// Returns the absolute path, with no links in it.
pub fn real_path(path: Str) -> Text { io.real_path(to_path(path)) }

// Returns what's at `path`, without following a link there.
pub fn entry_at(path: Str) -> Entry? {
  match (try file_details.metadata(to_path(path), follow: false)).kind {
    :file => :file
    :folder => :folder
    :link => :link(system.decode_file_name(file_details.link_target(to_path(path))))
    else => :special
  }
}

// Returns the last name in a file's path, and if that's a link, each name that it leads on to.
pub fn names_along(path: Str) -> List<Text> {
  var names = List<Text>(), step: Text = path
  for _ in 0..=max_links {
    names.push(search.name_of(step))
    some(:link(target)) = entry_at(step) else return names
    step = search.join(search.folder_of(step), target)
  }

  fail io.error(to_path(path), :changed)
}

pub fn is_folder(path: Str) -> Bool { io.stat(to_path(path))?.kind == :folder }

// Fails unless `path` is a folder.
pub fn check_folder(path: Str) {
  if not is_folder(real_path(path)) { fail io.error(to_path(path), :not_folder) }
}

// Fails unless the file is the one that `id` describes, from before `f` reads it until after.
pub fn with_file<T: Owned, E>(path: Str, id: FileId, f: fn(io.File) -> T fails E | io.Error) -> T {
  file = file_details.open_regular_file(to_path(path))
  if file.stat() != id { fail file.error(:changed) }
  answer = f(file)
  if file.stat() != id { fail file.error(:changed) }
  answer
}

pub fn read_all(path: Str, id: FileId) -> List<u8> {
  claim if succeeds {
    any io.File.read_all(file, _) returned bytes {
      bytes == result
        and last io.File.stat(examined) returned stat
        and examined.name == file.name
        and stat == id
    }
  }

  with_file(path, id, file => file.read_all())
}

// Fails unless the file can be read to its end.
pub fn check_readable(path: Str, id: FileId) {
  _ = with_file(path, id, file => file.read_with(_ => {}))
}

const piece_size = 65536

// Whether both are files, with the same bytes. They may be too large to hold in memory.
pub fn are_equal(path: Str, other_path: Str) -> Bool {
  id = identify(path) else return false
  other_id = identify(other_path) else return false
  if id == other_id { return true }
  if id.size != other_id.size { return false }

  with_file(path, id, file => with_file(other_path, other_id, other => {
    for at in 0..id.size by piece_size {
      size = min(piece_size, id.size - at)
      if file.read_exact(at, size) != other.read_exact(at, size) { return false }
    }

    true
  }))
}

// Returns none unless the file's name or its first bytes say that it's a font.
pub fn read_font(path: Str, id: FileId) -> Font? {
  with_file(path, id, file => {
    start =
      file.read_exact(0, min(id.size, font_files.signature_size)) else fail file.error(:changed)
    if not font_files.has_font_signature(start) and not font_files.has_font_extension(path) {
      return none
    }

    // A damaged font may ask for gigabytes.
    some(font_files.read((at, size) => if size <= id.size - at {
      file.read_exact(at, size)
    } else {
      none
    }))
  })
}

pub fn read_embedded_fonts(path: Str, id: FileId) -> List<Text> {
  with_file(path, id, file => embedded_fonts.names_in(file))
}

// Returns the file at `top`, or all the files below it if it's a folder. As Fontconfig does, it
// follows links and passes over hidden names. It goes on past what can't be read, unless
// `on_failure` fails.
pub fn files_at<E>(top: Str, on_failure: fn(io.Error) fails E) -> List<(Text, FileId)> {
  var files = List<(Text, FileId)>(), entered = Set<Text>(), waiting = Deque<Text>()
  waiting.push_back(top)
  while waiting.pop_front() is some(path) {
    {
      stat = io.stat(to_path(path)) else continue  // This is a link that leads nowhere.
      if stat.kind == :file { files.push((path, stat)) }
      if stat.kind == :folder and entered.add(real_path(path)) {
        for name in io.list_names(to_path(path)) {
          if not name.starts_with(".") { waiting.push_back("{path}/{name}") }
        }
      }
    } catch e {
      on_failure(e)
    }
  }

  files
}

pub fn names_in(folder: Str) -> List<Text> { io.list_names(to_path(folder)) }

// Returns the file at `top`, or if it's a folder, the files directly in it that aren't hidden. A
// link that leads nowhere fails, since its file may be on a drive that isn't mounted.
pub fn attached_files(top: Str) -> List<(Text, FileId)> {
  found = stat_of(top)
  if found.kind == :file { return [(top, found)] }
  if found.kind != :folder { fail io.error(to_path(top), :not_file) }

  var files = List<(Text, FileId)>()
  for name in names_in(top).sorted_by(name => system.raw_name_bytes(name)) {
    if name.starts_with(".") { continue }
    path = search.join(top, name)
    stat = stat_of(path)
    if stat.kind == :file { files.push((path, stat)) }
  }

  files
}

fn stat_of(path: Str) -> system.Stat {
  io.stat(to_path(path)) else fail io.error(to_path(path), :missing)
}

// Returns all that's below a folder, by its path from there. Links below it aren't followed.
pub fn entries_below(folder: Str) -> Map<Text, Entry> {
  check_folder(folder)
  Map.of(io.walk(to_path(folder), _ => true), found => {
    path = search.join(folder, found.name)
    (found.name, entry_at(path) else fail io.error(to_path(path), :changed))
  })
}
