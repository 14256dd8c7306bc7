// Follows a path one step at a time, as the system would, though its folders needn't be on a disk.
import ./search

pub const max_links = 64  // No system follows a longer chain.

pub type Entry = file | folder | link(target: Text) | special

pub data Trail {
  end: Text,      // where the path leads, or where it breaks off, with no links in it
  entry: Entry?,  // what it leads to
  crossings: List<Crossing> = [],
}

// A link on the way, and the whole path as it stood there: the link, and the steps still to go.
pub data Crossing { link: Text, whole: Text }

// `path` is absolute. `entry_at` says what's at an absolute path, without following a link there.
pub fn follow<E>(path: Str, entry_at: fn(Str) -> Entry? fails E) -> Trail {
  var trail = Trail { end: "/", entry: :folder }, ahead = steps_of(path).reversed()
  while ahead.pop() is some(step) {
    if trail.entry != :folder { return Trail { ..trail, entry: none } }
    if step is "" | "." { continue }
    if step == ".." {
      trail.end = search.folder_of(trail.end)
      continue
    }

    next = search.join(trail.end, step)
    entry = entry_at(next)
    if entry is some(:link(target)) {
      if trail.crossings.size == max_links { return Trail { ..trail, entry: none } }
      rest = ahead.reversed().filter(later => later is not "" | ".")
      trail.crossings.push(Crossing { link: next, whole: ([next] + rest).join("/") })
      if target.starts_with("/") { trail.end = "/" }
      ahead.append(steps_of(target).reversed())
    } else {
      trail.end = next
      trail.entry = entry
    }
  }

  trail
}

pub fn steps_of(path: Str) -> List<Text> { path.split('/').map(step => copy step) }

// Returns the rest of a path after `folder`, or none if it's elsewhere. Both have to be real paths.
pub fn below(folder: Str, path: Str) -> Text? {
  if path == folder { return "" }
  try (try path.strip_prefix(folder.trim_suffix("/"))).strip_prefix("/")
}

expect below("/a", "/a/b/c") == "b/c" and below("/", "/a") == "a" and below("/a", "/a") == ""
expect below("/a", "/ab") is none and below("/a/b", "/a") is none
