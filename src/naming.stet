// Gives each file a name of its own, which works on Windows, macOS and Linux.
import system
import unicode
import ./project { Original, Project }
import ./search

// A name that a file is reached by, and its real path, to tell it from its namesakes.
pub data Wish { name: Text, path: Text, is_score: Bool = false }

// A file that needs a name. Through links, it may be reached by several. Its copy is named after
// the first, but any of the spare ones might be first once the references are reordered.
pub data Applicant { first: Wish, spares: List<Wish> = [] }

pub fn applicants_in(project: Project) -> List<Applicant> {
  claim result.size == project.files.size

  project.files.keys().map(id => applicant_for(project.files[id], project.scores.has(id)))
}

// If hard links give one name several real paths, the least counts, whichever was met first.
fn applicant_for(file: Original, is_score: Bool) -> Applicant {
  var wishes = Map<Text, Wish>()
  for alias in file.aliases {
    path = alias.real_path
    edit wish = wishes.get_or_insert(key_of(alias.name), Wish { name: alias.name, path, is_score })
    if path < wish.path { wish.path = path }
  }

  all = wishes.values()
  Applicant { first: all[0], spares: all[1..] }
}

const max_name_bytes = 255  // Common file systems allow no more.

// A plain name is one step of a path, isn't . or .., and needs no escape inside a string.
pub spec fn is_plain(name: [u8]) -> Bool {
  name.size > 0 and name[0] != '.' and has_no_separator(name)
}

spec fn has_no_separator(name: [u8]) -> Bool {
  every byte in name { byte is not '/' | '\\' | ':' | '"' }
}

// Names that differ only in case, or in signs that have to be replaced, count as the same.
fn key_of(name: Str) -> Text { unicode.name_key(portable(name)) }

// Returns a name for each applicant. A file keeps its name if it has no namesake, or is the only
// score among them. The others are named after their folders too, as in viola-notes.ily, and
// numbered if that's not enough.
//
// A return knows a file only by its name, so in no order of the references does one get another's.
pub fn choose(applicants: [Applicant], reserved: [Text]) -> List<Text> {
  claim result.size == applicants.size
  claim every name in result { is_plain(name.bytes) }
  claim every i in 0..result.size {
    every j in 0..i { unicode.name_key(result[i]) != unicode.name_key(result[j]) }
  }

  claim every name in result {
    every other in reserved { unicode.name_key(name) != unicode.name_key(other) }
  }

  var taken = Set.of(reserved.map(name => unicode.name_key(name)))
  namesakes = Namesakes(applicants)

  // A spare wish is given a name too, which goes unused, so that no other file can get it.
  wishes = applicants.map(one => one.first) + applicants.flat_map(one => one.spares)
  var maker =
    NameMaker(wishes.filter(wish => not (is_free(wish, taken) and namesakes.owns_name(wish))))
  in_order = List
    .filled_by(wishes.size, index => index)
    .sorted_by(index => (system.raw_name_bytes(wishes[index].path), key_of(wishes[index].name)))

  var names = Map<Int, Text>()
  for index in in_order {
    invariant every _, name in names { is_plain(name.bytes) and taken.has(unicode.name_key(name)) }
    invariant every other in reserved { taken.has(unicode.name_key(other)) }
    invariant every i, name in names {
      every j, other in names { i == j or unicode.name_key(name) != unicode.name_key(other) }
    }

    invariant every _, name in names {
      every other in reserved { unicode.name_key(name) != unicode.name_key(other) }
    }

    is_only_wish = applicants.get(index)?.spares.is_empty() == true
    name = free_name(wishes[index], is_only_wish, namesakes, edit maker, edit taken)
    taken.add(unicode.name_key(name))
    names[index] = name
  }

  var chosen = List<Text>()
  for index in 0..applicants.size {
    invariant chosen.size == index and every i in 0..index { names.get(i) == chosen[i] }

    chosen.push(names[index])
  }

  chosen
}

// How many files are reached by one name, and how many of those are scores, or have it as a spare.
data Demand { files: Int = 0, scores: Int = 0, spares: Int = 0 }

pub type Namesakes { demands: Map<Text, Demand> = Map() }

pub fn Namesakes.new(applicants: [Applicant]) -> Namesakes {
  var namesakes = Namesakes {}
  for applicant in applicants {
    namesakes.add(applicant.first, is_spare: false)
    for wish in applicant.spares { namesakes.add(wish, is_spare: true) }
  }

  namesakes
}

fn Namesakes.add(edit self, wish: Wish, is_spare: Bool) {
  edit demand = @demands.get_or_insert(key_of(wish.name), Demand {})
  demand.files += 1
  if wish.is_score { demand.scores += 1 }
  if is_spare { demand.spares += 1 }
}

// Whether a file that's reached by this name may be sent under another, because it was reached by
// that one first, or because it has a namesake. It doesn't cover a reserved or unportable name.
pub fn Namesakes.may_rename(self, file: Original, name: Str) -> Bool {
  file.name() != name or @demands[key_of(name)].files > 1
}

// Whether the name is this file's in every order, since it has no namesake or is the only score
// among them.
fn Namesakes.owns_name(self, wish: Wish) -> Bool {
  demand = @demands[key_of(wish.name)]
  demand.files == 1 or (wish.is_score and demand.scores == 1)
}

// Whether all of its namesakes have the name only as a spare, and none of them could own it.
fn Namesakes.leave_name_to(self, wish: Wish) -> Bool {
  demand = @demands[key_of(wish.name)]
  demand.spares == demand.files - 1 and (wish.is_score or demand.scores == 0)
}

fn is_free(wish: Wish, taken: Set<Text>) -> Bool {
  portable(wish.name).size <= max_name_bytes and not taken.has(key_of(wish.name))
}

// A file may also keep a name that it doesn't own. Say that b.ily is a link to a.ily, and a score
// includes a.ily, b.ily and old/b.ily. The first file goes as a.ily, so the other can go as b.ily.
// That's safe only for a file with no other name, or two files could have b.ily in turn.
fn free_name(
  wish: Wish,
  is_only_wish: Bool,
  namesakes: Namesakes,
  edit maker: NameMaker,
  edit taken: Set<Text>,
) -> Text {
  claim is_plain(result.bytes) and not (old taken).has(unicode.name_key(result))
  claim every key in old taken { taken.has(key) }

  may_keep = is_free(wish, taken)
  if may_keep and namesakes.owns_name(wish) { return portable(wish.name) }

  // This is set aside even if it isn't used, since in another order the file may need it.
  name = maker.make_up(wish, namesakes, taken)
  taken.add(unicode.name_key(name))
  if may_keep and is_only_wish and namesakes.leave_name_to(wish) { return portable(wish.name) }
  name
}

// A name's key, and then those of its folders, from the nearest outward.
type Route = List<Text>

// Makes up names for the files that may not keep their own.
type NameMaker {
  folder_counts: Map<Route, Size> = Map(),  // the fewest that tell each route from the others
  numbers: Map<Text, Int> = Map(),          // the last that was tried for each name
}

fn NameMaker.new(renamed: [Wish]) -> NameMaker {
  var maker = NameMaker {}

  // Once they're sorted, the routes that share the most with one are beside it.
  routes = Set.of(renamed.map(wish => route_of(wish))).keys().sorted()
  for index, route in routes {
    before = shared_steps(route, routes.get(index - 1) else [])
    after = shared_steps(route, routes.get(index + 1) else [])
    maker.folder_counts[route] = max(1, max(before, after))
  }

  maker
}

fn route_of(wish: Wish) -> Route {
  [key_of(wish.name)] + folders_of(wish).reversed().map(folder => unicode.name_key(folder))
}

fn folders_of(wish: Wish) -> List<Text> {
  steps = search.folder_of(wish.path).split('/').filter(step => not step.is_empty())
  steps.map(step => copy portable(step).first_bytes(60))
}

fn shared_steps(route: [Text], other: [Text]) -> Size {
  var count: Size = 0
  while route.get(count) is some(step) and other.get(count) == step { count += 1 }
  count
}

fn NameMaker.make_up(edit self, wish: Wish, namesakes: Namesakes, taken: Set<Text>) -> Text {
  claim is_plain(result.bytes) and not taken.has(unicode.name_key(result))

  // These sizes leave room for any number within max_name_bytes.
  own = portable(wish.name)
  (whole_stem, ending) = own.cut_last('.')
  stem = whole_stem.first_bytes(140)
  folders = folders_of(wish).last_items(@folder_counts[route_of(wish)]).join("-")
  prefix = if folders.is_empty() { "" } else { "{folders.first_bytes(200 - stem.size)}-" }
  extension = if ending is some(letters) { ".{letters.first_bytes(20)}" } else { "" }
  edit number = @numbers.get_or_insert(unicode.name_key("{prefix}{stem}{extension}"), 0)
  loop {
    number += 1
    suffix = if number == 1 { "" } else { "-{number}" }
    name = portable("{prefix}{stem}{suffix}{extension}")
    key = unicode.name_key(name)
    if not taken.has(key) and not namesakes.demands.has(key) { return name }
  }
}

fn portable(name: Str) -> Text {
  claim is_plain(result.bytes)

  var safe = without_unsafe_chars(unicode.nfc(name))
  if safe.is_empty() or safe[0] is '.' | '-' | ' ' or is_windows_device(safe) { safe = "_" + safe }
  if safe.ends_with(".") or safe.ends_with(" ") { safe.push('_') }
  safe
}

fn without_unsafe_chars(name: Str) -> Text {
  claim has_no_separator(result.bytes)

  var safe = ""
  for char in name.chars {
    if is_unsafe(char) { safe.push('_') } else { safe.push_char(char) }
  }

  safe
}

// The last range holds the stand-ins for bytes that aren't UTF-8.
fn is_unsafe(char: Char) -> Bool {
  char is '/' | '\\' | ':' | '"' | '*' | '?' | '<' | '>' | '|'
    or char.is_unsafe_to_print()
    or Int(char) >= 0x10fe00
}

fn is_windows_device(name: Str) -> Bool {
  stem = name.cut('.').0.trim_end().lower_ascii()
  stem is "con" | "prn" | "aux" | "nul"
    or (stem.size == 4 and stem.first_bytes(3) is "com" | "lpt" and stem[3].is_digit())
}
