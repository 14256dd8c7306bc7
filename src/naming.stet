// Gives each file a name of its own, which works on Windows, macOS and Linux.
import unicode

// The name that a file would like, and the name of its folder, to tell it from its namesakes.
pub data Wish { name: Text, folder: Text, is_score: Bool = false }

const max_name_bytes = 255  // Common file systems allow no more.

// A plain name is one step of a path, isn't . or .., and needs no escape inside a string.
pub spec fn is_plain(name: [u8]) -> Bool {
  name.size > 0 and name[0] != '.' and has_no_separator(name)
}

spec fn has_no_separator(name: [u8]) -> Bool {
  every byte in name { byte is not '/' | '\\' | ':' | '"' }
}

// Returns a name for each wish. A score keeps its name if it can, and so does any file that has no
// namesake. The others are named after their folders too, as in viola-notes.ily, and numbered if
// that's not enough. Names that differ only in case count as the same.
pub fn choose(wishes: [Wish], reserved: [Text]) -> List<Text> {
  claim result.size == wishes.size
  claim every name in result { is_plain(name.bytes) }
  claim every i in 0..result.size {
    every j in 0..i { unicode.name_key(result[i]) != unicode.name_key(result[j]) }
  }

  claim every name in result {
    every other in reserved { unicode.name_key(name) != unicode.name_key(other) }
  }

  var wish_counts = Map<Text, Int>()
  for wish in wishes { wish_counts.increment(unicode.name_key(portable(wish.name))) }

  var taken = Set.of(reserved.map(name => unicode.name_key(name)))
  var names = List<Text>(), numbers = Map<Text, Int>()
  for wish in wishes {
    invariant every name in names { taken.has(unicode.name_key(name)) }
    invariant every other in reserved { taken.has(unicode.name_key(other)) }

    name = free_name(wish, wish_counts, taken, edit numbers)
    taken.add(unicode.name_key(name))
    names.push(name)
  }

  names
}

// `numbers` has the last number that was tried for each name, so that none is tried twice.
fn free_name(
  wish: Wish,
  wish_counts: Map<Text, Int>,
  taken: Set<Text>,
  edit numbers: Map<Text, Int>,
) -> Text {
  claim is_plain(result.bytes) and not taken.has(unicode.name_key(result))

  own = portable(wish.name)
  own_key = unicode.name_key(own)
  may_keep = wish.is_score or wish_counts[own_key] == 1
  if may_keep and not taken.has(own_key) and own.size <= max_name_bytes { return own }

  // These sizes leave room for any number within max_name_bytes.
  (stem, ending) = own.cut_last('.')
  prefix = if wish.folder.is_empty() { "" } else { "{portable(wish.folder).first_bytes(60)}-" }
  long_stem = "{prefix}{stem.first_bytes(140)}"
  extension = if ending is some(letters) { ".{letters.first_bytes(20)}" } else { "" }
  edit number = numbers.get_or_insert(unicode.name_key("{long_stem}{extension}"), 0)
  loop {
    number += 1
    suffix = if number == 1 { "" } else { "-{number}" }
    name = portable("{long_stem}{suffix}{extension}")
    key = unicode.name_key(name)
    if not taken.has(key) and not wish_counts.has(key) { return name }
  }
}

fn portable(name: Str) -> Text {
  claim is_plain(result.bytes)

  var safe = without_unsafe_chars(unicode.nfc(name))
  if safe.is_empty() or safe[0] is '.' | '-' | ' ' or is_windows_device(safe) { safe = "_" + safe }
  if safe.ends_with(".") or safe.ends_with(" ") { safe.push('_') }
  safe
}

fn without_unsafe_chars(name: Str) -> Text {
  claim has_no_separator(result.bytes)

  var safe = ""
  for char in name.chars {
    if is_unsafe(char) { safe.push('_') } else { safe.push_char(char) }
  }

  safe
}

// The last range holds the stand-ins for bytes that aren't UTF-8.
fn is_unsafe(char: Char) -> Bool {
  char is '/' | '\\' | ':' | '"' | '*' | '?' | '<' | '>' | '|'
    or char.is_unsafe_to_print()
    or Int(char) >= 0x10fe00
}

fn is_windows_device(name: Str) -> Bool {
  stem = name.cut('.').0.trim_end().lower_ascii()
  stem is "con" | "prn" | "aux" | "nul"
    or (stem.size == 4 and stem.first_bytes(3) is "com" | "lpt" and stem[3].is_digit())
}
