// Finds the fonts inside a PostScript file. It's read a piece at a time, since a graphic may be too
// large to hold in memory.
import io
import ./postscript

const binary_eps_header: [u8; 4] = [0xc5, 0xd0, 0xd3, 0xc6]

const blanks = ascii_set(" \t")
const white_space = ascii_set(" \t\r\n")
const slash_or_line_end = ascii_set("/\r\n")

// Returns each font's name once, in the file's order, or nothing if the file isn't PostScript.
pub fn names_in(file: io.File) -> List<Text> {
  var input = file.reader()
  if not sees(edit input, "%!") and not sees(edit input, binary_eps_header) { return [] }

  var names = Set<Text>()
  while input.fill(1) > 0 {
    input.skip(input.buffered().find_in(slash_or_line_end) else input.buffered().size)
    name = without_subset_prefix(read_name(edit input) else continue)
    if not name.is_empty() { names.add(name) }
  }

  names.keys()
}

// Moves past a slash or a line's end, and returns the name of any font that's declared there.
fn read_name(edit input: io.Reader) -> Text? {
  if accept(edit input, "/") {
    if not accept(edit input, "FontName") { return none }
    skip_all(edit input, white_space)
    if sees(edit input, "/") { return word_at(edit input, 1) }
  } else if accept(edit input, "\n") or accept(edit input, "\r") {
    if not accept_font_comment(edit input) { return none }
    skip_all(edit input, blanks)
    return word_at(edit input, 0)
  }

  none
}

fn accept_font_comment(edit input: io.Reader) -> Bool {
  if accept(edit input, "%%BeginFont:") { return true }
  if not accept(edit input, "%%BeginResource:") { return false }
  skip_all(edit input, blanks)
  accept(edit input, "font ") or accept(edit input, "font\t")
}

// A subset of a font has six capitals and a + before its name.
fn without_subset_prefix(name: Str) -> Text {
  (prefix, some(rest)) = name.cut('+') else return name
  if prefix.size == 6 and prefix.bytes.all(byte => byte is 'A'..='Z') { rest } else { name }
}

fn sees(edit input: io.Reader, text: [u8]) -> Bool {
  input.fill(text.size) >= text.size and input.buffered().starts_with(text)
}

// Moves past the text if it comes next.
fn accept(edit input: io.Reader, text: [u8]) -> Bool {
  if not sees(edit input, text) { return false }
  input.skip(text.size)
  true
}

// Leaves the line end before a comment, since that comment may declare a font.
fn skip_all(edit input: io.Reader, bytes: AsciiSet) {
  while input.fill(1) > 0 and bytes.has(input.buffered()[0]) {
    if sees(edit input, "\n%") or sees(edit input, "\r%") { return }
    input.skip(1)
  }
}

// Returns the word that begins `start` bytes ahead, without moving.
fn word_at(edit input: io.Reader, start: Size) -> Text {
  var end = start
  while input.fill(end + 1) > end and not postscript.ends_word.has(input.buffered()[end]) {
    end += 1
  }

  input.buffered()[start..end].utf8_lossy()
}
