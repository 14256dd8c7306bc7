// Reads just enough of the PostScript in a source to tell whether it uses a file or a font.

pub const ends_word = ascii_set(" \t\r\n\u{c}\0()<>[]\{}/%")

// Every interpreter has these fonts.
const standard_fonts = """
  /Times-Roman /Times-Bold /Times-Italic /Times-BoldItalic /Helvetica /Helvetica-Bold
  /Helvetica-Oblique /Helvetica-BoldOblique /Courier /Courier-Bold /Courier-Oblique
  /Courier-BoldOblique /Symbol /ZapfDingbats
  """

pub fn has_extension(file_name: Str) -> Bool {
  file_name.lower_ascii().cut_last('.').1 is some("eps" | "ps")
}

pub fn is_self_contained(code: [u8]) -> Bool { not opens_a_file(code) and not needs_a_font(code) }

fn opens_a_file(code: [u8]) -> Bool {
  words_in(code).any(word => word.trim_chars("/") is "run" | "file" | "runlibfile" | "findlibfile")
}

// Whether the code asks for a font that isn't plainly a standard one.
fn needs_a_font(code: [u8]) -> Bool {
  words = words_in(code)
  for index, word in words {
    name_at = match word.trim_chars("/") {
      "findfont" => index - 1
      "selectfont" => index - 2
      "findresource" if index > 0 and words[index - 1] == "/Font" => index - 2
      else => continue
    }

    if name_at < 0 or not standard_fonts.bytes.words().has(words[name_at]) { return true }
  }

  false
}

// Leaves out comments. A literal name keeps its slash, and a string is just its opening bracket.
fn words_in(code: [u8]) -> List<[u8]> {
  var words = List<[u8]>(), at: Size = 0, depth = 0
  while code.get(at) is some(byte) {
    var size: Size = 1
    if byte == '(' {
      if depth == 0 { words.push(code[at..at + 1]) }
      depth += 1
    } else if depth > 0 {
      if byte == ')' { depth -= 1 }
      if byte == '\\' { size = 2 }
    } else if byte == '%' {
      size = code[at..].find_in(ascii_set("\r\n")) else code.size - at
    } else if byte == '/' or not ends_word.has(byte) {
      rest = code[at + 1..]
      size = 1 + (rest.find_in(ends_word) else rest.size)
      words.push(code[at..at + size])
    }

    at += size
  }

  words
}

test opens_a_file {
  "(/office/art/x.eps) run"           => true
  "gsave(x.eps)run grestore"          => true
  "(x.eps) (r) file cvx exec"         => true
  `/draw {(a\(b.eps) run} def`        => true
  "% (\n(x.eps) run"                  => true
  "0 0 moveto 1 1 rlineto stroke"     => false
  `(a (long) run \) file) show % run` => false
  "currentfile rerun"                 => false
  ""                                  => false
}
