// Reads just enough of the PostScript in a source to tell whether it uses a file.

const ends_word = ascii_set(" \t\r\n\u{c}\0()<>[]\{}/%")

// Whether the code has an operator that opens a file, outside its strings and comments.
pub fn opens_a_file(code: [u8]) -> Bool {
  var at: Size = 0, depth = 0
  while code.get(at) is some(byte) {
    var size: Size = 1
    if byte == '(' {
      depth += 1
    } else if depth > 0 {
      if byte == ')' { depth -= 1 }
      if byte == '\\' { size = 2 }
    } else if byte == '%' {
      size = code[at..].find_in(ascii_set("\r\n")) else code.size - at
    } else if not ends_word.has(byte) {
      size = code[at..].find_in(ends_word) else code.size - at
      if code[at..at + size] is "run" | "file" | "runlibfile" | "findlibfile" { return true }
    }

    at += size
  }

  false
}

test opens_a_file {
  "(/office/art/x.eps) run"           => true
  "gsave(x.eps)run grestore"          => true
  "(x.eps) (r) file cvx exec"         => true
  `/draw {(a\(b.eps) run} def`        => true
  "% (\n(x.eps) run"                  => true
  "0 0 moveto 1 1 rlineto stroke"     => false
  `(a (long) run \) file) show % run` => false
  "currentfile rerun"                 => false
  ""                                  => false
}
