// The office's search order, font rules and attachments, from the options and a configuration file.
import ./licensing { Policy }
import ./search { SearchOrder }

pub data Configuration {
  order: SearchOrder = SearchOrder {},
  policy: Policy = Policy {},
  to_attach: List<Text> = [],
}

pub data BadLine { line: Int, message: Text }

// The lines of a configuration file.
pub spec fn lines_of(text: Str) -> List<Str> { text.trim_prefix("\u{feff}").lines() }

// What follows the keyword, on each line that begins with it.
pub spec fn values_of(keyword: Str, lines: [Str]) -> List<List<u8>> {
  lines
    .filter(line => line.word_list().first() == keyword.bytes)
    .map(line => line.trim().trim_prefix(keyword).trim())
}

// The paths that a file's lines name, starting from the file's own.
pub spec fn paths_of(keyword: Str, lines: [Str], folder: Str) -> List<List<u8>> {
  values_of(keyword, lines).map(value => search.joined(folder, value))
}

// Whether `later` has the settings of `earlier`, then those on the lines, and no others.
spec fn extends(later: Configuration, earlier: Configuration, lines: [Str], folder: Str) -> Bool {
  later.policy.restrict == earlier.policy.restrict + values_of("restrict", lines)
    and later.policy.allow == earlier.policy.allow + values_of("allow", lines)
    and later.order.folders == earlier.order.folders + paths_of("search", lines, folder)
    and later.order.font_folders == earlier.order.font_folders + paths_of("fonts", lines, folder)
    and later.to_attach == earlier.to_attach + paths_of("attach", lines, folder)
    and later.order.relative_includes
      == (earlier.order.relative_includes and not values_of("relative-includes", lines).has("no"))
}

// Adds a file's settings after those that are already here. `folder` is where the file is. A line
// that isn't understood is refused, since a misspelled `restrict` would let a font out.
pub fn Configuration.add_file(edit self, text: Str, folder: Str) {
  claim if succeeds { extends(self, old self, lines_of(text), folder) }

  lines = text.trim_prefix("\u{feff}").lines()
  for index, whole_line in lines {
    invariant extends(self, old self, lines[..index], folder)

    proof values_after(lines, index)

    // If CR alone ends the lines, a comment at the top would hide every setting.
    line = index + 1
    if whole_line.trim().has('\r') { fail BadLine { line, message: "end lines with LF or CR LF" } }

    keyword = whole_line.words().first() else continue
    if keyword.starts_with("#") { continue }

    value = whole_line.trim().trim_prefix(keyword).trim()
    if value.is_empty() { fail BadLine { line, message: "{keyword} needs a value" } }
    match keyword {
      "search" => @order.folders.push(search.join(folder, value))
      "fonts" => @order.font_folders.push(search.join(folder, value))
      "attach" => @to_attach.push(search.join(folder, value))
      "restrict" => @policy.restrict.push(pattern_on(line, value))
      "allow" => @policy.allow.push(pattern_on(line, value))
      "relative-includes" => match value {
        "yes" => {}
        "no" => @order.relative_includes = false
        else => fail BadLine { line, message: "relative-includes takes yes or no" }
      }
      else => fail BadLine { line, message: "there's no setting called {keyword}" }
    }
  }
}

fn pattern_on(line: Int, value: Str) -> licensing.Pattern {
  licensing.Pattern.of(value) else fail BadLine {
    line,
    message: "give just one font's name, with no folder, quotes or comment",
  }
}

proof fn values_after(lines: [Str], index: Size) {
  require index < lines.size
  claim every keyword in ["search", "fonts", "attach", "restrict", "allow", "relative-includes"] {
    values_of(keyword, lines[..index + 1])
      == values_of(keyword, lines[..index])
        + if lines[index].word_list().first() == keyword.bytes {
          [lines[index].trim().trim_prefix(keyword).trim()]
        } else {
          []
        }
  }
}
