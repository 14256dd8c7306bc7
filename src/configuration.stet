// The office's search order and font rules, from the command line and a configuration file.
import ./licensing { Policy }
import ./search { SearchOrder }

pub data Configuration { order: SearchOrder = SearchOrder {}, policy: Policy = Policy {} }

pub data BadLine { line: Int, message: Text }

// Adds a file's settings after those that are already here. `folder` is where the file is. A line
// that isn't understood is refused, since a misspelled `restrict` would let a font out.
pub fn Configuration.add_file(edit self, text: Str, folder: Str) {
  for index, whole_line in text.trim_prefix("\u{feff}").lines() {
    // If CR alone ends the lines, a comment at the top would hide every setting.
    line = index + 1
    if whole_line.trim().has('\r') { fail BadLine { line, message: "end lines with LF or CR LF" } }

    keyword = whole_line.words().first() else continue
    if keyword.starts_with("#") { continue }

    value = whole_line.trim().trim_prefix(keyword).trim()
    if value.is_empty() { fail BadLine { line, message: "{keyword} needs a value" } }
    match keyword {
      "search" => @order.folders.push(search.join(folder, value))
      "fonts" => @order.font_folders.push(search.join(folder, value))
      "restrict" => @policy.restrict.push(pattern_on(line, value))
      "allow" => @policy.allow.push(pattern_on(line, value))
      "relative-includes" => match value {
        "yes" => {}
        "no" => @order.relative_includes = false
        else => fail BadLine { line, message: "relative-includes takes yes or no" }
      }
      else => fail BadLine { line, message: "there's no setting called {keyword}" }
    }
  }
}

fn pattern_on(line: Int, value: Str) -> licensing.Pattern {
  licensing.Pattern.of(value) else fail BadLine {
    line,
    message: "give just a font's name, with no folder, quotes or comment",
  }
}
