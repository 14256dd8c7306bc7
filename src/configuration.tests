import ./font_files { Face, Font }

fn parsed(text: Str) -> Configuration {
  var configuration = Configuration {}
  configuration.add_file(text, "/office")
  configuration
}

test "each setting is read" {
  text = "\u{feff}# Ours\r\nsearch house styles\r\n\n search\t/art \nfonts type\n"
    + "restrict House Serif*\nallow Quill\nrelative-includes no"
  expect parsed(text) == Configuration {
    order: SearchOrder {
      folders: ["/office/house styles", "/art"],
      font_folders: ["/office/type"],
      relative_includes: false,
    },
    policy: Policy { restrict: ["House Serif*"], allow: ["Quill"] },
  }
}

test "a line that would silently restrict nothing is refused" {
  line = each(
    "restirct A",
    "restrict",
    "restrict type/a.otf",
    `restrict "A"`,
    "restrict 'A'",
    "restrict A # ours",
    "# ours\rrestrict A\r",
    "restrict A\rrestrict B\r",
  )
  expect parsed("search a\n{line}") fails BadLine { line: 2, .. }
}

// What someone who means to restrict House Serif might put between its words, and around them.
const gaps: List<Text> = [" ", "", "  ", "\t", "\u{a0}", "\u{2009}", "\u{202f}", "?", "*"]

const wrappings: List<(Text, Text)> = [
  ("\"", "\""),
  (" ", "\t"),
  ("'", "'"),
  ("“", "”"),
  ("„", "“"),
  ("‘", "’"),
  ("«", "»"),
  ("`", "`"),
  ("= ", ""),
  ("", ";"),
  ("", ","),
  ("Quill, ", ""),
  ("", ";Quill"),
  ("", " # ours"),
  ("type/", ""),
]

test "a line that means to restrict a font does, or is refused" {
  house = Font {
    permission: :installing,
    faces: [Face { name: "House Serif Bold", families: ["House Serif"] }],
  }

  name = "{each("House", "HOUSE")}{each(gaps)}Serif{each("", "\u{a0}")}"
  expect parsed("restrict {name}").policy.judge_alone(house, []) == :by_publisher
  for (left, right) in wrappings {
    policy = parsed("restrict {left}{name}{right}").policy catch _ { continue }
    expect policy.judge_alone(house, []) == :by_publisher
  }
}
