fn parsed(text: Str) -> Configuration {
  var configuration = Configuration {}
  configuration.add_file(text, "/office")
  configuration
}

test "each setting is read" {
  text = "\u{feff}# Ours\r\nsearch house styles\r\n\n search\t/art \nfonts type\n"
    + "restrict House Serif*\nallow Quill\nrelative-includes no"
  expect parsed(text) == Configuration {
    order: SearchOrder {
      folders: ["/office/house styles", "/art"],
      font_folders: ["/office/type"],
      relative_includes: false,
    },
    policy: Policy { restrict: ["House Serif*"], allow: ["Quill"] },
  }
}

test "a line that would silently restrict nothing is refused" {
  line = each(
    "restirct A",
    "restrict",
    "restrict type/a.otf",
    `restrict "A"`,
    "restrict 'A'",
    "restrict A # ours",
    "# ours\rrestrict A\r",
    "restrict A\rrestrict B\r",
  )
  expect parsed("search a\n{line}") fails BadLine { line: 2, .. }
}
