import ./font_files { Face, Permission }

fn font(permission: Permission, families: [Str] = ["House Serif"]) -> Font {
  Font {
    permission,
    faces: families.map(family => Face { name: "{family} Bold", families: [family] }),
  }
}

test "by default, only a font that may be installed is passed on" {
  expect Permission.all.map(permission => Policy {}.restriction(font(permission), []))
    == [none, :unreadable, :embedding_only, :by_licence]
}

test "a font is restricted by its family, its face or any name of its file" {
  pattern = each("House Serif", "houseserif", "HOUSE*", "House Serif Bold", "hs-?.otf", "alias.otf")
  policy = Policy { restrict: [pattern], allow: ["*"] }
  expect policy.restriction(font(:installing), ["HS-B.otf", "alias.otf"]) == :by_publisher
  expect policy.restriction(font(:installing, ["Farmhouse Serif"]), ["FS-B.otf"]) is none
}

test "the publisher can allow a font in doubt, but not one under a restricted licence" {
  policy = Policy { allow: ["House*"] }
  expect Permission.all.map(permission => policy.restriction(font(permission), []))
    == [none, none, none, :by_licence]
}

test "allowing one family doesn't allow another in the same file, or a font with no names" {
  policy = Policy { allow: ["House*"] }
  expect policy.restriction(font(:embedding_only, ["House Serif", "Other"]), []) == :embedding_only
  expect policy.restriction(Font {}, ["other.pfb"]) == :unreadable
}
