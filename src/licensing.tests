import ./font_files { Face, Permission }
import ./sample_fonts { NameRecord, collection, sample_font }

fn font(permission: Permission, families: [Str] = ["House Serif"]) -> Font {
  Font {
    permission,
    faces: families.map(family => Face { name: "{family} Bold", families: [family] }),
  }
}

test "by default, only a font that may be installed is passed on" {
  expect Permission.all.map(permission => Policy {}.judge_alone(font(permission), []))
    == [none, :unreadable, :embedding_only, :by_licence]
}

test "a font is restricted by its family, its face or any name of its file" {
  pattern = each("House Serif", "houseserif", "HOUSE*", "House Serif Bold", "hs-?.otf", "alias.otf")
  policy = Policy { restrict: [pattern], allow: ["*"] }
  expect policy.judge_alone(font(:installing), ["HS-B.otf", "alias.otf"]) == :by_publisher
  expect policy.judge_alone(font(:installing, ["Farmhouse Serif"]), ["FS-B.otf"]) is none
}

test "the publisher can allow a font in doubt, but not one under a restricted licence" {
  policy = Policy { allow: ["House*"] }
  expect Permission.all.map(permission => policy.judge_alone(font(permission), []))
    == [none, none, none, :by_licence]
}

test "allowing one family doesn't allow another in the same file, or a font with no names" {
  policy = Policy { allow: ["House*"] }
  expect policy.judge_alone(font(:embedding_only, ["House Serif", "Other"]), []) == :embedding_only
  expect policy.judge_alone(Font {}, ["other.pfb"]) == :unreadable
}

// The entries of OpenType's name table that say what a font is called, and one that doesn't.
table Entry          | id: u16 | is_name: Bool {
  family             | 1       | true
  style              | 2       | false
  full_name          | 4       | true
  postscript_name    | 6       | true
  maker              | 8       | false
  typographic_family | 16      | true
  typographic_style  | 17      | false
  wws_family         | 21      | true
  wws_style          | 22      | false
}

// Every entry has a text of its own, on each platform.
fn Entry.text(self, is_macintosh: Bool) -> Text {
  "{if is_macintosh { "Äç™ˇ" } else { "Žç" }} {@name}"
}

test "a font is restricted by each name that its file gives it, and by no other text" (
  drawn: List<(Entry, Bool)>,
  is_old: Bool,
) {
  entries = Set.of([(Entry.family, is_old)] + drawn).keys()
  more_names = entries[1..].map(((entry, is_macintosh)) => {
    NameRecord { id: entry.id, text: entry.text(is_macintosh), is_macintosh }
  })

  family = Entry.family.text(is_old)
  file = sample_font(family, style: none, is_macintosh: is_old, more_names: more_names)
  read = font_files.read((at, size) => file.slice(at, at + size).map(part => copy part))

  for (entry, is_macintosh) in entries {
    text = entry.text(is_macintosh)
    expect (Policy { restrict: [text] }.judge_alone(read, []) == :by_publisher) == entry.is_name

    // A face is also called by a family and the style that goes with it.
    style: Entry = match entry {
      :family => :style
      :typographic_family => :typographic_style
      :wws_family => :wws_style
      else => continue
    }

    if entries.has((style, is_macintosh)) {
      face = "{text} {style.text(is_macintosh)}"
      expect Policy { restrict: [face] }.judge_alone(read, []) == :by_publisher
    }
  }
}

// Cutting a collection short loses the names of its second face, and then of both.
test "no wildcard or other family lets out a restricted face, however little can be read" {
  whole = collection([sample_font("One"), sample_font("Two", flags: each(0, 4))])
  policy = Policy { restrict: ["Two"], allow: [each("*", "*.ttc", "bot?.ttc", "One")] }
  for kept in 0..=whole.size {
    read = font_files.read((at, size) => whole[..kept].slice(at, at + size).map(part => copy part))
    expect policy.judge_alone(read, ["both.ttc"]) is not none
  }
}

test "a font with no names is allowed by its file's whole name, or if nothing is restricted" {
  policy = each(Policy { restrict: ["Minion*"], allow: ["ours.pfb"] }, Policy { allow: ["*.pfb"] })
  expect policy.judge_alone(Font {}, ["ours.pfb"]) is none
}
