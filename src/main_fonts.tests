// Runs the command on jobs that use fonts.
import server/scenarios { main_host, read_file, read_file_bytes, run_command, write_file }
import ./font_office { FontOffice, all_font_files }
import ./main { gather_song, rows_under, with_machine }
import ./sample_fonts { NameRecord, collection, sample_font }

pub fn asking_for(name: Str) -> Text { "\\markup \\override #'(font-name . \"{name}\") x\n" }

pub const adding_faces = "#(ly:font-config-add-directory \"../faces\")\n"

// The song adds the folder /faces, and asks for Alpha.
fn with_alpha(scene: fn()) {
  with_machine(() => {
    write_file("/job/song.ly", adding_faces + asking_for("Alpha"))
    scene()
  })
}

// Returns where each font that's to be copied comes from.
fn copied_fonts(preview: Str) -> List<Text> {
  rows = rows_under("To copy", preview).filter(row => row.starts_with("fonts/"))
  rows.filter_map(row => row.cut_text(" from ").1.map(path => copy path))
}

// Gathers a.ly, and expects that the one font that it needs is listed and isn't copied.
fn expect_withheld(options: Str) {
  outcome = run_command("a.ly --to sent --yes {options}")
  expect outcome.exit_code == 0 and outcome.stdout.starts_with("To copy into sent (1 file,")
  expect rows_under("Fonts that can't", outcome.stdout) is [row]
    and row.ends_with("restricted by the publisher")
}

// Finding and choosing fonts

test "fonts that are asked for by name are gathered, and the score is told where" with scenarios {
  with_machine(() => {
    write_file("/art/free.otf", sample_font("Free"))
    write_file("/art/locked.otf", sample_font("Locked", flags: 2))
    settings = `fonts.serif = "Free, Locked, Lost, serif"`
    mark = each("", "\u{feff}")
    write_file("a.ly", "{mark}{settings}")

    outcome = run_command("a.ly --fonts /art --to sent --yes")
    expect outcome.stdout.ends_with("""
      Fonts that can't be passed on:
        Locked Regular  /art/locked.otf  marked as under a restricted licence

      Fonts that aren't in any font folder:
        Lost

      """)
    expect read_file("sent/a.ly") == "{mark}#(ly:font-config-add-directory \"fonts\") {settings}"
    expect read_file_bytes("sent/fonts/locked.otf") is none

    // The new folder needs no search order, and gathering it again changes nothing.
    expect run_command("sent/a.ly --to again --yes").exit_code == 0
    expect read_file("again/a.ly") == read_file("sent/a.ly")
    expect read_file_bytes("again/fonts/free.otf") == sample_font("Free")
  })
}

test "a score is told where its fonts are, even if it adds a folder in code that never runs"
    with scenarios {
  with_machine(() => {
    write_file("/house/licence.txt", "")
    write_file("/art/free.otf", sample_font("Free"))
    source = `#(if draft (ly:font-config-add-directory "/house")) fonts.serif = "Free"`
    write_file("a.ly", source)
    expect run_command("a.ly --fonts /art --to sent --yes").exit_code == 0
    expect read_file("sent/a.ly")
      == `#(ly:font-config-add-directory "fonts") ` + source.replace("/house", "fonts")
  })
}

test "a number that's set under fonts doesn't stop the copy" with scenarios {
  with_machine(() => {
    source = "fonts.size = 12\nfonts.small = #9.5\n\{ c4 }\n"
    write_file("score.ly", source)
    outcome = run_command("score.ly --to out --yes")
    expect outcome.exit_code == 0 and outcome.stderr == "Gathered into out.\n"
    expect read_file("out/score.ly") == source
  })
}

test "the newest file of each face is sent, and none from a hidden folder" with scenarios {
  with_alpha(() => {
    write_file("/faces/.Trash/Alpha.ttf", sample_font("Alpha", revision: 0x30000))
    write_file("/faces/alpha-1.0/Alpha.ttf", sample_font("Alpha"))
    write_file("/faces/alpha-2.0/Alpha.ttf", sample_font("Alpha", revision: 0x20000))
    write_file("/faces/Alpha-Light.ttf", sample_font("Alpha", weight: 300))
    outcome = gather_song("")
    expect outcome.exit_code == 0
    expect copied_fonts(outcome.stdout) == ["/faces/Alpha-Light.ttf", "/faces/alpha-2.0/Alpha.ttf"]
  })
}

test "a name with two style words gets the face that it means" with scenarios {
  with_alpha(() => {
    write_file("/job/song.ly", adding_faces + asking_for("Alpha Light Condensed"))
    in_alpha: List<NameRecord> = [NameRecord { id: 16, text: "Alpha" }]
    fonts: List<(Str, List<u8>)> = [
      ("Bold", sample_font("Alpha", "Bold", weight: 636)),
      (
        "CondensedLight",
        sample_font("Alpha Condensed Light", weight: 300, width: 3, more_names: in_alpha),
      ),
      ("Light", sample_font("Alpha Light", weight: 300, more_names: in_alpha)),
      ("Regular", sample_font("Alpha")),
    ]

    for (name, font) in fonts { write_file("/faces/Alpha-{name}.ttf", font) }
    outcome = gather_song("")
    expect outcome.exit_code == 0
    expect copied_fonts(outcome.stdout).sorted() == fonts.map(pair => "/faces/Alpha-{pair.0}.ttf")
  })
}

test "a collection that also holds a face from another file stops the copy" with scenarios {
  with_alpha(() => {
    write_file("/faces/House.ttf", sample_font("Alpha"))
    bold = sample_font("Alpha", "Bold", weight: 636)
    write_file("/lib/Alpha.ttc", collection([sample_font("Alpha"), bold]))
    outcome = gather_song("--fonts /lib")
    expect outcome.exit_code == 1 and read_file("out/song.ly") is none
    expect rows_under("References that", outcome.stdout)
      == [`/job/song.ly:2: the font "Alpha" comes from two files, which can't share a folder`]
  })
}

test "a music font's file that would lose its name stops the copy" with scenarios {
  with_machine(() => {
    write_file("/art/quill-20.otf", sample_font("Quill-20"))
    write_file("/old/quill-20.otf", sample_font("Quill Draft"))
    write_file("a.ly", `fonts.music = "quill"`)
    write_file("b.ly", `#(ly:font-config-add-directory "/old") fonts.music = "quill"`)
    outcome = run_command("a.ly b.ly --fonts /art --to sent --yes")
    expect outcome.exit_code == 1
    expect outcome.stdout.contains(
      "a.ly:1: the music font's file quill-20.otf is found by its name, which its copy can't keep"
    )
  })
}

// Withholding fonts

test "restricted fonts are listed, and their places are left empty" with scenarios {
  with_machine(() => {
    write_file("/art/free.otf", sample_font("Free"))
    write_file("/art/locked.otf", sample_font("Locked", flags: 2))
    write_file("/art/ours.otf", sample_font("House Serif"))
    names = ["free", "locked", "ours"]
    write_file("a.ly", names.map(name => "#(ly:font-config-add-font \"/art/{name}.otf\")").join(""))

    outcome = run_command("a.ly --to sent --yes --restrict 'House*'")
    expect outcome.stdout.ends_with("""
      Fonts that can't be passed on:
        Locked Regular       /art/locked.otf  marked as under a restricted licence
        House Serif Regular  /art/ours.otf    restricted by the publisher

      """)
    expect read_file("sent/READ-ME.txt") == """
      Run LilyPond from this folder, on:
        a.ly

      These fonts can't be passed on. Put your own licensed copies where shown:
        Locked Regular       fonts/locked.otf  marked as under a restricted licence
        House Serif Regular  fonts/ours.otf    restricted by the publisher

      """
    expect read_file("sent/a.ly") == read_file("a.ly")?.replace("/art/", "fonts/")
    expect names.map(name => read_file_bytes("sent/fonts/{name}.otf"))
      == [sample_font("Free"), none, none]
  })
}

test "allowing a font lifts a doubt about its licence, but not a restriction" with scenarios {
  with_machine(() => {
    write_file(
      "/job/song.ly",
      `\paper { fonts.music = "quill" fonts.serif = "Ours, Doubt, Locked" }`,
    )
    write_file("/type/quill-20.otf", sample_font("Quill-20"))
    write_file("/type/quill-brace.otf", sample_font("Quill-Brace"))
    write_file("/type/ours.otf", sample_font("Ours", flags: 4))
    write_file("/type/doubt.otf", sample_font("Doubt", flags: 4))
    write_file("/type/locked.otf", sample_font("Locked", flags: 2))
    outcome = gather_song("--fonts /type --allow Ours --allow Locked")
    expect outcome.exit_code == 0
    expect copied_fonts(outcome.stdout)
      == ["/type/quill-20.otf", "/type/quill-brace.otf", "/type/ours.otf"]
    expect rows_under("Fonts that can't", outcome.stdout) == [
      "Doubt Regular /type/doubt.otf marked as only for embedding in documents",
      "Locked Regular /type/locked.otf marked as under a restricted licence",
    ]
  })
}

test "a face is restricted by the name that a font menu or a PDF shows" with scenarios {
  with_machine(() => {
    names: List<(u16, Str)> = [
      (6, "MinionPro-SemiboldIt"),
      (16, "Minion Pro"),
      (17, "Semibold Italic"),
    ]

    more_names = names.map(((id, text)) => NameRecord { id, text })
    write_file("/art/m.otf", sample_font("Minion Pro SmBd", "Italic", more_names: more_names))
    write_file("a.ly", `fonts.serif = "Minion Pro"`)
    name = each("Minion Pro Semibold Italic", "MinionPro-SemiboldIt")
    expect_withheld("--fonts /art --restrict '{name}'")
  })
}

test "an old Macintosh font is restricted by a name with an accent" with scenarios {
  with_machine(() => {
    write_file("/art/f.ttf", sample_font("Façade", is_macintosh: true))
    write_file("a.ly", `#(ly:font-config-add-font "/art/f.ttf")`)
    expect_withheld("--restrict Façade")
  })
}

test "a music font is restricted by the name that the score asks for" with scenarios {
  with_machine(() => {
    write_file("/art/beethoven-20.otf", sample_font("Beethoven-20"))
    write_file("a.ly", `fonts.music = "beethoven"`)
    expect_withheld("--fonts /art --restrict Beethoven")
  })
}

test "a restriction that's typed another way isn't quietly ignored" with scenarios {
  with_machine(() => {
    write_file("/art/h.otf", sample_font("House Serif"))
    write_file("a.ly", `#(ly:font-config-add-font "/art/h.otf")`)
    write_file("ours.conf", "restrict {each("“House Serif”", "Minion*, House*", "= House Serif")}")
    expect run_command("a.ly -c ours.conf --to sent --yes").exit_code == 2

    write_file("ours.conf", "restrict {each("House\u{a0}Serif", "House?Serif")}")
    expect_withheld("-c ours.conf")
  })
}

test "allowing every font doesn't let out a restricted one whose names can't be read"
    with scenarios {
  with_machine(() => {
    write_file("/art/mor.pfa", "%!PS-AdobeFont-1.0: Minion-Regular\n/FamilyName (Minion) def\n")
    write_file("a.ly", `#(ly:font-config-add-font "/art/mor.pfa")`)
    outcome = run_command("a.ly --to sent --yes --restrict 'Minion*' --allow '*'")
    expect outcome.exit_code == 0 and read_file("sent/fonts/mor.pfa") is none
    expect rows_under("Fonts that can't", outcome.stdout)
      == ["mor.pfa /art/mor.pfa its names can't be read, and may be restricted"]
  })
}

test "a PostScript font that Scheme reads is restricted by its file's name" with scenarios {
  with_machine(() => {
    write_file("/art/Bought.ps", "%!PS-Adobe-3.0 Resource-Font\n/FontName /Bought def\n")
    write_file("a.ly", `#(ly:gulp-file "/art/Bought.ps")`)
    expect_withheld("--restrict 'Bought*'")
  })
}

test "a restricted font can't travel as something else" with scenarios {
  with_machine(() => {
    write_file("/art/x.eps", sample_font("Locked", flags: 2))
    (command, exit_code) = each((`\epsfile #X #1`, 0), (`\verbatim-file`, 0), (`\include`, 2))
    write_file("a.ly", "{command} \"/art/x.eps\"")
    expect run_command("a.ly --to sent --yes").exit_code == exit_code
    expect ["", "graphics/", "fonts/"].all(folder => read_file_bytes("sent/{folder}x.eps") is none)
  })
}

test "a font that's restricted by its file's name doesn't leave as its duplicate" with scenarios {
  with_alpha(() => {
    for name in ["Alpha.ttf", "Alpha copy.ttf"] {
      write_file("/faces/{name}", sample_font("Alpha"))
    }

    outcome = gather_song("--restrict Alpha.ttf")
    expect outcome.exit_code == 0 and outcome.stdout.starts_with("To copy into out (1 file,")
    expect rows_under("Fonts that can't", outcome.stdout)
      == ["Alpha Regular /faces/Alpha copy.ttf restricted by the publisher"]
  })
}

// Restrictions that match no font

test "a restriction that matches no font is pointed out, once" with scenarios {
  with_machine(() => {
    write_file("score.ly", `\paper { fonts.serif = "Minion Pro" }`)
    write_file("gather.conf", "restrict Sabon*\nrestrict Minion\n")
    write_file("fonts/MinionPro-Regular.otf", sample_font("Minion Pro"))
    write_file("fonts/Sabon-Regular.otf", sample_font("Sabon"))
    outcome = run_command("score.ly --to out --yes --fonts fonts --restrict Minion -c gather.conf")
    expect outcome.exit_code == 0
    expect outcome.stderr == "gather: restrict \"Minion\" matches no font\nGathered into out.\n"
    expect read_file_bytes("out/fonts/MinionPro-Regular.otf") == sample_font("Minion Pro")
  })
}

test "any font in a graphic or a font folder counts as a match, and the rest come before the question"
    with scenarios {
  with_machine(() => {
    write_file("a.ly", `#(ly:font-config-add-font "free.otf") \epsfile #X #9 "a.eps"`)
    write_file("free.otf", sample_font("Free"))
    write_file("a.eps", "%!/FontName/Minion-Bold/FontName/Sabon")
    write_file("/type/old/bembo.pfb", "in no known format")
    write_file("/type/licence.txt", "")
    rules = ["licence*", "Sabon", "Bembo*", "a.eps", "Minion"].map(name => " --restrict '{name}'")
    expect run_command("a.ly --fonts /type --to sent --incomplete{rules.join("")}").stderr == """
      gather: restrict "licence*" matches no font
      gather: restrict "a.eps" matches no font

      Copy these files? [y/N]
      gather: nothing was copied

      """
  })
}

test "looking for a restriction's font goes on past what can't be read" with scenarios {
  with_machine(() => {
    write_file("a.ly", `#(ly:font-config-add-font "free.otf")`)
    write_file("free.otf", sample_font("Free"))
    write_file("/type/a/1.otf", sample_font("Hidden"))
    write_file("/type/b/2.otf", sample_font("Sabon"))
    denied: Text = each("/type/a", "/type/a/1.otf")
    main_host().edit_disk(disk => { disk.denied = [denied] })
    outcome = run_command("a.ly --fonts /type --restrict Sabon --restrict Hidden --to sent -n")
    expect outcome.exit_code == 0
    expect outcome.stderr == "gather: restrict \"Hidden\" matches no font\n"
  })
}

// All of that, against a model

test "each font that's needed is either copied or listed, as the office's rules say" (
  office: FontOffice,
) with scenarios {
  set_time_limit(120s)
  with_machine(() => {
    office.write((path, contents) => write_file(path, contents))
    needs = office.needs()
    preview = run_command("{office.arguments()} --to sent --preview")
    expect preview.exit_code == if needs.has_problem { 1 } else { 0 }
    outcome = run_command("{office.arguments()} --to sent --yes --incomplete")
    expect outcome.exit_code == 0 and outcome.stdout == preview.stdout
    expect preview.stderr.starts_with(office.warnings())
    expect outcome.stderr == "{office.warnings()}Gathered into sent.\n"

    note = read_file("sent/READ-ME.txt") else panic("there's always a note")
    noted = rows_under("These fonts can't be passed on", note)
    var withheld = List<Text>()
    for file in all_font_files() {
      places = ["fonts/{file.name()}", "fonts/{file.shelf.name}-{file.name()}"]
      copies = places.count(place => read_file_bytes("sent/{place}") == file.contents())
      if not needs.files.has(file) {
        expect copies == 0
      } else if office.objection(file) is some(reason) {
        withheld.push("{file.title()} {file.path()} {reason}")
        expect copies == 0 and places.any(place => noted.has("{file.title()} {place} {reason}"))
      } else {
        expect copies == 1
      }
    }

    expect rows_under("Fonts that can't be passed on", preview.stdout).sorted() == withheld.sorted()
    expect noted.size == withheld.size
    copied = rows_under("To copy", preview.stdout)
    expect copied.size == 3 + needs.files.size - withheld.size

    absent = needs.absent.map(family => copy family.title).sorted()
    expect rows_under("Fonts that aren't in any", preview.stdout).sorted() == absent
    expect rows_under("These fonts are used too", note).sorted() == absent

    // A score that needs a font from a folder says where that folder is now.
    for name, lines in Map.of_pairs([
      ("first", office.first_score),
      ("second", office.second_score),
    ]) {
      expect read_file("sent/{name}.ly")?.contains(`add-directory "fonts"`)
        == (office.finds_a_font(lines) or lines.any(line => line is :add_folder(_)))

      // Only its first command is sure to run, and before any font is looked up.
      expect read_file("sent/{name}.ly")?.starts_with(`#(ly:font-config-add-directory "fonts")`)
        == (office.finds_a_font(lines) or lines is [:add_folder(_), ..])
    }
  })
}
