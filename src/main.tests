// These tests run the real main on a simulated machine.
import tasks
import ./font_office { FontOffice, all_font_files }
import ./graphic_office { GraphicOffice, all_spots }
import ./sample_fonts { NameRecord, collection, sample_font }
import server/scenarios {
  CommandResult, check_all_or_nothing, check_concurrent, count_files_containing, main_host,
  read_file, read_file_bytes, run_command, start_command, write_file,
}

fn with_office(scene: fn()) {
  files: List<(Str, [u8])> = [
    (
      "/job/score.ly",
      `\include "english.ly" \include "style.ily" \include "viola/notes.ily" \include "cello/notes.ily"`,
    ),
    ("/job/viola/notes.ily", `\include "style.ily" c4`),
    ("/job/cello/notes.ily", "d4"),
    ("/house/style.ily", `\markup \epsfile #X #20 #"/art/our logo.eps"`),
    ("/house/unused.ily", ""),
    ("/art/our logo.eps", "%!PS"),
  ]

  scenarios.run(main, autostart: false, files: files, scene)
}

const job = "/job/score.ly -I /house --to sent"

const job_preview = """
  To copy into sent (5 files, 169 B):
    score.ly               from /job/score.ly
    style.ily              from /house/style.ily
    viola-notes.ily        from /job/viola/notes.ily
    cello-notes.ily        from /job/cello/notes.ily
    graphics/our logo.eps  from /art/our logo.eps

  """

test "the preview shows where each file goes" with scenarios {
  with_office(() => {
    expect run_command("{job} --preview", input: "y\n") == CommandResult { stdout: job_preview }
    expect read_file("sent/score.ly") is none
  })
}

test "the preview shows what can't be followed" with scenarios {
  with_office(() => {
    outcome = run_command("/job/score.ly --to sent --yes")
    expect outcome.exit_code == 1 and read_file("sent/score.ly") is none
    expect outcome.stdout.contains(
      `/job/score.ly:1: "style.ily" isn't anywhere in the search order`
    )
  })
}

test "each kind of problem stops the copy, and is explained" with scenarios {
  with_office(() => {
    (source, message) = each(
      (`\include \name`, `can't tell what \include uses without running it`),
      (`\postscript #"(/art/x.eps) run"`, `can't tell what \postscript uses without running it`),
      (`#(ly:font-config-add-directory "gone")`, `"gone" isn't anywhere in the search order`),
      (
        `\include "notes.ily"`,
        `"notes.ily" leads to different files, depending on what includes this one`,
      ),
      (
        "#(ly:set-option 'relative-includes #f)",
        "relative-includes is set here, and disagrees with the search order",
      ),
    )
    write_file("/house/style.ily", source)
    write_file("/job/cello/notes.ily", `\include "style.ily"`)
    outcome = run_command("/job/viola/notes.ily /job/cello/notes.ily -I /house --to sent --yes")
    expect outcome.exit_code == 1 and read_file("sent/READ-ME.txt") is none
    expect rows_under("References that", outcome.stdout) == ["/house/style.ily:1: {message}"]
  })
}

test "relative-includes is noticed when its quote is spelled out" with scenarios {
  with_office(() => {
    write_file(
      "score.ly",
      "#(ly:set-option (quote relative-includes) #f)\n\\include \"p/layout.ily\"\n",
    )
    write_file("p/layout.ily", `\include "notes.ily"`)
    write_file("p/notes.ily", `{ c4 }`)
    write_file("notes.ily", `{ d4 }`)
    outcome = run_command("score.ly --to out --yes")
    expect outcome.exit_code == 1 and outcome.stderr.contains("followed")
    expect rows_under("References that", outcome.stdout) is [row]
      and row.ends_with(
        "/score.ly:1: relative-includes is set here, and disagrees with the search order"
      )
  })
}

test "a graphic that's only used if its old path exists stops the copy" with scenarios {
  with_office(() => {
    logo = `"/art/our logo.eps"`
    write_file("/job/a.ly", "#(if (file-exists? {logo}) (markup #:epsfile X 20 {logo}))")
    outcome = run_command("/job/a.ly --to sent --yes")
    expect outcome.exit_code == 1
    expect rows_under("References that", outcome.stdout)
      == ["/job/a.ly:1: can't tell what file-exists? uses without running it"]
  })
}

test "a search or font folder has to be a folder" with scenarios {
  with_office(() => {
    outcome = run_command("{job} {each("-I", "--fonts")} {each("/gone", "/job/score.ly")} --yes")
    expect outcome.exit_code == 2 and read_file("sent/score.ly") is none
  })
}

test "a Scheme module stops the copy, unless it comes with LilyPond" with scenarios {
  with_office(() => {
    folder = each("house", "scm")
    write_file("/house/{folder}/tools.scm", "")
    write_file("/job/a.ly", "#(use-modules (ice-9 regex) (lily)\n ({folder} tools)\n (lost))")
    outcome = run_command("/job/a.ly -I /house --to sent --yes")
    expect outcome.exit_code == 1
    expect outcome.stdout.ends_with("""
      References that can't be followed:
        /job/a.ly:2: {folder}/tools.scm is used as a Scheme module, and modules aren't gathered
        /job/a.ly:3: lost.scm is used as a Scheme module, and modules aren't gathered

      """)
  })
}

test "a score that can't be read is reported" with scenarios {
  with_office(() => {
    expect run_command("gone.ly --to sent")
      == CommandResult { exit_code: 2, stderr: "gather: gone.ly: no such file or folder\n" }
    expect run_command("/job --to sent")
      == CommandResult { exit_code: 2, stderr: "gather: /job: it's a folder\n" }
  })
}

test "once the user agrees, the files are copied and their references rewritten" with scenarios {
  with_office(() => {
    expect run_command(job, input: each("y\n", " YES\r\n")) == CommandResult {
      stdout: job_preview,
      stderr: "\nCopy these files? [y/N]\nGathered into sent.\n",
    }

    expect read_file("sent/score.ly")
      == `\include "english.ly" \include "style.ily" \include "viola-notes.ily" \include "cello-notes.ily"`
    expect read_file("sent/style.ily") == `\markup \epsfile #X #20 #"graphics/our logo.eps"`
    expect read_file("sent/viola-notes.ily") == `\include "style.ily" c4`
    expect read_file("sent/cello-notes.ily") == "d4"
    expect read_file("sent/graphics/our logo.eps") == "%!PS"
    expect read_file("sent/unused.ily") is none
  })
}

test "any other answer copies nothing" with scenarios {
  with_office(() => {
    expect run_command(job, input: each("", "\n", "n\n", "yesterday\n")).exit_code == 1
    expect read_file("sent/score.ly") is none
  })
}

test "a destination that exists is left alone" with scenarios {
  with_office(() => {
    destination = each("/job", "/job/score.ly")
    outcome = run_command("/job/score.ly -I /house --to {destination} --yes")
    expect outcome.exit_code == 3
    expect outcome.stderr == "gather: can't make {destination}: it already exists\n"
  })
}

test "a destination with no folder above it is refused after the preview, and before the question"
    with scenarios {
  with_office(() => {
    write_file("score.ly", `{ c4 }`)
    if each(false, true) { write_file("a/b", "not a folder\n") }
    outcome = run_command("score.ly --to a/b/c {each("--preview", "")}", input: "n\n")
    expect outcome.exit_code == 3 and outcome.stdout.starts_with("To copy into a/b/c")
    expect outcome.stderr == "gather: can't make a/b/c: there's no folder a/b\n"
  })
}

table Step | text: Str {
  folder   | "job"
  file     | "a.ly"
  absent   | "new"
  same     | "."
  up       | ".."
  empty    | ""
}

type Steps = List<Step> where it.size <= 4

test "the preview approves a destination, and the question is asked, only if it can be made" (
  steps: Steps,
) with scenarios {
  with_office(() => {
    write_file("/a.ly", "c4")
    command = "/a.ly --to /{steps.map(step => step.text).join("/")}"
    preview = run_command("{command} --preview")
    outcome = run_command(command, input: "y\n")
    expect outcome.exit_code is 0 | 3 and preview.exit_code == outcome.exit_code
    expect outcome.stderr.contains("[y/N]") == (outcome.exit_code == 0)
  })
}

test "a destination that can be made is, however it's spelled" with scenarios {
  with_office(() => {
    destination = each("/art/sent/", "/art//sent//", "/job/../art/./sent", "../art/sent")
    expect run_command("/job/cello/notes.ily --to {destination} --yes").exit_code == 0
    expect read_file("/art/sent/notes.ily") == "d4"
  })
}

test "nothing is copied if a file changes after the preview" with scenarios {
  with_office(() => {
    process = start_command(job)
    _ = tasks.sleep(10s)
    write_file(each("/house/style.ily", "/art/our logo.eps"), "edited")
    process.type_text("y\n")
    expect process.wait_for_exit(1m) == 3
    expect read_file("sent/score.ly") is none
  })
}

test "nothing is copied if the preview can't be shown" with scenarios {
  with_office(() => {
    process = start_command("{job} --yes")
    process.close_output()
    expect process.wait_for_exit(1m) == 3
    expect read_file("sent/score.ly") is none
  })
}

test "whatever fails, there's the whole folder or none" with scenarios {
  with_office(() => check_all_or_nothing("/house/style.ily --to sent --yes"))
}

test "two runs with one destination don't mix their files" with scenarios {
  with_office(() => {
    check_concurrent(
      "/house/style.ily --to sent --yes",
      "/job/cello/notes.ily --to sent --yes",
      busy: ["busy"],
    )
  })
}

test "restricted fonts are listed, and their places are left empty" with scenarios {
  with_office(() => {
    write_file("/art/free.otf", sample_font("Free"))
    write_file("/art/locked.otf", sample_font("Locked", flags: 2))
    write_file("/art/ours.otf", sample_font("House Serif"))
    names = ["free", "locked", "ours"]
    write_file("a.ly", names.map(name => "#(ly:font-config-add-font \"/art/{name}.otf\")").join(""))

    outcome = run_command("a.ly --to sent --yes --restrict 'House*'")
    expect outcome.stdout.ends_with("""
      Fonts that can't be passed on:
        Locked Regular       /art/locked.otf  marked as under a restricted licence
        House Serif Regular  /art/ours.otf    restricted by the publisher

      """)
    expect read_file("sent/READ-ME.txt") == """
      Run LilyPond from this folder, on:
        a.ly

      These fonts can't be passed on. Put your own licensed copies where shown:
        Locked Regular       fonts/locked.otf  marked as under a restricted licence
        House Serif Regular  fonts/ours.otf    restricted by the publisher

      """
    expect read_file("sent/a.ly") == read_file("a.ly")?.replace("/art/", "fonts/")
    expect names.map(name => read_file_bytes("sent/fonts/{name}.otf"))
      == [sample_font("Free"), none, none]
  })
}

// Gathers a.ly, and expects that the one font that it needs is listed and isn't copied.
fn expect_withheld(options: Str) {
  outcome = run_command("a.ly --to sent --yes {options}")
  expect outcome.exit_code == 0 and outcome.stdout.starts_with("To copy into sent (1 file,")
  expect rows_under("Fonts that can't", outcome.stdout) is [row]
    and row.ends_with("restricted by the publisher")
}

test "a face is restricted by the name that a font menu or a PDF shows" with scenarios {
  with_office(() => {
    names: List<(u16, Str)> = [
      (6, "MinionPro-SemiboldIt"),
      (16, "Minion Pro"),
      (17, "Semibold Italic"),
    ]

    more_names = names.map(((id, text)) => NameRecord { id, text })
    write_file("/art/m.otf", sample_font("Minion Pro SmBd", "Italic", more_names: more_names))
    write_file("a.ly", `fonts.serif = "Minion Pro"`)
    name = each("Minion Pro Semibold Italic", "MinionPro-SemiboldIt")
    expect_withheld("--fonts /art --restrict '{name}'")
  })
}

test "an old Macintosh font is restricted by a name with an accent" with scenarios {
  with_office(() => {
    write_file("/art/f.ttf", sample_font("Façade", is_macintosh: true))
    write_file("a.ly", `#(ly:font-config-add-font "/art/f.ttf")`)
    expect_withheld("--restrict Façade")
  })
}

test "a music font is restricted by the name that the score asks for" with scenarios {
  with_office(() => {
    write_file("/art/beethoven-20.otf", sample_font("Beethoven-20"))
    write_file("a.ly", `fonts.music = "beethoven"`)
    expect_withheld("--fonts /art --restrict Beethoven")
  })
}

test "a restriction that's typed another way isn't quietly ignored" with scenarios {
  with_office(() => {
    write_file("/art/h.otf", sample_font("House Serif"))
    write_file("a.ly", `#(ly:font-config-add-font "/art/h.otf")`)
    write_file("ours.conf", "restrict {each("“House Serif”", "Minion*, House*", "= House Serif")}")
    expect run_command("a.ly -c ours.conf --to sent --yes").exit_code == 2

    write_file("ours.conf", "restrict {each("House\u{a0}Serif", "House?Serif")}")
    expect_withheld("-c ours.conf")
  })
}

test "allowing every font doesn't let out a restricted one whose names can't be read"
    with scenarios {
  with_office(() => {
    write_file("/art/mor.pfa", "%!PS-AdobeFont-1.0: Minion-Regular\n/FamilyName (Minion) def\n")
    write_file("a.ly", `#(ly:font-config-add-font "/art/mor.pfa")`)
    outcome = run_command("a.ly --to sent --yes --restrict 'Minion*' --allow '*'")
    expect outcome.exit_code == 0 and read_file("sent/fonts/mor.pfa") is none
    expect rows_under("Fonts that can't", outcome.stdout)
      == ["mor.pfa /art/mor.pfa its names can't be read, and may be restricted"]
  })
}

test "a PostScript font that Scheme reads is restricted by its file's name" with scenarios {
  with_office(() => {
    write_file("/art/Bought.ps", "%!PS-Adobe-3.0 Resource-Font\n/FontName /Bought def\n")
    write_file("a.ly", `#(ly:gulp-file "/art/Bought.ps")`)
    expect_withheld("--restrict 'Bought*'")
  })
}

test "a restricted font can't travel as something else" with scenarios {
  with_office(() => {
    write_file("/art/x.eps", sample_font("Locked", flags: 2))
    (command, exit_code) = each((`\epsfile #X #1`, 0), (`\verbatim-file`, 0), (`\include`, 2))
    write_file("a.ly", "{command} \"/art/x.eps\"")
    expect run_command("a.ly --to sent --yes").exit_code == exit_code
    expect ["", "graphics/", "fonts/"].all(folder => read_file_bytes("sent/{folder}x.eps") is none)
  })
}

test "fonts that are asked for by name are gathered, and the score is told where" with scenarios {
  with_office(() => {
    write_file("/art/free.otf", sample_font("Free"))
    write_file("/art/locked.otf", sample_font("Locked", flags: 2))
    settings = `fonts.serif = "Free, Locked, Lost, serif"`
    mark = each("", "\u{feff}")
    write_file("a.ly", "{mark}{settings}")

    outcome = run_command("a.ly --fonts /art --to sent --yes")
    expect outcome.stdout.ends_with("""
      Fonts that can't be passed on:
        Locked Regular  /art/locked.otf  marked as under a restricted licence

      Fonts that aren't in any font folder:
        Lost

      """)
    expect read_file("sent/a.ly") == "{mark}#(ly:font-config-add-directory \"fonts\") {settings}"
    expect read_file_bytes("sent/fonts/locked.otf") is none

    // The new folder needs no search order, and gathering it again changes nothing.
    expect run_command("sent/a.ly --to again --yes").exit_code == 0
    expect read_file("again/a.ly") == read_file("sent/a.ly")
    expect read_file_bytes("again/fonts/free.otf") == sample_font("Free")
  })
}

test "a score is told where its fonts are, even if it adds a folder in code that never runs"
    with scenarios {
  with_office(() => {
    write_file("/art/free.otf", sample_font("Free"))
    source = `#(if draft (ly:font-config-add-directory "/house")) fonts.serif = "Free"`
    write_file("a.ly", source)
    expect run_command("a.ly --fonts /art --to sent --yes").exit_code == 0
    expect read_file("sent/a.ly")
      == `#(ly:font-config-add-directory "fonts") ` + source.replace("/house", "fonts")
  })
}

test "a number that's set under fonts doesn't stop the copy" with scenarios {
  with_office(() => {
    source = "fonts.size = 12\nfonts.small = #9.5\n\{ c4 }\n"
    write_file("score.ly", source)
    outcome = run_command("score.ly --to out --yes")
    expect outcome.exit_code == 0 and outcome.stderr == "Gathered into out.\n"
    expect read_file("out/score.ly") == source
  })
}

test "a music font's file that would lose its name stops the copy" with scenarios {
  with_office(() => {
    write_file("/art/quill-20.otf", sample_font("Quill-20"))
    write_file("/old/quill-20.otf", sample_font("Quill Draft"))
    write_file("a.ly", `fonts.music = "quill"`)
    write_file("b.ly", `#(ly:font-config-add-directory "/old") fonts.music = "quill"`)
    outcome = run_command("a.ly b.ly --fonts /art --to sent --yes")
    expect outcome.exit_code == 1
    expect outcome.stdout.contains(
      "a.ly:1: the music font's file quill-20.otf is found by its name, which its copy can't keep"
    )
  })
}

test "a configuration file's folders start from it, and come after the command line's"
    with scenarios {
  with_office(() => {
    write_file("/house/office.conf", "search .\n")
    command = "/job/score.ly -c /house/office.conf --to sent --preview"
    expect run_command(command) == CommandResult { stdout: job_preview }

    write_file("/art/style.ily", "")
    expect run_command("{command} -I /art").stdout.contains("from /art/style.ily")
    expect run_command("{command} --restrict /art/a.otf").exit_code == 2

    write_file("/house/office.conf", "serch .\n")
    expect run_command(command) == CommandResult {
      exit_code: 2,
      stderr: "gather: /house/office.conf:1: there's no setting called serch\n",
    }
  })
}

test "with --incomplete, a missing file's reference is listed, and reaches no other"
    with scenarios {
  with_office(() => {
    write_file("a.ly", `\include "notes.ily" \include "/job/cello/notes.ily"`)
    expect run_command("a.ly --to sent --yes --incomplete").exit_code == 0
    expect read_file("sent/a.ly") == `\include "notes.ily" \include "cello-notes.ily"`
    expect read_file("sent/READ-ME.txt") == """
      Run LilyPond from this folder, on:
        a.ly

      These references couldn't be followed, and are left as they were:
        a.ly:1: "notes.ily" isn't anywhere in the search order

      """
  })
}

// Returns the rows below a heading, with one space between their words.
fn rows_under(heading: Str, text: Str) -> List<Text> {
  section = text.split_text("\n\n").first_where(part => part.starts_with(heading)) else return []
  section.lines()[1..].map(line => line.words().list().join(" "))
}

test "each font that's needed is either copied or listed, as the office's rules say" (
  office: FontOffice,
) with scenarios {
  set_time_limit(120s)
  scenarios.run(main, autostart: false, () => {
    office.write((path, contents) => write_file(path, contents))
    needs = office.needs()
    preview = run_command("{office.arguments()} --to sent --preview")
    expect preview.exit_code == if needs.has_problem { 1 } else { 0 }
    outcome = run_command("{office.arguments()} --to sent --yes --incomplete")
    expect outcome.exit_code == 0 and outcome.stdout == preview.stdout
    expect preview.stderr.starts_with(office.warnings())
    expect outcome.stderr == "{office.warnings()}Gathered into sent.\n"

    note = read_file("sent/READ-ME.txt") else panic("there's always a note")
    noted = rows_under("These fonts can't be passed on", note)
    var withheld = List<Text>()
    for file in all_font_files() {
      places = ["fonts/{file.name()}", "fonts/{file.shelf.name}-{file.name()}"]
      copies = places.count(place => read_file_bytes("sent/{place}") == file.contents())
      if not needs.files.has(file) {
        expect copies == 0
      } else if office.objection(file) is some(reason) {
        withheld.push("{file.title()} {file.path()} {reason}")
        expect copies == 0 and places.any(place => noted.has("{file.title()} {place} {reason}"))
      } else {
        expect copies == 1
      }
    }

    expect rows_under("Fonts that can't be passed on", preview.stdout).sorted() == withheld.sorted()
    expect noted.size == withheld.size
    copied = rows_under("To copy", preview.stdout)
    expect copied.size == 3 + needs.files.size - withheld.size

    absent = needs.absent.map(family => copy family.title).sorted()
    expect rows_under("Fonts that aren't in any", preview.stdout).sorted() == absent
    expect rows_under("These fonts are used too", note).sorted() == absent

    // A score that needs a font from a folder says where that folder is now.
    for name, lines in Map.of_pairs([
      ("first", office.first_score),
      ("second", office.second_score),
    ]) {
      expect read_file("sent/{name}.ly")?.contains(`add-directory "fonts"`)
        == (office.finds_a_font(lines) or lines.any(line => line is :add_folder(_)))

      // Only its first command is sure to run, and before any font is looked up.
      expect read_file("sent/{name}.ly")?.starts_with(`#(ly:font-config-add-directory "fonts")`)
        == (office.finds_a_font(lines) or lines is [:add_folder(_), ..])
    }
  })
}

test "a graphic that holds a restricted font stops the copy" with scenarios {
  with_office(() => {
    write_file("/job/score.ly", `\markup \epsfile #X #20 "logo.eps"`)
    write_file(
      "/job/logo.eps",
      "%!PS-Adobe-3.0 EPSF-3.0\n%%BeginResource: font MinionPro-Regular\n%%EndResource\n",
    )
    outcome = run_command("/job/score.ly --to out --yes --restrict 'Minion Pro'")
    expect outcome.exit_code == 1 and outcome.stderr.contains("followed")
    expect read_file("out/score.ly") is none
    expect rows_under("References that", outcome.stdout)
      == [`/job/score.ly:1: "logo.eps" holds the restricted font MinionPro-Regular`]
  })
}

test "with --incomplete, each reference to such a graphic is listed and left as written"
    with scenarios {
  with_office(() => {
    source = [
      `\markup \epsfile #X #20 "art/logo.eps"`,
      `#(define logo (ly:gulp-file "art/logo.eps"))`,
      `\markup \epsfile #X #20 "art/free.eps"`,
    ].join("\n")
    write_file("score.ly", source)
    write_file(
      "art/logo.eps",
      "%!PS-Adobe-3.0 EPSF-3.0\r%%BeginFont: ABCDEF+MinionPro-Bold\r%%EndFont\r",
    )
    write_file("art/free.eps", "%!PS-Adobe-3.0 EPSF-3.0\n%%BeginFont: Lato-Regular\n%%EndFont\n")

    outcome = run_command("score.ly --to out --yes --restrict 'Minion*' --allow '*' --incomplete")
    expect outcome.exit_code == 0 and outcome.stdout.starts_with("To copy into out (2 files,")
    expect read_file("out/score.ly") == source.replace("art/free", "graphics/free")
    expect read_file("out/graphics/free.eps") == read_file("art/free.eps")
    expect read_file("out/graphics/logo.eps") is none
    expect read_file("out/READ-ME.txt") == """
      Run LilyPond from this folder, on:
        score.ly

      These references couldn't be followed, and are left as they were:
        score.ly:1: "art/logo.eps" holds the restricted font MinionPro-Bold
        score.ly:2: "art/logo.eps" holds the restricted font MinionPro-Bold

      """
  })
}

test "a graphic that only mentions a restricted font is copied" with scenarios {
  with_office(() => {
    logo = """
      %!PS-Adobe-3.0 EPSF-3.0
      %%Title: MinionPro-Regular as outlines
      10 dict begin /FontName/Lato-Regular def end
      """
    write_file("score.ly", `\markup \epsfile #X #20 "logo.eps"`)
    write_file("logo.eps", logo)
    expect run_command("score.ly --to out --yes --restrict 'Minion*'").exit_code == 0
    expect read_file("out/graphics/logo.eps") == logo
  })
}

test "a file that holds a restricted font is listed and never copied, however it's reached" (
  office: GraphicOffice,
) with scenarios {
  set_time_limit(120s)
  scenarios.run(main, autostart: false, () => {
    office.write((path, contents) => write_file(path, contents))
    preview = run_command("{office.arguments()} --to sent --preview")
    outcome = run_command("{office.arguments()} --to sent --yes --incomplete")
    expect outcome.exit_code == 0 and outcome.stdout == preview.stdout

    score = read_file("sent/score.ly") else panic("the score is always copied")
    var problems = List<Text>(), copied = Set<Text>()
    for index, mention in office.mentions {
      line = score.lines()[index]
      path = line.split('"').list()[1]
      if office.objection(mention.spot) is some(font) {
        problems.push("score.ly:{index + 1}: \"{path}\" holds the restricted font {font}")
        expect line == mention.line() and read_file_bytes("sent/{path}") is none
      } else {
        copied.add(path)
        expect read_file_bytes("sent/{path}") == office.contents(mention.spot)
      }
    }

    note = read_file("sent/READ-ME.txt") else panic("there's always a note")
    expect rows_under("These references", note) == problems
    expect rows_under("References that", preview.stdout) == problems.map(row => "/job/{row}")
    expect preview.exit_code == if problems.is_empty() { 0 } else { 1 }
    expect rows_under("To copy", preview.stdout).size == 1 + copied.size
    for spot in all_spots() {
      if office.objection(spot) is not none { expect count_files_containing(spot.label()) == 1 }
    }
  })
}

test "a restriction that matches no font is pointed out, once" with scenarios {
  with_office(() => {
    write_file("score.ly", `\paper { fonts.serif = "Minion Pro" }`)
    write_file("gather.conf", "restrict Sabon*\nrestrict Minion\n")
    write_file("fonts/MinionPro-Regular.otf", sample_font("Minion Pro"))
    write_file("fonts/Sabon-Regular.otf", sample_font("Sabon"))
    outcome = run_command("score.ly --to out --yes --fonts fonts --restrict Minion -c gather.conf")
    expect outcome.exit_code == 0
    expect outcome.stderr == "gather: restrict \"Minion\" matches no font\nGathered into out.\n"
    expect read_file_bytes("out/fonts/MinionPro-Regular.otf") == sample_font("Minion Pro")
  })
}

test "any font in a graphic or a font folder counts as a match, and the rest come before the question"
    with scenarios {
  with_office(() => {
    write_file("a.ly", `#(ly:font-config-add-font "free.otf") \epsfile #X #9 "a.eps"`)
    write_file("free.otf", sample_font("Free"))
    write_file("a.eps", "%!/FontName/Minion-Bold/FontName/Sabon")
    write_file("/type/old/bembo.pfb", "in no known format")
    write_file("/type/licence.txt", "")
    rules = ["licence*", "Sabon", "Bembo*", "a.eps", "Minion"].map(name => " --restrict '{name}'")
    expect run_command("a.ly --fonts /type --to sent --incomplete{rules.join("")}").stderr == """
      gather: restrict "licence*" matches no font
      gather: restrict "a.eps" matches no font

      Copy these files? [y/N]
      gather: nothing was copied

      """
  })
}

test "looking for a restriction's font goes on past what can't be read" with scenarios {
  with_office(() => {
    write_file("a.ly", `#(ly:font-config-add-font "free.otf")`)
    write_file("free.otf", sample_font("Free"))
    write_file("/type/a/1.otf", sample_font("Hidden"))
    write_file("/type/b/2.otf", sample_font("Sabon"))
    denied: Text = each("/type/a", "/type/a/1.otf")
    main_host().edit_disk(disk => { disk.denied = [denied] })
    outcome = run_command("a.ly --fonts /type --restrict Sabon --restrict Hidden --to sent -n")
    expect outcome.exit_code == 0
    expect outcome.stderr == "gather: restrict \"Hidden\" matches no font\n"
  })
}

const duet = """
  \\include "style.ily"
  \\include "viola/notes.ily"
  \\include "cello/notes.ily"

  """

const duet_job = "/office/job/duet.ly -I /office/house"
const and_back = "--sent /sent --returned /back --to /out"
const bring_duet = "{duet_job} {and_back}"
const stopped = "gather: some changes can't be brought back: mend them, or pass --incomplete\n"

// The duet has been gathered into /sent, and /back has only the note so far.
fn with_duet(scene: fn()) {
  files: List<(Str, [u8])> = [
    ("/office/job/duet.ly", duet),
    ("/office/job/viola/notes.ily", "\{ c4 d e }\n"),
    ("/office/job/cello/notes.ily", "\{ c,2 g,4 }\n"),
    ("/office/house/style.ily", "\\markup \\epsfile #X #20 #\"logo.eps\"\n"),
    ("/office/house/logo.eps", "%!PS\n% logo\n"),
  ]

  scenarios.run(main, autostart: false, files: files, () => {
    expect run_command("{duet_job} --to /sent --yes").exit_code == 0
    send_back("READ-ME.txt")
    scene()
  })
}

fn send_back(name: Str, added: Str = "") {
  write_file(
    "/back/{name}",
    ((read_file("/sent/{name}") else panic("it wasn't sent")).bytes) + added,
  )
}

fn send_all_back() {
  for name in ["duet.ly", "style.ily", "viola-notes.ily", "cello-notes.ily", "graphics/logo.eps"] {
    send_back(name)
  }

  write_file("/back/duet.pdf", "%PDF\n")
}

test "corrected files come back under their originals' paths, once the user agrees" with scenarios {
  with_duet(() => {
    send_all_back()
    send_back("duet.ly", "% proofed\n")
    write_file("/back/viola-notes.ily", "\{ c4 d ees }\n")
    preview = """
      To copy into /out, to go over /office (2 files, 98 B):
        job/duet.ly          from duet.ly
        job/viola/notes.ily  from viola-notes.ily

      Left behind:
        duet.pdf

      """
    expect run_command("{bring_duet} --preview", input: "y\n") == CommandResult { stdout: preview }
    expect run_command(bring_duet, input: "n\n").exit_code == 1
    expect run_command(bring_duet, input: "y\n") == CommandResult {
      stdout: preview,
      stderr: "\nCopy these files? [y/N]\nBrought back into /out.\n",
    }

    expect read_file("/out/job/duet.ly") == duet + "% proofed\n"
    expect read_file("/out/job/viola/notes.ily") == "\{ c4 d ees }\n"
    expect run_command("{bring_duet} --preview").stderr
      == "gather: can't make /out: it already exists\n"
  })
}

test "new files go beside the score" with scenarios {
  with_duet(() => {
    coda = """
      \\include "style.ily"
      \\include "cello-notes.ily"
      \\markup \\epsfile #X #5 #"graphics/bow.eps"

      """
    send_back("duet.ly", "\\include \"coda.ily\"\n")
    write_file("/back/coda.ily", coda)
    write_file("/back/graphics/bow.eps", "%!PS\n% bow\n")
    outcome = run_command("{bring_duet} --yes")
    expect outcome.exit_code == 0 and rows_under("To copy", outcome.stdout).size == 3
    expect read_file("/out/job/duet.ly") == duet + "\\include \"coda.ily\"\n"
    expect read_file("/out/job/coda.ily") == coda.replace("cello-", "/office/job/cello/")
    expect read_file("/out/job/graphics/bow.eps") == "%!PS\n% bow\n"
  })
}

test "a file that both sides changed stops the return, or is left out" with scenarios {
  with_duet(() => {
    write_file("/office/job/viola/notes.ily", "\{ c4 d f }\n")
    write_file(
      "/office/house/style.ily",
      "\\markup \\epsfile #X #20 #\"logo.eps\"\n% new margins\n",
    )
    write_file("/back/viola-notes.ily", "\{ c4 d ees }\n")
    write_file("/back/cello-notes.ily", "\{ c,2 aes,4 }\n")
    preview = """
      To copy into /out, to go over /office (1 file, 14 B):
        job/cello/notes.ily  from cello-notes.ily

      Can't be brought back:
        viola-notes.ily has changed in the office

      """
    expect run_command("{bring_duet} --yes")
      == CommandResult { exit_code: 1, stdout: preview, stderr: stopped }
    expect run_command("{bring_duet} --yes --incomplete")
      == CommandResult { stdout: preview, stderr: "Brought back into /out.\n" }
    expect read_file("/out/job/cello/notes.ily") == "\{ c,2 aes,4 }\n"
    expect read_file("/out/job/viola/notes.ily") is none
  })
}

test "a new file that would hide the house style stops the return" with scenarios {
  with_office(() => {
    write_file(
      "/job/solo.ly",
      `\include "style.ily" \include "../old/style.ily" \include "notes.ily"`,
    )
    write_file("/job/notes.ily", "\{ c4 }\n")
    write_file("/house/style.ily", "% house\n")
    write_file("/old/style.ily", "% old\n")
    expect run_command("/job/solo.ly -I /house --to /sent --yes").exit_code == 0
    write_file("/back/notes.ily", "\\include \"style.ily\"\n\{ c4 }\n")
    write_file("/back/style.ily", "% the engraver's own\n")
    outcome = run_command("/job/solo.ly -I /house {and_back} --yes")
    expect outcome.exit_code == 1 and read_file("/out/job/notes.ily") is none
    expect rows_under("Can't be", outcome.stdout) == ["style.ily clashes with /house/style.ily"]
  })
}

test "the font command is removed, and the engraver's copy of a font is left behind"
    with scenarios {
  with_office(() => {
    song = "#(ly:font-config-add-font \"../type/bought.otf\")\n\\include \"style.ily\"\n\{ c4 }\n"
    write_file("/job/song.ly", song)
    write_file("/house/style.ily", `\paper { fonts.serif = "Free Serif" }`)
    write_file("/type/bought.otf", sample_font("Minion Pro"))
    write_file("/type/free.otf", sample_font("Free Serif"))
    settings = "/job/song.ly -I /house --fonts /type --restrict 'Minion Pro'"
    expect run_command("{settings} --to /sent --yes").exit_code == 0
    sent = read_file("/sent/song.ly") else panic("it wasn't sent")
    write_file("/back/song.ly", sent.replace("c4", "cis4"))
    write_file("/back/fonts/bought.otf", sample_font("Minion Pro"))

    outcome = run_command("{settings} {and_back} --yes")
    expect outcome.exit_code == 0 and read_file("/out/job/song.ly") == song.replace("c4", "cis4")
    expect rows_under("To copy", outcome.stdout) == ["job/song.ly from song.ly"]
    expect rows_under("Left behind", outcome.stdout) == ["fonts/bought.otf"]
  })
}

test "references that can't come back stop the return, or stay as written" with scenarios {
  with_duet(() => {
    notes = """
      \{ c4 d ees }
      \\include "../office/house/style.ily"
      \\markup \\epsfile #X #5 #"graphics/cue.eps"
      """
    write_file("/back/viola-notes.ily", notes)
    write_file("/back/graphics/cue.eps", "%!PS\n/FontName /MinionPro-It def\n")
    command = "{bring_duet} --restrict 'Minion Pro' --yes"
    outcome = run_command(command)
    expect outcome.exit_code == 1 and outcome.stderr == stopped
    expect rows_under("Can't be", outcome.stdout) == [
      `viola-notes.ily:2: "../office/house/style.ily" leads out of the returned project`,
      `viola-notes.ily:3: "graphics/cue.eps" holds the restricted font MinionPro-It`,
    ]

    expect run_command("{command} --incomplete").exit_code == 0
    expect read_file("/out/job/viola/notes.ily") == notes
    expect read_file("/out/job/graphics/cue.eps") is none
  })
}

test "if only the office changed a file, there's nothing to bring back" with scenarios {
  with_duet(() => {
    send_all_back()
    write_file("/office/job/viola/notes.ily", "\{ c4 d f }\n")
    expect run_command("{bring_duet} --yes") == CommandResult {
      stdout: "To copy into /out, to go over /office (0 files, 0 B):\n\nLeft behind:\n  duet.pdf\n",
      stderr: "Nothing to bring back.\n",
    }

    // This would be refused if the folder had been made.
    expect run_command("{duet_job} --to /out --preview").exit_code == 0
  })
}

test "SENT and BACK have to be two folders that have the score, and not FOLDER" with scenarios {
  with_duet(() => {
    options = each(
      "--sent /sent --to /out",
      "--returned /back --to /out",
      "--sent /gone --returned /back --to /out",
      "--sent /sent --returned /sent/duet.ly --to /out",
      "--sent /office --returned /back --to /out",
      "--sent /sent --returned /back --to /sent/graphics/out",
      "--sent /sent --returned /back --to /office/../back/a/out",
      "--sent /sent --returned /back --to /back",
    )
    outcome = run_command("{duet_job} {options} --yes")
    expect outcome.exit_code == 2 and outcome.stdout == ""
  })
}

test "nothing comes back if a file or its place changes after the preview" with scenarios {
  with_duet(() => {
    send_back("duet.ly", `\include "coda.ily"`)
    write_file("/back/coda.ily", "")
    process = start_command(bring_duet)
    _ = tasks.sleep(10s)
    write_file("{each("/back", "/office/job")}/{each("duet.ly", "coda.ily")}", "edited")
    process.type_text("y\n")
    expect process.wait_for_exit(1m) == 3
    expect read_file("/out/job/duet.ly") is none
  })
}

test "whatever fails, there's the whole folder of corrections or none" with scenarios {
  with_duet(() => {
    for name in ["duet.ly", "graphics/logo.eps"] { send_back(name, "% proofed\n") }
    check_all_or_nothing("{bring_duet} --yes")
  })
}

test "a file comes back though its path is very deep, or has a control character" with scenarios {
  with_office(() => {
    path = each("a\tb/", "d/".repeat(130)) + "a.ily"
    write_file("/job/{path}", "c4")
    write_file("/job/a.ly", "\\include \"{path}\"")
    expect run_command("/job/a.ly --to /sent --yes").exit_code == 0
    write_file("/back/a.ily", "d4")
    expect run_command("/job/a.ly {and_back} --yes").exit_code == 0
    expect read_file("/out/{path}") == "d4"
  })
}

const manuscript = "%PDF manuscript\n"
const song_note = "Run LilyPond from this folder, on:\n  song.ly\n"

fn with_song(scene: fn()) {
  files: List<(Str, [u8])> = [
    ("/job/song.ly", "\{ c4 d e }\n"),
    ("/scans/manuscript.pdf", manuscript),
  ]

  scenarios.run(main, autostart: false, files: files, scene)
}

fn gather_song(options: Str) -> CommandResult {
  run_command("/job/song.ly {options} --to out --yes")
}

fn noted_under(heading: Str) -> List<Text> {
  rows_under(heading, read_file("out/READ-ME.txt") else panic("there's always a note"))
}

// Whether nothing is at the path, not even an empty folder.
fn is_free(path: Str) -> Bool {
  run_command("/job/song.ly --to {path} --preview").exit_code == 0
}

test "an attachment is previewed, and then copied and noted once the user agrees" with scenarios {
  with_song(() => {
    command = "/job/song.ly --attach /scans/manuscript.pdf --to out"
    declined = run_command(command, input: "n\n")
    expect declined.exit_code == 1 and declined.stderr.contains("nothing was copied")
    expect is_free("out")

    expect run_command(command, input: "y\n") == CommandResult {
      stdout: """
        To copy into out (2 files, 27 B):
          song.ly                     from /job/song.ly
          attachments/manuscript.pdf  from /scans/manuscript.pdf

        """,
      stderr: "\nCopy these files? [y/N]\nGathered into out.\n",
    }

    expect read_file("out/attachments/manuscript.pdf") == manuscript
    expect read_file("out/READ-ME.txt")
      == "{song_note}\nAlso enclosed:\n  attachments/manuscript.pdf\n"
  })
}

test "a folder's hidden files and subfolders aren't attached, and it may have no others"
    with scenarios {
  with_song(() => {
    for name in [".DS_Store", "old/draft.pdf"] { write_file("pages/{name}", "x") }
    if each(false, true) {
      expect gather_song("--attach pages").exit_code == 0
      expect read_file("out/READ-ME.txt") == song_note and is_free("out/attachments")
      return
    }

    for name in ["page-2.pdf", "page-1.pdf"] { write_file("pages/{name}", "%PDF") }
    expect gather_song("--attach pages").exit_code == 0
    expect noted_under("Also enclosed:") == ["attachments/page-1.pdf", "attachments/page-2.pdf"]
  })
}

test "an attached sample's references are neither followed nor rewritten" with scenarios {
  with_song(() => {
    sample = "\\include \"parts/viola.ily\"\n\\include \"gone.ily\"\n"
    write_file("old/sample.ly", sample)
    write_file("old/parts/viola.ily", "\{ c4 }\n")
    outcome = gather_song("--attach old/sample.ly")
    expect outcome.exit_code == 0 and outcome.stdout.lines().size == 3
    expect read_file("out/attachments/sample.ly") == sample
  })
}

test "an attachment that's missing or can't be read stops the run, even with --incomplete"
    with scenarios {
  with_song(() => {
    main_host().edit_disk(disk => { disk.denied = ["/scans/manuscript.pdf"] })
    (path, named) = each(
      ("/scans/lost.pdf", "/scans/lost.pdf"),
      ("/scans/manuscript.pdf", "/scans/manuscript.pdf"),
      ("/scans", "/scans/manuscript.pdf"),
    )
    outcome = gather_song("--attach {path} --incomplete")
    expect outcome.exit_code == 2 and outcome.stderr.starts_with("gather: {named}: ")
    expect outcome.stdout == "" and is_free("out")
  })
}

test "the scores' files keep their places, and aren't copied again" with scenarios {
  with_song(() => {
    for name in ["song.ly", "READ-ME.txt"] { write_file("/old/{name}", "old") }
    outcome = gather_song("--attach /job --attach /old")
    expect outcome.exit_code == 0
      and rows_under("To copy", outcome.stdout) == [
        "song.ly from /job/song.ly",
        "attachments/old-READ-ME.txt from /old/READ-ME.txt",
        "attachments/old-song.ly from /old/song.ly",
      ]
  })
}

test "a file called attachments keeps its place, so no other can be attached" with scenarios {
  with_song(() => {
    name = each("attachments", "Attachments")
    write_file("/job/{name}", "c4")
    write_file("/job/song.ly", "\\include \"{name}\"")
    outcome = gather_song("--attach /scans")
    expect outcome.exit_code == 2 and outcome.stderr.contains("a file called attachments")
    expect gather_song(each("", "--attach /job")).exit_code == 0 and read_file("out/{name}") == "c4"
  })
}

test "a reference that's left as written doesn't reach an attachment" with scenarios {
  with_song(() => {
    write_file("/job/song.ly", `\verbatim-file "attachments/manuscript.pdf"`)
    if each(false, true) {
      write_file("/job/attachments/manuscript.pdf", "%!/FontName/Minion")
    }

    expect gather_song("--attach /scans --restrict Minion --incomplete").exit_code == 0
    expect noted_under("Also enclosed:") == ["attachments/scans-manuscript.pdf"]
  })
}

test "a restricted font can't travel as an attachment, or inside one" with scenarios {
  with_song(() => {
    write_file("/type/locked.pdf", sample_font("Locked", flags: 2))
    write_file("/type/guide.ps", "%!/FontName/Minion-Bold")
    outcome = gather_song("--attach /type --restrict Minion --allow '*'")
    expect outcome.exit_code == 0 and outcome.stdout == """
      To copy into out (1 file, 11 B):
        song.ly  from /job/song.ly

      Fonts that can't be passed on:
        Locked Regular  /type/locked.pdf  marked as under a restricted licence

      Attachments that can't be passed on:
        /type/guide.ps  holds the restricted font Minion-Bold

      """
    expect noted_under("Also enclosed:").is_empty() and noted_under("These fonts can't").size == 1
    expect noted_under("These attachments can't")
      == ["guide.ps holds the restricted font Minion-Bold"]
    expect is_free("out/attachments") and is_free("out/fonts")
  })
}

test "a free font is attached, with a warning for each restriction that matches nothing"
    with scenarios {
  with_song(() => {
    write_file("/type/free.otf", sample_font("Free Serif"))
    write_file("/type/guide.ps", "%!/FontName/Minion-Bold")
    expect gather_song("--attach /type --restrict Minion --restrict Free").stderr
      == "gather: restrict \"Free\" matches no font\nGathered into out.\n"
    expect read_file_bytes("out/attachments/free.otf") == sample_font("Free Serif")
  })
}

test "nothing is copied if an attachment changes after the preview" with scenarios {
  with_song(() => {
    process = start_command("/job/song.ly --attach /scans --to out")
    _ = tasks.sleep(10s)
    write_file("/scans/manuscript.pdf", "edited")
    process.type_text("y\n")
    expect process.wait_for_exit(1m) == 3 and is_free("out")
  })
}

test "a configuration file's attachments start from it, and come after the command line's"
    with scenarios {
  with_song(() => {
    write_file("house/gather.conf", "attach docs/guide.pdf\n")
    write_file("house/docs/guide.pdf", "%PDF guide\n")
    write_file("job/letter.txt", "Proofs by March.\n")
    expect gather_song("--config house/gather.conf --attach job/letter.txt").exit_code == 0
    expect noted_under("Also enclosed:") == ["attachments/letter.txt", "attachments/guide.pdf"]
  })
}

test "a return ignores attachments, and leaves a marked-up one behind" with scenarios {
  with_song(() => {
    write_file("/scans/letter.txt", "Proofs by March.\n")
    expect run_command("/job/song.ly --attach /scans --to /sent --yes").exit_code == 0
    write_file("/back/song.ly", "\{ c4 d ees }\n")
    send_back("attachments/manuscript.pdf", "marked")
    write_file("gather.conf", "attach gone.pdf\n")
    settings = "--attach /scans/manuscript.pdf --attach /job/letter.txt -c gather.conf"
    expect run_command("/job/song.ly {settings} {and_back} --yes") == CommandResult {
      stdout: """
        To copy into /out, to go over /job (1 file, 13 B):
          song.ly  from song.ly

        Left behind:
          attachments/manuscript.pdf

        """,
      stderr: "Brought back into /out.\n",
    }
  })
}

test "an attached file that holds a restricted font is named and never copied, whatever else uses it" (
  office: GraphicOffice,
  attached: List<graphic_office.Spot>,
) with scenarios {
  set_time_limit(120s)
  scenarios.run(main, autostart: false, () => {
    office.write((path, contents) => write_file(path, contents))
    as_data =
      attached.map(spot => graphic_office.Mention { command: :data_file, spot, is_absolute: true })
    options = as_data.map(mention => " --attach {mention.path()}").join("")
    outcome = run_command("{office.arguments()}{options} --to sent --yes --incomplete")

    judge = GraphicOffice { ..office, mentions: as_data }
    holders = as_data.filter(mention => judge.objection(mention.spot) is not none)
    is_needed = holders.any(holder => {
      office.mentions.any(mention => mention.spot == holder.spot)
        and office.objection(holder.spot) is none
    })

    expect outcome.exit_code == if is_needed { 2 } else { 0 }
    for holder in holders { expect count_files_containing(holder.spot.label()) == 1 }
    if is_needed { return }

    var rows = List<Text>()
    for mention in as_data {
      if judge.objection(mention.spot) is some(font) {
        rows.push_unique("{mention.path()} holds the restricted font {font}")
      } else {
        expect count_files_containing(mention.spot.label()) == 2
      }
    }

    expect rows_under("Attachments that can't", outcome.stdout) == rows
  })
}

test "a correction comes back to its own movement, though the office reorders them" with scenarios {
  with_song(() => {
    stub = "% to be engraved\n"
    lines = ["allegro", "adagio"].map(movement => "\\include \"{movement}/violin/notes.ily\"\n")
    for movement in ["allegro", "adagio"] { write_file("/job/{movement}/violin/notes.ily", stub) }
    write_file("/job/sonata.ly", lines[0] + lines[1])
    write_file("/job/a.ly", lines[0])
    write_file("/job/b.ly", lines[1])
    (scores, reordered) =
      each(("/job/sonata.ly", "/job/sonata.ly"), ("/job/a.ly /job/b.ly", "/job/b.ly /job/a.ly"))
    sent = rows_under("To copy", run_command("{scores} --to /sent --yes").stdout)
    allegro = sent.first_where(row => row.contains("/allegro/")) else panic("it wasn't sent")
    write_file("/back/{allegro.cut(' ').0}", "c16\n")
    write_file("/job/sonata.ly", lines[1] + lines[0])

    expect run_command("{reordered} {and_back} --yes") == CommandResult {
      stdout: """
        To copy into /out, to go over /job (1 file, 4 B):
          allegro/violin/notes.ily  from allegro-violin-notes.ily

        """,
      stderr: "Brought back into /out.\n",
    }

    expect read_file("/out/allegro/violin/notes.ily") == "c16\n"
  })
}

fn asking_for(name: Str) -> Text { "\\markup \\override #'(font-name . \"{name}\") x\n" }

const adding_faces = "#(ly:font-config-add-directory \"../faces\")\n"

// The song adds the folder /faces, and asks for Alpha.
fn with_alpha(scene: fn()) {
  with_song(() => {
    write_file("/job/song.ly", adding_faces + asking_for("Alpha"))
    scene()
  })
}

// Returns where each font that's to be copied comes from.
fn copied_fonts(preview: Str) -> List<Text> {
  rows = rows_under("To copy", preview).filter(row => row.starts_with("fonts/"))
  rows.filter_map(row => row.cut_text(" from ").1.map(path => copy path))
}

test "the newest file of each face is sent, and none from a hidden folder" with scenarios {
  with_alpha(() => {
    write_file("/faces/.Trash/Alpha.ttf", sample_font("Alpha", revision: 0x30000))
    write_file("/faces/alpha-1.0/Alpha.ttf", sample_font("Alpha"))
    write_file("/faces/alpha-2.0/Alpha.ttf", sample_font("Alpha", revision: 0x20000))
    write_file("/faces/Alpha-Light.ttf", sample_font("Alpha", weight: 300))
    outcome = gather_song("")
    expect outcome.exit_code == 0
    expect copied_fonts(outcome.stdout) == ["/faces/Alpha-Light.ttf", "/faces/alpha-2.0/Alpha.ttf"]
  })
}

test "a font that's restricted by its file's name doesn't leave as its duplicate" with scenarios {
  with_alpha(() => {
    for name in ["Alpha.ttf", "Alpha copy.ttf"] {
      write_file("/faces/{name}", sample_font("Alpha"))
    }

    outcome = gather_song("--restrict Alpha.ttf")
    expect outcome.exit_code == 0 and outcome.stdout.starts_with("To copy into out (1 file,")
    expect rows_under("Fonts that can't", outcome.stdout)
      == ["Alpha Regular /faces/Alpha copy.ttf restricted by the publisher"]
  })
}

test "a collection that also holds a face from another file stops the copy" with scenarios {
  with_alpha(() => {
    write_file("/faces/House.ttf", sample_font("Alpha"))
    bold = sample_font("Alpha", "Bold", weight: 636)
    write_file("/lib/Alpha.ttc", collection([sample_font("Alpha"), bold]))
    outcome = gather_song("--fonts /lib")
    expect outcome.exit_code == 1 and read_file("out/song.ly") is none
    expect rows_under("References that", outcome.stdout)
      == [`/job/song.ly:2: the font "Alpha" comes from two files, which can't share a folder`]
  })
}

test "a name with two style words gets the face that it means" with scenarios {
  with_alpha(() => {
    write_file("/job/song.ly", adding_faces + asking_for("Alpha Light Condensed"))
    in_alpha: List<NameRecord> = [NameRecord { id: 16, text: "Alpha" }]
    fonts: List<(Str, List<u8>)> = [
      ("Bold", sample_font("Alpha", "Bold", weight: 636)),
      (
        "CondensedLight",
        sample_font("Alpha Condensed Light", weight: 300, width: 3, more_names: in_alpha),
      ),
      ("Light", sample_font("Alpha Light", weight: 300, more_names: in_alpha)),
      ("Regular", sample_font("Alpha")),
    ]

    for (name, font) in fonts { write_file("/faces/Alpha-{name}.ttf", font) }
    outcome = gather_song("")
    expect outcome.exit_code == 0
    expect copied_fonts(outcome.stdout).sorted() == fonts.map(pair => "/faces/Alpha-{pair.0}.ttf")
  })
}

test "a comment after a markup with no words is still a comment" with scenarios {
  with_song(() => {
    song = [
      each("", `{ c4^\markup \flat d4% \include "old.ily"` + "\n}"),
      `\markup \vspace #1`,
      `\drums {`,
      `  cymc1% 16" crash`,
      `  \include "fill.ily"`,
      each("", `  cymr1% 20" ride`),
      "}",
    ].join("\n")
    write_file("/job/song.ly", song)
    for name in ["fill.ily", "old.ily"] { write_file("/job/{name}", "sn4\n") }
    outcome = gather_song("")
    expect outcome.exit_code == 0 and read_file("out/song.ly") == song
    expect rows_under("To copy", outcome.stdout)
      == ["song.ly from /job/song.ly", "fill.ily from /job/fill.ily"]
  })
}

test "a return that would lose a score's font stops, or comes back as it is" with scenarios {
  with_song(() => {
    version = "\\version \"2.24.0\"\n"
    write_file("/job/song.ly", version + adding_faces + asking_for("Alpha"))
    write_file("/faces/Alpha.ttf", sample_font("Alpha"))
    settings = "/job/song.ly {each("", "--restrict Alpha")}"
    expect run_command("{settings} --to /sent --yes").exit_code == 0
    write_file(
      "/back/song.ly",
      `#(ly:font-config-add-directory "fonts") ` + version + asking_for("Alpha"),
    )

    outcome = run_command("{settings} {and_back} --yes")
    expect outcome.exit_code == 1 and outcome.stderr == stopped and is_free("/out")
    expect rows_under("Can't be", outcome.stdout)
      == [`song.ly:2: the font "Alpha" wouldn't be found in the office`]
    expect run_command("{settings} --fonts /faces {and_back} --preview").exit_code == 0

    expect run_command("{settings} {and_back} --yes --incomplete").exit_code == 0
    expect read_file("/out/song.ly") == version + asking_for("Alpha")
  })
}

test "a changed attachment that a score now uses is listed as an attachment" with scenarios {
  with_song(() => {
    write_file("/docs/fig.eps", "%!PS\n")
    settings = "/job/song.ly --attach /docs/fig.eps"
    expect run_command("{settings} --to /sent --yes").exit_code == 0
    send_back("song.ly", `\markup \epsfile #X #20 "attachments/fig.eps"`)
    send_back("attachments/fig.eps", "% redrawn\n")
    outcome = run_command("{settings} {and_back} --yes")
    expect outcome.exit_code == 1 and outcome.stderr == stopped and is_free("/out")
    expect rows_under("Can't be", outcome.stdout) == [
      "attachments/fig.eps was sent as an attachment",
      `song.ly:2: "attachments/fig.eps" was sent as an attachment`,
    ]
  })
}
