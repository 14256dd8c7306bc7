// These tests run the real main on a simulated machine. Here it gathers plain sources. The tests of
// fonts, graphics, attachments and returns each have a file whose name begins with main_.
import tasks
import server/scenarios {
  CommandResult, check_all_or_nothing, check_concurrent, read_file, run_command, start_command,
  write_file,
}

// The machine has no files but those that are given, or that the scene writes.
pub fn with_machine(files: [(Str, [u8])] = [], scene: fn()) {
  scenarios.run(main, autostart: false, files: files, scene)
}

pub fn gather_song(options: Str) -> CommandResult {
  run_command("/job/song.ly {options} --to out --yes")
}

// Returns the rows below a heading, with one space between their words.
pub fn rows_under(heading: Str, text: Str) -> List<Text> {
  section = text.split_text("\n\n").first_where(part => part.starts_with(heading)) else return []
  section.lines()[1..].map(line => line.words().list().join(" "))
}

// Whether nothing is at the path, not even an empty folder.
pub fn is_free(path: Str) -> Bool {
  write_file("/empty.ly", "")
  run_command("/empty.ly --to {path} --preview").exit_code == 0
}

fn with_office(scene: fn()) {
  files: List<(Str, [u8])> = [
    (
      "/job/score.ly",
      `\include "english.ly" \include "style.ily" \include "viola/notes.ily" \include "cello/notes.ily"`,
    ),
    ("/job/viola/notes.ily", `\include "style.ily" c4`),
    ("/job/cello/notes.ily", "d4"),
    ("/house/style.ily", `\markup \epsfile #X #20 #"/art/our logo.eps"`),
    ("/house/unused.ily", ""),
    ("/art/our logo.eps", "%!PS"),
  ]

  with_machine(files: files, scene)
}

const job = "/job/score.ly -I /house --to sent"

const job_preview = """
  To copy into sent (5 files, 169 B):
    score.ly               from /job/score.ly
    style.ily              from /house/style.ily
    viola-notes.ily        from /job/viola/notes.ily
    cello-notes.ily        from /job/cello/notes.ily
    graphics/our logo.eps  from /art/our logo.eps

  """

// The preview and the question

test "the preview shows where each file goes" with scenarios {
  with_office(() => {
    expect run_command("{job} --preview", input: "y\n") == CommandResult { stdout: job_preview }
    expect read_file("sent/score.ly") is none
  })
}

test "once the user agrees, the files are copied and their references rewritten" with scenarios {
  with_office(() => {
    expect run_command(job, input: each("y\n", " YES\r\n")) == CommandResult {
      stdout: job_preview,
      stderr: "\nCopy these files? [y/N]\nGathered into sent.\n",
    }

    expect read_file("sent/score.ly")
      == `\include "english.ly" \include "style.ily" \include "viola-notes.ily" \include "cello-notes.ily"`
    expect read_file("sent/style.ily") == `\markup \epsfile #X #20 #"graphics/our logo.eps"`
    expect read_file("sent/viola-notes.ily") == `\include "style.ily" c4`
    expect read_file("sent/cello-notes.ily") == "d4"
    expect read_file("sent/graphics/our logo.eps") == "%!PS"
    expect read_file("sent/unused.ily") is none
  })
}

test "any other answer copies nothing" with scenarios {
  with_office(() => {
    expect run_command(job, input: each("", "\n", "n\n", "yesterday\n")).exit_code == 1
    expect read_file("sent/score.ly") is none
  })
}

test "nothing is copied if a file changes after the preview" with scenarios {
  with_office(() => {
    process = start_command(job)
    _ = tasks.sleep(10s)
    write_file(each("/house/style.ily", "/art/our logo.eps"), "edited")
    process.type_text("y\n")
    expect process.wait_for_exit(1m) == 3
    expect read_file("sent/score.ly") is none
  })
}

test "nothing is copied if the preview can't be shown" with scenarios {
  with_office(() => {
    process = start_command("{job} --yes")
    process.close_output()
    expect process.wait_for_exit(1m) == 3
    expect read_file("sent/score.ly") is none
  })
}

// Following references

test "the preview shows what can't be followed" with scenarios {
  with_office(() => {
    outcome = run_command("/job/score.ly --to sent --yes")
    expect outcome.exit_code == 1 and read_file("sent/score.ly") is none
    expect outcome.stdout.contains(
      `/job/score.ly:1: "style.ily" isn't anywhere in the search order`
    )
  })
}

test "Scheme's files are gathered, and an include of LilyPond's own stays" with scenarios {
  with_machine(() => {
    write_file("/job/song.ly", `\include "english.ly" #(load "code/tools.scm")`)
    write_file("/job/code/tools.scm", `(load "more.scm")`)
    write_file("/job/code/more.scm", `(define words (ly:gulp-file "texts/words.txt"))`)
    write_file("/job/more.scm", "; not this one")
    write_file("/house/texts/words.txt", "Kyrie")
    outcome = gather_song("-I /house")
    expect outcome.exit_code == 0
    expect rows_under("To copy", outcome.stdout) == [
      "song.ly from /job/song.ly",
      "tools.scm from /job/code/tools.scm",
      "more.scm from /job/code/more.scm",
      "words.txt from /house/texts/words.txt",
    ]
    expect read_file("out/song.ly") == `\include "english.ly" #(load "tools.scm")`
  })
}

test "namesakes, and names that Windows or the note has taken, are changed" with scenarios {
  with_machine(() => {
    write_file(
      "/job/song.ly",
      """
        \\include "aux.ily"
        \\markup \\epsfile #X #20 "art/Logo.eps"
        \\markup \\epsfile #X #20 "old/logo.eps"
        \\markup \\verbatim-file "docs/READ-ME.txt"
        """,
    )
    originals = ["aux.ily", "art/Logo.eps", "old/logo.eps", "docs/READ-ME.txt"]
    places = ["_aux.ily", "graphics/art-Logo.eps", "graphics/old-logo.eps", "docs-READ-ME.txt"]
    for name in originals { write_file("/job/{name}", "% {name}") }
    expect gather_song("").exit_code == 0
    for index, place in places { expect read_file("out/{place}") == "% {originals[index]}" }
  })
}

test "an include that means another file to each score stops the copy" with scenarios {
  with_machine(() => {
    for score in ["/a/full.ly", "/b/part.ly"] { write_file(score, `\include "style.ily"`) }
    write_file("/house/style.ily", `\include "local.ily"`)
    for folder in ["a", "b"] { write_file("/{folder}/local.ily", "% {folder}") }
    outcome = run_command("/a/full.ly /b/part.ly -I /house --to out --yes")
    expect outcome.exit_code == 1 and is_free("out")
    expect rows_under("References that", outcome.stdout) == [
      `/house/style.ily:1: "local.ily" leads to different files, depending on what includes this one`,
    ]
  })
}

test "each kind of problem stops the copy, and is explained" with scenarios {
  with_office(() => {
    (source, message) = each(
      (`\include \name`, `can't tell what \include uses without running it`),
      (`\postscript #"(/art/x.eps) run"`, `can't tell what \postscript uses without running it`),
      (`#(ly:font-config-add-directory "gone")`, `"gone" isn't anywhere in the search order`),
      (
        `\include "notes.ily"`,
        `"notes.ily" leads to different files, depending on what includes this one`,
      ),
      (
        "#(ly:set-option 'relative-includes #f)",
        "relative-includes is set here, and disagrees with the search order",
      ),
    )
    write_file("/house/style.ily", source)
    write_file("/job/cello/notes.ily", `\include "style.ily"`)
    outcome = run_command("/job/viola/notes.ily /job/cello/notes.ily -I /house --to sent --yes")
    expect outcome.exit_code == 1 and read_file("sent/READ-ME.txt") is none
    expect rows_under("References that", outcome.stdout) == ["/house/style.ily:1: {message}"]
  })
}

test "relative-includes is noticed when its quote is spelled out" with scenarios {
  with_machine(() => {
    write_file(
      "score.ly",
      "#(ly:set-option (quote relative-includes) #f)\n\\include \"p/layout.ily\"\n",
    )
    write_file("p/layout.ily", `\include "notes.ily"`)
    write_file("p/notes.ily", `{ c4 }`)
    write_file("notes.ily", `{ d4 }`)
    outcome = run_command("score.ly --to out --yes")
    expect outcome.exit_code == 1 and outcome.stderr.contains("followed")
    expect rows_under("References that", outcome.stdout) is [row]
      and row.ends_with(
        "/score.ly:1: relative-includes is set here, and disagrees with the search order"
      )
  })
}

test "a graphic that's only used if its old path exists stops the copy" with scenarios {
  with_office(() => {
    logo = `"/art/our logo.eps"`
    write_file("/job/a.ly", "#(if (file-exists? {logo}) (markup #:epsfile X 20 {logo}))")
    outcome = run_command("/job/a.ly --to sent --yes")
    expect outcome.exit_code == 1
    expect rows_under("References that", outcome.stdout)
      == ["/job/a.ly:1: can't tell what file-exists? uses without running it"]
  })
}

test "a Scheme module stops the copy, unless it comes with LilyPond" with scenarios {
  with_machine(() => {
    folder = each("house", "scm")
    write_file("/house/{folder}/tools.scm", "")
    write_file("/job/a.ly", "#(use-modules (ice-9 regex) (lily)\n ({folder} tools)\n (lost))")
    outcome = run_command("/job/a.ly -I /house --to sent --yes")
    expect outcome.exit_code == 1
    expect outcome.stdout.ends_with("""
      References that can't be followed:
        /job/a.ly:2: {folder}/tools.scm is used as a Scheme module, and modules aren't gathered
        /job/a.ly:3: lost.scm is used as a Scheme module, and modules aren't gathered

      """)
  })
}

test "a comment after a markup with no words is still a comment" with scenarios {
  with_machine(() => {
    song = [
      each("", `{ c4^\markup \flat d4% \include "old.ily"` + "\n}"),
      `\markup \vspace #1`,
      `\drums {`,
      `  cymc1% 16" crash`,
      `  \include "fill.ily"`,
      each("", `  cymr1% 20" ride`),
      "}",
    ].join("\n")
    write_file("/job/song.ly", song)
    for name in ["fill.ily", "old.ily"] { write_file("/job/{name}", "sn4\n") }
    outcome = gather_song("")
    expect outcome.exit_code == 0 and read_file("out/song.ly") == song
    expect rows_under("To copy", outcome.stdout)
      == ["song.ly from /job/song.ly", "fill.ily from /job/fill.ily"]
  })
}

test "with --incomplete, a missing file's reference is listed, and reaches no other"
    with scenarios {
  with_office(() => {
    write_file("a.ly", `\include "notes.ily" \include "/job/cello/notes.ily"`)
    expect run_command("a.ly --to sent --yes --incomplete").exit_code == 0
    expect read_file("sent/a.ly") == `\include "notes.ily" \include "cello-notes.ily"`
    expect read_file("sent/READ-ME.txt") == """
      Run LilyPond from this folder, on:
        a.ly

      These references couldn't be followed, and are left as they were:
        a.ly:1: "notes.ily" isn't anywhere in the search order

      """
  })
}

// Scores and settings

test "a score that can't be read is reported" with scenarios {
  with_office(() => {
    expect run_command("gone.ly --to sent")
      == CommandResult { exit_code: 2, stderr: "gather: gone.ly: no such file or folder\n" }
    expect run_command("/job --to sent")
      == CommandResult { exit_code: 2, stderr: "gather: /job: it's a folder\n" }
  })
}

test "a search or font folder has to be a folder" with scenarios {
  with_office(() => {
    outcome = run_command("{job} {each("-I", "--fonts")} {each("/gone", "/job/score.ly")} --yes")
    expect outcome.exit_code == 2 and read_file("sent/score.ly") is none
  })
}

test "a configuration file's folders start from it, and come after the command line's"
    with scenarios {
  with_office(() => {
    write_file("/house/office.conf", "search .\n")
    command = "/job/score.ly -c /house/office.conf --to sent --preview"
    expect run_command(command) == CommandResult { stdout: job_preview }

    write_file("/art/style.ily", "")
    expect run_command("{command} -I /art").stdout.contains("from /art/style.ily")
    expect run_command("{command} --restrict /art/a.otf").exit_code == 2

    write_file("/house/office.conf", "serch .\n")
    expect run_command(command) == CommandResult {
      exit_code: 2,
      stderr: "gather: /house/office.conf:1: there's no setting called serch\n",
    }
  })
}

test "with --no-relative-includes, the first search folder that has the file gives it"
    with scenarios {
  with_machine(() => {
    write_file("/job/song.ly", `\include "parts/viola.ily"`)
    write_file("/job/parts/viola.ily", `\include "style.ily"`)
    for folder in ["job/parts", "second", "third"] {
      write_file("/{folder}/style.ily", "% {folder}")
    }

    write_file("/first/other.ily", "% unused")
    write_file("/gather.conf", "search third\n")
    expect gather_song("--no-relative-includes -c /gather.conf -I /first -I /second").exit_code == 0
    expect read_file("out/style.ily") == "% second"
  })
}

test "a misspelled restriction stops the run" with scenarios {
  with_machine(() => {
    write_file("/job/song.ly", `{ c4 }`)
    write_file("gather.conf", "# Bought fonts\nrestirct Minion*\n")
    expect gather_song("--config gather.conf") == CommandResult {
      exit_code: 2,
      stderr: "gather: gather.conf:2: there's no setting called restirct\n",
    }

    expect is_free("out")
  })
}

// The new folder

test "a destination that exists is left alone" with scenarios {
  with_office(() => {
    destination = each("/job", "/job/score.ly")
    outcome = run_command("/job/score.ly -I /house --to {destination} --yes")
    expect outcome.exit_code == 3
    expect outcome.stderr == "gather: can't make {destination}: it already exists\n"
    expect read_file("/job/cello/notes.ily") == "d4" and read_file("/job/READ-ME.txt") is none
  })
}

test "a destination with no folder above it is refused after the preview, and before the question"
    with scenarios {
  with_machine(() => {
    write_file("score.ly", `{ c4 }`)
    if each(false, true) { write_file("a/b", "not a folder\n") }
    outcome = run_command("score.ly --to a/b/c {each("--preview", "")}", input: "n\n")
    expect outcome.exit_code == 3 and outcome.stdout.starts_with("To copy into a/b/c")
    expect outcome.stderr == "gather: can't make a/b/c: there's no folder a/b\n"
  })
}

table Step | text: Str {
  folder   | "job"
  file     | "a.ly"
  absent   | "new"
  same     | "."
  up       | ".."
  empty    | ""
}

type Steps = List<Step> where it.size <= 4

test "the preview approves a destination, and the question is asked, only if it can be made" (
  steps: Steps,
) with scenarios {
  with_office(() => {
    write_file("/a.ly", "c4")
    command = "/a.ly --to /{steps.map(step => step.text).join("/")}"
    preview = run_command("{command} --preview")
    outcome = run_command(command, input: "y\n")
    expect outcome.exit_code is 0 | 3 and preview.exit_code == outcome.exit_code
    expect outcome.stderr.contains("[y/N]") == (outcome.exit_code == 0)
  })
}

test "a destination that can be made is, however it's spelled" with scenarios {
  with_office(() => {
    destination = each("/art/sent/", "/art//sent//", "/job/../art/./sent", "../art/sent")
    expect run_command("/job/cello/notes.ily --to {destination} --yes").exit_code == 0
    expect read_file("/art/sent/notes.ily") == "d4"
  })
}

test "whatever fails, there's the whole folder or none" with scenarios {
  with_office(() => check_all_or_nothing("/house/style.ily --to sent --yes"))
}

test "two runs with one destination don't mix their files" with scenarios {
  with_office(() => {
    check_concurrent(
      "/house/style.ily --to sent --yes",
      "/job/cello/notes.ily --to sent --yes",
      busy: ["busy"],
    )
  })
}
