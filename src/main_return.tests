// Runs the command on jobs that come back.
import tasks
import ./main_fonts { adding_faces, asking_for }
import ./sample_fonts { sample_font }
import server/scenarios {
  CommandResult, check_all_or_nothing, read_file, run_command, start_command, write_file,
}

const duet = """
  \\include "style.ily"
  \\include "viola/notes.ily"
  \\include "cello/notes.ily"

  """

const duet_job = "/office/job/duet.ly -I /office/house"
const and_back = "--sent /sent --returned /back --to /out"
const bring_duet = "{duet_job} {and_back}"
const stopped = "gather: some changes can't be brought back: mend them, or pass --incomplete\n"

// The duet has been gathered into /sent, and /back has only the note so far.
fn with_duet(scene: fn()) {
  files: List<(Str, [u8])> = [
    ("/office/job/duet.ly", duet),
    ("/office/job/viola/notes.ily", "\{ c4 d e }\n"),
    ("/office/job/cello/notes.ily", "\{ c,2 g,4 }\n"),
    ("/office/house/style.ily", "\\markup \\epsfile #X #20 #\"logo.eps\"\n"),
    ("/office/house/logo.eps", "%!PS\n% logo\n"),
  ]

  with_machine(files: files, () => {
    expect run_command("{duet_job} --to /sent --yes").exit_code == 0
    send_back("READ-ME.txt")
    scene()
  })
}

fn send_back(name: Str, added: Str = "") {
  write_file(
    "/back/{name}",
    ((read_file("/sent/{name}") else panic("it wasn't sent")).bytes) + added,
  )
}

fn send_all_back() {
  for name in ["duet.ly", "style.ily", "viola-notes.ily", "cello-notes.ily", "graphics/logo.eps"] {
    send_back(name)
  }

  write_file("/back/duet.pdf", "%PDF\n")
}

// What comes back

test "corrected files come back under their originals' paths, once the user agrees" with scenarios {
  with_duet(() => {
    send_all_back()
    send_back("duet.ly", "% proofed\n")
    write_file("/back/viola-notes.ily", "\{ c4 d ees }\n")
    preview = """
      To copy into /out, to go over /office (2 files, 98 B):
        job/duet.ly          from duet.ly
        job/viola/notes.ily  from viola-notes.ily

      Left behind:
        duet.pdf

      """
    expect run_command("{bring_duet} --preview", input: "y\n") == CommandResult { stdout: preview }
    expect run_command(bring_duet, input: "n\n").exit_code == 1
    expect run_command(bring_duet, input: "y\n") == CommandResult {
      stdout: preview,
      stderr: "\nCopy these files? [y/N]\nBrought back into /out.\n",
    }

    expect read_file("/out/job/duet.ly") == duet + "% proofed\n"
    expect read_file("/out/job/viola/notes.ily") == "\{ c4 d ees }\n"
    expect run_command("{bring_duet} --preview").stderr
      == "gather: can't make /out: it already exists\n"
  })
}

test "new files go beside the score" with scenarios {
  with_duet(() => {
    coda = """
      \\include "style.ily"
      \\include "cello-notes.ily"
      \\markup \\epsfile #X #5 #"graphics/bow.eps"

      """
    send_back("duet.ly", "\\include \"coda.ily\"\n")
    write_file("/back/coda.ily", coda)
    write_file("/back/graphics/bow.eps", "%!PS\n% bow\n")
    outcome = run_command("{bring_duet} --yes")
    expect outcome.exit_code == 0 and rows_under("To copy", outcome.stdout).size == 3
    expect read_file("/out/job/duet.ly") == duet + "\\include \"coda.ily\"\n"
    expect read_file("/out/job/coda.ily") == coda.replace("cello-", "/office/job/cello/")
    expect read_file("/out/job/graphics/bow.eps") == "%!PS\n% bow\n"
  })
}

test "if only the office changed a file, there's nothing to bring back" with scenarios {
  with_duet(() => {
    send_all_back()
    write_file("/office/job/viola/notes.ily", "\{ c4 d f }\n")
    expect run_command("{bring_duet} --yes") == CommandResult {
      stdout: "To copy into /out, to go over /office (0 files, 0 B):\n\nLeft behind:\n  duet.pdf\n",
      stderr: "Nothing to bring back.\n",
    }

    // This would be refused if the folder had been made.
    expect run_command("{duet_job} --to /out --preview").exit_code == 0
  })
}

test "a correction comes back to its own movement, though the office reorders them" with scenarios {
  with_machine(() => {
    stub = "% to be engraved\n"
    lines = ["allegro", "adagio"].map(movement => "\\include \"{movement}/violin/notes.ily\"\n")
    for movement in ["allegro", "adagio"] { write_file("/job/{movement}/violin/notes.ily", stub) }
    write_file("/job/sonata.ly", lines[0] + lines[1])
    write_file("/job/a.ly", lines[0])
    write_file("/job/b.ly", lines[1])
    (scores, reordered) =
      each(("/job/sonata.ly", "/job/sonata.ly"), ("/job/a.ly /job/b.ly", "/job/b.ly /job/a.ly"))
    sent = rows_under("To copy", run_command("{scores} --to /sent --yes").stdout)
    allegro = sent.first_where(row => row.contains("/allegro/")) else panic("it wasn't sent")
    write_file("/back/{allegro.cut(' ').0}", "c16\n")
    write_file("/job/sonata.ly", lines[1] + lines[0])

    expect run_command("{reordered} {and_back} --yes") == CommandResult {
      stdout: """
        To copy into /out, to go over /job (1 file, 4 B):
          allegro/violin/notes.ily  from allegro-violin-notes.ily

        """,
      stderr: "Brought back into /out.\n",
    }

    expect read_file("/out/allegro/violin/notes.ily") == "c16\n"
  })
}

test "a file comes back though its path is very deep, or has a control character" with scenarios {
  with_machine(() => {
    path = each("a\tb/", "d/".repeat(130)) + "a.ily"
    write_file("/job/{path}", "c4")
    write_file("/job/a.ly", "\\include \"{path}\"")
    expect run_command("/job/a.ly --to /sent --yes").exit_code == 0
    write_file("/back/a.ily", "d4")
    expect run_command("/job/a.ly {and_back} --yes").exit_code == 0
    expect read_file("/out/{path}") == "d4"
  })
}

// What can't come back

test "a file that both sides changed stops the return, or is left out" with scenarios {
  with_duet(() => {
    write_file("/office/job/viola/notes.ily", "\{ c4 d f }\n")
    write_file(
      "/office/house/style.ily",
      "\\markup \\epsfile #X #20 #\"logo.eps\"\n% new margins\n",
    )
    write_file("/back/viola-notes.ily", "\{ c4 d ees }\n")
    write_file("/back/cello-notes.ily", "\{ c,2 aes,4 }\n")
    preview = """
      To copy into /out, to go over /office (1 file, 14 B):
        job/cello/notes.ily  from cello-notes.ily

      Can't be brought back:
        viola-notes.ily has changed in the office

      """
    expect run_command("{bring_duet} --yes")
      == CommandResult { exit_code: 1, stdout: preview, stderr: stopped }
    expect run_command("{bring_duet} --yes --incomplete")
      == CommandResult { stdout: preview, stderr: "Brought back into /out.\n" }
    expect read_file("/out/job/cello/notes.ily") == "\{ c,2 aes,4 }\n"
    expect read_file("/out/job/viola/notes.ily") is none
  })
}

test "a new file that would hide the house style stops the return" with scenarios {
  with_machine(() => {
    write_file(
      "/job/solo.ly",
      `\include "style.ily" \include "../old/style.ily" \include "notes.ily"`,
    )
    write_file("/job/notes.ily", "\{ c4 }\n")
    write_file("/house/style.ily", "% house\n")
    write_file("/old/style.ily", "% old\n")
    expect run_command("/job/solo.ly -I /house --to /sent --yes").exit_code == 0
    write_file("/back/notes.ily", "\\include \"style.ily\"\n\{ c4 }\n")
    write_file("/back/style.ily", "% the engraver's own\n")
    outcome = run_command("/job/solo.ly -I /house {and_back} --yes")
    expect outcome.exit_code == 1 and read_file("/out/job/notes.ily") is none
    expect rows_under("Can't be", outcome.stdout) == ["style.ily clashes with /house/style.ily"]
  })
}

test "references that can't come back stop the return, or stay as written" with scenarios {
  with_duet(() => {
    notes = """
      \{ c4 d ees }
      \\include "../office/house/style.ily"
      \\markup \\epsfile #X #5 #"graphics/cue.eps"
      """
    write_file("/back/viola-notes.ily", notes)
    write_file("/back/graphics/cue.eps", "%!PS\n/FontName /MinionPro-It def\n")
    command = "{bring_duet} --restrict 'Minion Pro' --yes"
    outcome = run_command(command)
    expect outcome.exit_code == 1 and outcome.stderr == stopped
    expect rows_under("Can't be", outcome.stdout) == [
      `viola-notes.ily:2: "../office/house/style.ily" leads out of the returned project`,
      `viola-notes.ily:3: "graphics/cue.eps" holds the restricted font MinionPro-It`,
    ]

    expect run_command("{command} --incomplete").exit_code == 0
    expect read_file("/out/job/viola/notes.ily") == notes
    expect read_file("/out/job/graphics/cue.eps") is none
  })
}

// Fonts and attachments

test "the font command is removed, and the engraver's copy of a font is left behind"
    with scenarios {
  with_machine(() => {
    song = "#(ly:font-config-add-font \"../type/bought.otf\")\n\\include \"style.ily\"\n\{ c4 }\n"
    write_file("/job/song.ly", song)
    write_file("/house/style.ily", `\paper { fonts.serif = "Free Serif" }`)
    write_file("/type/bought.otf", sample_font("Minion Pro"))
    write_file("/type/free.otf", sample_font("Free Serif"))
    settings = "/job/song.ly -I /house --fonts /type --restrict 'Minion Pro'"
    expect run_command("{settings} --to /sent --yes").exit_code == 0
    sent = read_file("/sent/song.ly") else panic("it wasn't sent")
    write_file("/back/song.ly", sent.replace("c4", "cis4"))
    write_file("/back/fonts/bought.otf", sample_font("Minion Pro"))

    outcome = run_command("{settings} {and_back} --yes")
    expect outcome.exit_code == 0 and read_file("/out/job/song.ly") == song.replace("c4", "cis4")
    expect rows_under("To copy", outcome.stdout) == ["job/song.ly from song.ly"]
    expect rows_under("Left behind", outcome.stdout) == ["fonts/bought.otf"]
  })
}

test "a new font that a source adds stops the return" with scenarios {
  with_machine(() => {
    write_file("/job/song.ly", `{ c4 }`)
    expect run_command("/job/song.ly --to /sent --yes").exit_code == 0
    write_file("/back/song.ly", `#(ly:font-config-add-font "fonts/mine.otf") { c4 }`)
    write_file("/back/fonts/mine.otf", sample_font("Mine"))
    outcome = run_command("/job/song.ly {and_back} --yes")
    expect outcome.exit_code == 1 and outcome.stderr == stopped and is_free("/out")
    expect rows_under("Can't be", outcome.stdout)
      == [`song.ly:1: "fonts/mine.otf" is a new font, and fonts aren't brought back`]
  })
}

test "a return that would lose a score's font stops, or comes back as it is" with scenarios {
  with_machine(() => {
    version = "\\version \"2.24.0\"\n"
    write_file("/job/song.ly", version + adding_faces + asking_for("Alpha"))
    write_file("/faces/Alpha.ttf", sample_font("Alpha"))
    settings = "/job/song.ly {each("", "--restrict Alpha")}"
    expect run_command("{settings} --to /sent --yes").exit_code == 0
    write_file(
      "/back/song.ly",
      `#(ly:font-config-add-directory "fonts") ` + version + asking_for("Alpha"),
    )

    outcome = run_command("{settings} {and_back} --yes")
    expect outcome.exit_code == 1 and outcome.stderr == stopped and is_free("/out")
    expect rows_under("Can't be", outcome.stdout)
      == [`song.ly:2: the font "Alpha" wouldn't be found in the office`]
    expect run_command("{settings} --fonts /faces {and_back} --preview").exit_code == 0

    expect run_command("{settings} {and_back} --yes --incomplete").exit_code == 0
    expect read_file("/out/song.ly") == version + asking_for("Alpha")
  })
}

test "a return ignores attachments, and leaves a marked-up one behind" with scenarios {
  with_machine(() => {
    write_file("/job/song.ly", "\{ c4 d e }\n")
    write_file("/scans/manuscript.pdf", "%PDF manuscript\n")
    write_file("/scans/letter.txt", "Proofs by March.\n")
    expect run_command("/job/song.ly --attach /scans --to /sent --yes").exit_code == 0
    write_file("/back/song.ly", "\{ c4 d ees }\n")
    send_back("attachments/manuscript.pdf", "marked")
    write_file("gather.conf", "attach gone.pdf\n")
    settings = "--attach /scans/manuscript.pdf --attach /job/letter.txt -c gather.conf"
    expect run_command("/job/song.ly {settings} {and_back} --yes") == CommandResult {
      stdout: """
        To copy into /out, to go over /job (1 file, 13 B):
          song.ly  from song.ly

        Left behind:
          attachments/manuscript.pdf

        """,
      stderr: "Brought back into /out.\n",
    }
  })
}

test "a changed attachment that a score now uses is listed as an attachment" with scenarios {
  with_machine(() => {
    write_file("/job/song.ly", "\{ c4 d e }\n")
    write_file("/docs/fig.eps", "%!PS\n")
    settings = "/job/song.ly --attach /docs/fig.eps"
    expect run_command("{settings} --to /sent --yes").exit_code == 0
    send_back("song.ly", `\markup \epsfile #X #20 "attachments/fig.eps"`)
    send_back("attachments/fig.eps", "% redrawn\n")
    outcome = run_command("{settings} {and_back} --yes")
    expect outcome.exit_code == 1 and outcome.stderr == stopped and is_free("/out")
    expect rows_under("Can't be", outcome.stdout) == [
      "attachments/fig.eps was sent as an attachment",
      `song.ly:2: "attachments/fig.eps" was sent as an attachment`,
    ]
  })
}

// The folders

test "SENT and BACK have to be two folders that have the score, and not FOLDER" with scenarios {
  with_duet(() => {
    options = each(
      "--sent /sent --to /out",
      "--returned /back --to /out",
      "--sent /gone --returned /back --to /out",
      "--sent /sent --returned /sent/duet.ly --to /out",
      "--sent /office --returned /back --to /out",
      "--sent /sent --returned /back --to /sent/graphics/out",
      "--sent /sent --returned /back --to /office/../back/a/out",
      "--sent /sent --returned /back --to /back",
    )
    outcome = run_command("{duet_job} {options} --yes")
    expect outcome.exit_code == 2 and outcome.stdout == ""
  })
}

test "nothing comes back if a file or its place changes after the preview" with scenarios {
  with_duet(() => {
    send_back("duet.ly", `\include "coda.ily"`)
    write_file("/back/coda.ily", "")
    process = start_command(bring_duet)
    _ = tasks.sleep(10s)
    write_file("{each("/back", "/office/job")}/{each("duet.ly", "coda.ily")}", "edited")
    process.type_text("y\n")
    expect process.wait_for_exit(1m) == 3
    expect read_file("/out/job/duet.ly") is none
  })
}

test "whatever fails, there's the whole folder of corrections or none" with scenarios {
  with_duet(() => {
    for name in ["duet.ly", "graphics/logo.eps"] { send_back(name, "% proofed\n") }
    check_all_or_nothing("{bring_duet} --yes")
  })
}
