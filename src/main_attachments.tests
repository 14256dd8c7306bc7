// Runs the command on jobs that have attachments.
import tasks
import ./graphic_office { GraphicOffice }
import ./main { gather_song, is_free, rows_under, with_machine }
import ./sample_fonts { sample_font }
import server/scenarios {
  CommandResult, count_files_containing, main_host, read_file, read_file_bytes, run_command,
  start_command, write_file,
}

const manuscript = "%PDF manuscript\n"
const song_note = "Run LilyPond from this folder, on:\n  song.ly\n"

fn with_song(scene: fn()) {
  files: List<(Str, [u8])> = [
    ("/job/song.ly", "\{ c4 d e }\n"),
    ("/scans/manuscript.pdf", manuscript),
  ]

  with_machine(files: files, scene)
}

fn noted_under(heading: Str) -> List<Text> {
  rows_under(heading, read_file("out/READ-ME.txt") else panic("there's always a note"))
}

// What's attached

test "an attachment is previewed, and then copied and noted once the user agrees" with scenarios {
  with_song(() => {
    command = "/job/song.ly --attach /scans/manuscript.pdf --to out"
    declined = run_command(command, input: "n\n")
    expect declined.exit_code == 1 and declined.stderr.contains("nothing was copied")
    expect is_free("out")

    expect run_command(command, input: "y\n") == CommandResult {
      stdout: """
        To copy into out (2 files, 27 B):
          song.ly                     from /job/song.ly
          attachments/manuscript.pdf  from /scans/manuscript.pdf

        """,
      stderr: "\nCopy these files? [y/N]\nGathered into out.\n",
    }

    expect read_file("out/attachments/manuscript.pdf") == manuscript
    expect read_file("out/READ-ME.txt")
      == "{song_note}\nAlso enclosed:\n  attachments/manuscript.pdf\n"
  })
}

test "a folder's hidden files and subfolders aren't attached, and it may have no others"
    with scenarios {
  with_song(() => {
    for name in [".DS_Store", "old/draft.pdf"] { write_file("pages/{name}", "x") }
    if each(false, true) {
      expect gather_song("--attach pages").exit_code == 0
      expect read_file("out/READ-ME.txt") == song_note and is_free("out/attachments")
      return
    }

    for name in ["page-2.pdf", "page-1.pdf"] { write_file("pages/{name}", "%PDF") }
    expect gather_song("--attach pages").exit_code == 0
    expect noted_under("Also enclosed:") == ["attachments/page-1.pdf", "attachments/page-2.pdf"]
  })
}

test "an attached sample's references are neither followed nor rewritten" with scenarios {
  with_song(() => {
    sample = "\\include \"parts/viola.ily\"\n\\include \"gone.ily\"\n"
    write_file("old/sample.ly", sample)
    write_file("old/parts/viola.ily", "\{ c4 }\n")
    outcome = gather_song("--attach old/sample.ly")
    expect outcome.exit_code == 0 and outcome.stdout.lines().size == 3
    expect read_file("out/attachments/sample.ly") == sample
  })
}

test "a configuration file's attachments start from it, and come after the command line's"
    with scenarios {
  with_song(() => {
    write_file("house/gather.conf", "attach docs/guide.pdf\n")
    write_file("house/docs/guide.pdf", "%PDF guide\n")
    write_file("job/letter.txt", "Proofs by March.\n")
    expect gather_song("--config house/gather.conf --attach job/letter.txt").exit_code == 0
    expect noted_under("Also enclosed:") == ["attachments/letter.txt", "attachments/guide.pdf"]
  })
}

test "an attachment that's missing or can't be read stops the run, even with --incomplete"
    with scenarios {
  with_song(() => {
    main_host().edit_disk(disk => { disk.denied = ["/scans/manuscript.pdf"] })
    (path, named) = each(
      ("/scans/lost.pdf", "/scans/lost.pdf"),
      ("/scans/manuscript.pdf", "/scans/manuscript.pdf"),
      ("/scans", "/scans/manuscript.pdf"),
    )
    outcome = gather_song("--attach {path} --incomplete")
    expect outcome.exit_code == 2 and outcome.stderr.starts_with("gather: {named}: ")
    expect outcome.stdout == "" and is_free("out")
  })
}

test "nothing is copied if an attachment changes after the preview" with scenarios {
  with_song(() => {
    process = start_command("/job/song.ly --attach /scans --to out")
    _ = tasks.sleep(10s)
    write_file("/scans/manuscript.pdf", "edited")
    process.type_text("y\n")
    expect process.wait_for_exit(1m) == 3 and is_free("out")
  })
}

// Their places

test "the scores' files keep their places, and aren't copied again" with scenarios {
  with_song(() => {
    for name in ["song.ly", "READ-ME.txt"] { write_file("/old/{name}", "old") }
    outcome = gather_song("--attach /job --attach /old")
    expect outcome.exit_code == 0
      and rows_under("To copy", outcome.stdout) == [
        "song.ly from /job/song.ly",
        "attachments/old-READ-ME.txt from /old/READ-ME.txt",
        "attachments/old-song.ly from /old/song.ly",
      ]
  })
}

test "a file called attachments keeps its place, so no other can be attached" with scenarios {
  with_song(() => {
    name = each("attachments", "Attachments")
    write_file("/job/{name}", "c4")
    write_file("/job/song.ly", "\\include \"{name}\"")
    outcome = gather_song("--attach /scans")
    expect outcome.exit_code == 2 and outcome.stderr.contains("a file called attachments")
    expect gather_song(each("", "--attach /job")).exit_code == 0 and read_file("out/{name}") == "c4"
  })
}

test "a reference that's left as written doesn't reach an attachment" with scenarios {
  with_song(() => {
    write_file("/job/song.ly", `\verbatim-file "attachments/manuscript.pdf"`)
    if each(false, true) {
      write_file("/job/attachments/manuscript.pdf", "%!/FontName/Minion")
    }

    expect gather_song("--attach /scans --restrict Minion --incomplete").exit_code == 0
    expect noted_under("Also enclosed:") == ["attachments/scans-manuscript.pdf"]
  })
}

// Fonts among them

test "a restricted font can't travel as an attachment, or inside one" with scenarios {
  with_song(() => {
    write_file("/type/locked.pdf", sample_font("Locked", flags: 2))
    write_file("/type/guide.ps", "%!/FontName/Minion-Bold")
    outcome = gather_song("--attach /type --restrict Minion --allow '*'")
    expect outcome.exit_code == 0 and outcome.stdout == """
      To copy into out (1 file, 11 B):
        song.ly  from /job/song.ly

      Fonts that can't be passed on:
        Locked Regular  /type/locked.pdf  marked as under a restricted licence

      Attachments that can't be passed on:
        /type/guide.ps  holds the restricted font Minion-Bold

      """
    expect noted_under("Also enclosed:").is_empty() and noted_under("These fonts can't").size == 1
    expect noted_under("These attachments can't")
      == ["guide.ps holds the restricted font Minion-Bold"]
    expect is_free("out/attachments") and is_free("out/fonts")
  })
}

test "a free font is attached, with a warning for each restriction that matches nothing"
    with scenarios {
  with_song(() => {
    write_file("/type/free.otf", sample_font("Free Serif"))
    write_file("/type/guide.ps", "%!/FontName/Minion-Bold")
    expect gather_song("--attach /type --restrict Minion --restrict Free").stderr
      == "gather: restrict \"Free\" matches no font\nGathered into out.\n"
    expect read_file_bytes("out/attachments/free.otf") == sample_font("Free Serif")
  })
}

test "an attached file that holds a restricted font is named and never copied, whatever else uses it" (
  office: GraphicOffice,
  attached: List<graphic_office.Spot>,
) with scenarios {
  set_time_limit(120s)
  with_machine(() => {
    office.write((path, contents) => write_file(path, contents))
    as_data =
      attached.map(spot => graphic_office.Mention { command: :data_file, spot, is_absolute: true })
    options = as_data.map(mention => " --attach {mention.path()}").join("")
    outcome = run_command("{office.arguments()}{options} --to sent --yes --incomplete")

    judge = GraphicOffice { ..office, mentions: as_data }
    holders = as_data.filter(mention => judge.objection(mention.spot) is not none)
    is_needed = holders.any(holder => {
      office.mentions.any(mention => mention.spot == holder.spot)
        and office.objection(holder.spot) is none
    })

    expect outcome.exit_code == if is_needed { 2 } else { 0 }
    for holder in holders { expect count_files_containing(holder.spot.label()) == 1 }
    if is_needed { return }

    var rows = List<Text>()
    for mention in as_data {
      if judge.objection(mention.spot) is some(font) {
        rows.push_unique("{mention.path()} holds the restricted font {font}")
      } else {
        expect count_files_containing(mention.spot.label()) == 2
      }
    }

    expect rows_under("Attachments that can't", outcome.stdout) == rows
  })
}
