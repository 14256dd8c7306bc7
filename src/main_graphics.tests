// Runs the command on jobs whose graphics and data files hold fonts.
import server/scenarios {
  count_files_containing, read_file, read_file_bytes, run_command, write_file,
}
import ./graphic_office { GraphicOffice, all_spots }
import ./main { rows_under, with_machine }

test "a graphic that holds a restricted font stops the copy" with scenarios {
  with_machine(() => {
    write_file("/job/score.ly", `\markup \epsfile #X #20 "logo.eps"`)
    write_file(
      "/job/logo.eps",
      "%!PS-Adobe-3.0 EPSF-3.0\n%%BeginResource: font MinionPro-Regular\n%%EndResource\n",
    )
    outcome = run_command("/job/score.ly --to out --yes --restrict 'Minion Pro'")
    expect outcome.exit_code == 1 and outcome.stderr.contains("followed")
    expect read_file("out/score.ly") is none
    expect rows_under("References that", outcome.stdout)
      == [`/job/score.ly:1: "logo.eps" holds the restricted font MinionPro-Regular`]
  })
}

test "with --incomplete, each reference to such a graphic is listed and left as written"
    with scenarios {
  with_machine(() => {
    source = [
      `\markup \epsfile #X #20 "art/logo.eps"`,
      `#(define logo (ly:gulp-file "art/logo.eps"))`,
      `\markup \epsfile #X #20 "art/free.eps"`,
    ].join("\n")
    write_file("score.ly", source)
    write_file(
      "art/logo.eps",
      "%!PS-Adobe-3.0 EPSF-3.0\r%%BeginFont: ABCDEF+MinionPro-Bold\r%%EndFont\r",
    )
    write_file("art/free.eps", "%!PS-Adobe-3.0 EPSF-3.0\n%%BeginFont: Lato-Regular\n%%EndFont\n")

    outcome = run_command("score.ly --to out --yes --restrict 'Minion*' --allow '*' --incomplete")
    expect outcome.exit_code == 0 and outcome.stdout.starts_with("To copy into out (2 files,")
    expect read_file("out/score.ly") == source.replace("art/free", "graphics/free")
    expect read_file("out/graphics/free.eps") == read_file("art/free.eps")
    expect read_file("out/graphics/logo.eps") is none
    expect read_file("out/READ-ME.txt") == """
      Run LilyPond from this folder, on:
        score.ly

      These references couldn't be followed, and are left as they were:
        score.ly:1: "art/logo.eps" holds the restricted font MinionPro-Bold
        score.ly:2: "art/logo.eps" holds the restricted font MinionPro-Bold

      """
  })
}

test "a graphic that only mentions a restricted font is copied" with scenarios {
  with_machine(() => {
    logo = """
      %!PS-Adobe-3.0 EPSF-3.0
      %%Title: MinionPro-Regular as outlines
      10 dict begin /FontName/Lato-Regular def end
      """
    write_file("score.ly", `\markup \epsfile #X #20 "logo.eps"`)
    write_file("logo.eps", logo)
    expect run_command("score.ly --to out --yes --restrict 'Minion*'").exit_code == 0
    expect read_file("out/graphics/logo.eps") == logo
  })
}

test "a file that holds a restricted font is listed and never copied, however it's reached" (
  office: GraphicOffice,
) with scenarios {
  set_time_limit(120s)
  with_machine(() => {
    office.write((path, contents) => write_file(path, contents))
    preview = run_command("{office.arguments()} --to sent --preview")
    outcome = run_command("{office.arguments()} --to sent --yes --incomplete")
    expect outcome.exit_code == 0 and outcome.stdout == preview.stdout

    score = read_file("sent/score.ly") else panic("the score is always copied")
    var problems = List<Text>(), copied = Set<Text>()
    for index, mention in office.mentions {
      line = score.lines()[index]
      path = line.split('"').list()[1]
      if office.objection(mention.spot) is some(font) {
        problems.push("score.ly:{index + 1}: \"{path}\" holds the restricted font {font}")
        expect line == mention.line() and read_file_bytes("sent/{path}") is none
      } else {
        copied.add(path)
        expect read_file_bytes("sent/{path}") == office.contents(mention.spot)
      }
    }

    note = read_file("sent/READ-ME.txt") else panic("there's always a note")
    expect rows_under("These references", note) == problems
    expect rows_under("References that", preview.stdout) == problems.map(row => "/job/{row}")
    expect preview.exit_code == if problems.is_empty() { 0 } else { 1 }
    expect rows_under("To copy", preview.stdout).size == 1 + copied.size
    for spot in all_spots() {
      if office.objection(spot) is not none { expect count_files_containing(spot.label()) == 1 }
    }
  })
}
