// These tests run the real main on a simulated machine.
import server/scenarios { CommandResult, run_command }

fn with_office(scene: fn()) {
  files: List<(Str, [u8])> = [
    (
      "/job/score.ly",
      `\include "english.ly" \include "style.ily" \include "viola/notes.ily" \include "cello/notes.ily"`,
    ),
    ("/job/viola/notes.ily", `\include "style.ily" c4`),
    ("/job/cello/notes.ily", "d4"),
    ("/house/style.ily", `\markup \epsfile #X #20 #"/art/our logo.eps"`),
    ("/house/unused.ily", ""),
    ("/art/our logo.eps", "%!PS"),
  ]

  scenarios.run(main, autostart: false, files: files, scene)
}

test "the files that a score uses are listed" with scenarios {
  with_office(() => {
    expect run_command("/job/viola/notes.ily -I /house")
      == CommandResult { stdout: "/job/viola/notes.ily\n/house/style.ily\n/art/our logo.eps\n" }
  })
}

test "a score that can't be read is reported" with scenarios {
  with_office(() => {
    expect run_command("gone.ly")
      == CommandResult { exit_code: 2, stderr: "gather: gone.ly: no such file or folder\n" }
  })
}
