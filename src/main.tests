// These tests run the real main on a simulated machine.
import server/scenarios { CommandResult, run_command }

fn with_office(scene: fn()) {
  files: List<(Str, [u8])> = [
    (
      "/job/score.ly",
      `\include "english.ly" \include "style.ily" \include "viola/notes.ily" \include "cello/notes.ily"`,
    ),
    ("/job/viola/notes.ily", `\include "style.ily" c4`),
    ("/job/cello/notes.ily", "d4"),
    ("/house/style.ily", `\markup \epsfile #X #20 #"/art/our logo.eps"`),
    ("/house/unused.ily", ""),
    ("/art/our logo.eps", "%!PS"),
  ]

  scenarios.run(main, autostart: false, files: files, scene)
}

const job = "/job/score.ly -I /house --to sent"

const job_preview = """
  To copy into sent (5 files, 169 B):
    score.ly               from /job/score.ly
    style.ily              from /house/style.ily
    viola-notes.ily        from /job/viola/notes.ily
    cello-notes.ily        from /job/cello/notes.ily
    graphics/our logo.eps  from /art/our logo.eps

  """

test "the preview shows where each file goes" with scenarios {
  with_office(() => {
    expect run_command(job) == CommandResult { stdout: job_preview }
  })
}

test "the preview shows what can't be followed" with scenarios {
  with_office(() => {
    outcome = run_command("/job/score.ly --to sent")
    expect outcome.exit_code == 1
    expect outcome.stdout.contains(
      `/job/score.ly:1: "style.ily" isn't anywhere in the search order`
    )
  })
}

test "a score that can't be read is reported" with scenarios {
  with_office(() => {
    expect run_command("gone.ly --to sent")
      == CommandResult { exit_code: 2, stderr: "gather: gone.ly: no such file or folder\n" }
  })
}
