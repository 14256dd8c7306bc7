import system { FakeDisk }
import unix { FakeProcess }
import ./drive { put, symlink }
import ./engraving { Job, send }
import ./sample_fonts { sample_font }

with Fs, Disk, FileInfo, FileControl = FakeDisk.new(), Process = FakeProcess {}

// Returns what becomes of a corrected score, if it uses no new file.
fn restored(job: Job, corrected: Str) -> Text {
  put("/back/score.ly", corrected)
  plan = job.plan()
  found = job.changes()
  baseline = Baseline(plan, job.scores, job.order)
  :source(original) = plan.project.files.values()[0].content else panic("not a source")
  files = Map.of_pairs(plan.project.files.map((id, file) => (plan.places[id].path(), file.path)))
  draft = Draft(
    corrected,
    found.files["score.ly"].mentions,
    Habits(original, baseline),
    Counterparts { files, font_folder: none },
  )

  chosen =
    draft.needs.map(need => need.choose(baseline.office, original.origins) else panic("none fits"))
  draft.fill(chosen).utf8_lossy()
}

fn includes(names: [Str]) -> Text { names.map(name => "\\include \"{name}\"\r\n").join("") }

test "the original's spellings of a file are used in order, and the last repeats" {
  for name in ["a.ily", "b.ily"] { put("/office/house/{name}", "") }
  job = send(includes(["./a.ily", "../house/b.ily", "../house/a.ily"]))
  expect restored(job, includes(["b.ily", "a.ily", "a.ily", "./a.ily"]) + `% \include "b.ily"`)
    == includes(["../house/b.ily", "./a.ily", "../house/a.ily", "../house/a.ily"])
      + `% \include "b.ily"`
}

test "a spelling that moves into Scheme still names the same file" {
  put(`/office/job/a\b.eps`, "")
  job = send(`\epsfile #X #9 "a\b.eps"`)
  expect restored(job, `\epsfile #X #9 "graphics/a_b.eps" \epsfile #X #9 #"graphics/a_b.eps"`)
    == `\epsfile #X #9 "a\b.eps" \epsfile #X #9 #"a\\b.eps"`
}

test "any full path is read back as it was" (bytes: List<u8>) {
  name = system.decode_file_name(bytes)
  text = concat([each(`\include `, `\verbatim-file #`), quoted(name).string])
  expect references.find(text, :lilypond).files.map(reference => reference.name) == [name]
}

// In these, + is the font command, and 1 and 2 add the office's folders.
fn with_commands(sketch: Str) -> Text {
  sketch
      .replace("+", add_font_folder)
      .replace("1", add_font_folder.replace(`"fonts"`, `"/type"`))
      .replace("2", add_font_folder.replace(`"fonts"`, `"../house"`))
    + ` fonts.serif = "Free"`
}

test "the font command is removed only if gathering added it" {
  (original, corrected, expected) = each(
    ("c", "+ d", "d"),
    ("\u{feff}c", "\u{feff}+ d", "\u{feff}d"),
    ("c", "+\nd", "\nd"),
    ("c", "% + \n+  d", "% + \n d"),
    ("c", "d", "d"),
    ("1 c", "+ d", "1 d"),
    ("c 1 2", "+ d + + +", "d 1 2 2"),
    ("c 1", "e + d +", "e d 1"),
    ("c 1", "d +", "d 1"),
    ("c 1", "+ d", "d"),
  )
  put("/type/free.otf", sample_font("Free"))
  expect restored(send(with_commands(original)), with_commands(corrected))
    == with_commands(expected)
}

test "the font command is removed even if fonts/ leads out" {
  put("/type/free.otf", sample_font("Free"))
  job = send(with_commands("c"))
  symlink("/back/fonts", "/engraver/fonts")
  expect restored(job, with_commands("+ d")) == with_commands("d")
}
