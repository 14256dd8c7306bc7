import file_details
import system { FakeDisk }
import unix { FakeProcess }
import ./drive { put, symlink }
import ./engraving { Job, send }
import ./planning { plan_of }
import ./problems { Trouble }
import ./sample_fonts { sample_font }
import ./saving

with Fs, Disk, FileInfo, FileControl = FakeDisk.new(), Process = FakeProcess {}

fn Changes.offered(self) -> List<(Text, State)> {
  @files.filter((_, file) => file.is_offered()).map((name, file) => (name, file.state))
}

test "a file is corrected if its bytes differ, and new if it wasn't sent" {
  for name in ["a.ily", "b.ily", "logo.eps"] { put("/office/house/{name}", "c4") }
  job = send(`\include "a.ily" \include "b.ily" \epsfile #X #9 "logo.eps"`)
  put("/back/a.ily", "c4")
  put("/back/b.ily", `\include "parts/c.ily"`)
  put("/back/graphics/logo.eps", "d4")
  put("/back/parts/c.ily", "")
  found = job.changes()
  expect found.offered()
    == [("b.ily", :corrected), ("graphics/logo.eps", :corrected), ("parts/c.ily", :new)]
  expect found.left_behind.is_empty() and found.refusals.is_empty() and found.problems.is_empty()
}

test "changed fonts, and changed files that no score reaches, are left behind" {
  put("/type/free.otf", sample_font("Free"))
  for name in ["a.ily", "b.ily"] { put("/office/job/{name}", "") }
  job = send(`fonts.serif = "Free" \include "a.ily" \include "b.ily"`)
  put("/back/score.ly", `#(ly:font-config-add-font "fonts/free.otf") fonts.sans = "Mine"`)
  put("/back/b.ily", "")
  put("/back/fonts/mine.otf", sample_font("Mine"))
  for name in ["READ-ME.txt", "a.ily", "fonts/free.otf"] { put("/back/{name}", "edited") }
  symlink("/back/tools", "/engraver/tools")
  found = job.changes()
  expect found.left_behind == ["READ-ME.txt", "a.ily", "fonts/free.otf", "fonts/mine.otf", "tools"]
  expect found.offered() == [("score.ly", :corrected)] and found.problems.is_empty()
}

test "a corrected file is refused if its original has changed or gone, and only then" {
  for name in ["a.ily", "logo.eps"] { put("/office/job/{name}", "c4") }
  job = send(`\include "a.ily" \epsfile #X #9 "logo.eps"`)
  (original, name) = each(("a.ily", "a.ily"), ("logo.eps", "graphics/logo.eps"))
  put("/office/job/{each(original, "score.ly")}", "d4")
  expect job.changes().refusals.is_empty() and job.changes().problems.is_empty()

  put("/back/{name}", "e4")
  expect job.changes().refusals == Map.of_pairs([(copy name, Refusal.changed_in_office)])
}

test "a rewritten source that's now only data is refused" {
  put("/office/job/a.ily", `\include "parts/b.ily"`)
  put("/office/job/parts/b.ily", "")
  job = send(`\include "a.ily"`)
  put("/back/score.ly", `\verbatim-file "a.ily" \verbatim-file "b.ily"`)
  put("/back/a.ily", `\include "b.ily" c4`)
  put("/back/b.ily", "c4")
  expect job.changes().refusals == Map.of_pairs([("a.ily", Refusal.no_longer_a_source)])
}

test "a reference that has no counterpart in the office is listed with its line" {
  put("/office/job/a.ily", "")
  job = send(`\include "a.ily"`)
  put("/back/mine/new.otf", sample_font("New"))
  put("/back/cue.eps", "%!PS\n/FontName /Minion-It def")
  cases: List<(Str, Trouble)> = [
    (`\include "gone.ily"`, :missing("gone.ily")),
    (`\include "unused.txt"`, :missing("unused.txt")),
    (`\include \name`, :computed(`\include`)),
    (`\epsfile #X #9 "cue.eps"`, :holds_font("cue.eps", "Minion-It")),
    (`\include "/office/job/a.ily"`, :in_return(:leads_out("/office/job/a.ily"))),
    (`\verbatim-file "READ-ME.txt"`, :in_return(:no_original("READ-ME.txt"))),
    (`#(ly:font-config-add-font "mine/new.otf")`, :in_return(:new_font("mine/new.otf"))),
    (`#(ly:font-config-add-directory "mine")`, :in_return(:no_font_folder("mine"))),
  ]

  (line, trouble) = each(cases)
  put("/back/a.ily", "c4\n{line}")
  found = job.changes()
  expect found.problems == [Problem { source: "a.ily", line: 2, trouble }]
  expect found.files["a.ily"].mentions.all(mention => mention.aim == :unresolved)
  expect found.offered() == [("a.ily", :corrected)]
}

test "a corrected graphic that holds a restricted font is listed, though its source is as sent" {
  put("/office/job/logo.eps", "%!PS")
  job = send(`\epsfile #X #9 "logo.eps"`)
  put("/back/graphics/logo.eps", "%!PS\n/FontName /Minion-It def")
  found = job.changes()
  expect found.offered().is_empty()
  expect found.problems.map(problem => problem.trouble)
    == [:holds_font("graphics/logo.eps", "Minion-It")]
}

test "two sent files stay two, even if they come back linked" {
  for name in ["a.ily", "b.ily"] { put("/office/job/{name}", name) }
  job = send(`\include "a.ily" \include "b.ily"`)
  put("/back/a.ily", "a.ily")
  if each(false, true) {
    symlink("/back/b.ily", "a.ily")
  } else {
    file_details.make_hard_link("/back/a.ily", "/back/b.ily")
  }

  found = job.changes()
  expect found.offered() == [("b.ily", :corrected)]
  expect found.files["score.ly"].mentions.map(mention => mention.aim)
    == [:file("a.ily"), :file("b.ily")]
}

test "a corrected file that's only reached under another sent name is left behind" {
  for name in ["a.ily", "b.ily"] { put("/office/job/{name}", name) }
  job = send(`\include "a.ily" \include "b.ily"`)
  put("/back/score.ly", `\include "b.ily"`)
  put("/back/a.ily", "edited")
  symlink("/back/b.ily", "a.ily")
  expect job.changes().left_behind == ["a.ily"]
}

// An attachment of each kind, and a line that uses it.
table Enclosure | file: Str    | line: Str {
  graphic       | "fig.eps"    | `\epsfile #X #9 "attachments/fig.eps"`
  sample        | "sample.ly"  | `\include "./attachments/sample.ly"`
  letter        | "letter.txt" | `\verbatim-file "link.txt"`
  font          | "free.otf"   | `#(ly:font-config-add-font "attachments/free.otf")`
}

test "while the office is as it was, a return blames only the attaching" (
  used: List<Enclosure>,
  changed: List<Enclosure>,
) {
  put("/office/job/score.ly", "")
  for one in Enclosure.all {
    put("/docs/{one.file}", if one == :font { sample_font("Free") } else { "".bytes })
  }

  job = Job { order: search.SearchOrder {} }
  saving.save(plan_of(job.scores, job.order, job.policy, attached: ["/docs"]), "/sent")

  // A file that the engraver adds there wasn't sent, and comes back.
  put("/back/score.ly", used.map(one => "{one.line}\n").join("") + `\include "attachments/new.ily"`)
  put("/back/attachments/new.ily", "")
  symlink("/back/link.txt", "attachments/letter.txt")
  for one in changed { put("/back/attachments/{one.file}", "% changed") }

  found = job.changes()
  expect found.comes_back("attachments/new.ily")
  expect found.problems.size == used.size
  for index, one in used {
    problem = found.problems[index]
    expect problem.message(problem.source)
      == "score.ly:{index + 1}: \"{one.line.split('"').list()[1]}\" was sent as an attachment"
  }

  refused = used.filter(one => changed.has(one) and one != :font)
  expect Set.of(found.refusals.map((name, why) => why.message(name)))
    == Set.of(refused.map(one => "attachments/{one.file} was sent as an attachment"))
}
