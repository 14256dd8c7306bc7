import io
import system { FakeDisk }
import unix { FakeProcess }
import ./drive { put, symlink }
import ./engraving { Job, send }
import ./sample_fonts { sample_font }
import ./search { SearchOrder }
import ./survey
import ./originals

with Fs, Disk, FileInfo, FileControl = FakeDisk.new(), Process = FakeProcess {}

// Returns where each source will be in the office, and its text.
fn ReturnPlan.sources(self) -> List<(Text, Text)> {
  @arrivals.filter_map((_, arrival) => {
    some((search.join(@base, arrival.place), (try arrival.text).utf8_lossy()))
  })
}

fn send_two(first: Str, second: Str) -> Job {
  put("/office/job/score.ly", first)
  put("/office/parts/viola.ly", second)
  job = Job { scores: ["/office/job/score.ly", "/office/parts/viola.ly"] }
  job.send()
  job
}

test "a corrected file is bound for its real path, and is read from beside its link" {
  put("/office/house/v2.ily", "")
  put("/office/job/styles/local.ily", "")
  symlink("/office/job/styles/style.ily", "../../house/v2.ily")
  job = send(`\include "styles/style.ily" \include "styles/local.ily"`)
  put("/back/style.ily", `\include "local.ily"`)
  expect job.plan_return().sources() == [("/office/house/v2.ily", `\include "local.ily"`)]
}

test "a spelling has to do for every score that uses the source, even one that only now does" {
  put("/office/house/style.ily", `\epsfile #X #9 "logo.eps"`)
  put("/office/job/logo.eps", "")
  job = send_two(`\include "style.ily"`, "")
  put("/back/style.ily", `\epsfile #X #5 "graphics/logo.eps" \include "new.ily"`)
  put("/back/new.ily", "")
  expect job.plan_return().sources()[0].1 == `\epsfile #X #5 "logo.eps" \include "new.ily"`

  put("/back/viola.ly", `\include "style.ily"`)
  expect job.plan_return().sources() == [
    ("/office/parts/viola.ly", `\include "style.ily"`),
    (
      "/office/house/style.ily",
      `\epsfile #X #5 "/office/job/logo.eps" \include "/office/job/new.ily"`,
    ),
    ("/office/job/new.ily", ""),
  ]
}

test "a source is restored for its score, though the one that includes it is left out" {
  put("/office/job/viola/notes.ily", "")
  put("/office/job/a.ily", "")
  job = send_two(`\include "viola/notes.ily" \include "a.ily"`, "")
  put("/office/job/a.ily", "% changed")
  put("/back/a.ily", `\include "new.ily"`)
  put("/back/new.ily", `\verbatim-file "notes.ily" \verbatim-file "a.ily"`)
  expect job.plan_return().sources() == [
    ("/office/job/new.ily", `\verbatim-file "/office/job/viola/notes.ily" \verbatim-file "a.ily"`),
  ]
}

test "a new file whose place is taken is refused, and references to it stay as written" {
  put("/office/job/Coda.ily", "")
  job = send("")
  put("/back/score.ly", `\include "./coda.ily"`)
  put("/back/coda.ily", "")
  made = job.plan_return()
  expect made.changes.refusals.get("coda.ily") == :clash("/office/job/Coda.ily")
  expect made.sources() == [("/office/job/score.ly", `\include "./coda.ily"`)]
}

test "new files go beside a score's link, unless that's outside BASE" {
  put("/office/house/style.ily", "")
  put("/office/job/real.ly", `\include "style.ily"`)
  (link, home) = each(("/office/current", "/office/current"), ("/desk", "/office/job"))
  symlink("{link}/score.ly", "/office/job/real.ly")
  job = Job { scores: ["{link}/score.ly"] }
  job.send()
  put("/back/style.ily", `\include "new.ily"`)
  put("/back/new.ily", "")
  expect job.plan_return().sources()[1].0 == "{home}/new.ily"
}

test "an include of LilyPond's own file is listed if the office has one of that name" {
  job = send("")
  put("/back/score.ly", `\include "english.ly"`)
  expect not job.plan_return().is_stopped()

  put("/office/house/english.ly", "")
  expect job.plan_return().changes.problems
    == [Problem { source: "score.ly", line: 1, trouble: :in_return(:hidden("english.ly")) }]
}

fn adding(folder: Str) -> Text { "#(ly:font-config-add-directory \"{folder}\")" }

test "a new reference to fonts/ gets the project's one font folder, or is listed" {
  put("/type/free.otf", sample_font("Free"))
  put("/office/job/own/own.otf", sample_font("Own"))
  put("/office/job/a.ily", "")
  cases: List<(Text, Text?)> = [
    (`fonts.serif = "Free"`, "/type"),
    (adding("own") + ` fonts.serif = "Free"`, "/office/job/own"),
    (`#(ly:font-config-add-font "own/own.otf")`, "/office/job/own"),
    (`#(ly:font-config-add-font "own/own.otf") fonts.serif = "Free"`, none),
  ]

  (fonts, folder) = each(cases)
  job = send("{fonts} \\include \"a.ily\"")
  put("/back/a.ily", adding("fonts"))
  made = job.plan_return()
  expect made.sources() == [("/office/job/a.ily", adding(folder else "fonts"))]
  expect made.changes.problems.map(problem => problem.trouble)
    == if folder is none { [:in_return(:no_font_folder("fonts"))] } else { [] }
}

test "a new file that would catch a reference clashes, unless that one can be spelled another way" {
  for folder in ["house", "old"] { put("/office/{folder}/style.ily", "") }
  put("/office/job/a.ily", "")
  job = send(`\include "style.ily" \include "../old/style.ily" \include "a.ily"`)
  put("/back/a.ily", `\include "style.ily"`)
  put("/back/style.ily", "")
  expect job.plan_return().changes.refusals.get("style.ily") == :clash("/office/house/style.ily")
  expect job.plan_return().sources() == [("/office/job/a.ily", `\include "style.ily"`)]

  put("/back/score.ly", `\include "house-style.ily" \include "a.ily"`)
  expect not job.plan_return().is_stopped()
  expect job.plan_return().sources()[0].1 == `\include "/office/house/style.ily" \include "a.ily"`
}

test "a new file may not hide one of LilyPond's, or a font folder, but may be one that's missing" {
  put("/office/house/type/free.otf", sample_font("Free"))
  put("/office/job/a.ily", "")
  job = send(adding("type") + ` \include "english.ly" \include "gone.ily" \include "a.ily"`)
  put("/back/a.ily", `\include "type/b.ily"`)
  for name in ["english.ly", "gone.ily", "type/b.ily"] { put("/back/{name}", "") }
  made = job.plan_return()
  expect made.changes.refusals.map((name, why) => (name, why)) == [
    ("english.ly", :clash("LilyPond's english.ly")),
    ("type/b.ily", :clash("/office/house/type")),
  ]
  expect made.arrivals.keys() == ["gone.ily", "a.ily"] and made.changes.problems.is_empty()
}

test "a reference in a source that stays is listed if it would lead elsewhere for another score" {
  put("/office/house/style.ily", "c4\n" + `\epsfile #X #9 "logo.eps"`)
  put("/office/job/logo.eps", "")
  if each(false, true) { put("/office/parts/logo.eps", "") }
  job = send_two(`\include "style.ily"`, "")
  put("/back/viola.ly", `\include "style.ily"`)
  expect job.plan_return().changes.problems
    == [Problem { source: "/office/house/style.ily", line: 2, trouble: :ambiguous("logo.eps") }]
}

fn lost_fonts_of(job: Job) -> List<Text> {
  job.plan_return().changes.problems.filter_map(problem => {
    if problem.trouble is :in_return(:lost_font(name)) { some(name) } else { none }
  })
}

test "another score's font is listed, even one for music or one that the office has since dropped" {
  put("/office/job/own/quill-20.otf", sample_font("Quill Text"))
  job = send_two(adding("own") + ` fonts.music = "quill"`, "")
  if each(false, true) { put("/office/job/score.ly", "") }
  put("/back/viola.ly", `fonts.music = "quill" fonts.serif = "Quill Text Bold 12, Mine, serif"`)
  expect lost_fonts_of(job) == ["quill"]

  put("/back/viola.ly", `fonts.serif = "Mine, Quill Text Bold 12"`)
  expect lost_fonts_of(job) == ["Quill Text Bold 12"]
}

test "a font is listed if its source comes back adding another folder, unless LilyPond has it" {
  family = each("Beta", "C059")
  put("/office/job/a/a.otf", sample_font("Alpha"))
  put("/office/job/b/b.otf", sample_font(family))
  second = " fonts.sans = \"{family}\""
  job = send(adding("a") + ` fonts.serif = "Alpha" ` + adding("b") + second)
  put("/back/score.ly", adding("fonts") + second)
  expect lost_fonts_of(job) == if family == "Beta" { ["Beta"] } else { [] }
}

// Each family has a folder of its own, but for the one that's lost.
type Typeface = alpha | beta | minion | lost
type Line = ask_for(Typeface) | add_folder(Typeface) | add_font(Typeface) | include_style
type Part = score | viola | style
type Edit = delete(line: u8) | ask_for(Typeface) | add_folder | include_style
type Lines = List<(Part, Line)> where it.size <= 5
type Edits = List<(Part, Edit)> where 1 <= it.size <= 6

const usual_lines: List<(Part, Line)> = [
  (:score, :include_style),
  (:score, :add_folder(:alpha)),
  (:style, :ask_for(:alpha)),
  (:viola, :add_folder(:minion)),
  (:viola, :ask_for(:minion)),
]

fn Part.file(self) -> Text {
  if self == :style { "style.ily" } else { "{@name}.ly" }
}

fn Line.text(self) -> Text {
  match self {
    :ask_for(family) => "fonts.serif = \"{family.name}\"\n"
    :add_folder(family) => adding("/faces/{family.name}") + "\n"
    :add_font(family) => "#(ly:font-config-add-font \"/faces/{family.name}/{family.name}.otf\")\n"
    :include_style => "\\include \"style.ily\"\n"
  }
}

fn Edit.apply(self, text: Str) -> Text {
  var lines = text.lines().map(line => "{line}\n")
  match self {
    :delete(number) => if not lines.is_empty() { _ = lines.remove(Int(number) % lines.size) }
    :ask_for(family) => lines.push(Line.ask_for(family).text())
    :add_folder => lines.push(adding("fonts") + "\n")
    :include_style => lines.push(Line.include_style.text())
  }

  lines.join("")
}

// Returns each line that asks for a family which gathering this score alone doesn't find.
fn unmet_requests(job: Job, score: Str) -> List<(Text, Int, Text)> {
  found = survey.survey([score], :office(job.order))
  var unmet = List<(Text, Int, Text)>()
  for _, file in found.files {
    :source(source) = file.content else continue
    for index, line in source.bytes.utf8_lossy().lines() {
      for family in found.absent_fonts {
        if line.ends_with("= \"{family}\"") { unmet.push((file.name(), index + 1, family)) }
      }
    }
  }

  unmet
}

test "a return lists each request for a sent family that its score will no longer find" (
  written: Lines,
  configured: Typeface,
  edits: Edits,
) {
  set_time_limit(120s)
  put("/faces/lost/licence.txt", "")
  for family in [Typeface.alpha, :beta, :minion] {
    put("/faces/{family.name}/{family.name}.otf", sample_font(family.name))
  }

  for part in Part.all {
    lines = (usual_lines + written).filter(pair => pair.0 == part and pair.1 != :add_font(:lost))
    put("/office/job/{part.file()}", lines.map(pair => pair.1.text()).join(""))
  }

  job = Job {
    scores: ["/office/job/score.ly", "/office/job/viola.ly"],
    order: SearchOrder { font_folders: ["/faces/{configured.name}"] },
  }

  job.send()
  sent = job.plan().project.files.map((_, file) => copy file.name())
  unmet_before = job.scores.map(score => unmet_requests(job, score))
  for (part, change) in edits {
    is_back = originals.identify("/back/{part.file()}") is not none
    text = io.read_text(if is_back { "/back/{part.file()}" } else { "/sent/{part.file()}" })
    put("/back/{part.file()}", change.apply(text))
  }

  made = job.plan_return()
  for (path, text) in made.sources() { put(path, text) }
  var expected = Set<Text>()
  for index, score in job.scores {
    for (name, line, family) in unmet_requests(job, score) {
      if sent.has("{family}.otf") and not unmet_before[index].any(unmet => unmet.2 == family) {
        source = if made.arrivals.has(name) { name } else { "/office/job/{name}" }
        expected.add("{source}:{line}: the font \"{family}\" wouldn't be found in the office")
      }
    }
  }

  rows = made.changes.problems.filter(
    problem => problem.trouble is not :in_return(:no_font_folder(_)) | :missing(_)
  )
  expect rows.map(problem => problem.message(problem.source)).sorted() == expected.keys().sorted()
}
