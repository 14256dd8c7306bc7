import file_details
import system { FakeDisk }
import ./drive { put, symlink }
import ./licensing { Policy }
import ./planning { plan_of }
import ./sample_fonts { sample_font }
import ./search { SearchOrder }

with Fs, Disk, FileInfo, FileControl = FakeDisk.new()

fn paths_used(order: SearchOrder = SearchOrder {}) -> List<Text> {
  found = survey(["/job/score.ly"], :office(order))
  expect found.problems.is_empty()
  found.files.map((_, file) => file.path)
}

fn troubles(scores: [Text]) -> List<(Int, Trouble)> {
  survey(scores, :office(SearchOrder {})).problems.map(problem => (problem.line, problem.trouble))
}

test "an include is looked for beside its source, beside the score, and then in each folder" {
  put("/job/score.ly", `\include "parts/violin.ily"`)
  put("/job/parts/violin.ily", `\include "style.ily"`)
  put("/first/unused.ily", "")
  for folder in ["/second", "/first", "/job", "/job/parts"] {
    put("{folder}/style.ily", "")
    expect paths_used(SearchOrder { folders: ["/first", "/second"] })
      == ["/job/score.ly", "/job/parts/violin.ily", "{folder}/style.ily"]
  }

  expect paths_used(SearchOrder { relative_includes: false })[2] == "/job/style.ily"
}

test "a graphic isn't looked for beside its source, and Scheme loads Scheme from beside it" {
  put("/job/score.ly", `\include "/house/style.ily"`)
  put("/house/style.ily", `\epsfile #X #9 "logo.eps" #(load "code/a.scm")`)
  put("/job/code/a.scm", `(load "b.scm")`)
  for path in [
    "/house/logo.eps", "/job/logo.eps", "/house/code/a.scm", "/job/code/b.scm", "/job/b.scm",
  ] {
    put(path, "")
  }

  expect paths_used()[2..] == ["/job/logo.eps", "/job/code/a.scm", "/job/code/b.scm"]
}

test "primitive-load doesn't look beside its source" {
  put("/job/score.ly", `#(load "code/a.scm")`)
  put("/job/code/a.scm", `(primitive-load "b.scm")`)
  for path in ["/job/code/b.scm", "/job/b.scm"] { put(path, "") }
  expect paths_used()[2] == "/job/b.scm"
}

test "a file counts once, by whatever path or link, and a cycle ends" {
  put(
    "/job/score.ly",
    `\include "a.ily" \include "../job/./a.ily" \include "soft.ily" \include "hard.ily"`,
  )
  put("/job/a.ily", `\include "here/a.ily" \include "score.ly"`)
  symlink("/job/soft.ily", "a.ily")
  symlink("/job/here", "/job")
  file_details.make_hard_link("/job/a.ily", "/job/hard.ily")
  expect paths_used() == ["/job/score.ly", "/job/a.ily"]
}

test "two dots after a link go up from where it leads" {
  put("/job/score.ly", `\include "house/../a.ily"`)
  for path in ["/job/a.ily", "/office/a.ily", "/office/house/b.ily"] { put(path, "") }
  symlink("/job/house", "/office/house")
  expect paths_used()[1] == "/office/a.ily"
}

test "what can't be followed is a problem, unless it comes with LilyPond" {
  put("/job/score.ly", "\\include \"english.ly\"\n\\include \"gone.ily\"\n\\include \\name")
  expect troubles(["/job/score.ly"]) == [(2, :missing("gone.ily")), (3, :computed(`\include`))]
}

test "a reference that leads to a different file for each score is a problem" {
  put("/house/style.ily", `\include "local.ily"`)
  for folder in ["/a", "/b"] {
    put("{folder}/score.ly", `\include "/house/style.ily"`)
    put("{folder}/local.ily", "")
  }

  expect troubles(["/a/score.ly", "/b/score.ly"]) == [(1, :ambiguous("local.ily"))]
}

test "a search folder that's missing, or a file that can't be read, isn't passed over" {
  put("/job/score.ly", `\include "a.ily"`)
  for path in ["/first/a.ily", "/second/a.ily"] { put(path, "") }
  expect paths_used(SearchOrder { folders: ["/gone", "/second"] }) fails io.Error {
    reason: :missing,
    ..,
  }

  Fs.denied = ["/first/a.ily"]
  expect paths_used(SearchOrder { folders: ["/first", "/second"] }) fails io.Error {
    reason: :denied,
    ..,
  }
}

test "a source that can't be made sense of is refused" {
  put("/job/score.ly", each("a\n\"b\n", "a\n\\\0i\0"))
  expect paths_used() fails BadSource { line: 2, .. }
  put("/job/score.ly", `#(load "score.ly")`)
  expect paths_used() fails BadSource { line: 1, .. }
}

test "a source's own font folder comes first, and only the fonts that are used are taken" {
  put("/job/score.ly", `fonts.serif = "A" #(ly:font-config-add-directory "type")`)
  put("/job/type/a.otf", sample_font("A"))
  put("/job/type/b.otf", sample_font("B"))
  put("/office/a.otf", sample_font("A"))
  expect paths_used(SearchOrder { font_folders: ["/office"] })
    == ["/job/score.ly", "/job/type/a.otf"]
}

test "two scores that take one face from different files are a problem" {
  for folder in ["/a", "/b"] {
    put("{folder}/score.ly", `#(ly:font-config-add-font "x.otf") fonts.serif = "X"`)
    put("{folder}/x.otf", sample_font("X"))
  }

  expect troubles(["/a/score.ly", "/b/score.ly"])
    == [(1, :rival_fonts("X")), (1, :rival_fonts("X"))]
}

test "a source that searches in another order is a problem, until the order agrees" {
  put("/job/score.ly", "#(ly:set-option 'relative-includes #f)")
  expect troubles(["/job/score.ly"]) == [(1, :other_search_order)]
  expect paths_used(SearchOrder { relative_includes: false }) == ["/job/score.ly"]
}

test "#false turns relative-includes off, as #f does" {
  put("/job/score.ly", "#(ly:set-option 'relative-includes #false)")
  expect troubles(["/job/score.ly"]) == [(1, :other_search_order)]
}

test "setting relative-includes is a problem, unless it's known to agree with the search order" {
  is_negated = each(false, true)
  values: List<(Str, Bool?)> = [
    ("", true),
    ("#t", true),
    ("#true", true),
    ("#f", false),
    ("#false", false),
    ("earlier", none),
    ("(not earlier)", none),
  ]

  (value, means) = each(values)
  option = if is_negated { "no-relative-includes" } else { "relative-includes" }
  put("/job/score.ly", "#(ly:set-option {each(ways_to_quote(option))} {value})")
  relative_includes = each(false, true)
  found = survey(["/job/score.ly"], :office(SearchOrder { relative_includes }))
  expect found.problems.map(problem => problem.trouble) == match means {
    none => [:computed("ly:set-option")]
    some(is_on) if is_on == (relative_includes != is_negated) => []
    some(_) => [:other_search_order]
  }
}

test "setting another option is no problem" {
  put("/job/score.ly", "#(ly:set-option {each(ways_to_quote("point-and-click"))} #f)")
  expect troubles(["/job/score.ly"]) == []
}

fn ways_to_quote(name: Str) -> List<Text> {
  [
    "'{name}",
    "`{name}",
    "(quote {name})",
    "(quasiquote {name})",
    "[quote {name}]",
    "( quote ; why\n {name} )",
  ]
}

test "a source that's also added as a font is refused, whichever comes first" {
  put("/job/a.ily", "")
  put("/job/b.ily", `#(ly:font-config-add-font "a.ily")`)
  put(
    "/job/score.ly",
    each(
      `#(ly:font-config-add-font "score.ly")`,
      `\include "a.ily" \include "b.ily"`,
      `\include "b.ily" \include "a.ily"`,
      `#(ly:font-config-add-font "a.ily") \include "a.ily"`,
    ),
  )
  expect paths_used() fails BadSource { message: "it's used as both a font and a source", .. }
}

test "a font has the name of each hard link that it's reached through, in any order" {
  put("/job/free.otf", sample_font("A"))
  file_details.make_hard_link("/job/free.otf", "/job/bought.otf")
  symlink("/job/link.otf", "bought.otf")
  names = each(["free", "link"], ["link", "free"])
  put("/job/score.ly", names.map(name => "#(ly:font-config-add-font \"{name}.otf\")").join(""))
  font = survey(["/job/score.ly"], :office(SearchOrder {})).files.values()[1]
  expect font.all_names().sorted() == ["bought.otf", "free.otf", "link.otf"]
}

test "a file is a font if a link to it is named like one" {
  put("/job/outlines", "in no known format")
  symlink("/job/bought.pfb", "outlines")
  put("/job/score.ly", `\verbatim-file "bought.pfb"`)
  expect survey(["/job/score.ly"], :office(SearchOrder {})).files.values()[1].content
    == :font(Font {})
}

const svg_start = """
  <?xml version="1.0" standalone="no"?>
  <svg version="1.1"><metadata>Created by FontForge</metadata><defs>
  """

test "a font is known by its contents, whatever its format, its name and its use" {
  formats: List<(Text, Bool)> = [
    ("OTTO\0", true),
    ("wOF2", true),
    ("%!PS-AdobeFont-1.0: A", true),
    ("%!PS-TrueTypeFont-1.0-1.0", true),
    ("%!PS-Adobe-3.0 Resource-Font", true),
    ("%!PS-Adobe-3.0 Resource-FontSet", true),
    ("%!PS-Adobe-3.0 Resource-CIDFont", true),
    ("STARTFONT 2.1", true),
    ("\u{1}fcp", true),
    (svg_start + `<font id="A">`, true),
    (svg_start + "<font\n", true),
    (svg_start + `<text font-family="A">`, false),
    ("%!PS-Adobe-3.0 EPSF-3.0", false),
    (`<c e>4 % <svg><font id="A">`, false),
  ]

  (start, is_font) = each(formats)
  put("/job/a.dat", start)
  put("/job/score.ly", each(`#(ly:gulp-file "a.dat")`, `\epsfile #X #1 "a.dat"`))
  made = plan_of(["/job/score.ly"], policy: Policy { restrict: ["a.*"] })
  expect (made.policy.restriction(made.project, made.project.files.keys()[1]) == :by_publisher)
    == is_font
}

fn names_of_font(order: SearchOrder = SearchOrder {}) -> List<Text> {
  survey(["/job/score.ly"], :office(order)).files.values()[1].all_names().sorted()
}

test "a font has the name of a link in the middle of a chain" {
  put("/type/v2.otf", sample_font("A"))
  symlink("/type/bought.otf", "v2.otf")
  symlink("/job/house.otf", "../type/bought.otf")
  put("/job/score.ly", `#(ly:font-config-add-font "house.otf")`)
  expect names_of_font() == ["bought.otf", "house.otf", "v2.otf"]
}

test "a font has the name of a link to it in a font folder" {
  put("/type/a-v2.otf", sample_font("A"))
  symlink("/type/bought.otf", "a-v2.otf")
  put("/job/score.ly", `fonts.serif = "A"`)
  expect names_of_font(SearchOrder { font_folders: ["/type"] }) == ["a-v2.otf", "bought.otf"]
}

// A link leads to the file, or to one of the links before it.
type Way = relative | absolute | hard
data Shortcut { way: Way, steps_back: u8 }
type Shortcuts = List<Shortcut> where it.size <= 8

test "a font has every name that it's reached through" (shortcuts: Shortcuts, is_asked_for: Bool) {
  put("/type/0/0.otf", sample_font("A"))

  // For each name, the names on the way from it to the file.
  var ways: List<List<Text>> = [["0.otf"]]
  for shortcut in shortcuts {
    (own, target) = (ways.size, ways.size - 1 - Int(shortcut.steps_back) % ways.size)
    path = "/type/{own}/{own}.otf"
    if shortcut.way == :hard {
      put("/type/{own}/licence.txt", "")
      file_details.make_hard_link("/type/0/0.otf", system.any_path(path))
      ways.push(["{own}.otf"])
    } else {
      symlink(
        path,
        "{if shortcut.way == :absolute { "/type" } else { ".." }}/{target}/{target}.otf",
      )
      ways.push(ways[target] + ["{own}.otf"])
    }
  }

  last = ways.size - 1
  if is_asked_for {
    put("/job/score.ly", `fonts.serif = "A"`)
    expect names_of_font(SearchOrder { font_folders: ["/type"] })
      == Set.of(ways.flat_map(way => way)).keys().sorted()
  } else {
    put("/job/score.ly", "#(ly:font-config-add-font \"/type/{last}/{last}.otf\")")
    expect names_of_font() == ways[last].sorted()
  }
}

type Job = a | b
type Cut = eleven | twenty
data MusicFile { job: Job, cut: Cut }

fn MusicFile.name(self) -> Text {
  if @cut == :eleven { "quill-11.otf" } else { "quill-20.otf" }
}

fn MusicFile.path(self) -> Text { "/{@job.name}/type/{@name()}" }

// Each score has a font folder of its own. A link leads to the file that it's paired with.
test "a music font's files keep their names, or that's reported" (
  files: List<MusicFile>,
  links: List<(MusicFile, MusicFile)>,
) {
  for job in Job.all {
    put("/{job.name}/score.ly", `#(ly:font-config-add-directory "type") fonts.music = "quill"`)
    put("/{job.name}/type/licence.txt", "")
  }

  var real_files = Map.of(files, file => (file, file))
  for file, _ in real_files { put(file.path(), sample_font(file.path())) }
  for (link, file) in links {
    if real_files.has(link) or not files.has(file) { continue }
    symlink(link.path(), file.path())
    real_files[link] = file
  }

  made = plan_of(["/a/score.ly", "/b/score.ly"])
  keeps_names = real_files.all((file, _) => {
    id = originals.identify(file.path()) else panic("it was just saved")
    made.places[id].path() == "fonts/{file.name()}"
  })

  expect keeps_names == made.project.problems.is_empty()
}

test "a comma ends a family's name, and a style after it isn't a family" {
  put("/job/score.ly", `\tweak font-name "Old Roman, Bold 12"`)
  put("/type/old.otf", sample_font("Old"))
  found = survey(["/job/score.ly"], :office(SearchOrder { font_folders: ["/type"] }))
  expect found.absent_fonts.keys() == ["Old Roman"] and found.files.size == 1
}

// Each family's name is another's, with a word after it that could be a style.
table Family | title: Str {
  short      | "Old"
  middle     | "Old Roman"
  long       | "Old Roman Black"
}

type Families = List<Family> where it.size > 0

test "each family before a comma is gathered or listed, and nothing else is" (
  asked_for: Families,
  shelved: List<Family>,
) {
  style = each("", " Bold", " Oblique Bold 10.5", " 12")
  put(
    "/job/score.ly",
    "\\tweak font-name \"{asked_for.map(family => family.title).join(", ")},{style}\"",
  )
  put("/type/licence.txt", "")
  for family in shelved { put("/type/{family.title}", sample_font(family.title)) }

  found = survey(["/job/score.ly"], :office(SearchOrder { font_folders: ["/type"] }))
  expect Set.of(found.files.values()[1..].map(file => copy file.name()))
    == Set.of(asked_for.filter(family => shelved.has(family)).map(family => copy family.title))
  expect found.absent_fonts
    == Set.of(asked_for.filter(family => not shelved.has(family)).map(family => copy family.title))
}

const holds_minion = "%!PS\n%%BeginFont: Minion-Bold\n"

fn without_minion(order: SearchOrder = SearchOrder {}) -> Project {
  survey(["/job/score.ly"], :office(order), Policy { restrict: ["Minion"] })
}

test "the search ends at a file that holds a restricted font, by whatever link" {
  put("/art/logo.eps", holds_minion)
  symlink("/job/soft.eps", "/art/logo.eps")
  file_details.make_hard_link("/art/logo.eps", "/job/hard.png")
  for name in ["soft.eps", "hard.png"] { put("/house/{name}", "%!PS") }
  put("/job/score.ly", `\epsfile #X #9 "soft.eps" \image #X #9 "hard.png"`)

  found = without_minion(SearchOrder { folders: ["/house"] })
  expect found.files.size == 1
  expect found.problems.map(problem => problem.trouble)
    == [:holds_font("soft.eps", "Minion-Bold"), :holds_font("hard.png", "Minion-Bold")]
}

test "a source that's data too is kept back, and so is what only it includes" {
  put("/job/a.ily", holds_minion + `\include "b.ily" \include "gone.ily"`)
  put("/job/b.ily", "")
  put("/job/score.ly", `\include "a.ily" \verbatim-file "a.ily"`)
  found = without_minion()
  expect found.files.size == 1
  expect found.problems.map(problem => problem.trouble) == [:holds_font("a.ily", "Minion-Bold")]
}

test "a score that's data too, and holds a restricted font, is refused" {
  put("/job/score.ly", holds_minion)
  expect without_minion().problems.is_empty()
  put("/job/score.ly", holds_minion + `\verbatim-file "score.ly"`)
  expect without_minion() fails BadSource {
    message: "it holds the restricted font Minion-Bold",
    ..,
  }
}

test "a graphic that also counts as a font is judged as one, whichever use comes first" {
  put("/job/a.eps", holds_minion)
  symlink("/job/a.pfa", "a.eps")
  as_graphic = `\epsfile #X #9 "a.eps"`
  as_font = each(`#(ly:font-config-add-font "a.eps")`, `\verbatim-file "a.pfa"`)
  put("/job/score.ly", each("{as_graphic} {as_font}", "{as_font} {as_graphic}"))
  found = without_minion()
  expect found.problems.is_empty() and found.files.values()[1].content == :font(Font {})
}

fn attached_names(paths: [Text]) -> List<Text> {
  find_attachments(paths, Policy {}).files.map((_, file) => copy file.name())
}

test "an attached folder stands for the files directly in it, in the byte order of their names" {
  // The fifth is the single byte 0x80, which isn't UTF-8.
  names: List<Text> = ["10.pdf", "2.pdf", "Z.pdf", "a.pdf", "\u{10fe80}", "é.pdf"]
  for name in names + [".DS_Store", "old/draft.pdf"] { put("/scans/{name}", "") }
  symlink("/scans/older", "old")
  symlink("/scans/.lock", "gone")
  listed = originals.attached_files(each("/scans", "/scans/", "/scans/older/.."))
  expect listed.map(((path, _)) => copy search.name_of(path)) == names
  expect attached_names(["/scans/.DS_Store"]) == [".DS_Store"]
}

test "a file that's attached twice counts where it first comes, by whatever path or link" {
  for name in ["a.pdf", "b.pdf"] { put("/scans/{name}", "") }
  put("/desk/letter.txt", "")
  symlink("/scans/c.pdf", "a.pdf")
  symlink("/scans/d.txt", "/desk/letter.txt")
  file_details.make_hard_link("/scans/a.pdf", "/scans/e.pdf")
  expect attached_names(["/scans/b.pdf", "/scans", "/desk"]) == ["b.pdf", "a.pdf", "d.txt"]
}

test "an attachment that's missing, or a link that leads nowhere, stops the search" {
  symlink("/scans/a.pdf", "/unmounted/a.pdf")
  expect attached_names([each("/scans", "/scans/a.pdf")]) fails io.Error {
    path: "/scans/a.pdf",
    reason: :missing,
    ..,
  }

  expect attached_names(["/gone"]) fails io.Error { path: "/gone", reason: :missing, .. }
}
