fn files_in(source: Str, language: Language = :lilypond) -> Text {
  find(source, language).files.map(reference => "{reference.use.name} {reference.name}").join(", ")
}

fn computed_in(source: Str) -> Text {
  find(source, :lilypond).computed.map(computed => computed.command).join(", ")
}

test "each way to name a file" {
  expect files_in(`\include "a.ily" \include #"../b c.ly"`) == "include a.ily, include ../b c.ly"
  expect files_in(`\markup \epsfile #X #20 #"a.eps"`) == "graphic a.eps"
  expect files_in("\\markup \\image #Y #(* 2 (size)) % why\n \"a.png\"") == "graphic a.png"
  expect files_in(`#(markup #:epsfile X 20 "a.eps")`) == "graphic a.eps"
  expect files_in(`#(eps-file->stencil X 20 "a.eps")`) == "graphic a.eps"
  expect files_in(`\markup \verbatim-file "a.txt"`) == "data_file a.txt"
  expect files_in(`#(f #{ \include "a.ily" #})`) == "include a.ily"
  expect files_in(`(load "a.scm") (ly:gulp-file "b")`, :scheme) == "load a.scm, data_file b"
}

test "an image's axis may be a variable" {
  expect files_in(`\markup \image \axis #20 "a.png"`) == "graphic a.png"
}

test "a graphic is found or reported, however its arguments are written" {
  command = each(`\epsfile`, `\image`)
  axis = each("#X", "#0", "$axis", "#(pick)", `\axis`)
  size = each("#20", "#(* 2 size)", `\size`)
  expect files_in("\\markup {command} {axis} {size} {each(`"a"`, `#"a"`)}") == "graphic a"
  expect computed_in("\\markup {command} {axis} {size} {each("#logo", `\logo`)}") == command
}

test "what only looks like a reference" {
  source = each(
    `% \include "a"`,
    `%{ \include "a" %}`,
    `title = "\\include \"a\""`,
    `\included "a" \include-all "a" load "a"`,
    `#(list loads "a") #(f #;(load "a"))`,
    `\markup { \image a b "c" }`,
    `image = \markup a \markup { \image \hspace #2 "c" }`,
  )
  expect find(source, :lilypond) == Found {}
}

test "a percent sign in markup hides no reference, and a comment in music shows none" {
  expect files_in("\\markup \\with-color \"red\" \{ 50% off \\epsfile #X #9 \"a\"\n}")
    == "graphic a"
  expect files_in("\\markup \\title \\score \{ c4% 12\"\n} \\include \"a\" % 7\"") == "include a"
}

test "a reference covers its string, and its name is unescaped" {
  expect find(`\include "a\"b\\c\d" x`, :lilypond).files
    == [Reference { use: :include, name: `a"b\c\d`, start: 9, end: 20 }]
}

test "references are in order, and none is found twice" {
  expect files_in(`\epsfile #X #(load "a") "b"`) == "load a, graphic b"
  expect files_in(`\epsfile #X \include "a"`) == "graphic a"
}

test "a name that's computed is noticed" {
  expect computed_in(`\include \style`) == `\include`
  expect computed_in(`\include #(string-append root "a.ily")`) == `\include`
  expect computed_in(`\epsfile #X #20`) == `\epsfile`
  expect computed_in(`#(f (eps-file->stencil X) "a")`) == "eps-file->stencil"
  expect computed_in(`#(load "\x41")`) == "load"
  expect computed_in(`#(add-to-load-path "lib")`) == "add-to-load-path"
  expect computed_in(`#(ly:parser-include-string "\\include \"a\"")`) == "ly:parser-include-string"
  expect computed_in(`#(ly:parser-include-string (ly:gulp-file "a"))`) == "ly:parser-include-string"
  expect computed_in(`#(ly:parser-include-string "c4")`) == ""
}

test "Scheme's other ways to use a file are noticed" {
  name = each("include", "include-from-path", "primitive-load-path", "load-compiled", "open-file")
  expect computed_in("#({name} \"a\")") == name
}

test "a file that's used indirectly is noticed" {
  expect computed_in(`#(for-each load '("a.scm" "b.scm"))`) == "load"
  expect computed_in(`#(set! %load-path '("lib"))`) == "%load-path"
  expect computed_in(`#(eval-string "(load \"a\")")`) == "eval-string"
  expect computed_in(`#(ly:parser-include-string "#(load \"a\")")`) == "ly:parser-include-string"
  expect computed_in(`#(f "\\markup \\image #X #2 \"a\"")`) == "the code in a string"
  expect computed_in(`#(eval-string "(+ 1 2)") #(map car loads) include open-file`) == ""
}

test "a file function with another name, and a program that's run, are noticed" {
  expect computed_in(`#(define use load) #(use "a.scm")`) == "load"
  expect computed_in(`#(system "cat a.ily")`) == "system"
}

test "an include in a string of code is noticed, however it's spaced" {
  expect computed_in(`#(ly:parser-include-string "\\include #\"a.ily\"")`) != ""
  expect computed_in(`#(ly:parser-include-string "\\include\n\"a.ily\"")`) != ""
}

fn quoted(code: Str) -> Text { "\"{code.replace(`\`, `\\`).replace(`"`, `\"`)}\"" }

test "code in a string is reported if it would be noticed outside one, and not otherwise" {
  (code, uses_something) = each(
    ("\\include\n\"a\"", true),
    (`\include#"a"`, true),
    (`#(markup #:epsfile X 2 "a")`, true),
    (`\markup \postscript "(a) run"`, true),
    (`\paper { fonts.serif = "A" }`, true),
    ("#(import (house tools))", true),
    ("#(ly:set-option 'relative-includes #f)", true),
    (`\markup { a heavy load } % \include`, false),
    ("#(+ 1 2)", false),
  )

  var source: Text = code
  for _ in 0..each(1, 2) {
    source = match each("ly:parser-include-string", "ly:parse-string-expression", "eval-string") {
      "eval-string" => "#(eval-string {quoted("#\{ {source}\n#}")})"
      runner => "#({runner} {quoted(source)})"
    }
  }

  expect (computed_in(source) != "") == uses_something
}

// Guile's and LilyPond's functions that read a file, look for one, or run a program.
const drive_functions = """
  load primitive-load load-from-path primitive-load-path load-compiled load-in-vicinity ly:load
  load-extension dynamic-link ly:parse-file ly:parse-init ly:gulp-file ly:gulp-file-utf8
  ly:find-file open-file open-input-file open-io-file call-with-input-file with-input-from-file
  file-exists? file-is-directory? access? opendir scandir ftw nftw file-system-fold copy-file chdir
  eps-file->stencil make-epsfile-markup make-image-markup make-verbatim-file-markup epsfile-markup
  image-markup verbatim-file-markup ly:font-config-add-font ly:font-config-add-directory
  system* ly:system ly:spawn open-pipe open-pipe* open-input-pipe
  """

test "no mention of a function that uses the drive is passed over" {
  name = each(drive_functions.words().list())
  source = each(
    "#({name} \"a\" \"b\" \"c\")",
    "#({name} path)",
    "#(define use {name})",
    "#(let ((use {name})) (use path))",
    "#(filter-map {name} paths)",
    "#((if draft {name} skip) path)",
    "use = #{name}",
  )
  found = find(source, :lilypond)
  expect found.files.size + found.computed.size == 1
}

test "a function that's named like a variable is noticed by its argument" {
  name = each("system", "stat")
  argument = each(`"a"`, `(string-append "a" b)`, `(format #f "~a" b)`)
  expect computed_in("#({name} {argument})") == name
  expect computed_in("#(lambda ({name}) (let (({name} (ly:grob-system grob))) (f {name} 1)))") == ""
}

test "PostScript is noticed if it opens a file, or is computed" {
  expect computed_in(`\markup \postscript #"(/office/art/x.eps) run"`) == `\postscript`
  expect computed_in(`\markup \postscript #(format #f "(~a) run" art)`) == `\postscript`
  expect computed_in(`#(markup #:postscript "% art\n(x.eps)\trun")`) == "#:postscript"
  expect computed_in(`#(make-postscript-markup code)`) == "make-postscript-markup"
  expect computed_in(`#(ly:make-stencil '(embedded-ps "(x.eps) run"))`) == "embedded-ps"
  expect computed_in(`\markup { \postscript "0 0 moveto (run) show" "(let it) run" }`) == ""
}

test "PostScript that asks for an office's font is noticed" {
  expect computed_in(`\markup \postscript "/Minion findfont 3 scalefont setfont"`) == `\postscript`
}

test "PostScript that asks for a font is reported, unless every interpreter has that font" {
  (name, is_standard) = each(
    ("/Times-Roman", true),
    ("/Helvetica-BoldOblique", true),
    ("/Symbol", true),
    ("/Minion", false),
    ("/Helvetica-Light", false),
    ("Courier", false),
    ("(Minion) cvn", false),
    ("/Courier (Minion)", false),
    ("/Courier pop house", false),
    ("/Courier findfont pop /Minion", false),
  )

  code =
    "gsave {name} {each("findfont", "% why\nfindfont", "2.5 selectfont", "/Font findresource")}"
  expect computed_in("\\postscript {quoted(code)}") == if is_standard { "" } else { `\postscript` }
  expect computed_in("\\postscript {quoted("({code}) show")}") == ""
}

test "each way to use a module" {
  source = each(
    "#(use-modules (house tools))",
    "#(use-modules ((house tools) #:select (a (b . c))))",
    "#(define-module (ours) #:use-module (house tools))",
    "#(define-module (ours) #:autoload (house tools) (a))",
    "#(import (prefix (only (house tools) a) house:))",
    "#((@ (house tools) a) 1)",
    "#(resolve-module '(house tools))",
  )
  expect find(source, :lilypond).modules.map(used => used.file) == ["house/tools.scm"]
}

test "a module's name that's computed is noticed" {
  expect computed_in("#(resolve-interface name)") == "resolve-interface"
}

fn fonts_in(source: Str) -> Text {
  found = find(source, :lilypond)
  expect found.computed.is_empty()
  found.fonts.map(font => if font.is_music { "music {font.name}" } else { font.name }).join("|")
}

test "each way to name a font" {
  expect fonts_in(`\override Score.LyricText.font-name = #"A Bold"`) == "A Bold"
  expect fonts_in(`\override LyricText #'font-name = "A, B,"`) == "A|B"
  expect fonts_in(`\markup \override #'(font-name . "A") x \tweak font-name "B"`) == "A|B"
  expect fonts_in(`property-defaults.fonts.serif = "A" fonts.music="b"`) == "A|music b"
  expect fonts_in(`\override #'(fonts . ((serif . "A") (sans . "B")))`) == "A|B"
  expect fonts_in(`#(define fonts (make-pango-font-tree "A" "B" "C" (/ 18 20)))`) == "A|B|C"
  expect fonts_in(`#(set-global-fonts #:factor (/ 1 2) #:brace "a" #:sans "B")`) == "music a|B"
}

test "what only looks like a font's name" {
  expect fonts_in(`#(markup #:sans "words") \revert LyricText.font-name c4`) == ""
  expect fonts_in(`\override A.font-name = ##f \override A.font-name = #'() "font-name" = 1`) == ""
}

test "a font's name that's computed is noticed" {
  expect computed_in(`\override A.font-name = \house \tweak font-name #house`)
    == "A.font-name, font-name"
  expect computed_in(`#(set-global-fonts #:roman house)`) == "#:roman"
}

test "a font that's set by a tweak or from Scheme is noticed" {
  expect fonts_in(`\tweak fonts.serif "A" c4`) == "A"
  expect computed_in(`\override LyricText.fonts = #house`) == "LyricText.fonts"
  expect computed_in("#(ly:grob-set-property! grob 'font-name house)") == "font-name"
}

test "a font is found under a role that the house style made up" {
  expect fonts_in(`\override #'(fonts . ((script . "A")))`) == "A"
}

test "a font is found whatever its role, and however the role is given it" {
  role = each("serif", "typewriter", "script", "title-face")
  source = each(
    "fonts.{role} = \"A\"",
    "property-defaults.fonts.{role} = \"A\"",
    "\\tweak fonts.{role} \"A\" c4",
    "\\override #'(fonts . (({role} . \"A\")))",
    "#(add-pango-fonts fonts '{role} \"A\" 1)",
  )
  expect fonts_in(source) == "A"
}

test "however a font property is set, its font is found or it's reported" {
  (property, literal) =
    each(("font-name", `"A"`), ("fonts.serif", `"A"`), ("fonts", `'((serif . "A"))`))

  value: Str = each(literal, "house", "(pick 'serif)", "(list (cons 'serif house))")
  source = each(
    "\\override LyricText.{property} = #{value}",
    "\\tweak {property} #{value} c4",
    "\\tweak TextScript.{property} #{value} c4",
    "\\overrideProperty Score.LyricText.{property} #{value}",
    "\\propertyTweak {property} #{value} TextScript",
    "\\markup \\override #`({property} . ,{value}) a",
    "#(markup #:override (cons '{property} {value}) a)",
    "#(ly:grob-set-property! grob '{property} {value})",
  )

  found = find(source, :lilypond)
  expect (found.fonts.map(font => font.name), found.computed.size)
    == if value == literal { (["A"], 0) } else { ([], 1) }
}

test "a plain number names no font, though what only looks like one may" {
  (value, is_number) = each(
    ("12", true),
    ("9.5", true),
    ("-2", true),
    ("+.5", true),
    ("1e2", true),
    ("-3/4", true),
    (`"12"`, false),
    ("12pt", false),
    ("1+", false),
    ("1/house", false),
    ("inf", false),
    ("(pick 12)", false),
  )

  property = each("fonts.size", "fonts.serif", "font-name", "LyricText.fonts")
  source = each(
    "\\override {property} = {value}",
    "\\override {property} = #{value}",
    "\\tweak {property} #{value} c4",
    "\\markup \\override #`({property} . ,{value}) a",
    "\\markup \\override #`(fonts . ((size . ,{value}))) a",
  )

  expect (find(source, :lilypond) == Found {}) == is_number
}

test "a font property that's only read, or a variable with its name, asks for nothing" {
  source = each(
    "#(ly:grob-property grob 'font-name)",
    "#(chain-assoc-get 'font-name props #f)",
    "#(let ((font-name (pick grob))) (cons font-name rest))",
    "#'(font-name font-size)",
    `\revert LyricText #'font-name c4`,
    `fonts = \markup Fonts`,
    "fonts = #tree",
  )
  expect find(source, :lilypond) == Found {}
}

const vocabulary: List<Text> = [
  `\include`,
  `\epsfile`,
  `\image`,
  "font-name",
  "fonts",
  "set-global-fonts",
  "make-pango-font-tree",
  "#:sans",
  "serif",
  "load",
  "use-modules",
  "#:use-module",
  "=",
  ".",
  "#",
  "(",
  ")",
  `#{`,
  `#}`,
  `"a"`,
]

test "references are strings, in order and apart, whatever the source" (
  picks: List<u8>,
  language: Language,
) {
  source = picks.map(pick => vocabulary[Int(pick) % vocabulary.size]).join(" ")
  found = find(source, language) catch _ { return }
  for index, reference in found.files {
    expect source[reference.start..reference.end] == `"a"`
    if index > 0 { expect found.files[index - 1].end <= reference.start }
  }
}
