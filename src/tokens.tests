// Returns the tokens' texts, with a bar between them.
fn spelled(source: Str, language: Language = :lilypond) -> Text {
  split(source, language).map(token => source.bytes[token.start..token.end].utf8_lossy()).join("|")
}

test "commands, words and strings" {
  expect spelled(`\include"a b.ily" x=c'4\f`) == `\include|"a b.ily"|x|=|c'4|\f`
  expect spelled(`\verbatim-file "say \"hi\" \\" \p-.`) == `\verbatim-file|"say \"hi\" \\"|\p|-.`
  expect spelled(`{ a } \\ \% b`) == `{|a|}|\\|\%|b`
  expect spelled("\u{feff}\\include") == `\include`
}

test "LilyPond's comments are left out" {
  expect spelled("a % b \"\nc4% d\re") == "a|c4|e"
  expect spelled(`a %{ b " %} c "% d"`) == `a|c|"% d"`
}

test "a percent sign inside a word of markup begins no comment" {
  expect spelled(`\markup \bold { { 5% } 50% off } c4% gone`)
    == `\markup|\bold|{|{|5%|}|50%|off|}|c4`
  expect spelled(`\markup "a" { c4% gone`) == `\markup|"a"|{|c4`
}

// Each of these opens braces. Whether they hold text doesn't depend on what's around them.
table Opening | source: Str                     | holds_text: Bool {
  markup      | `\markup \bold {`               | true
  colored     | `\markup \with-color "red" {`   | true
  linked      | `\markup \with-url "u" \line {` | true
  lyricmode   | `\lyricmode {`                  | true
  lyrics      | `\lyrics {`                     | true
  lyricsto    | `\new Lyrics \lyricsto "a" {`   | true
  to_a_word   | `\new Lyrics \lyricsto alto {`  | true
  score       | `\score {`                      | false
  inset       | `\markup \score {`              | false
  after_title | `\markup \title \score {`       | false
}

test "a percent sign in a word begins a comment only in music" (openings: List<Opening>) {
  var source = ""
  for opening in openings { source.add("{opening.source} ") }
  for depth in reverse 0..=openings.size {
    source.add("\{ a% shown{depth}. \n} {if depth > 0 { "} " } else { "" }}")
  }

  words = spelled(source)
  for depth in 0..=openings.size {
    expect words.contains("shown{depth}.") == (depth > 0 and openings[depth - 1].holds_text)
  }
}

test "in lyrics, a percent sign after a duration begins a comment" {
  expect spelled("\\lyricmode \{ per% cent4.% gone\n}") == `\lyricmode|{|per%|cent4.|}`
}

test "a hash begins one Scheme expression" {
  expect spelled("#X ; #'(a % b) % c") == "X|;|(|a|%|b|)"
  expect spelled(`#"a" ##t $@(b) ;`) == `"a"|#t|(|b|)|;`
  expect spelled(`#(f #\" #\) #\;) a`) == `(|f|#\"|#\)|#\;|)|a`
}

test "Scheme's comments are left out" {
  expect spelled("(a ; b \"\n c)", :scheme) == "(|a|c|)"
  expect spelled("a #| b #| c |# d |# e #! f !# g", :scheme) == "a|e|g"
  expect spelled("(a #;(b (c)) #; #; d e f)", :scheme) == "(|a|f|)"
}

test "music inside Scheme is LilyPond again" {
  expect spelled("#(f #\{ a ; #b % c\n #} ; d\n) e") == `(|f|#{|a|;|b|#}|)|e`
}

test "a list's first token knows where the list ends" {
  expect split("(a (b)) c", :scheme).map(token => token.next) == [6, 2, 5, 4, 5, 6, 7]
}

test "what never ends is refused" {
  source = each(`a "b`, `a "b\`, `a %{ b`, "a #(b (c)", `a ##{ b`, "a #")
  expect split(source, :lilypond) fails Unclosed { offset: 2 }
}

const signs = "\"\\#$%\{}();|!'@, \na"

test "tokens are in order and apart, whatever the source" (picks: List<u8>, language: Language) {
  source = picks.map(pick => signs[Int(pick) % signs.size])
  found = split(source, language) catch _ { return }
  for index, token in found {
    expect token.start < token.end <= source.size and index < token.next <= found.size
    if index > 0 { expect found[index - 1].end <= token.start }
  }
}

// Each of these is a whole markup. One that shows its word has a percent sign in it.
table Ending | source: Str                     | shows: Bool {
  word       | "50%shown"                      | true
  braces     | `{ 50%shown }`                  | true
  column     | `\column { \flat 50%shown }`    | true
  grid       | `\table #'(0 1) { a 50%shown }` | true
  string     | `"a"`                           | false
  scheme     | `#(make-flat-markup)`           | false
  dollar     | `$title`                        | false
  embedded   | `##{ \markup \mine #}`          | false
  sign       | `\flat`                         | false
  nothing    | `\null`                         | false
  space      | `\vspace #1`                    | false
  variable   | `\hspace \gap`                  | false
  glyph      | `\musicglyph "scripts.segno"`   | false
  circle     | `\draw-circle #2 #0.5 ##f`      | false
  graphic    | `\epsfile #X #20 #"a.eps"`      | false
  note       | `\note { 4. } #UP`              | false
  score      | `\score { { c4 } }`             | false
}

// Each of these makes a markup of the one after it.
table Prefix | source: Str {
  bold       | `\bold`
  raised     | `\raise #1`
  aligned    | `\general-align #Y \where`
  colored    | `\with-color "red"`
  linked     | `\with-url a%20b`
  after_sign | `\combine \flat`
  after_line | `\combine \line { a }`
  after_size | `\fraction \fontsize #2 a`
  adjacent   | `\put-adjacent #X #RIGHT \hspace #1`
}

table Sequel | source: Str {
  note       | "d4% hidden\n"
  braces     | "\{ d4% hidden\n}"
  drums      | "\\drums \{ sn% hidden\n}"
  function   | "\\mine #1 \{ d% hidden\n}"
}

test "a markup is text to its end, and what follows is music" (
  prefixes: List<Prefix>,
  ending: Ending,
  sequel: Sequel,
) {
  (before, after) =
    each(("", ""), ("\{ c4^", "}"), (`\markup \score { c4^`, "}"), (`#(f #{`, `#})`))
  markup = prefixes.map(prefix => "{prefix.source} ").join("") + ending.source
  words = spelled("{before} \\markup {markup} {sequel.source} {after}")
  expect words.contains("shown") == ending.shows and not words.contains("hidden")
}

test "after a command of the source's own, text goes on to the next word, string or braces" {
  expect spelled(`\markup \mine #1 \other { 5% a } c% gone`) == `\markup|\mine|1|\other|{|5%|a|}|c`
  expect spelled(`\markup \combine \a \b x = { c% gone`) == `\markup|\combine|\a|\b|x|=|{|c`
  expect spelled(`\lyricsto "a" \mine #1 { per% a }`) == `\lyricsto|"a"|\mine|1|{|per%|a|}`
}

test "text ends where it's plain that music follows" {
  source = each(
    `\markup \title \drums {`,
    `\addlyrics \verse \chordmode {`,
    `\addlyrics $verse {`,
    `\markup \mine \flat {`,
    `red = \markup \with-color \etc {`,
    `#(f #{ \markup \title #}) {`,
  )
  expect spelled("{source} c% gone").ends_with("|c")
}
