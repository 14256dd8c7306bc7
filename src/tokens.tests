// Returns the tokens' texts, with a bar between them.
fn spelled(source: Str, language: Language = :lilypond) -> Text {
  split(source, language).map(token => source.bytes[token.start..token.end].utf8_lossy()).join("|")
}

test "commands, words and strings" {
  expect spelled(`\include"a b.ily" x=c'4\f`) == `\include|"a b.ily"|x|=|c'4|\f`
  expect spelled(`\verbatim-file "say \"hi\" \\" \p-.`) == `\verbatim-file|"say \"hi\" \\"|\p|-.`
  expect spelled(`{ a } \\ \% b`) == `{|a|}|\\|\%|b`
  expect spelled("\u{feff}\\include") == `\include`
}

test "LilyPond's comments are left out" {
  expect spelled("a % b \"\nc4% d\re") == "a|c4|e"
  expect spelled(`a %{ b " %} c "% d"`) == `a|c|"% d"`
}

test "a percent sign inside a word of markup begins no comment" {
  expect spelled(`\markup \bold { { 5% } 50% off } c4% gone`)
    == `\markup|\bold|{|{|5%|}|50%|off|}|c4`
  expect spelled(`\markup "a" { c4% gone`) == `\markup|"a"|{|c4`
}

// Each of these opens braces. Whether they hold text doesn't depend on what's around them.
table Opening | source: Str                     | holds_text: Bool {
  markup      | `\markup \bold {`               | true
  colored     | `\markup \with-color "red" {`   | true
  linked      | `\markup \with-url "u" \line {` | true
  lyricmode   | `\lyricmode {`                  | true
  lyrics      | `\lyrics {`                     | true
  lyricsto    | `\new Lyrics \lyricsto "a" {`   | true
  to_a_word   | `\new Lyrics \lyricsto alto {`  | true
  score       | `\score {`                      | false
  inset       | `\markup \score {`              | false
  after_title | `\markup \title \score {`       | false
}

test "a percent sign in a word begins a comment only in music" (openings: List<Opening>) {
  var source = ""
  for opening in openings { source.add("{opening.source} ") }
  for depth in reverse 0..=openings.size {
    source.add("\{ a% shown{depth}. \n} {if depth > 0 { "} " } else { "" }}")
  }

  words = spelled(source)
  for depth in 0..=openings.size {
    expect words.contains("shown{depth}.") == (depth > 0 and openings[depth - 1].holds_text)
  }
}

test "in lyrics, a percent sign after a duration begins a comment" {
  expect spelled("\\lyricmode \{ per% cent4.% gone\n}") == `\lyricmode|{|per%|cent4.|}`
}

test "a hash begins one Scheme expression" {
  expect spelled("#X ; #'(a % b) % c") == "X|;|(|a|%|b|)"
  expect spelled(`#"a" ##t $@(b) ;`) == `"a"|#t|(|b|)|;`
  expect spelled(`#(f #\" #\) #\;) a`) == `(|f|#\"|#\)|#\;|)|a`
}

test "Scheme's comments are left out" {
  expect spelled("(a ; b \"\n c)", :scheme) == "(|a|c|)"
  expect spelled("a #| b #| c |# d |# e #! f !# g", :scheme) == "a|e|g"
  expect spelled("(a #;(b (c)) #; #; d e f)", :scheme) == "(|a|f|)"
}

test "music inside Scheme is LilyPond again" {
  expect spelled("#(f #\{ a ; #b % c\n #} ; d\n) e") == `(|f|#{|a|;|b|#}|)|e`
}

test "a list's first token knows where the list ends" {
  expect split("(a (b)) c", :scheme).map(token => token.next) == [6, 2, 5, 4, 5, 6, 7]
}

test "what never ends is refused" {
  source = each(`a "b`, `a "b\`, `a %{ b`, "a #(b (c)", `a ##{ b`, "a #")
  expect split(source, :lilypond) fails Unclosed { offset: 2 }
}

const signs = "\"\\#$%\{}();|!'@, \na"

test "tokens are in order and apart, whatever the source" (picks: List<u8>, language: Language) {
  source = picks.map(pick => signs[Int(pick) % signs.size])
  found = split(source, language) catch _ { return }
  for index, token in found {
    expect token.start < token.end <= source.size and index < token.next <= found.size
    if index > 0 { expect found[index - 1].end <= token.start }
  }
}
