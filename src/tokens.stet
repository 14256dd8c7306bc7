// Splits LilyPond, and the Scheme inside it, into tokens. It knows just enough of both languages
// to tell code from comments and strings. It takes bytes, since older sources aren't UTF-8.

pub type Language = lilypond | scheme

pub type Kind =
  | word    // also a command with its backslash, a Scheme atom, or a sign such as = or {
  | string  // with both of its quotes
  | open    // Scheme's ( or #{
  | close

pub data Token {
  kind: Kind,
  language: Language,
  start: Size,
  end: Size,
  next: Size,  // the index of the token after this one, or after the whole list that it opens
}

// A string, a comment or a Scheme expression begins at this offset, and never ends.
pub data Unclosed { offset: Size }

pub const byte_order_mark: [u8; 3] = [0xef, 0xbb, 0xbf]

const ends_lilypond_word = ascii_set(" \t\r\n\u{c}\"\\#$\{}=")
const ends_scheme_word = ascii_set(" \t\r\n\u{c}\"()[];")

// What the lexer is in the middle of.
table Context    | language: Language {
  embedded_music | :lilypond  // #{ … #}
  music_braces   | :lilypond  // the braces of a score that's inside text
  markup_braces  | :lilypond
  lyric_braces   | :lilypond
  expression     | :scheme  // the one expression after LilyPond's # or $
  commented_out  | :scheme  // the one expression after #;
  list           | :scheme
}

fn Context.is_braces(self) -> Bool { self is :music_braces | :markup_braces | :lyric_braces }

type Frame { context: Context, offset: Size, first_token: Size }

type Lexer {
  source: [u8],
  language: Language,
  at: Size,
  tokens: List<Token> = [],
  frames: List<Frame> = [],
  announced: Context? = none,  // A command such as \markup has come, and its argument hasn't yet.
}

pub fn split(source: [u8], language: Language) -> List<Token> {
  var lexer = Lexer { source, language, at: text_start(source) }
  while lexer.at < source.size {
    if source[lexer.at].is_space() {
      lexer.at += 1
      continue
    }

    match lexer.current_language() {
      :lilypond => lexer.read_lilypond()
      :scheme => lexer.read_scheme()
    }
  }

  // LilyPond lets one file open a brace, and another close it.
  if lexer.frames.first_where(frame => not frame.context.is_braces()) is some(unfinished) {
    fail Unclosed { offset: unfinished.offset }
  }

  lexer.tokens
}

// Returns where the text begins, after any byte order mark.
pub fn text_start(source: [u8]) -> Size {
  if source.starts_with(byte_order_mark) { byte_order_mark.size } else { 0 }
}

fn Lexer.current_language(self) -> Language { @frames.last()?.context.language else @language }

fn Lexer.is_in(self, context: Context) -> Bool { @frames.last()?.context == context }

fn Lexer.sees(self, text: Str) -> Bool { @source[@at..].starts_with(text) }

fn Lexer.read_lilypond(edit self) {
  match @source[@at] {
    '%' if @sees(`%{`) => @skip_comment_to(`%}`)
    '%' => @skip_line()
    '"' => {
      @read_string()
      @end_argument()
    }
    '#' if @sees(`#}`) and @is_in(:embedded_music) => @close(2)
    '#' | '$' => {
      @enter(:expression)
      @at += 1
      if @sees("@") { @at += 1 }
    }
    '{' => {
      if @mode() is some(braces) { @enter(braces) }
      @announced = none
      @emit(:word, @at + 1)
    }
    '}' => {
      @announced = none
      if @mode() is not none { _ = @frames.pop() }
      @emit(:word, @at + 1)
    }
    '=' => @emit(:word, @at + 1)
    '\\' => @read_command()
    else => @read_lilypond_word()
  }
}

// Returns the kind of braces that the next word is read as if in, or none outside any text.
fn Lexer.mode(self) -> Context? {
  context = try (@announced else @frames.last()?.context)
  if context.is_braces() { context } else { none }
}

// A word or a string has been read. That's the announced text, unless it only says how to set it.
fn Lexer.end_argument(edit self) {
  if @announced is none { return }

  previous = @tokens.get(@tokens.size - 2) else return
  takes_more = @source[previous.start..previous.end] is `\with-color` | `\with-url` | `\lyricsto`
    | `\combine` | `\footnote` | `\auto-footnote` | `\fraction` | `\with-dimensions-from`
    | `\with-outline`
  if not takes_more { @announced = none }
}

fn Lexer.read_command(edit self) {
  var end = @at + 1
  while is_in_name(@source, end) { end += 1 }

  // A sign after the backslash belongs to the command, as in \\ and \%.
  if end == @at + 1 and @source.get(end) is some(sign) and sign != '"' { end += 1 }
  match @source[@at..end] {
    `\markup` | `\markuplist` => @announced = :markup_braces
    `\lyricmode` | `\lyrics` | `\addlyrics` | `\lyricsto` => @announced = :lyric_braces
    `\score` | `\score-lines` | `\rhythm` | `\notemode` | `\relative` | `\book` | `\bookpart`
        | `\header` | `\paper` | `\layout` => {
      if @mode() is not none { @announced = :music_braces }
    }
    else => {}
  }

  @emit(:word, end)
}

// A name is made of letters, with single dashes or underscores between them.
fn is_in_name(source: [u8], at: Size) -> Bool {
  letter_at = if source.get(at) is some('-' | '_') { at + 1 } else { at }
  source.get(letter_at) is some(byte) and (byte.is_letter() or byte >= 0x80)
}

fn Lexer.read_lilypond_word(edit self) {
  mode = @mode()
  var end = @at + 1, has_digit = @source[@at].is_digit()
  while @source.get(end) is some(byte) and not ends_lilypond_word.has(byte) {
    // Among notes, c4% begins a comment. In markup, 50% is a word. A syllable ends at its duration.
    is_text = mode == :markup_braces or (mode == :lyric_braces and not has_digit)
    if byte == '%' and not is_text { break }
    if byte.is_digit() { has_digit = true }
    end += 1
  }

  @emit(:word, end)
  @end_argument()
}

fn Lexer.read_scheme(edit self) {
  match @source[@at] {
    ';' => @skip_line()
    ',' if @sees(",@") => @at += 2
    '\'' | '`' | ',' => @at += 1
    '"' => {
      @read_string()
      @end_expression()
    }
    '(' | '[' => @open(:list, 1)
    ')' | ']' if @is_in(:list) => @close(1)
    '#' if @sees("#(") => @open(:list, 2)
    '#' if @sees(`#{`) => @open(:embedded_music, 2)
    '#' if @sees("#|") => @skip_nested_comment()
    '#' if @sees("#!") => @skip_comment_to("!#")
    '#' if @sees("#;") => {
      @enter(:commented_out)
      @at += 2
    }
    // A character may be one that would otherwise end the word, as in #\" and #\(.
    '#' if @sees(`#\`) and @at + 3 <= @source.size => @read_scheme_word(3)
    else => @read_scheme_word(1)
  }
}

fn Lexer.read_scheme_word(edit self, least_size: Size) {
  rest = @source[@at + least_size..]
  @emit(:word, @at + least_size + (rest.find_in(ends_scheme_word) else rest.size))
  @end_expression()
}

fn Lexer.read_string(edit self) {
  var end = @at + 1
  loop {
    byte = @source.get(end) else fail Unclosed { offset: @at }
    end += if byte == '\\' { 2 } else { 1 }
    if byte == '"' { break }
  }

  @emit(:string, end)
}

fn Lexer.skip_line(edit self) {
  while @source.get(@at) is some(byte) and byte is not '\n' | '\r' { @at += 1 }
}

fn Lexer.skip_comment_to(edit self, closer: Str) {
  length = @source[@at + 2..].find_bytes(closer) else fail Unclosed { offset: @at }
  @at += 2 + length + closer.size
}

fn Lexer.skip_nested_comment(edit self) {
  start = @at
  var depth = 0
  while @at < @source.size {
    if @sees("#|") or @sees("|#") {
      depth += if @sees("#|") { 1 } else { -1 }
      @at += 2
      if depth == 0 { return }
    } else {
      @at += 1
    }
  }

  fail Unclosed { offset: start }
}

fn Lexer.emit(edit self, kind: Kind, end: Size) {
  language = @current_language()
  @tokens.push(Token { kind, language, start: @at, end, next: @tokens.size + 1 })
  @at = end
}

fn Lexer.enter(edit self, context: Context) {
  @frames.push(Frame { context, offset: @at, first_token: @tokens.size })
}

fn Lexer.open(edit self, context: Context, size: Size) {
  @enter(context)
  @emit(:open, @at + size)
}

fn Lexer.close(edit self, size: Size) {
  @emit(:close, @at + size)
  frame = @frames.pop() else panic("only what's open is closed")
  @tokens[frame.first_token].next = @tokens.size
  @end_expression()
}

// Leaves a context that was waiting for just one Scheme expression.
fn Lexer.end_expression(edit self) {
  frame = @frames.last() else return
  if frame.context == :commented_out { @tokens.truncate(frame.first_token) }
  if frame.context is :expression | :commented_out { _ = @frames.pop() }
}
