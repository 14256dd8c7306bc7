// Splits LilyPond, and the Scheme inside it, into tokens. It knows just enough of both languages
// to tell code from comments and strings. It takes bytes, since older sources aren't UTF-8.
import ./markup

pub type Language = lilypond | scheme

pub type Kind =
  | word    // also a command with its backslash, a Scheme atom, or a sign such as = or {
  | string  // with both of its quotes
  | open    // Scheme's ( or #{
  | close

pub data Token {
  kind: Kind,
  language: Language,
  start: Size,
  end: Size,
  next: Size,  // the index of the token after this one, or after the whole list that it opens
}

// A string, a comment or a Scheme expression begins at this offset, and never ends.
pub data Unclosed { offset: Size }

pub const byte_order_mark: [u8; 3] = [0xef, 0xbb, 0xbf]

const ends_lilypond_word = ascii_set(" \t\r\n\u{c}\"\\#$\{}=")
const ends_scheme_word = ascii_set(" \t\r\n\u{c}\"()[];")

// What the lexer is in the middle of.
table Context    | language: Language {
  embedded_music | :lilypond  // #{ … #}
  music_braces   | :lilypond  // the braces of a score that's inside text
  markup_braces  | :lilypond
  lyric_braces   | :lilypond
  expression     | :scheme  // the one expression after LilyPond's # or $
  commented_out  | :scheme  // the one expression after #;
  list           | :scheme
}

fn Context.is_braces(self) -> Bool { self is :music_braces | :markup_braces | :lyric_braces }

// What a command such as \markup still waits for.
data Argument {
  mode: Context,              // It's read as if in these braces.
  is_value: Bool = false,     // It only says how to set some text, so braces there hold music.
  is_in_doubt: Bool = false,  // It began with an unknown command, which may take any arguments.
}

// `awaited` is what's still to come after the frame.
type Frame { context: Context, offset: Size, first_token: Size, awaited: List<Argument> }

type Lexer {
  source: [u8],
  language: Language,
  at: Size,
  tokens: List<Token> = [],
  frames: List<Frame> = [],
  awaited: List<Argument> = [],  // The next to come is last.
}

pub fn split(source: [u8], language: Language) -> List<Token> {
  var lexer = Lexer { source, language, at: text_start(source) }
  while lexer.at < source.size {
    if source[lexer.at].is_space() {
      lexer.at += 1
      continue
    }

    match lexer.current_language() {
      :lilypond => lexer.read_lilypond()
      :scheme => lexer.read_scheme()
    }
  }

  // LilyPond lets one file open a brace, and another close it.
  if lexer.frames.first_where(frame => not frame.context.is_braces()) is some(unfinished) {
    fail Unclosed { offset: unfinished.offset }
  }

  lexer.tokens
}

// Returns where the text begins, after any byte order mark.
pub fn text_start(source: [u8]) -> Size {
  if source.starts_with(byte_order_mark) { byte_order_mark.size } else { 0 }
}

fn Lexer.current_language(self) -> Language { @frames.last()?.context.language else @language }

fn Lexer.is_in(self, context: Context) -> Bool { @frames.last()?.context == context }

fn Lexer.sees(self, text: Str) -> Bool { @source[@at..].starts_with(text) }

fn Lexer.read_lilypond(edit self) {
  match @source[@at] {
    '%' if @sees(`%{`) => @skip_comment_to(`%}`)
    '%' => @skip_line()
    '"' => {
      @read_string()
      @end_argument()
    }
    '#' if @sees(`#}`) and @is_in(:embedded_music) => @close(2)
    '#' | '$' => {
      if @awaited.last()?.is_in_doubt != true { @end_argument() }
      @enter(:expression)
      @at += 1
      if @sees("@") { @at += 1 }
    }
    '{' => {
      mode = @mode()
      is_value = @awaited.pop()?.is_value == true
      if mode is some(braces) {
        @enter(if is_value { :music_braces } else { braces })
      }

      @emit(:word, @at + 1)
    }
    '}' => {
      @awaited.clear()
      if @mode() is not none { _ = @leave() }
      @emit(:word, @at + 1)
    }
    '=' => @emit(:word, @at + 1)
    '\\' => @read_command()
    else => @read_lilypond_word()
  }
}

// Returns the kind of braces that the next word is read as if in, or none outside any text.
fn Lexer.mode(self) -> Context? {
  context = try (@awaited.last()?.mode else @frames.last()?.context)
  if context.is_braces() { context } else { none }
}

fn Lexer.end_argument(edit self) { _ = @awaited.pop() }

// A command stands for the next argument, and waits for its own.
fn Lexer.wait_for(edit self, arguments: [Argument]) {
  @end_argument()
  @awaited.extend(arguments.reversed())
}

fn Lexer.read_command(edit self) {
  var end = @at + 1
  while is_in_name(@source, end) { end += 1 }

  // A sign after the backslash belongs to the command, as in \\ and \%.
  if end == @at + 1 and @source.get(end) is some(sign) and sign != '"' { end += 1 }
  match @source[@at..end] {
    `\markup` | `\markuplist` => @wait_for([Argument { mode: :markup_braces }])
    `\lyricmode` | `\lyrics` | `\addlyrics` => @wait_for([Argument { mode: :lyric_braces }])
    `\lyricsto` => @wait_for([
      Argument { mode: :lyric_braces, is_value: true },
      Argument { mode: :lyric_braces },
    ])
    `\score` | `\score-lines` | `\rhythm` | `\notemode` | `\relative` | `\book` | `\bookpart`
        | `\header` | `\paper` | `\layout` | `\drums` | `\drummode` | `\chords` | `\chordmode`
        | `\figures` | `\figuremode` => {
      if @mode() is not none { @wait_for([Argument { mode: :music_braces }]) }
    }
    `\etc` => @awaited.clear()
    command => @begin_argument(command)
  }

  @emit(:word, end)
}

fn Lexer.begin_argument(edit self, command: [u8]) {
  Argument { mode, is_value, .. } = copy @awaited.last() else return
  if is_value {
    @end_argument()  // It's a variable.
  } else if mode == :markup_braces and markup.parameters_of(command[1..]) is some(parameters) {
    @wait_for(parameters.map(parameter => Argument { mode, is_value: parameter == :value }))
  } else {
    // There's no telling how many arguments are left, so the next word, string or braces end it.
    @awaited = [Argument { mode, is_in_doubt: true }]
  }
}

// A name is made of letters, with single dashes or underscores between them.
fn is_in_name(source: [u8], at: Size) -> Bool {
  letter_at = if source.get(at) is some('-' | '_') { at + 1 } else { at }
  source.get(letter_at) is some(byte) and (byte.is_letter() or byte >= 0x80)
}

fn Lexer.read_lilypond_word(edit self) {
  mode = @mode()
  var end = @at + 1, has_digit = @source[@at].is_digit()
  while @source.get(end) is some(byte) and not ends_lilypond_word.has(byte) {
    // Among notes, c4% begins a comment. In markup, 50% is a word. A syllable ends at its duration.
    is_text = mode == :markup_braces or (mode == :lyric_braces and not has_digit)
    if byte == '%' and not is_text { break }
    if byte.is_digit() { has_digit = true }
    end += 1
  }

  @emit(:word, end)
  @end_argument()
}

fn Lexer.read_scheme(edit self) {
  match @source[@at] {
    ';' => @skip_line()
    ',' if @sees(",@") => @at += 2
    '\'' | '`' | ',' => @at += 1
    '"' => {
      @read_string()
      @end_expression()
    }
    '(' | '[' => @open(:list, 1)
    ')' | ']' if @is_in(:list) => @close(1)
    '#' if @sees("#(") => @open(:list, 2)
    '#' if @sees(`#{`) => @open(:embedded_music, 2)
    '#' if @sees("#|") => @skip_nested_comment()
    '#' if @sees("#!") => @skip_comment_to("!#")
    '#' if @sees("#;") => {
      @enter(:commented_out)
      @at += 2
    }
    // A character may be one that would otherwise end the word, as in #\" and #\(.
    '#' if @sees(`#\`) and @at + 3 <= @source.size => @read_scheme_word(3)
    else => @read_scheme_word(1)
  }
}

fn Lexer.read_scheme_word(edit self, least_size: Size) {
  rest = @source[@at + least_size..]
  @emit(:word, @at + least_size + (rest.find_in(ends_scheme_word) else rest.size))
  @end_expression()
}

fn Lexer.read_string(edit self) {
  var end = @at + 1
  loop {
    byte = @source.get(end) else fail Unclosed { offset: @at }
    end += if byte == '\\' { 2 } else { 1 }
    if byte == '"' { break }
  }

  @emit(:string, end)
}

fn Lexer.skip_line(edit self) {
  while @source.get(@at) is some(byte) and byte is not '\n' | '\r' { @at += 1 }
}

fn Lexer.skip_comment_to(edit self, closer: Str) {
  length = @source[@at + 2..].find_bytes(closer) else fail Unclosed { offset: @at }
  @at += 2 + length + closer.size
}

fn Lexer.skip_nested_comment(edit self) {
  start = @at
  var depth = 0
  while @at < @source.size {
    if @sees("#|") or @sees("|#") {
      depth += if @sees("#|") { 1 } else { -1 }
      @at += 2
      if depth == 0 { return }
    } else {
      @at += 1
    }
  }

  fail Unclosed { offset: start }
}

fn Lexer.emit(edit self, kind: Kind, end: Size) {
  language = @current_language()
  @tokens.push(Token { kind, language, start: @at, end, next: @tokens.size + 1 })
  @at = end
}

fn Lexer.enter(edit self, context: Context) {
  awaited = replace(edit @awaited, [])
  @frames.push(Frame { context, offset: @at, first_token: @tokens.size, awaited })
}

// Returns the index of the frame's first token.
fn Lexer.leave(edit self) -> Size {
  Frame { first_token, awaited, .. } = @frames.pop() else panic("only what's open is closed")
  @awaited = awaited
  first_token
}

fn Lexer.open(edit self, context: Context, size: Size) {
  @enter(context)
  @emit(:open, @at + size)
}

fn Lexer.close(edit self, size: Size) {
  @emit(:close, @at + size)
  first_token = @leave()
  @tokens[first_token].next = @tokens.size
  @end_expression()
}

// Leaves a context that was waiting for just one Scheme expression.
fn Lexer.end_expression(edit self) {
  frame = @frames.last() else return
  if frame.context == :commented_out { @tokens.truncate(frame.first_token) }
  if frame.context is :expression | :commented_out { _ = @leave() }
}
