// Finds the places where a source names another file, or a font.
import system
import ./postscript
import ./tokens { Language, Token }

part font_references, module_references

// What a reference does with its file.
pub type Use = include | load | primitive_load | graphic | data_file | font_file | font_folder

// A file's name in a string. `start` and `end` are the string's offsets, with its quotes.
pub data Reference { use: Use, name: Text, start: Size, end: Size, language: Language = :lilypond }

// Something that may use a file, though only running the source would tell which.
pub data Computed { offset: Size, command: Text }

// A source turns LilyPond's relative-includes option on or off.
pub data Switch { offset: Size, relative_includes: Bool }

pub data Found {
  files: List<Reference> = [],
  fonts: List<FontRequest> = [],
  modules: List<ModuleUse> = [],
  switches: List<Switch> = [],
  computed: List<Computed> = [],
}

// A command that takes a file's name, after `skips` other arguments.
data FileCommand { use: Use, skips: Size = 0 }

fn lilypond_command(name: [u8]) -> FileCommand? {
  match name {
    `\include` => FileCommand { use: :include }
    `\epsfile` | `\image` | "#:epsfile" | "#:image" => FileCommand { use: :graphic, skips: 2 }
    `\verbatim-file` | "#:verbatim-file" => FileCommand { use: :data_file }
    else => none
  }
}

fn scheme_function(name: [u8]) -> FileCommand? {
  match name {
    "load" => FileCommand { use: :load }
    "primitive-load" => FileCommand { use: :primitive_load }
    "make-epsfile-markup" | "make-image-markup" | "eps-file->stencil" => {
      FileCommand { use: :graphic, skips: 2 }
    }
    "make-verbatim-file-markup" | "ly:gulp-file" | "ly:gulp-file-utf8" | "ly:find-file"
        | "open-input-file" | "call-with-input-file" | "with-input-from-file" => {
      FileCommand { use: :data_file }
    }
    "ly:font-config-add-font" => FileCommand { use: :font_file }
    "ly:font-config-add-directory" => FileCommand { use: :font_folder }
    else => none
  }
}

// These use files, look for them or run programs, in ways that aren't followed.
fn is_not_followed(name: [u8]) -> Bool {
  name is "add-to-load-path" | "%load-path" | "load-from-path" | "primitive-load-path"
    | "load-compiled" | "load-in-vicinity" | "ly:load" | "load-extension" | "dynamic-link"
    | "include-ci" | "include-from-path" | "%search-load-path" | "search-path" | "open-file"
    | "open-io-file" | "ly:parse-file" | "ly:parse-init" | "chdir" | "copy-file" | "file-exists?"
    | "file-is-directory?" | "access?" | "opendir" | "scandir" | "ftw" | "nftw" | "file-system-fold"
    | "ly:parser-append-to-include-path" | "epsfile-markup" | "image-markup"
    | "verbatim-file-markup" | "system*" | "ly:system" | "ly:spawn" | "open-pipe" | "open-pipe*"
    | "open-input-pipe"
}

// Returns the language of the string that a Scheme function runs, if it runs one.
fn language_run_by(name: [u8]) -> Language? {
  match name {
    "ly:parser-include-string" | "ly:parser-parse-string" | "ly:parse-string-expression" =>
      :lilypond
    "eval-string" => :scheme
    else => none
  }
}

// The string after one of these is PostScript.
fn runs_postscript(name: [u8]) -> Bool {
  name is `\postscript` | "#:postscript" | "make-postscript-markup" | "embedded-ps"
}

// A string that holds one of these commands is code, wherever it may be run.
fn holds_file_command(string: [u8]) -> Bool {
  [`\\include`, `\\epsfile`, `\\image`, `\\verbatim-file`].any(
    command => string.contains("{command} ") or string.contains("{command}\\\"")
  )
}

type Reader { source: [u8], tokens: List<Token>, defines_image: Bool = false }

// The references come in the order of their offsets. Fails with `tokens.Unclosed`.
pub fn find(source: [u8], language: Language) -> Found {
  var reader = Reader { source, tokens: tokens.split(source, language) }
  reader.defines_image = reader.defines("image")
  var found = Found {}
  for index in 0..reader.tokens.size {
    reader.find_file_at(index, edit found)
    reader.find_fonts_at(index, edit found)
    reader.find_modules_at(index, edit found)
  }

  // One command's arguments may hold another command, whose string then comes first.
  found.files.sort_by(reference => reference.start)
  found.files.dedup_by(reference => reference.start)
  found
}

fn Reader.find_file_at(self, index: Size, edit found: Found) {
  word = @text(index)
  if @file_command(index) is some(command) {
    argument = @argument(index, command.skips)
    if @string(argument) is some(name) {
      Token { start, end, language, .. } = @tokens[argument]
      found.files.push(Reference { use: command.use, name, start, end, language })
    } else {
      found.computed.push(@computed(index))
    }
  } else if @may_use_drive(index) {
    found.computed.push(@computed(index))
  } else if language_run_by(word) is some(language) {
    if not @is_self_contained_code(index + 1, language) { found.computed.push(@computed(index)) }
  } else if runs_postscript(word) {
    is_self_contained = @string(index + 1) is some(code) and postscript.is_self_contained(code)
    if not is_self_contained { found.computed.push(@computed(index)) }
  } else if word == "ly:set-option" and @symbol(index + 1).ends_with("relative-includes") {
    @read_switch(index, edit found)
  } else if @is_scheme(index)
      and holds_file_command(word)
      and language_run_by(@text(index - 1)) is none {
    found.computed.push(Computed { offset: @tokens[index].start, command: "the code in a string" })
  }
}

// With no value, an option is turned on, and "no-" before its name reverses the value.
fn Reader.read_switch(self, index: Size, edit found: Found) {
  value = @text(@argument(index, 1))
  if value is not "#t" | "#true" | ")" | "#f" | "#false" {
    found.computed.push(@computed(index))
    return
  }

  relative_includes = value.starts_with("#f") == @symbol(index + 1).starts_with("no-")
  found.switches.push(Switch { offset: @tokens[index].start, relative_includes })
}

fn Reader.file_command(self, index: Size) -> FileCommand? {
  name = @text(index)
  if name == `\image` and not @is_image_command(index) { return none }
  if @is_called(index) and scheme_function(name) is some(function) { return function }
  lilypond_command(name)
}

// \image is new to LilyPond, so an older source may have a variable of that name. The command has
// an axis and a size after it, in Scheme or as variables.
fn Reader.is_image_command(self, index: Size) -> Bool {
  if @is_scheme(index + 1) { return true }
  not @defines_image
    and @text(index + 1).starts_with(`\`)
    and (@is_scheme(index + 2) or @text(index + 2).starts_with(`\`))
}

fn Reader.defines(self, variable: Str) -> Bool {
  for index in 0..@tokens.size {
    if @text(index) == variable and @text(index + 1) == "=" { return true }
  }

  false
}

// Returns a token's text, which is empty if there's no such token.
fn Reader.text(self, index: Int) -> [u8] {
  token = @tokens.get(index) else return []
  @source[token.start..token.end]
}

// Returns the name in (quote name), or else the token's text. The ' of 'name is no part of a token.
fn Reader.symbol(self, index: Size) -> [u8] {
  is_spelled_out = @is_called(index + 1) and @text(index + 1) is "quote" | "quasiquote"
  @text(if is_spelled_out { index + 2 } else { index })
}

fn Reader.is_scheme(self, index: Size) -> Bool { @tokens.get(index)?.language == :scheme }

fn Reader.is_called(self, index: Size) -> Bool {
  @is_scheme(index) and @tokens.get(index - 1)?.kind == :open
}

// A function counts wherever it's named, since it may be handed on and called by another name.
// Those whose names are common words in music count only where they look like a call.
fn Reader.may_use_drive(self, index: Size) -> Bool {
  if not @is_scheme(index) { return false }
  match @text(index) {
    "include" => @is_called(index)
    "system" | "stat" => @is_called(index) and @makes_string(index + 1)
    name => scheme_function(name) is not none or is_not_followed(name)
  }
}

fn Reader.makes_string(self, index: Size) -> Bool {
  @tokens.get(index)?.kind == :string
    or (@is_called(index + 1) and @text(index + 1) is "string-append" | "string-join" | "format")
}

// Whether a token is a string of code in which nothing is noticed. A string inside another needs
// twice the backslashes, so they can't nest deeply.
fn Reader.is_self_contained_code(self, index: Size, language: Language) -> Bool {
  code = @string(index) else return false
  found = find(code, language) catch _ { return false }
  found == Found {}
}

// Returns the index of the argument that comes after `skips` others. If there are too few, that's
// where the list or the source ends.
fn Reader.argument(self, command: Size, skips: Size) -> Size {
  var index = @tokens[command].next
  for _ in 0..skips {
    if @tokens.get(index) is some(token) and token.kind != :close { index = token.next }
  }

  index
}

fn Reader.computed(self, index: Size) -> Computed {
  Computed { offset: @tokens[index].start, command: @text(index).utf8_lossy() }
}

// Returns a string's value. Returns none for any other token, or a string with an unknown escape.
fn Reader.string(self, index: Size) -> Text? {
  token = try @tokens.get(index)
  if token.kind != :string { return none }

  var value = List<u8>(), is_escaped = false
  for byte in @source[token.start + 1..token.end - 1] {
    if is_escaped {
      match byte {
        'n' => value.push('\n')
        't' => value.push('\t')
        '\\' | '"' | '\'' => value.push(byte)
        _ if token.language == :lilypond => value.extend(['\\', byte])
        else => return none
      }
    } else if byte != '\\' {
      value.push(byte)
    }

    is_escaped = byte == '\\' and not is_escaped
  }

  system.decode_file_name(value)
}
