// Finds the places where a source asks for a font by its name.
part of references

// `name` is a family. Unless a comma ended it, a style and a size may follow, as in "Lato Bold 12".
pub data FontRequest { name: Text, is_music: Bool, offset: Size, may_have_style: Bool = true }

// The jobs that LilyPond gives a font.
table Role   | is_music: Bool {
  roman      | false
  serif      | false
  sans       | false
  typewriter | false
  music      | true
  brace      | true
}

// Returns the role that follows `prefix` at the end of a word, as in fonts.serif or #:music.
fn role_after(prefix: Str, word: [u8]) -> Role? {
  Role.from_name(try (try word.cut_bytes(prefix).1).utf8())
}

// Returns the role in a property such as fonts.serif. One that a house style makes up is for text.
fn role_of_property(word: [u8]) -> Role? {
  (owner, some(key)) = word.cut_last('.') else return none
  is_in_fonts = not key.is_empty() and (owner == "fonts" or owner.ends_with(".fonts"))
  role_after("fonts.", word) else if is_in_fonts { some(Role.roman) } else { none }
}

fn Reader.find_fonts_at(self, index: Size, edit found: Found) {
  if @tokens[index].kind != :word { return }

  word = @text(index)
  if word == "font-name" or word.ends_with(".font-name") {
    if @value_given_to(index) is some(value) { @request_font(index, value, :roman, edit found) }
  } else if role_of_property(word) is some(role) {
    if @value_given_to(index) is some(value) { @request_font(index, value, role, edit found) }
  } else if word == "fonts" or word.ends_with(".fonts") {
    if @value_given_to(index) is some(value) { @find_role_pairs(index, value, edit found) }
  } else if word == "make-pango-font-tree" and @is_called(index) {
    for skips in 0..3 {
      @request_font(index, @argument(index, skips), :roman, edit found)
    }
  } else if word == "add-pango-fonts" and @is_called(index) {
    @request_font(index, @argument(index, 2), :roman, edit found)
  } else if word == "set-global-fonts" and @is_called(index) {
    for item in @items(index - 1) {
      if role_after("#:", @text(item)) is some(role) {
        @request_font(item, item + 1, role, edit found)
      }
    }
  }
}

// Returns the index of the value that a property is set to, or none if it's only mentioned.
fn Reader.value_given_to(self, property: Size) -> Size? {
  if @text(property + 1) is "=" | "." { return property + 2 }

  previous = @text(property - 1)
  if previous is `\tweak` | `\propertyTweak` | `\overrideProperty` { return property + 1 }

  // In Scheme, a symbol is taken to be set to what follows it, as in (cons 'font-name house).
  next = try @tokens.get(property + 1)
  is_symbol = @is_scheme(property) and @source[..@tokens[property].start].ends_with("'")
  is_looked_up = previous is "chain-assoc-get" | "assoc-get" | "assoc" | "assq" | "eq?" | "equal?"
  if is_symbol and not is_looked_up and next.language == :scheme and next.kind != :close {
    return property + 1
  }

  // A function of the source's own may take a property and its value.
  if next.kind == :string and @text(property) != "fonts" { property + 1 } else { none }
}

// Reads a list such as ((serif . "Academico") (sans . "Lato")).
fn Reader.find_role_pairs(self, setting: Size, list: Size, edit found: Found) {
  items = @items(list)
  pairs = items.filter(item => @tokens[item].kind == :open and @text(item + 2) == ".")
  for pair in pairs {
    role = Role.from_name(@text(pair + 1).utf8_lossy()) else Role.roman
    @request_font(pair + 1, pair + 3, role, edit found)
  }

  // `fonts =` sets a variable. An older LilyPond keeps a tree there, whose names are found where
  // it's made.
  is_variable = @text(setting) == "fonts" and @text(setting + 1) == "="
  is_tree = @text(list + 1) is "make-pango-font-tree" | "set-global-fonts"
  is_written_out = @names_no_font(list) or (not items.is_empty() and pairs.size == items.size)
  if not (is_variable or is_tree or is_written_out) { found.computed.push(@computed(setting)) }
}

// Returns the index of each item's first token, or nothing if `list` doesn't open a list.
fn Reader.items(self, list: Size) -> List<Size> {
  opener = @tokens.get(list) else return []
  var items = List<Size>(), index = list + 1
  while index < opener.next - 1 {
    items.push(index)
    index = @tokens[index].next
  }

  items
}

fn Reader.request_font(self, setting: Size, value: Size, role: Role, edit found: Found) {
  if @string(value) is some(names) {
    // Later names in the list are for the characters that earlier ones lack.
    parts = names.split(',').list()
    for index, name in parts {
      is_last = index == parts.size - 1
      is_only_style = is_last and index > 0 and name.words().all(word => is_style_or_size(word))
      if name.is_blank() or is_only_style { continue }
      found.fonts.push(FontRequest {
        name: name.trim(),
        is_music: role.is_music,
        offset: @tokens[value].start,
        may_have_style: is_last,
      })
    }
  } else if not @names_no_font(value) {
    found.computed.push(@computed(setting))
  }
}

const style_words = """
  normal regular roman italic oblique smallcaps thin ultralight extralight light semilight
  demilight book medium semibold demibold bold ultrabold extrabold heavy black ultraheavy
  ultrablack extrablack ultracondensed extracondensed condensed semicondensed semiexpanded expanded
  extraexpanded ultraexpanded
  """

pub fn is_style_or_size(word: Str) -> Bool {
  style_words.words().has(word.lower_ascii().replace("-", ""))
    or word.trim_suffix("px").to_float() is not none
}

fn Reader.names_no_font(self, value: Size) -> Bool {
  word = @text(value)
  word == "#f" or (word == "(" and @text(value + 1) == ")") or is_number(word)
}

// A decimal such as -9.5, or a fraction such as 3/4.
fn is_number(word: [u8]) -> Bool {
  (numerator, some(denominator)) = word.cut('/') else return word.to_float() is not none
  numerator.to_int() is not none and denominator.to_u64() is not none
}
