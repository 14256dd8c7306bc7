// Finds the places where a source asks for a font by its name.
part of references

// `name` is a family, perhaps with a style and a size after it, as in "Academico Bold 12".
pub data FontRequest { name: Text, is_music: Bool, offset: Size }

// The jobs that LilyPond gives a font.
table Role   | is_music: Bool {
  roman      | false
  serif      | false
  sans       | false
  typewriter | false
  music      | true
  brace      | true
}

// Returns the role that follows `prefix` at the end of a word, as in fonts.serif or #:music.
fn role_after(prefix: Str, word: [u8]) -> Role? {
  Role.from_name(try (try word.cut_bytes(prefix).1).utf8())
}

fn Reader.find_fonts_at(self, index: Size, edit found: Found) {
  if @tokens[index].kind != :word { return }

  word = @text(index)
  is_assigned = @text(index + 1) is "=" | "."
  if word == "font-name" or word.ends_with(".font-name") {
    if is_assigned {
      @request_font(index, index + 2, :roman, edit found)
    } else if @text(index - 1) == `\tweak` or @string(index + 1) is not none {
      @request_font(index, index + 1, :roman, edit found)
    }
  } else if is_assigned and role_after("fonts.", word) is some(role) {
    @request_font(index, index + 2, role, edit found)
  } else if is_assigned and (word == "fonts" or word.ends_with(".fonts")) {
    @find_role_pairs(index + 2, edit found)
  } else if word == "make-pango-font-tree" and @is_called(index) {
    for skips in 0..3 {
      @request_font(index, @argument(index, skips), :roman, edit found)
    }
  } else if word == "set-global-fonts" and @is_called(index) {
    for item in @items(index - 1) {
      if role_after("#:", @text(item)) is some(role) {
        @request_font(item, item + 1, role, edit found)
      }
    }
  }
}

// Reads a list such as ((serif . "Academico") (sans . "Lato")).
fn Reader.find_role_pairs(self, list: Size, edit found: Found) {
  for pair in @items(list) {
    if Role.from_name(@text(pair + 1).utf8_lossy()) is some(role) and @text(pair + 2) == "." {
      @request_font(pair + 1, pair + 3, role, edit found)
    }
  }
}

// Returns the index of each item's first token, or nothing if `list` doesn't open a list.
fn Reader.items(self, list: Size) -> List<Size> {
  opener = @tokens.get(list) else return []
  var items = List<Size>(), index = list + 1
  while index < opener.next - 1 {
    items.push(index)
    index = @tokens[index].next
  }

  items
}

fn Reader.request_font(self, setting: Size, value: Size, role: Role, edit found: Found) {
  if @string(value) is some(names) {
    // Later names in the list are for the characters that earlier ones lack.
    for name in names.split(',') {
      if name.is_blank() { continue }
      found.fonts.push(FontRequest {
        name: name.trim(),
        is_music: role.is_music,
        offset: @tokens[value].start,
      })
    }
  } else if not @is_unset(value) {
    found.computed.push(@computed(setting))
  }
}

fn Reader.is_unset(self, value: Size) -> Bool {
  @text(value) == "#f" or (@text(value) == "(" and @text(value + 1) == ")")
}
