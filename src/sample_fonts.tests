// Builds small OpenType fonts, which have only a name table, an OS/2 table and a header.

// One entry of the name table.
pub data NameRecord { id: u16, text: Text, is_macintosh: Bool = false }

// `offset` is where the font will begin, if it's part of a collection.
pub fn sample_font(
  family: Str,
  style: Str = "Regular",
  flags: u16 = 0,
  offset: u32 = 0,
  is_macintosh: Bool = false,
) -> List<u8> {
  names = [
    NameRecord { id: 1, text: family, is_macintosh },
    NameRecord { id: 2, text: style, is_macintosh },
  ]

  font_named(names, flags, offset)
}

// A free face. Its revision is in 65,536ths, as in a header.
pub data Cut {
  family: Text = "Alpha",
  style: Text = "Regular",
  weight: u16 = 380,
  width: u16 = 5,
  revision: u32 = 0x10000,
  more_names: List<NameRecord> = [],
}

pub fn Cut.file(self, offset: u32 = 0) -> List<u8> {
  names: List<NameRecord> = [
    NameRecord { id: 1, text: @family },
    NameRecord { id: 2, text: @style },
  ]
  font_named(names + @more_names, offset: offset, cut: self)
}

pub fn collection(first_flags: u16, second_flags: u16) -> List<u8> {
  collect(2, (index, offset) => {
    if index == 0 {
      sample_font("One", flags: first_flags, offset: offset)
    } else {
      sample_font("Two", flags: second_flags, offset: offset)
    }
  })
}

pub fn collection_of(cuts: [Cut]) -> List<u8> {
  collect(cuts.size, (index, offset) => cuts[index].file(offset))
}

fn collect(count: Size, face_at: fn(Size, u32) -> List<u8>) -> List<u8> {
  var header = copy "ttcf".bytes, faces = List<u8>()
  for field in [0x10000, count] { header.put_be32(u32(field)) }
  for index in 0..count {
    offset = u32(12 + 4 * count + faces.size)
    header.put_be32(offset)
    faces.append(face_at(index, offset))
  }

  header + faces
}

// The names are those of `records`, and not of `cut`.
pub fn font_named(
  records: [NameRecord],
  flags: u16 = 0,
  offset: u32 = 0,
  cut: Cut = Cut {},
) -> List<u8> {
  names = name_table(records)
  var font = copy "OTTO".bytes
  for field in [3, 0, 0, 0] { font.put_be16(u16(field)) }
  font.extend("OS/2")
  for field in [0, offset + 60, 10] { font.put_be32(field) }
  font.extend("head")
  for field in [0, offset + 70, 8] { font.put_be32(field) }
  font.extend("name")
  for field in [0, offset + 78, u32(names.size)] { font.put_be32(field) }
  for field in [0, 0, cut.weight, cut.width, flags] { font.put_be16(field) }
  for field in [0x10000, cut.revision] { font.put_be32(field) }
  font + names
}

fn name_table(names: [NameRecord]) -> List<u8> {
  var records = List<u8>(), strings = List<u8>()
  for field in [0, names.size, 6 + 12 * names.size] { records.put_be16(u16(field)) }
  for name in names {
    start = strings.size
    for char in name.text.chars {
      if name.is_macintosh {
        strings.push(mac_byte(char))
      } else {
        strings.put_be16(u16(Int(char)))
      }
    }

    (platform, encoding, language) = if name.is_macintosh { (1, 0, 0) } else { (3, 1, 0x409) }
    for field in [platform, encoding, language, Int(name.id), strings.size - start, start] {
      records.put_be16(u16(field))
    }
  }

  records + strings
}

// Mac OS Roman, as far as the tests use it.
fn mac_byte(char: Char) -> u8 {
  match char {
    'Ä' => 0x80
    'ç' => 0x8d
    '™' => 0xaa
    'ˇ' => 0xff
    else => u8(Int(char))
  }
}
