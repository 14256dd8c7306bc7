// Builds small OpenType fonts, which have only a name table and an OS/2 table.

// One entry of the name table.
pub data NameRecord { id: u16, text: Text, is_macintosh: Bool = false }

// `offset` is where the font will begin, if it's part of a collection.
pub fn sample_font(
  family: Str,
  style: Str = "Regular",
  flags: u16 = 0,
  offset: u32 = 0,
  is_macintosh: Bool = false,
) -> List<u8> {
  names = [
    NameRecord { id: 1, text: family, is_macintosh },
    NameRecord { id: 2, text: style, is_macintosh },
  ]

  font_named(names, flags, offset)
}

pub fn collection(first_flags: u16, second_flags: u16) -> List<u8> {
  first = sample_font("One", flags: first_flags, offset: 20)
  second_offset = u32(20 + first.size)
  var header = copy "ttcf".bytes
  for field in [0x10000, 2, 20, second_offset] { header.put_be32(field) }
  header + first + sample_font("Two", flags: second_flags, offset: second_offset)
}

pub fn font_named(records: [NameRecord], flags: u16 = 0, offset: u32 = 0) -> List<u8> {
  names = name_table(records)
  var font = copy "OTTO".bytes
  for field in [2, 0, 0, 0] { font.put_be16(u16(field)) }
  font.extend("OS/2")
  for field in [0, offset + 44, 10] { font.put_be32(field) }
  font.extend("name")
  for field in [0, offset + 54, u32(names.size)] { font.put_be32(field) }
  font.grow_by(8, 0)
  font.put_be16(flags)
  font + names
}

fn name_table(names: [NameRecord]) -> List<u8> {
  var records = List<u8>(), strings = List<u8>()
  for field in [0, names.size, 6 + 12 * names.size] { records.put_be16(u16(field)) }
  for name in names {
    start = strings.size
    for char in name.text.chars {
      if name.is_macintosh {
        strings.push(mac_byte(char))
      } else {
        strings.put_be16(u16(Int(char)))
      }
    }

    (platform, encoding, language) = if name.is_macintosh { (1, 0, 0) } else { (3, 1, 0x409) }
    for field in [platform, encoding, language, Int(name.id), strings.size - start, start] {
      records.put_be16(u16(field))
    }
  }

  records + strings
}

// Mac OS Roman, as far as the tests use it.
fn mac_byte(char: Char) -> u8 {
  match char {
    'Ä' => 0x80
    'ç' => 0x8d
    '™' => 0xaa
    'ˇ' => 0xff
    else => u8(Int(char))
  }
}
