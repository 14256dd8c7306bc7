// Builds small OpenType fonts, which have only a name table, an OS/2 table and a header.

// One entry of the name table.
pub data NameRecord { id: u16, text: Text, is_macintosh: Bool = false }

// With no style, the name table has no entry for one. The revision is in 65,536ths, as in a header.
pub fn sample_font(
  family: Str,
  style: Str? = "Regular",
  flags: u16 = 0,
  weight: u16 = 380,
  width: u16 = 5,
  revision: u32 = 0x10000,
  is_macintosh: Bool = false,
  more_names: [NameRecord] = [],
) -> List<u8> {
  var records: List<NameRecord> = [NameRecord { id: 1, text: family, is_macintosh }]
  if style is some(text) { records.push(NameRecord { id: 2, text, is_macintosh }) }
  names = name_table(records + more_names)

  var font = copy "OTTO".bytes
  for field in [3, 0, 0, 0] { font.put_be16(u16(field)) }
  font.extend("OS/2")
  for field in [0, 60, 10] { font.put_be32(u32(field)) }
  font.extend("head")
  for field in [0, 70, 8] { font.put_be32(u32(field)) }
  font.extend("name")
  for field in [0, 78, names.size] { font.put_be32(u32(field)) }
  for field in [0, 0, weight, width, flags] { font.put_be16(field) }
  for field in [0x10000, revision] { font.put_be32(field) }
  font + names
}

// Puts sample fonts into one file.
pub fn collection(fonts: [List<u8>]) -> List<u8> {
  var header = copy "ttcf".bytes, faces = List<u8>()
  for field in [0x10000, fonts.size] { header.put_be32(u32(field)) }
  for font in fonts {
    start = u32(12 + 4 * fonts.size + faces.size)
    header.put_be32(start)

    // Each entry of a font's directory gives a table's offset from the start of the whole file.
    faces.extend(font[..12])
    for entry in font[12..60].chunks(16) {
      faces.extend(entry[..8])
      faces.put_be32(start + (entry.be32(8) else panic("an entry has 16 bytes")))
      faces.extend(entry[12..])
    }

    faces.extend(font[60..])
  }

  header + faces
}

fn name_table(names: [NameRecord]) -> List<u8> {
  var records = List<u8>(), strings = List<u8>()
  for field in [0, names.size, 6 + 12 * names.size] { records.put_be16(u16(field)) }
  for name in names {
    start = strings.size
    for char in name.text.chars {
      if name.is_macintosh {
        strings.push(mac_byte(char))
      } else {
        strings.put_be16(u16(Int(char)))
      }
    }

    (platform, encoding, language) = if name.is_macintosh { (1, 0, 0) } else { (3, 1, 0x409) }
    for field in [platform, encoding, language, Int(name.id), strings.size - start, start] {
      records.put_be16(u16(field))
    }
  }

  records + strings
}

// Mac OS Roman, as far as the tests use it.
fn mac_byte(char: Char) -> u8 {
  match char {
    'Ä' => 0x80
    'ç' => 0x8d
    '™' => 0xaa
    'ˇ' => 0xff
    else => u8(Int(char))
  }
}
