// Builds small OpenType fonts, which have only a name table and an OS/2 table.

// `offset` is where the font will begin, if it's part of a collection.
pub fn sample_font(
  family: Str,
  style: Str = "Regular",
  flags: u16 = 0,
  offset: u32 = 0,
  is_macintosh: Bool = false,
) -> List<u8> {
  names = name_table([family, style], is_macintosh)
  var font = copy "OTTO".bytes
  for field in [2, 0, 0, 0] { font.put_be16(u16(field)) }
  font.extend("OS/2")
  for field in [0, offset + 44, 10] { font.put_be32(field) }
  font.extend("name")
  for field in [0, offset + 54, u32(names.size)] { font.put_be32(field) }
  font.grow_by(8, 0)
  font.put_be16(flags)
  font + names
}

// The names get the ids 1, 2 and so on.
fn name_table(names: [Str], is_macintosh: Bool) -> List<u8> {
  (platform, encoding, language) = if is_macintosh { (1, 0, 0) } else { (3, 1, 0x409) }
  var records = List<u8>(), strings = List<u8>()
  for field in [0, names.size, 6 + 12 * names.size] { records.put_be16(u16(field)) }
  for index, name in names {
    start = strings.size
    for char in name.chars {
      if is_macintosh { strings.push(u8(Int(char))) } else { strings.put_be16(u16(Int(char))) }
    }

    for field in [platform, encoding, language, index + 1, strings.size - start, start] {
      records.put_be16(u16(field))
    }
  }

  records + strings
}
