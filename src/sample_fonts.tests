// Builds small OpenType fonts, which have only a name table and an OS/2 table.

// `offset` is where the font will begin, if it's part of a collection.
pub fn sample_font(
  family: Str,
  style: Str = "Regular",
  flags: u16 = 0,
  offset: u32 = 0,
) -> List<u8> {
  names = name_table([family, style])
  var font = copy "OTTO".bytes
  for field in [2, 0, 0, 0] { font.put_be16(u16(field)) }
  font.extend("OS/2")
  for field in [0, offset + 44, 10] { font.put_be32(field) }
  font.extend("name")
  for field in [0, offset + 54, u32(names.size)] { font.put_be32(field) }
  font.grow_by(8, 0)
  font.put_be16(flags)
  font + names
}

// The names get the ids 1, 2 and so on.
fn name_table(names: [Str]) -> List<u8> {
  var records = List<u8>(), strings = List<u8>()
  for field in [0, names.size, 6 + 12 * names.size] { records.put_be16(u16(field)) }
  for index, name in names {
    for field in [3, 1, 0x409, index + 1, 2 * name.char_count(), strings.size] {
      records.put_be16(u16(field))
    }

    for char in name.chars { strings.put_be16(u16(Int(char))) }
  }

  records + strings
}
