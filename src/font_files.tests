import ./sample_fonts { collection, sample_font }

fn font_in(file: [u8]) -> Font {
  read((at, size) => file.slice(at, at + size).map(part => copy part))
}

test "a font's names are read" {
  expect font_in(sample_font("Façade", "Bold")).faces == [
    Face { name: "Façade Bold", families: ["Façade"], weight: 380, width: 5, revision: 0x10000 },
  ]
}

test "an old Macintosh font's names are read, so that it can be restricted by them" {
  expect font_in(sample_font("House Serif", "Bold", is_macintosh: true)).faces == [
    Face {
      name: "House Serif Bold",
      families: ["House Serif"],
      weight: 380,
      width: 5,
      revision: 0x10000,
    },
  ]
}

test "a font's flags are read" {
  permissions = [0, 0x100, 4, 8, 0x200, 2, 14].map(
    flags => font_in(sample_font("A", flags: u16(flags))).permission
  )
  expect permissions == [
    :installing,
    :installing,
    :embedding_only,
    :embedding_only,
    :embedding_only,
    :nothing,
    :nothing,
  ]
}

fn pair_flagged(first: u16, second: u16) -> List<u8> {
  collection([sample_font("One", flags: first), sample_font("Two", flags: second)])
}

test "a collection is as strict as its strictest face" {
  expect font_in(pair_flagged(0, 0)).faces.map(face => face.name) == ["One Regular", "Two Regular"]
  expect font_in(pair_flagged(0, 0)).permission == :installing
  expect font_in(each(pair_flagged(0, 2), pair_flagged(2, 8))).permission == :nothing
}

test "a font that's cut short is never taken to be free" {
  whole = each(sample_font("A"), pair_flagged(0, 0))
  for size in 0..whole.size { expect font_in(whole[..size]).permission == :unknown }
}

test "a damaged font doesn't cause a panic" (position: u16, byte: u8) {
  var file = pair_flagged(0, 0)
  file[Int(position) % file.size] = byte
  expect font_in(file).faces.size <= file.size
}

test "fonts are recognized, and text that begins like one isn't" {
  expect has_font_signature(sample_font("A")) and has_font_signature("%!PS-AdobeFont-1.0: A")
  expect not has_font_signature(each("", "trueNotes = c4", "OTTO = d4", "%!PS-Adobe-3.0 EPSF-3.0"))
  expect has_font_extension("A.TTF") and not has_font_extension("ttf.ily")
}
