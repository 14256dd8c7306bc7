// Reads the names and licence flags of OpenType and TrueType fonts and collections. Only three
// small tables are read from each, since an office's font folders can hold gigabytes.
import unicode

// What a font's own flags allow, from the most to the least.
pub type Permission = installing | unknown | embedding_only | nothing

pub data Face {
  name: Text,                    // a family and a style, as in "Academico Bold"
  families: List<Text>,          // each family that it's said to belong to
  other_names: List<Text> = [],  // what else the face is called, as in "Academico-Bold"
  weight: u16 = 0,               // These three are 0 if the font doesn't give them.
  width: u16 = 0,
  revision: i32 = 0,
}

// What all the files of one face have in common.
pub data FaceKey { name: Text, weight: u16 = 0, width: u16 = 0 }

pub fn Face.key(self) -> FaceKey {
  FaceKey { name: name_key(@name), weight: @weight, width: @width }
}

pub data Font {
  permission: Permission = :unknown,
  faces: List<Face> = [],
  has_nameless_face: Bool = false,  // It has a face that isn't in `faces`.
}

// Whether it may belong to a family that isn't known, as a Type 1 or a damaged font may.
pub fn Font.lacks_names(self) -> Bool { @faces.is_empty() or @has_nameless_face }

const extensions: List<Text> = [
  ".otf", ".ttf", ".otc", ".ttc", ".pfa", ".pfb", ".t1", ".cff", ".dfont", ".woff", ".woff2",
  ".t42", ".eot",
]

const opentype_signatures: List<Text> = ["\0\u{1}\0\0\0", "OTTO\0", "true\0"]

const other_signatures: List<Text> = [
  "ttcf\0",
  "wOFF",
  "wOF2",
  "%!PS-AdobeFont",
  "%!FontType1",
  "%!PS-TrueTypeFont",
  "%!PS-Adobe-3.0 Resource-Font",
  "%!PS-Adobe-3.0 Resource-CIDFont",
  "STARTFONT ",
  "\u{1}fcp",
]

// `has_font_signature` needs this many of a file's first bytes. An SVG font's licence comes first.
pub const signature_size = 16384

// Fonts' names are compared without their case or their spaces, as Fontconfig compares them.
pub fn name_key(name: Str) -> Text {
  Text.from_chars(unicode.name_key(name).char_list().filter(char => not char.is_space()))
}

// A music font is a set of files with names such as gonville-20.otf and gonville-brace.otf. This
// returns the key of its name.
pub fn music_family(file_name: Str) -> Text? {
  key = name_key(file_name)
  (family, some(size)) = (try key.strip_suffix(".otf")).cut_last('-') else return none
  if size == "brace" or size.to_u64() is not none { family } else { none }
}

pub fn has_font_extension(name: Str) -> Bool {
  extensions.any(extension => name.last_bytes(extension.size).equals_no_case_ascii(extension))
}

// Recognizes a font by its first bytes, even one whose flags can't be read.
pub fn has_font_signature(start: [u8]) -> Bool {
  is_binary_type_1 = start.starts_with([0x80, 0x01])
  is_binary_type_1
    or is_svg_font(start)
    or (opentype_signatures + other_signatures).any(signature => start.starts_with(signature))
}

fn is_svg_font(start: [u8]) -> Bool {
  (start.starts_with("<?xml") or start.starts_with("<svg"))
    and ["<font ", "<font>", "<font\n", "<font\r"].any(tag => start.contains(tag))
}

// `read_at` returns the bytes at an offset, or none if the file is too short. A damaged font, or
// one in another format, has the permission `unknown`. A collection has that of its strictest face.
pub fn read<E>(read_at: fn(Int, Int) -> List<u8>? fails E) -> Font {
  offsets = face_offsets(read_at) else return Font {}
  var font = Font { permission: :installing }
  for offset in offsets {
    os2_table = read_table(offset, "OS/2", read_at) else []
    permission = permission_in(os2_table)
    if Int(permission) > Int(font.permission) { font.permission = permission }
    if face_in(read_table(offset, "name", read_at) else []) is some(face) {
      header = read_table(offset, "head", read_at) else []
      font.faces.push(Face {
        ..face,
        weight: os2_table.be16(4) else 0,
        width: os2_table.be16(6) else 0,
        revision: i32.wrap(header.be32(4) else 0),
      })
    } else {
      font.has_nameless_face = true

      // It may belong to a family that the publisher has restricted.
      if font.permission == :installing { font.permission = :unknown }
    }
  }

  font
}

fn face_offsets<E>(read_at: fn(Int, Int) -> List<u8>? fails E) -> List<Int>? {
  header = try read_at(0, 12)
  if not header.starts_with("ttcf") { return [0] }

  count = Int(try header.be32(8))
  if count == 0 { return none }
  entries = try read_at(12, 4 * count)
  var offsets = List<Int>()
  for index in 0..count { offsets.push(try entries.be32(4 * index)) }
  offsets
}

fn read_table<E>(face: Int, tag: Str, read_at: fn(Int, Int) -> List<u8>? fails E) -> List<u8>? {
  header = try read_at(face, 12)
  if not opentype_signatures.any(signature => header.starts_with(signature)) { return none }
  directory = try read_at(face + 12, 16 * Int(try header.be16(4)))
  for entry in directory.chunks(16) {
    if entry.starts_with(tag) { return read_at(try entry.be32(8), try entry.be32(12)) }
  }

  none
}

// The flags are the OS/2 table's fsType.
fn permission_in(os2_table: [u8]) -> Permission {
  // Only a font with none of the four licence bits set may be installed by others.
  claim if result == :installing { os2_table.size >= 10 and os2_table[9] % 16 == 0 }

  // The "restricted license" bit counts, whatever else is set.
  claim (result == :nothing) == (os2_table.size >= 10 and os2_table[9] % 4 >= 2)

  restricted_license = u16(0x0002)
  no_subsetting = u16(0x0100)
  flags = os2_table.be16(8) else return :unknown
  if flags & restricted_license != 0 { return :nothing }
  if flags == 0 or flags == no_subsetting { :installing } else { :embedding_only }
}

// The entries of the name table that say what a face is called. A font has up to three ways to
// split that into a family and a style.
table NameId         | number: u16 | is_family: Bool {
  family             | 1           | true
  style              | 2           | false
  full_name          | 4           | false
  postscript_name    | 6           | false
  typographic_family | 16          | true
  typographic_style  | 17          | false
  wws_family         | 21          | true
  wws_style          | 22          | false
}

table style_beside(id: NameId) -> NameId? {
  :family             => :style
  :typographic_family => :typographic_style
  :wws_family         => :wws_style
  else                => none
}

const macintosh_platform = 1
const windows_english = 0x409

data Name { id: NameId, language: u16, text: Text }

fn face_in(name_table: [u8]) -> Face? {
  var names = try names_in(name_table)
  names.sort_by(name => name.language != windows_english)
  family = try names.first_where(name => name.id == :family)
  style = names.first_where(name => name.id == :style)?.text else "Regular"
  title = "{family.text} {style}"
  Face {
    name: title,
    families: Set.of(names.filter(name => name.id.is_family).map(name => name.text)).keys(),
    other_names: face_names(names).filter(name => name != title).keys(),
  }
}

// Returns each name of the whole face, in every language.
fn face_names(names: [Name]) -> Set<Text> {
  texts = Map.of(names, name => ((name.id, name.language), name.text))
  Set.of(names.filter_map(name => {
    if name.id is :full_name | :postscript_name { return some(name.text) }
    style = try texts.get((try style_beside(name.id), name.language))
    some("{name.text} {style}")
  }))
}

fn names_in(name_table: [u8]) -> List<Name>? {
  strings = Int(try name_table.be16(4))
  var names = List<Name>()
  for index in 0..Int(try name_table.be16(2)) {
    record = try name_table.slice(6 + 12 * index, 18 + 12 * index)
    id = NameId.all.first_where(known => record.be16(6) == known.number) else continue

    start = strings + try record.be16(10)
    encoded = try name_table.slice(start, start + try record.be16(8))
    is_macintosh = record.be16(0) == macintosh_platform
    text = if is_macintosh { from_mac_roman(encoded) } else { from_utf16(encoded) }
    names.push(Name { id, language: try record.be16(4), text })
  }

  names
}

// What the bytes from 0x80 up stand for in Mac OS Roman.
const mac_roman: List<Char> = [
  "ÄÅÇÉÑÖÜáàâäãåçéèêëíìîïñóòôöõúùûü",
  "†°¢£§•¶ß®©™´¨≠ÆØ∞±≤≥¥µ∂∑∏π∫ªºΩæø",
  "¿¡¬√ƒ≈∆«»…\u{a0}ÀÃÕŒœ–—“”‘’÷◊ÿŸ\u{2044}€‹›ﬁﬂ",
  "‡·‚„‰ÂÊÁËÈÍÎÏÌÓÔ\u{f8ff}ÒÚÛÙıˆ˜¯˘˙˚¸\u{02dd}˛ˇ",
].join("").char_list()

fn from_mac_roman(encoded: [u8]) -> Text {
  Text.from_chars(encoded.map(byte => if byte < 0x80 {
    Char(byte)
  } else {
    mac_roman[byte - 0x80]
  }))
}

fn from_utf16(encoded: [u8]) -> Text {
  Text.from_utf16(encoded.chunks(2).filter_map(unit => unit.be16(0)))
}
