// Makes the text of a source's copy.
import ./originals { FileId }
import ./plan { Folder, Place }
import ./project { Link, Source }
import ./tokens

pub const add_font_folder = `#(ly:font-config-add-directory "fonts")`

// A score that needs fonts begins by adding their folder, since a later command might never run.
// No line break is added, so that the publisher and the engraver see the same line numbers.
pub fn copy_of(source: Source, places: Map<FileId, Place>) -> List<u8> {
  spec relinked = with_links_replaced(source.bytes, source.links, places)
  spec at = if relinked.starts_with([0xef, 0xbb, 0xbf]) { 3 } else { 0 }
  claim if source.needs_font_folder and not relinked[at..].starts_with(add_font_folder) {
    result == relinked[..at] + add_font_folder.bytes + [' '] + relinked[at..]
  } else {
    result == relinked
  }

  text = relink(source.bytes, source.links, places)
  start = tokens.text_start(text)
  if not source.needs_font_folder or text[start..].starts_with(add_font_folder) { return text }
  text[..start] + add_font_folder.bytes + [' '] + text[start..]
}

pub fn adds_font_command(source: Source, places: Map<FileId, Place>) -> Bool {
  source.needs_font_folder and copy_of(source, places) != relink(source.bytes, source.links, places)
}

// The source with each link's string replaced, and every other byte as it was.
spec fn with_links_replaced(source: [u8], links: [Link], places: Map<FileId, Place>) -> [u8] {
  through_last_link(source, links, places) + between(source, end_of(links), source.size)
}

spec fn through_last_link(source: [u8], links: [Link], places: Map<FileId, Place>) -> [u8] {
  link = links.last() else return []
  earlier = links[..links.size - 1]
  through_last_link(source, earlier, places)
    + between(source, end_of(earlier), link.reference.start)
    + new_string(source, link, places)
}

spec fn new_string(source: [u8], link: Link, places: Map<FileId, Place>) -> [u8] {
  if link.target is :file(id) and places.get(id) is some(place) {
    return ['"'] + place.folder.prefix.bytes + place.name.bytes + ['"']
  }

  if link.target == :font_folder { return `"fonts"`.bytes }
  between(source, link.reference.start, link.reference.end)
}

spec fn end_of(links: [Link]) -> Int { links.last()?.reference.end else 0 }

pub spec fn between(source: [u8], start: Int, end: Int) -> [u8] {
  if 0 <= start <= end <= source.size { source[start..end] } else { [] }
}

// Points each link at the place of the file that it reached. The links have to be in order.
fn relink(source: [u8], links: [Link], places: Map<FileId, Place>) -> List<u8> {
  claim result == with_links_replaced(source, links, places)

  var text = List<u8>(), copied: Size = 0
  for index, link in links {
    invariant copied == end_of(links[..index])
    invariant text == through_last_link(source, links[..index], places)

    text.extend(source[copied..link.reference.start])
    match link.target {
      :file(id) => text.extend("\"{places[id].path()}\"")
      :font_folder => text.extend("\"{Folder.fonts.name}\"")
      :built_in | :unresolved => text.extend(source[link.reference.start..link.reference.end])
    }

    copied = link.reference.end
  }

  text.extend(source[copied..])
  text
}
