// Adds the fonts that the scores ask for by name.
part of survey

// What one score's sources say about fonts. It's all needed before any font can be looked up.
data ScoreFonts {
  locations: List<Text> = [],  // the font files and folders that they add
  requests: List<(FileId, FontRequest)> = [],
}

data FontChoice { source: FileId, request: FontRequest, offers: List<Offer> }

fn Survey.add_fonts(edit self, score: FileId, fonts: ScoreFonts) {
  claim if succeeds { only_adds(old @project, @project) }

  // No font comes back, and a returned font folder may have links that lead out.
  if @order.within is not none { return }

  locations = fonts.locations + @order.font_folders
  var looked_up = Set<FontRequest>()
  for (source, request) in fonts.requests {
    if not looked_up.add(FontRequest { ..request, offset: 0 }) { continue }

    offers = @library.find(request, locations)
    if offers.is_empty() {
      if not font_library.is_built_in(request) { @project.absent_fonts.add(request.name) }
      continue
    }

    for offer in offers { @add(offer.id, offer.path, :font_file) }
    @font_choices.push(FontChoice { source, request, offers })
    if edit @project.files[score].content is :source(text) { text.needs_font_folder = true }
  }
}

// All the fonts end up in one folder, where a name can't choose between two files of one face.
fn Survey.report_rival_fonts(edit self) {
  claim only_adds(old @project, @project)

  var files_by_face = Map<Text, List<FileId>>()
  for id, file in @project.files {
    for face in face_keys(file) { files_by_face.get_or_insert(face, []).push(id) }
  }

  for choice in copy @font_choices {
    chosen = choice.offers.map(offer => offer.id)
    faces = chosen.flat_map(id => face_keys(@project.files[id]))
    if faces.any(face => files_by_face[face].any(id => not chosen.has(id))) {
      @report(choice.source, choice.request.offset, :rival_fonts(choice.request.name))
    }
  }
}

// LilyPond finds a music font by its files' names, so there's no reference to repair if one
// changes. A copy has the name by which its file was first reached, unless another file has it too.
fn Survey.report_renamed_fonts(edit self) {
  claim only_adds(old @project, @project)

  var namesakes = Map<Text, Int>()
  for _, file in @project.files {
    for key, _ in file.aliases { namesakes.increment(key) }
  }

  for choice in copy @font_choices {
    if not choice.request.is_music { continue }
    for offer in choice.offers {
      name = search.name_of(offer.path)
      if @project.files[offer.id].name != name or namesakes[naming.key_of(name)] > 1 {
        @report(choice.source, choice.request.offset, :renamed_font(name))
      }
    }
  }
}

fn face_keys(file: Original) -> List<Text> {
  :font(font) = file.content else return []
  font.faces.map(face => font_files.name_key(face.name))
}
