// Adds the fonts that the scores ask for by name.
part of survey

// What one score's sources say about fonts. It's all needed before any font can be looked up.
data ScoreFonts {
  locations: List<Text> = [],  // the font files and folders that they add
  requests: List<(FileId, FontRequest)> = [],
}

data FontChoice { source: FileId, request: FontRequest, offers: List<Offer> }

fn Survey.add_fonts(edit self, score: FileId, fonts: ScoreFonts) {
  claim if succeeds { only_adds(old @project, @project) }

  locations = @scope.font_locations(fonts.locations)
  var looked_up = Set<FontRequest>()
  for (source, request) in fonts.requests {
    if not looked_up.add(FontRequest { ..request, offset: 0 }) { continue }

    Choice { offers, twins } = @library.find(request, locations)
    if offers.is_empty() {
      if not font_library.is_built_in(request) { @project.absent_fonts.add(request.name) }
      continue
    }

    for offer in offers { @add(offer.id, offer.path, :font_file) }
    @twins.extend(twins)
    @font_choices.push(FontChoice { source, request, offers })
    if edit @project.files[score].content is :source(text) { text.needs_font_folder = true }
  }
}

fn read_twin(offer: Offer) -> Twin {
  Offer { id, path, .. } = offer
  font = originals.read_font(path, id) else fail io.Error { path, reason: :changed }
  Twin { id, font, names: originals.names_along(path) }
}

// Two files of one face are rivals if the project has both. All the fonts end up in one folder,
// where a name can't choose between them.
fn Survey.report_rival_fonts(edit self, policy: Policy) {
  claim only_adds(old @project, @project)

  var files_by_face = Map<FaceKey, List<FileId>>()
  for id, file in @project.files {
    for face in face_keys(file) { files_by_face.get_or_insert(face, []).push(id) }
  }

  for choice in copy @font_choices {
    chosen = choice.offers.map(offer => offer.id)
    faces = chosen.flat_map(id => face_keys(@project.files[id]))
    has_other_file = faces.any(face => files_by_face[face].any(id => not chosen.has(id)))

    // A music font's files are found by their names, whatever faces they hold.
    if has_other_file
        or (not choice.request.is_music and sends_a_face_twice(@project, chosen, policy)) {
      @report(choice.source, choice.request.offset, :rival_fonts(choice.request.name))
    }
  }
}

// A collection that's taken for one face may also hold one that's taken from another file.
fn sends_a_face_twice(project: Project, chosen: [FileId], policy: Policy) -> Bool {
  sent = Set.of(chosen).keys().filter(id => policy.restriction(project, id) is none)
  faces = sent.flat_map(id => face_keys(project.files[id]))
  Set.of(faces).size < faces.size
}

// LilyPond finds a music font by its files' names, so there's no reference to repair if one
// changes.
fn Survey.report_renamed_fonts(edit self) {
  claim only_adds(old @project, @project)

  choices = @font_choices.filter(choice => choice.request.is_music)
  if choices.is_empty() { return }

  namesakes = naming.Namesakes(naming.applicants_in(@project))
  for choice in choices {
    for offer in choice.offers {
      name = search.name_of(offer.path)
      if namesakes.may_rename(@project.files[offer.id], name) {
        @report(choice.source, choice.request.offset, :renamed_font(name))
      }
    }
  }
}

fn face_keys(file: Original) -> List<FaceKey> {
  :font(font) = file.content else return []
  Set.of(font.faces.map(face => face.key())).keys()
}
