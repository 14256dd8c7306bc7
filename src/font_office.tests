// A generated office's fonts and rules, and a model of what two scores need from it.
import ./sample_fonts { sample_font }

pub table Family | title: Str   | flags: u16 {
  free           | "Free Text"  | 0
  house          | "House Sans" | 0
  quill          | "Quill"      | 4
  locked         | "Locked"     | 2
}

pub type Style = regular | bold
pub type Shelf = new | old | own
pub data FontFile { shelf: Shelf, family: Family, style: Style }

pub type Line = ask_for(Family) | add_font(FontFile) | add_folder(Shelf)

pub type Subject =
  | family(Family)
  | prefix(Family)
  | face(Family, Style)
  | file(Family, Style)
  | cut_short(Family)

pub type Giver = option | first_file | second_file
pub data Rule { restricts: Bool, subject: Subject, giver: Giver }

// Both scores include the house style, after their own lines.
pub data FontOffice {
  first_score: List<Line>,
  second_score: List<Line>,
  house_style: List<Line>,
  shelves: List<(Shelf, Giver)>,
  rules: List<Rule>,
  gaps: List<FontFile>,
}

// What the scores need. `has_problem` is for a font file that's missing, or rival fonts.
pub data Needs { files: Set<FontFile> = Set(), absent: Set<Family> = Set(), has_problem: Bool }

pub fn all_font_files() -> List<FontFile> {
  Shelf.all.flat_map(shelf => {
    Family.all.flat_map(family => Style.all.map(style => FontFile { shelf, family, style }))
  })
}

pub fn FontFile.name(self) -> Text { "{@family.name}-{@style.name}.otf" }

pub fn FontFile.path(self) -> Text { "/type/{@shelf.name}/{@name()}" }

pub fn FontFile.title(self) -> Text { "{@family.title} {@style.name}" }

pub fn FontFile.contents(self) -> List<u8> {
  concat([sample_font(@family.title, @style.name, @family.flags), @path()])
}

fn Line.source(self) -> Text {
  match self {
    :ask_for(family) => "fonts.serif = \"{family.title}\"\n"
    :add_font(file) => "#(ly:font-config-add-font \"{file.path()}\")\n"
    :add_folder(shelf) => "#(ly:font-config-add-directory \"/type/{shelf.name}\")\n"
  }
}

fn Subject.pattern(self) -> Text {
  match self {
    :family(family) => family.title.upper_ascii()
    :prefix(family) => "{family.title.first_bytes(3)}*"
    :cut_short(family) => family.title.first_bytes(4)
    :face(family, style) => "{family.title} {style.name}"
    :file(family, style) => "{family.name}?{style.name}.otf"
  }
}

fn Subject.means(self, file: FontFile) -> Bool {
  match self {
    :family(family) | :prefix(family) => family == file.family
    :face(family, style) | :file(family, style) => family == file.family and style == file.style
    :cut_short(_) => false
  }
}

// Each setting's keyword and value.
fn FontOffice.settings(self, giver: Giver) -> List<(Str, Text)> {
  var all = List<(Str, Text)>()
  for (shelf, from) in @shelves {
    if from == giver { all.push(("fonts", "/type/{shelf.name}")) }
  }

  for rule in @rules {
    keyword = if rule.restricts { "restrict" } else { "allow" }
    if rule.giver == giver { all.push((keyword, rule.subject.pattern())) }
  }

  all
}

pub fn FontOffice.arguments(self) -> Text {
  options = @settings(:option).map(((keyword, value)) => " --{keyword} '{value}'")
  "/job/first.ly /job/second.ly -c /first_file.conf -c /second_file.conf{options.join("")}"
}

pub fn FontOffice.write(self, put: fn(Str, [u8])) {
  include = `\include "style.ily"`
  put("/job/first.ly", @first_score.map(line => line.source()).join("") + include)
  put("/job/second.ly", @second_score.map(line => line.source()).join("") + include)
  put("/job/style.ily", @house_style.map(line => line.source()).join(""))
  for giver in [Giver.first_file, :second_file] {
    put("/{giver.name}.conf", @settings(giver).map(pair => "{pair.0} {pair.1}\n").join(""))
  }

  for shelf in Shelf.all { put("/type/{shelf.name}/licence.txt", "") }
  for file in all_font_files() {
    if not @gaps.has(file) { put(file.path(), file.contents()) }
  }
}

// The first file with this face, in the score's own fonts and then in the configured folders.
fn FontOffice.find(self, lines: [Line], family: Family, style: Style) -> FontFile? {
  configured = @shelves.sorted_by(pair => Int(pair.1)).map(pair => Line.add_folder(pair.0))
  offered = (lines + configured).filter_map(line => match line {
    :add_font(file) => some(file)
    :add_folder(shelf) => some(FontFile { shelf, family, style })
    :ask_for(_) => none
  })

  offered.first_where(file => file.family == family and file.style == style and not @gaps.has(file))
}

pub fn FontOffice.finds_a_font(self, score: [Line]) -> Bool {
  lines = score + @house_style
  lines.any(line => {
    line is :ask_for(family) and Style.all.any(style => @find(lines, family, style) is not none)
  })
}

pub fn FontOffice.needs(self) -> Needs {
  var needs = Needs { has_problem: false }, asked_for = List<FontFile>()
  for lines in [@first_score + @house_style, @second_score + @house_style] {
    for line in lines {
      match line {
        :add_font(file) if @gaps.has(file) => needs.has_problem = true
        :add_font(file) => needs.files.add(file)
        :add_folder(_) => {}
        :ask_for(family) => {
          faces = Style.all.filter_map(style => @find(lines, family, style))
          if faces.is_empty() { needs.absent.add(family) }
          asked_for.extend(faces)
        }
      }
    }
  }

  needs.files.extend(asked_for)
  for file in asked_for {
    if needs.files.count(other => other.title() == file.title()) > 1 { needs.has_problem = true }
  }

  needs
}

// Why a font mustn't be copied, in the words of the preview.
pub fn FontOffice.objection(self, file: FontFile) -> Str? {
  rules = @rules.filter(rule => rule.subject.means(file))
  if rules.any(rule => rule.restricts) { return "restricted by the publisher" }
  if file.family == :locked { return "marked as under a restricted licence" }
  is_allowed = rules.any(rule => rule.subject is not :face(_, _))
  if file.family == :quill and not is_allowed { return "marked as only for embedding in documents" }
  none
}

// What the publisher is told about the restrictions that match no font.
pub fn FontOffice.warnings(self) -> Text {
  needed = @needs().files
  if needed.all(file => @objection(file) is not none) { return "" }

  lines = @first_score + @second_score + @house_style
  known = all_font_files().filter(file => {
    is_shelved = lines.has(:add_folder(file.shelf)) or @shelves.any(pair => pair.0 == file.shelf)
    needed.has(file) or (is_shelved and not @gaps.has(file))
  })

  var warnings = List<Text>()
  for rule in @rules.sorted_by(given => Int(given.giver)) {
    if rule.restricts and not known.any(file => rule.subject.means(file)) {
      warnings.push_unique("gather: restrict \"{rule.subject.pattern()}\" matches no font\n")
    }
  }

  warnings.join("")
}
