// A generated office's graphics and data files, and a model of which hold a restricted font.

pub table Typeface | written: Str            | title: Str {
  minion           | "MinionPro-Regular"     | "MinionPro-Regular"
  minion_subset    | "ABCDEF+MinionPro-Bold" | "MinionPro-Bold"
  sabon            | "Sabon-Bold-Italic"     | "Sabon-Bold-Italic"
  no_subset        | "Abcdef+Sabon"          | "Abcdef+Sabon"
}

pub table Rule | pattern: Str {
  family       | "Minion Pro"
  face         | "minionpro-bold"
  prefix       | "Sab*"
  everything   | "*"
  too_short    | "Minion"
  too_long     | "Sabon-Bold"
}

table restricts(rule: Rule, typeface: Typeface) -> Bool {
  :family     | :minion or :minion_subset => true
  :face       | :minion_subset            => true
  :prefix     | :sabon                    => true
  :everything | _                         => true
  _           | _                         => false
}

// What stands on a line before a font's name.
pub table Mark | text: Str                   | holds_font: Bool {
  key          | "10 dict begin /FontName /" | true
  tight_key    | "<</FontName/"              | true
  font         | "%%BeginFont: "             | true
  resource     | "%%BeginResource: font "    | true
  needed       | "%%IncludeResource: font "  | false
  mid_line     | "% %%BeginFont: "           | false
}

pub table Ending | text: Str {
  lf             | "\n"
  cr             | "\r"
  both           | "\r\n"
}

pub type Header = text | binary | other
pub data Drawing { header: Header, ending: Ending, lines: List<(Mark, Typeface)> }

// In the search order. One is called graphics, as the new folder's is.
pub table Area | prefix: Str {
  job          | ""
  graphics     | "graphics/"
}

pub table Name | text: Str {
  logo         | "logo.eps"
  stamp        | "stamp"
}

pub data Spot { area: Area, name: Name }

pub table Command | start: Str       | end: Str {
  graphic         | `\epsfile #X #9` | ""
  data_file       | "#(ly:gulp-file" | ")"
  include         | `\include`       | ""
}

pub data Mention { command: Command, spot: Spot, is_absolute: Bool }

pub data GraphicOffice { drawings: [Drawing; 4], mentions: List<Mention>, rules: List<Rule> }

pub fn all_spots() -> List<Spot> {
  Area.all.flat_map(area => Name.all.map(name => Spot { area, name }))
}

fn Spot.path(self) -> Text { "{@area.prefix}{@name.text}" }

// Each file holds its label, so that its copy can be told from every other.
pub fn Spot.label(self) -> Text { "the {@name.name} in {@area.name}" }

pub fn Mention.path(self) -> Text {
  if @is_absolute { "/job/{@spot.path()}" } else { @spot.path() }
}

pub fn Mention.line(self) -> Text { "{@command.start} \"{@path()}\"{@command.end}" }

fn GraphicOffice.drawing(self, spot: Spot) -> Drawing {
  @drawings[2 * Int(spot.area) + Int(spot.name)]
}

pub fn GraphicOffice.contents(self, spot: Spot) -> List<u8> {
  drawing = @drawing(spot)
  header: List<u8> = match drawing.header {
    :text => ['%', '!']
    :binary => [0xc5, 0xd0, 0xd3, 0xc6]
    :other => ['%', 'P', 'D', 'F']
  }

  lines = drawing.lines.map(((mark, typeface)) => {
    "{drawing.ending.text}{mark.text}{typeface.written}"
  })

  concat([header, spot.label(), lines.join("")])
}

pub fn GraphicOffice.write(self, put: fn(Str, [u8])) {
  put("/job/score.ly", @mentions.map(mention => "{mention.line()}\n").join(""))
  for spot in all_spots() { put("/job/{spot.path()}", @contents(spot)) }
}

pub fn GraphicOffice.arguments(self) -> Text {
  rules = @rules.map(rule => " --restrict '{rule.pattern}'")
  "/job/score.ly -I /job/graphics --allow '*' --allow logo.eps{rules.join("")}"
}

// The first restricted font in a file, unless the file is only a source.
pub fn GraphicOffice.objection(self, spot: Spot) -> Text? {
  is_only_a_source = spot.name == :stamp
    and @mentions.all(mention => mention.spot != spot or mention.command == :include)
  drawing = @drawing(spot)
  if is_only_a_source or drawing.header == :other { return none }

  for (mark, typeface) in drawing.lines {
    if mark.holds_font and @rules.any(rule => restricts(rule, typeface)) { return typeface.title }
  }

  none
}
