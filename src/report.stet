// Describes a plan for people to read.
import printf
import unicode
import ./plan { Plan }
import ./project { Original }
import ./return_plan { ReturnPlan }

const withheld_in_preview = "Fonts that can't be passed on:"
const withheld_in_note = "These fonts can't be passed on. Put your own licensed copies where shown:"

// What the publisher sees before anything is written.
pub fn preview(plan: Plan, destination: Str) -> Text {
  claim result.contains(section(withheld_in_preview, withheld_fonts(plan, :publisher)))

  var copies = List<List<Text>>(), bytes = 0
  for id, file in plan.project.files {
    if plan.copies(id) {
      copies.push([plan.places[id].path(), "from {file.path}"])
      bytes += id.size
    }
  }

  problems = plan.project.problems.map(problem => {
    row([problem.message(plan.project.files[problem.source].path)])
  })

  join_sections([
    section("To copy into {destination} ({total(copies.size, bytes)}):", copies),
    section(withheld_in_preview, withheld_fonts(plan, :publisher)),
    section("Attachments that can't be passed on:", kept_back(plan, :publisher)),
    section("Fonts that aren't in any font folder:", absent_fonts(plan)),
    section("References that can't be followed:", problems),
  ])
}

// What the publisher sees before any corrections are written.
pub fn return_preview(plan: ReturnPlan, destination: Str) -> Text {
  claim result.contains(section("Left behind:", left_behind(plan)))
  claim result.contains(section("Can't be brought back:", obstacles(plan)))

  var copies = List<List<Text>>(), bytes = 0
  for name, arrival in plan.arrivals {
    copies.push([arrival.place, "from {name}"])
    bytes += (arrival.text?.size else plan.changes.files[name].id.size)
  }

  heading = "To copy into {destination}, to go over {plan.base} ({total(copies.size, bytes)}):"
  join_sections([
    if copies.is_empty() {
      "{printf.replace_control_chars(heading)}\n"
    } else {
      section(heading, copies)
    },
    section("Left behind:", left_behind(plan)),
    section("Can't be brought back:", obstacles(plan)),
  ])
}

fn total(files: Size, bytes: Int) -> Text {
  "{files.with_noun("file", "files")}, {printf.format_size(bytes, :decimal)}"
}

fn left_behind(plan: ReturnPlan) -> List<List<Text>> {
  plan.changes.left_behind.map(name => row([name]))
}

fn obstacles(plan: ReturnPlan) -> List<List<Text>> {
  claim every name, refusal in plan.changes.refusals {
    any cells in result { cells.first() == refusal.message(name) }
  }

  claim every problem in plan.changes.problems {
    any cells in result { cells.first() == problem.message(problem.source) }
  }

  var rows = List<List<Text>>()
  for name, refusal in plan.changes.refusals { rows.push([refusal.message(name)]) }
  for problem in plan.changes.problems { rows.push([problem.message(problem.source)]) }
  rows
}

// What the engraver finds in the folder. It has none of the office's paths.
pub fn note(plan: Plan) -> Text {
  claim result.contains(section(withheld_in_note, withheld_fonts(plan, :engraver)))

  scores = plan.project.scores.map(id => row([plan.places[id].path()]))
  problems =
    plan.project.problems.map(problem => row([problem.message(plan.places[problem.source].path())]))

  join_sections([
    section("Run LilyPond from this folder, on:", scores),
    section("Also enclosed:", enclosed(plan)),
    section(withheld_in_note, withheld_fonts(plan, :engraver)),
    section("These attachments can't be passed on:", kept_back(plan, :engraver)),
    section("These fonts are used too, but weren't found:", absent_fonts(plan)),
    section("These references couldn't be followed, and are left as they were:", problems),
  ])
}

type Audience = publisher | engraver

// The publisher is told where each font is, and the engraver where it belongs.
fn withheld_fonts(plan: Plan, audience: Audience) -> List<List<Text>> {
  claim every id, file in plan.project.files {
    if plan.policy.restriction(plan.project, id) is some(restriction) {
      any cells in result {
        cells.size == 3 and cells[2] == restriction.reason and match audience {
          :publisher => cells[1] == file.path
          :engraver => plan.places.get(id) is some(place) and cells[1] == place.path()
        }
      }
    }
  }

  var rows = List<List<Text>>()
  for id, file in plan.project.files {
    restriction = plan.policy.restriction(plan.project, id) else continue
    path = if audience == :publisher { file.path } else { plan.places[id].path() }
    rows.push([font_title(file), path, restriction.reason])
  }

  rows
}

fn enclosed(plan: Plan) -> List<List<Text>> {
  var rows = List<List<Text>>()
  for id, place in plan.places {
    if place.folder == :attachments and plan.copies(id) { rows.push([place.path()]) }
  }

  rows
}

fn kept_back(plan: Plan, audience: Audience) -> List<List<Text>> {
  plan.kept_back.map(kept => {
    name = if audience == :publisher { kept.path } else { kept.name }
    row([name, "holds the restricted font {kept.font}"])
  })
}

fn absent_fonts(plan: Plan) -> List<List<Text>> {
  plan.project.absent_fonts.map(name => row([name]))
}

fn font_title(file: Original) -> Text {
  if file.content is :font(font) and not font.faces.is_empty() {
    return font.faces.map(face => face.name).join(", ")
  }

  file.name()
}

fn row(take cells: List<Text>) -> List<Text> { cells }

// Returns nothing if there are no rows.
fn section(heading: Str, rows: [List<Text>]) -> Text {
  claim if not rows.is_empty() {
    result.bytes
      == "{printf.replace_control_chars(heading)}\n".bytes
        + unicode.format_table(rows, []).lines().flat_map(line => "  {line}\n".bytes)
  }

  if rows.is_empty() { return "" }
  var text = "{printf.replace_control_chars(heading)}\n"
  for line in unicode.format_table(rows, []).lines() { text.add("  {line}\n") }
  text
}

fn join_sections(sections: [Text]) -> Text {
  claim every text in sections { result.contains(text) }

  sections.filter(text => not text.is_empty()).join("\n")
}
