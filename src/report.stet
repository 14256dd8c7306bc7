// Describes a plan for people to read.
import printf
import unicode
import ./plan { Plan }
import ./project { Original, Problem }

// What the publisher sees before anything is written.
pub fn preview(plan: Plan, destination: Str) -> Text {
  var copies = List<List<Text>>(), withheld = List<List<Text>>(), bytes = 0
  for id, file in plan.project.files {
    if plan.restriction(id) is some(restriction) {
      withheld.push([font_title(file), file.path, restriction.reason])
    } else {
      copies.push([plan.places[id].path(), "from {file.path}"])
      bytes += id.size
    }
  }

  total = "{copies.size.with_noun("file", "files")}, {printf.format_size(bytes, :decimal)}"
  problems = plan.project.problems.map(problem => {
    problem_row(plan.project.files[problem.source].path, problem)
  })

  join_sections([
    section("To copy into {destination} ({total}):", copies),
    section("Fonts that can't be passed on:", withheld),
    section("Fonts that aren't in any font folder:", absent_fonts(plan)),
    section("References that can't be followed:", problems),
  ])
}

// What the engraver finds in the folder. It has none of the office's paths.
pub fn note(plan: Plan) -> Text {
  scores = plan.project.scores.map(id => row([plan.places[id].path()]))
  withheld = plan.project.files.filter_map((id, file) => {
    restriction = try plan.restriction(id)
    some(row([font_title(file), plan.places[id].path(), restriction.reason]))
  })

  problems =
    plan.project.problems.map(problem => problem_row(plan.places[problem.source].path(), problem))

  join_sections([
    section("Run LilyPond from this folder, on:", scores),
    section("These fonts can't be passed on. Put your own licensed copies where shown:", withheld),
    section("These fonts are used too, but weren't found:", absent_fonts(plan)),
    section("These references couldn't be followed, and are left as they were:", problems),
  ])
}

fn problem_row(path: Str, problem: Problem) -> List<Text> {
  ["{path}:{problem.line}: {problem.trouble.message()}"]
}

fn absent_fonts(plan: Plan) -> List<List<Text>> {
  plan.project.absent_fonts.map(name => row([name]))
}

fn font_title(file: Original) -> Text {
  if file.content is :font(font) and not font.faces.is_empty() {
    return font.faces.map(face => face.name).join(", ")
  }

  file.name
}

fn row(take cells: List<Text>) -> List<Text> { cells }

// Returns nothing if there are no rows.
fn section(heading: Str, rows: [List<Text>]) -> Text {
  if rows.is_empty() { return "" }
  var text = "{printf.replace_control_chars(heading)}\n"
  for line in unicode.format_table(rows, []).lines() { text.add("  {line}\n") }
  text
}

fn join_sections(sections: [Text]) -> Text {
  sections.filter(text => not text.is_empty()).join("\n")
}
