// Describes a plan for people to read.
import printf
import unicode
import ./plan { Plan }

// What the publisher sees before anything is written.
pub fn preview(plan: Plan, destination: Str) -> Text {
  files = plan.project.files
  copies = files.map((id, file) => row([plan.places[id].path(), "from {file.path}"]))
  size = printf.format_size(files.keys().sum(id => id.size), :decimal)
  problems = plan.project.problems.map(problem => {
    row(["{files[problem.source].path}:{problem.line}: {problem.trouble.message()}"])
  })

  join_sections([
    section(
      "To copy into {destination} ({copies.size.with_noun("file", "files")}, {size}):",
      copies,
    ),
    section("References that can't be followed:", problems),
  ])
}

fn row(take cells: List<Text>) -> List<Text> { cells }

// Returns nothing if there are no rows.
fn section(heading: Str, rows: [List<Text>]) -> Text {
  if rows.is_empty() { return "" }
  var text = "{printf.replace_control_chars(heading)}\n"
  for line in unicode.format_table(rows, []).lines() { text.add("  {line}\n") }
  text
}

fn join_sections(sections: [Text]) -> Text {
  sections.filter(text => not text.is_empty()).join("\n")
}
