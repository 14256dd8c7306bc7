// The job as the office has it today, before any correction is copied over it.
import ./office { Office }
import ./originals
import ./plan { Plan }
import ./project { Project }
import ./search { SearchOrder, Visit }
import ./survey
import ./trail

pub data Baseline {
  plan: read Plan,  // what gathering would send today
  office: Office,
  scores: List<Score>,
  font_folder: Text?,  // what fonts/ stands for, in a source whose original adds no font folder
}

pub data Score { sent_name: Text, first_visit: Visit<Text> }

// `scores` and `order` are those that `plan` was made with.
pub fn Baseline.new(plan: Plan, scores: [Text], order: SearchOrder) -> Baseline {
  office = Office(plan.project, order)
  Baseline {
    plan,
    scores: scores.map(path => score_at(path, plan)),
    font_folder: only_font_folder(plan.project, office),
    office,
  }
}

fn score_at(path: Str, plan: Plan) -> Score {
  Visit { source, origin } = survey.first_visit_to(path)
  Score {
    sent_name: plan.places[source].path(),
    first_visit: Visit { source: plan.project.files[source].path, origin },
  }
}

pub fn Baseline.first_visits(self) -> List<Visit<Text>> { @scores.map(score => score.first_visit) }

// If the first score is a link, the folder that it's run in may be outside BASE.
pub fn Baseline.folder_for_new_files(self) -> Text {
  Visit { source, origin } = @scores[0].first_visit
  if trail.below(@office.base, origin.score_folder) is not none { return origin.score_folder }
  search.folder_of(source)
}

// Returns the one font folder that the sources add, or else one that holds all the project's fonts.
fn only_font_folder(project: Project, office: Office) -> Text? {
  var added = Set<Text>(), fonts = List<Text>()
  for _, file in project.files {
    if file.content is :font(_) { fonts.push(file.path) }
    :source(source) = file.content else continue
    for link in source.links {
      if link.target == :font_folder {
        added.extend(office.reach_all(link.reference.name, :font_folder, source.origins))
      }
    }
  }

  if added.keys() is [only] { return only }
  var folders = project.font_folders.map(folder => originals.real_path(folder))
  folders.push(search.folder_of(try fonts.first()))
  folders.first_where(folder => fonts.all(font => trail.below(folder, font) is not none))
}
