// A helper that plans a job on a test's fake disk, as the command does.
import ./licensing { Policy }
import ./plan { Plan }
import ./search { SearchOrder }
import ./survey

pub fn plan_of(
  scores: [Text],
  order: SearchOrder = SearchOrder {},
  policy: Policy = Policy {},
  attached: [Text] = [],
) -> Plan {
  var plan = Plan(survey.survey(scores, :office(order), policy), policy)
  plan.attach(survey.find_attachments(attached, policy))
  plan
}
