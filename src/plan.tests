import system { FakeDisk }
import ./drive { put, symlink }
import ./sample_fonts { sample_font }
import ./search { SearchOrder }
import ./survey

with Fs, Disk, FileInfo, FileControl = FakeDisk.new()

// The score uses a file as a graphic, and a link to that file is attached.
fn plan_with_link(link: Str, contents: [u8]) -> Plan {
  put("/job/score.ly", `\epsfile #X #9 "a.eps"`)
  put("/job/a.eps", contents)
  symlink("/desk/{link}", "/job/a.eps")
  policy = Policy { restrict: ["Minion*"], allow: ["b.pfa"] }
  var plan = Plan(survey.survey(["/job/score.ly"], SearchOrder {}, policy), policy)
  plan.attach(survey.find_attachments(["/desk"], policy))
  plan
}

test "a font that's attached under a restricted name is withheld, and keeps its place" {
  plan = plan_with_link("Minion.otf", sample_font("Free"))
  expect plan.places.map((_, place) => place.path()) == ["score.ly", "fonts/a.eps"]
  expect not plan.copies_a_font()
}

test "a graphic can't be attached under a font's name" {
  expect plan_with_link("Minion.pfa", "%!") fails BadAttachment { path: "/job/a.eps", .. }
}

test "a graphic that's kept back can't go as an allowed font" {
  plan = plan_with_link("b.pfa", "%!/FontName/Minion")
  expect plan.places.size == 1 and plan.kept_back.map(kept => kept.font) == ["Minion"]
}
