import system { FakeDisk }
import ./drive { put }
import ./licensing { Policy }
import ./plan { Plan }
import ./search { SearchOrder }
import ./survey

test "comments, line endings and Latin-1 survive"
    with Fs, Disk, FileInfo, FileControl = FakeDisk.new() {
  around = concat(["% \\include \"/house/a.ily\"\r\ntitle = \"", [0xc9], "tude\"\r\n"])
  put("/job/score.ly", concat([around, `\include "/house/\"a\".ily"`, around]))
  put(`/house/"a".ily`, "")

  made = Plan(survey.survey(["/job/score.ly"], :office(SearchOrder {})), Policy {})
  :source(score) = made.project.files[made.project.scores[0]].content else panic("not a source")
  expect copy_of(score, made.places) == concat([around, `\include "_a_.ily"`, around])
}
