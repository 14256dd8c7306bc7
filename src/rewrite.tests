import system { FakeDisk }
import ./drive { put }
import ./planning { plan_of }

test "comments, line endings and Latin-1 survive"
    with Fs, Disk, FileInfo, FileControl = FakeDisk.new() {
  around = concat(["% \\include \"/house/a.ily\"\r\ntitle = \"", [0xc9], "tude\"\r\n"])
  put("/job/score.ly", concat([around, `\include "/house/\"a\".ily"`, around]))
  put(`/house/"a".ily`, "")

  made = plan_of(["/job/score.ly"])
  :source(score) = made.project.files[made.project.scores[0]].content else panic("not a source")
  expect copy_of(score, made.places) == concat([around, `\include "_a_.ily"`, around])
}
