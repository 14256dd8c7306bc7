import system { FakeDisk }
import ./drive { put, symlink }
import ./sample_fonts { sample_font }
import ./survey

with Fs, Disk, FileInfo, FileControl = FakeDisk.new()

const job = "/office/job"

fn office_with_job() -> Office {
  put("{job}/score.ly", `\include "style.ily" #(ly:font-config-add-font "/type/a.otf")`)
  put("/office/house/style.ily", "")
  put("/type/a.otf", sample_font("A"))
  order = SearchOrder { folders: ["/office/house"] }
  Office(survey.survey(["{job}/score.ly"], :office(order)), order)
}

test "BASE holds all the originals but the fonts" {
  expect office_with_job().base == "/office"
  expect common_folder(["/a/b/c.ly"]) == "/a/b"
  expect common_folder(["/a/b/c.ly", "/a/bc/d.ly"]) == "/a"
  expect common_folder(["/a/c.ly", "/b/d.ly"]) == "/"
}

test "a new file's place is taken by anything of that name, in any case" {
  var office = office_with_job()
  put("{job}/Art/bow.eps", "")
  symlink("{job}/broken.ily", "gone")
  (name, occupant) = each(
    ("score.ly", "score.ly"),
    ("SCORE.ly", "score.ly"),
    ("art", "Art"),
    ("art/Bow.eps", "Art/bow.eps"),
    ("Score.ly/a.ily", "score.ly"),
    ("broken.ily", "broken.ily"),
  )
  expect office.add(job, name) == :clash("{job}/{occupant}")
  expect office.add(job, "art/cue.eps") == :placed("{job}/art/cue.eps")
  expect office.add(job, "ART/Cue.eps") == :clash("{job}/art/cue.eps")
}

test "a new file goes past a link to a folder, but not out of BASE" {
  var office = office_with_job()
  symlink("{job}/near", "../house")
  symlink("{job}/far", "/type")
  expect office.add(job, "near/a/b.ily") == :placed("/office/house/a/b.ily")
  expect office.add(job, "far/b.ily") == :clash("{job}/far")
}

test "a reference will find new files, and pass through new folders" {
  var office = office_with_job()
  symlink("{job}/alias.ily", "parts/a.ily")
  origin = Origin { score_folder: job, source_folder: job, language: :lilypond }
  names = ["style.ily", "alias.ily", "parts/../score.ly"]
  expect names.map(name => office.reach(name, :include, origin)?.path)
    == ["/office/house/style.ily", none, none]

  for name in ["style.ily", "parts/a.ily"] { expect office.add(job, name) is :placed(_) }
  expect names.map(name => office.reach(name, :include, origin)?.path)
    == ["{job}/style.ily", "{job}/parts/a.ily", "{job}/score.ly"]
  expect office.reach("alias.ily", :include, origin)?.next == origin
}
