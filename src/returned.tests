import system { FakeDisk }
import ./drive { put, symlink }
import ./planning { plan_of }
import ./project { Project }
import ./sample_fonts { sample_font }
import ./survey

with Fs, Disk, FileInfo, FileControl = FakeDisk.new()

fn follow(returned: Returned) -> Project {
  score = returned.file_named("score.ly")?.path else panic("there's no score")
  survey.survey([score], :returned(returned))
}

fn paths_used(returned: Returned) -> List<Text> {
  found = follow(returned)
  expect found.problems.is_empty()
  found.files.map((_, file) => file.path)
}

test "each file is taken from BACK, or else from SENT, even if one folder holds the other" {
  (back, sent) = each(("/back", "/sent"), ("/sent/back", "/sent"), ("/back", "/back/sent"))
  put("{sent}/score.ly", `\include "a.ily"`)
  put("{sent}/a.ily", "")
  put("{back}/a.ily", `\include "parts/b.ily"`)
  put("{back}/parts/b.ily", `\include "../c.ily" \epsfile #X #9 "graphics/logo.eps"`)
  for name in ["c.ily", "graphics/logo.eps"] { put("{sent}/{name}", "") }
  expect paths_used(Returned.read(back, sent)) == [
    "{sent}/score.ly",
    "{back}/a.ily",
    "{back}/parts/b.ily",
    "{sent}/c.ily",
    "{sent}/graphics/logo.eps",
  ]
}

test "a reference that leads out is a problem, and what's there isn't read" {
  for path in ["/house/a.ily", "/sent/a.ily"] { put(path, "") }
  symlink("/back/a.ily", "../house/a.ily")
  symlink("/back/house", "/house")
  symlink("/back/english.ly", "/gone/english.ly")
  name =
    each("../house/a.ily", "/house/a.ily", "../sent/a.ily", "a.ily", "house/a.ily", "english.ly")
  put("/back/score.ly", "\\include \"{name}\"")
  found = follow(Returned.read("/back", "/sent"))
  expect found.files.size == 1
  expect found.problems.map(problem => problem.trouble) == [:in_return(:leads_out(name))]
}

test "a link has the name of its file, unless its own name was sent" {
  for path in ["/sent/a.ily", "/sent/b.ily", "/back/mine.ily"] { put(path, "") }
  symlink("/back/alias.ily", "a.ily")
  symlink("/back/b.ily", "/back/mine.ily")
  returned = Returned.read("/back", "/sent")
  expect returned.file_named("alias.ily")
    == Spot { name: "a.ily", path: "/sent/a.ily", way: ["alias.ily", "a.ily"] }
  expect returned.file_named("b.ily")
    == Spot { name: "b.ily", path: "/back/b.ily", way: ["b.ily", "mine.ily"] }
}

test "a withheld font's place stands for that font, whatever is there" {
  put("/type/bought.otf", sample_font("Bought", flags: 2))
  put("/job/score.ly", `#(ly:font-config-add-font "/type/bought.otf")`)
  put("/sent/score.ly", `#(ly:font-config-add-font "fonts/bought.otf")`)
  put("/back/{each("score.pdf", "fonts/bought.otf")}", "")
  if originals.identify("/back/score.pdf") is not none and each(false, true) {
    symlink(each("/back/fonts", "/back/fonts/bought.otf"), "/engraver/own")
  }

  var returned = Returned.read("/back", "/sent")
  returned.add_font_places(plan_of(["/job/score.ly"]))
  expect paths_used(returned) == ["/sent/score.ly", "/type/bought.otf"]
}
