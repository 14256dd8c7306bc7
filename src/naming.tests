// The paths that end in .ly are scores.
fn names_for(paths: [Str], reserved: [Text] = []) -> List<Text> {
  wishes = paths.map(path => {
    Wish { name: search.name_of(path), path: "/{path}", is_score: path.ends_with(".ly") }
  })

  choose(wishes.map(first => Applicant { first }), reserved)
}

test "namesakes are told apart by their folders, and then by numbers" {
  expect names_for(["viola/notes.ily", "cello/notes.ily", "house/style.ily", "viola/notes.ily"])
    == ["viola-notes.ily", "cello-notes.ily", "style.ily", "viola-notes-2.ily"]
  expect names_for(["a/score.ly", "b/score.ly"]) == ["a-score.ly", "b-score.ly"]
  expect names_for(["job/b/violin/x", "job/a/violin/x", "job/a/cello/x", "violin/x", "x"])
    == ["b-violin-x", "a-violin-x", "cello-x", "violin-x", "x-2"]
}

test "the only score with a name keeps it, so its namesake needs just one folder" {
  score = Wish { name: "a.ly", path: "/job/parts/a.ly", is_score: true }
  other = Wish { name: "a.ly", path: "/old/parts/a.ly" }
  expect choose([Applicant { first: other }, Applicant { first: score }], [])
    == ["parts-a.ly", "a.ly"]
}

test "ties are numbered by their paths' bytes, even those that aren't UTF-8" {
  expect names_for(["a/\u{e9}/x", "a/\u{10fe80}/x", "a/?/x", "\u{e9}/y", "\u{c9}/y"])
    == ["\u{e9}-x", "_-x-2", "_-x", "\u{e9}-y-2", "\u{c9}-y"]
}

test "a made-up name doesn't push out a real one" {
  expect names_for(["a/x", "b/x", "c/a-x"]) == ["a-x-2", "b-x", "a-x"]
}

test "names that a Mac or Windows would confuse are namesakes" {
  expect names_for(["a/Logo.eps", "b/logo.EPS"]) == ["a-Logo.eps", "b-logo.EPS"]
  expect names_for(["a/e\u{301}", "b/\u{e9}"]) == ["a-\u{e9}", "b-\u{e9}"]
  expect names_for(["a/x?", "b/x*"]) == ["a-x_", "b-x_"]
}

test "a reserved name isn't given, even to a score" {
  expect names_for(["house/English.ly"], ["english.ly"]) == ["house-English.ly"]
}

test "awkward names are made portable" {
  expect names_for([
    "a/Dvořák 9.ily",
    `a/"x":\y`,
    "a/aux.ily",
    "a/COM1",
    "a/..",
    "a/-x",
    "a/new\nline",
  ]) == ["Dvořák 9.ily", "_x___y", "_aux.ily", "_COM1", "_.._", "_-x", "new_line"]
}

test "the longest names still fit once they're told apart" {
  path = "{"é".repeat(127)}/{"n".repeat(251)}.ily"
  names =
    names_for(each([path, path], ["a/{path.cut('/').0}/{path}", "b/{path.cut('/').0}/{path}"]))
  expect names[0] != names[1] and names.all(name => name.size <= 255 and name.ends_with(".ily"))
}
