import system { FakeDisk }
import ./drive { put, symlink }
import ./originals

with Fs, Disk, FileInfo, FileControl = FakeDisk.new()

table Step | text: Str {
  folder   | "parts"
  file     | "a.ily"
  relative | "near"
  absolute | "far"
  to_file  | "b.ily"
  broken   | "broken"
  same     | "."
  up       | ".."
  empty    | ""
}

type Steps = List<Step> where it.size <= 5

fn make_job() {
  for path in ["/job/a.ily", "/job/parts/a.ily", "/house/parts/a.ily"] { put(path, "") }
  symlink("/job/near", "../house/parts")
  symlink("/job/far", "/house")
  symlink("/job/b.ily", "near/a.ily")
  symlink("/job/broken", "gone")
}

test "a path leads where it does on the disk" (steps: Steps) {
  make_job()
  path = "/job/{steps.map(step => step.text).join("/")}"
  trail = follow(path, step => originals.entry_at(step))
  expect (trail.entry == :file) == (originals.identify(path) is not none)
  expect (trail.entry == :folder) == originals.is_folder(path)
  if trail.entry is not none { expect trail.end == originals.real_path(path) }
}

test "each link on the way is noted, with the steps that were left" {
  make_job()
  expect follow("/job/./b.ily", step => originals.entry_at(step)).crossings == [
    Crossing { link: "/job/b.ily", whole: "/job/b.ily" },
    Crossing { link: "/job/near", whole: "/job/near/a.ily" },
  ]
}

test "a loop of links leads nowhere" {
  symlink("/job/a.ily", "a.ily")
  expect follow("/job/a.ily", step => originals.entry_at(step)).entry is none
}
