# Notes

## Open questions
- **Which language are the sources in?** SPEC.md says only "text sources". The program reads
  LilyPond, and the Scheme inside it. No LilyPond was at hand, so nobody has yet typeset a gathered
  folder.
- **What makes a font restricted?** A font's file doesn't hold its licence, only flags about
  embedding. A font is passed on if its flags let others install it, and the publisher hasn't
  restricted it by name. A commercial font with open flags has to be restricted by name.
- **What becomes of a reference to a restricted font's file?** It has no copy to reach, and left
  alone it would lead out of the folder. It's rewritten to an empty place in fonts/, and the
  engraver is told to put their own licensed copy there.
- **Should an office's Scheme modules, and files that PostScript runs, be gathered?** They're only
  reported, so such a project needs `--incomplete` and the files sent by hand. A module's name is its
  path, so it can't be renamed as other files are. PostScript that's computed is reported even if it
  only draws, since only running it would tell.
- **Does a restricted font count as copied if it's embedded in a graphic?** Graphics are copied
  unread, since licences often allow embedding. The alternative is to report an EPS file that has a
  restricted font in it, or that names another file.
- **Should a `restrict` pattern that matches no font be pointed out?** It isn't, since an office's
  list has many fonts that one project doesn't use. So a misspelled name restricts nothing.
- **What should a source print of itself?** One that's also shown by `\verbatim-file`, or read as
  data, is gathered once, so it shows its rewritten references. The alternative is a second copy.

## Rules that must always hold
1. Each rewritten reference reaches the copy of the same file that it reached before.
2. No rewritten reference leaves the new folder.
3. A restricted font is listed, and never copied.
4. A file that's used many times is gathered once, and different files never share a name.
5. My originals are never touched.
6. Nothing is written until I've seen the preview and agreed. Then I get the whole folder or none.
7. The music isn't changed: a copy differs from its original only in how it finds other files.
8. A reference that's noticed is either followed or reported, never passed over.

## Other rules
- The folder named by `--to` mustn't exist, even empty, and the folder above it must. Both are checked
  after the preview and before the question, and with `--preview` too.
- A run that's interrupted leaves a hidden `.partial-tree-of-NAME` beside that folder. The next copy
  to the same name removes it.
- LilyPond is taken to run in each score's own folder.
- Paths and links that lead to one file count as that file. Two files with equal contents stay two.
- Namesakes are named after their folders, and then numbered. A score keeps its name if it can.
- Names are changed where Windows or macOS couldn't hold them, or LilyPond has a file of that name.
- Copies are plain, writable files, whatever the originals' modes and times.
- A search folder that's missing, or a file there that can't be read, stops the run, since going on
  might take another file of the same name. So does a source in UTF-16, or with a string left open.
- A file that's used as both a source and a font stops the run.
- A configuration file whose lines end with CR alone is refused.
- A module counts as LilyPond's if its name begins as a built-in one's does, as with `ice-9` or
  `scm`, and its file isn't beside the score or in a search folder.
- A font is restricted by any name that it's reached through, including each link on the way, and by
  its family, full and PostScript names in every language. A file counts as a font if it begins as
  one does, or if any name that it's reached through ends as a font's does.
- A reference in a comment isn't followed. One in code that never runs is.
- All of a family's faces are gathered, each from the first place that has it: the sources' own font
  files and folders, then the configured ones. The system's fonts aren't searched unless configured.
- A family that isn't found is listed and doesn't stop the run, as LilyPond would use another font.
- Only OpenType and TrueType fonts are found by family. A music font is found by its files' names,
  and goes in fonts/, from where an older LilyPond may need it installed. If one of its files can't
  keep its name, that's reported as a reference that can't be followed.
- A score that needs a gathered font begins by adding fonts/, unless it already begins that way.
- In a list of families, a style or a size is read only after the last comma.
- Fonts' names and patterns are compared without case or spaces. A pattern has to match a whole name.
  One with a folder, quotes, `#`, a comma or a semicolon, or that begins with `=`, is refused. Write
  `?` for such a sign.
