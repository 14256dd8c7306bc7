# Notes

## Open questions
- **Is a source a "graphic or data file", if it begins with `%!` and holds a restricted font?** It's
  taken to be one if some reference also uses it as a graphic or as data, or if a name that it's
  reached through ends in .eps or .ps. Any other source is copied, since `%!` also begins a comment.

## Rules that must always hold
1. Each rewritten reference reaches the copy of the same file that it reached before.
2. No rewritten reference leaves the new folder.
3. A restricted font is listed, and never copied.
4. A file that's used many times is gathered once, and different files never share a name.
5. My originals are never touched.
6. Nothing is written until I've seen the preview and agreed. Then I get the whole folder or none.
7. The music isn't changed: a copy differs from its original only in how it finds other files.
8. A reference that's noticed is either followed or reported, never passed over.
9. A graphic or data file that holds a restricted font is listed and never copied, however it's
   reached and whatever else I pass.
10. A reference to such a file never reaches another file's copy.

## Other rules
- The folder named by `--to` mustn't exist, even empty, and the folder above it must. Both are checked
  after the preview and before the question, and with `--preview` too.
- A run that's interrupted leaves a hidden `.partial-tree-of-NAME` beside that folder. The next copy
  to the same name removes it.
- LilyPond is taken to run in each score's own folder.
- Paths and links that lead to one file count as that file. Two files with equal contents stay two.
- Namesakes are named after their folders, and then numbered. A score keeps its name if it can.
- Names are changed where Windows or macOS couldn't hold them, or LilyPond has a file of that name.
- Copies are plain, writable files, whatever the originals' modes and times.
- A search folder that's missing, or a file there that can't be read, stops the run, since going on
  might take another file of the same name. So does a source in UTF-16, or with a string left open.
- A file that's used as both a source and a font stops the run.
- A configuration file whose lines end with CR alone is refused.
- A module counts as LilyPond's if its name begins as a built-in one's does, as with `ice-9` or
  `scm`, and its file isn't beside the score or in a search folder.
- A font is restricted by any name that it's reached through, including each link on the way, and by
  its family, full and PostScript names in every language. A file counts as a font if it begins as
  one does, or if any name that it's reached through ends as a font's does.
- A file that's added with `ly:font-config-add-font` counts as a font too, even if it's also used as
  a graphic. It's judged by its own names, and not by the fonts inside it.
- Any white space may follow `/FontName`, and any spaces or tabs the colon of a font's comment. NAME
  ends at white space, a bracket of any kind, `/` or `%`.
- The search ends at a file that holds a restricted font, and doesn't go on to a namesake. If that
  file is one of the scores, the run stops with 2, as it does for a missing score.
- For the warning about a `restrict`, the font folders are the configured ones and those that the
  sources add. Whatever can't be read there is passed over.
- A decimal or a fraction names no font, whichever font property it's given to.
- A reference in a comment isn't followed. One in code that never runs is.
- All of a family's faces are gathered, each from the first place that has it: the sources' own font
  files and folders, then the configured ones. The system's fonts aren't searched unless configured.
- A family that isn't found is listed and doesn't stop the run, as LilyPond would use another font.
- Only OpenType and TrueType fonts are found by family. A music font is found by its files' names,
  and goes in fonts/, from where an older LilyPond may need it installed. If one of its files can't
  keep its name, that's reported as a reference that can't be followed.
- A score that needs a gathered font begins by adding fonts/, unless it already begins that way.
- In a list of families, a style or a size is read only after the last comma.
- Fonts' names and patterns are compared without case or spaces. A pattern has to match a whole name.
  One with a folder, quotes, `#`, a comma or a semicolon, or that begins with `=`, is refused. Write
  `?` for such a sign.
