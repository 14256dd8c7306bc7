# Notes

## Open questions
- **Which language are the sources in?** SPEC.md says only "text sources". The program reads
  LilyPond, and the Scheme inside it. No LilyPond was at hand, so nobody has yet typeset a gathered
  folder.
- **What makes a font restricted?** A font's file doesn't hold its licence, only flags about
  embedding. A font is passed on if its flags let others install it, and the publisher hasn't
  restricted it by name. A commercial font with open flags has to be restricted by name.
- **What becomes of a reference to a restricted font's file?** It has no copy to reach, and left
  alone it would lead out of the folder. It's rewritten to an empty place in fonts/, and the
  engraver is told to put their own licensed copy there.

## Rules that must always hold
1. Each rewritten reference reaches the copy of the same file that it reached before.
2. No rewritten reference leaves the new folder.
3. A restricted font is listed, and never copied.
4. A file that's used many times is gathered once, and different files never share a name.
5. My originals are never touched.
6. Nothing is written until I've seen the preview and agreed. Then I get the whole folder or none.
7. The music isn't changed: a copy differs from its original only in how it finds other files.
