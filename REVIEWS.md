# Reviews

## 2027-01-08, at 2ac5cd8
I read the code and ran the built program, mostly on attachments and returns. There's no LilyPond
here, so where a reference leads was judged by README.md's rules and by gathering again.

These went right: the order of attachments, odd and clashing names, hard links, pipes, an empty
folder, attaching an earlier output, an attachment that's changed or replaced during the question,
two runs to one folder, one project inside another, and a return with CR LF and byte order marks.
500 scores that share 300 includes, with 20,000 attachments, gather in 3 s. They come back, with
every source corrected and 2,000 new files, in 9 s.

### Bugs, worst first

**1. If the office reorders two includes, a return mixes up their files, with no warning.**
job/allegro/violin/notes.ily and job/adagio/violin/notes.ily both hold `% to be engraved`, and
job/sonata.ly is:

    \include "allegro/violin/notes.ily"
    \include "adagio/violin/notes.ily"

Run `gather job/sonata.ly --to sent -y`, which sends the allegro as violin-notes.ily. Copy sent to
back, and write `c16` in back/violin-notes.ily. Swap the two lines of job/sonata.ly, and run
`gather job/sonata.ly --sent sent --returned back --to fix -y`.
- Right: the correction is bound for allegro/violin/notes.ily, or it's listed and the run stops.
  README.md says that it's bound for its original, and that a change in the office alone is fine.
- Seen: exit 0, nothing listed, and the allegro's music is in fix/adagio/violin/notes.ily.
- The same happens with no change in the office, if two scores each include one of those files and
  are given in the other order for the return.
- The files needn't be equal for a reference to go wrong. Give them different music, and have the
  score include cues.ily too. The engraver adds `\include "violin-notes.ily"` to cues.ily, and the
  office swaps the lines. It exits with 0, and fix/cues.ily includes the adagio by its full path,
  where the engraver had the allegro. That breaks rule 11.

The ticket on returns does call a sent file's original "the file that gathering would put under its
name today". But no owner would want one movement's music written over another's.

**2. A return can lose a score's font folder, with no warning.** faces/a.otf is a free font of the
family Alpha, and job/song.ly is:

    \version "2.24.0"
    #(ly:font-config-add-directory "../faces")
    \markup \override #'(font-name . "Alpha") x

The sent copy has `#(ly:font-config-add-directory "fonts")` on both line 1 and line 2. The engraver
deletes line 2 as a repeat, and still has Alpha. Bring that back, and copy it over job.
- Right: the score still adds ../faces, or something is listed. By rule 11, a reference reaches the
  counterpart of what it reached for the engraver.
- Seen: exit 0, nothing listed, and the score adds no font folder. Gathering it again lists Alpha
  under "Fonts that aren't in any font folder:".
- Likewise, a style.ily adds ../fa and uses Alpha, then adds ../fb and uses Beta. The engraver
  deletes the two lines for Alpha. What comes back adds ../fa and uses Beta, which isn't there.
  That follows the ticket's order of spellings, and breaks the same rule.

**3. An attached XML document is withheld as a font if it has a `<font>` tag.** Run
`gather song.ly --attach docs --to out -y`, where docs has guide.html and a MuseScore manuscript.mscx:

    <?xml version="1.0"?>
    <html xmlns="http://www.w3.org/1999/xhtml"><body><font color="red">No cue notes</font></body></html>

    <?xml version="1.0" encoding="UTF-8"?>
    <museScore version="3.02"><Score><Text><text><font face="Edwin"/>Sonata</text></Text></Score></museScore>

- Right: both are in attachments/. They aren't fonts and hold none, and a style guide and a
  manuscript are what the ticket wants sent.
- Seen: exit 0, and neither is copied. The preview has both under "Fonts that can't be passed on:",
  with "its licence flags can't be read". READ-ME.txt tells the engraver to supply licensed copies.
  `--allow guide.html` gets that one through.

**4. A font that's withheld by an attachment's name can't be brought back.** song.ly has
`#(ly:font-config-add-font "f/a.otf")`, a free font, and att/Bought.otf is a link to it. Gather with
`--attach att --restrict 'Bought*'`, which withholds it. Add a comment to the returned song.ly, and
bring it back with the same settings.
- Right: exit 0, with "f/a.otf" restored, since a withheld font's place stands for that font.
- Seen: exit 1, and `"fonts/a.otf" isn't anywhere in the search order`. With `--incomplete`, the
  office's score gets "fonts/a.otf", which reaches nothing.

### For the owner to decide
Each was tried. Most are named in README.md or NOTES.md, and all could hurt.
- **A restricted font can leave inside an attachment, with no warning.** With `--restrict 'Minion*'`,
  an attached folder's fonts.tar and Minion.otf.gz were copied, each holding Minion.otf. So were a
  PDF that names it as embedded, PostScript with a Ctrl-D before its `%!`, and Minion.svg, an SVG
  font with a byte order mark. README.md warns only of graphics in other formats.
- An EPS goes with its embedded MinionPro-Regular though that's flagged as restricted. It also goes
  with `--restrict Minion`, and there's no warning about the pattern unless a font file is copied.
- `--restrict contract.pdf` doesn't hold back an attached contract.pdf, and gives no warning.
  README.md's table says "Never copy this family, face, music font or file", and means a font's file.
- An attachment that's withheld leaves the exit code at 0, so with `--yes` it's easy to miss.
- An attached file that the scores use is rewritten, and isn't under "Also enclosed:".
- These were neither gathered nor listed: a music font named by `add-music-fonts` or
  `ly:system-font-load`, which README.md doesn't mention, a file or a font that an EPS only names,
  `system` with a variable, `(quote font-name)`, and a graphic after `50%` in a custom command.
- The same folder as both SENT and BACK gives "Nothing to bring back." and 0, whatever is in it.
- An office edit after a return's run is overwritten by the `cp`. A new Notes.ily comes back beside
  a score that takes notes.ily from a search folder, and would catch that on a disk that ignores case.
