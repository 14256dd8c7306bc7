# Reviews
Of the bugs below, 3 and 4 are still open. The others have been mended, as have two of the points for
the owner: a restricted font's duplicate, and a score that takes another score's font.

## 2027-01-08, at 2ac5cd8
I read the code and ran the built program, mostly on attachments and returns. There's no LilyPond
here, so where a reference leads was judged by README.md's rules and by gathering again.

These went right: the order of attachments, odd and clashing names, hard links, pipes, an empty
folder, attaching an earlier output, an attachment that's changed or replaced during the question,
two runs to one folder, one project inside another, and a return with CR LF and byte order marks.
500 scores that share 300 includes, with 20,000 attachments, gather in 3 s. They come back, with
every source corrected and 2,000 new files, in 9 s.

### Bugs, worst first

**1. If the office reorders two includes, a return mixes up their files, with no warning.**
job/allegro/violin/notes.ily and job/adagio/violin/notes.ily both hold `% to be engraved`, and
job/sonata.ly is:

    \include "allegro/violin/notes.ily"
    \include "adagio/violin/notes.ily"

Run `gather job/sonata.ly --to sent -y`, which sends the allegro as violin-notes.ily. Copy sent to
back, and write `c16` in back/violin-notes.ily. Swap the two lines of job/sonata.ly, and run
`gather job/sonata.ly --sent sent --returned back --to fix -y`.
- Right: the correction is bound for allegro/violin/notes.ily, or it's listed and the run stops.
  README.md says that it's bound for its original, and that a change in the office alone is fine.
- Seen: exit 0, nothing listed, and the allegro's music is in fix/adagio/violin/notes.ily.
- The same happens with no change in the office, if two scores each include one of those files and
  are given in the other order for the return.
- The files needn't be equal for a reference to go wrong. Give them different music, and have the
  score include cues.ily too. The engraver adds `\include "violin-notes.ily"` to cues.ily, and the
  office swaps the lines. It exits with 0, and fix/cues.ily includes the adagio by its full path,
  where the engraver had the allegro. That breaks rule 11.

The ticket on returns does call a sent file's original "the file that gathering would put under its
name today". But no owner would want one movement's music written over another's.

**2. A return can lose a score's font folder, with no warning.** faces/a.otf is a free font of the
family Alpha, and job/song.ly is:

    \version "2.24.0"
    #(ly:font-config-add-directory "../faces")
    \markup \override #'(font-name . "Alpha") x

The sent copy has `#(ly:font-config-add-directory "fonts")` on both line 1 and line 2. The engraver
deletes line 2 as a repeat, and still has Alpha. Bring that back, and copy it over job.
- Right: the score still adds ../faces, or something is listed. By rule 11, a reference reaches the
  counterpart of what it reached for the engraver.
- Seen: exit 0, nothing listed, and the score adds no font folder. Gathering it again lists Alpha
  under "Fonts that aren't in any font folder:".
- Likewise, a style.ily adds ../fa and uses Alpha, then adds ../fb and uses Beta. The engraver
  deletes the two lines for Alpha. What comes back adds ../fa and uses Beta, which isn't there.
  That follows the ticket's order of spellings, and breaks the same rule.

**3. An attached XML document is withheld as a font if it has a `<font>` tag.** Run
`gather song.ly --attach docs --to out -y`, where docs has guide.html and a MuseScore manuscript.mscx:

    <?xml version="1.0"?>
    <html xmlns="http://www.w3.org/1999/xhtml"><body><font color="red">No cue notes</font></body></html>

    <?xml version="1.0" encoding="UTF-8"?>
    <museScore version="3.02"><Score><Text><text><font face="Edwin"/>Sonata</text></Text></Score></museScore>

- Right: both are in attachments/. They aren't fonts and hold none, and a style guide and a
  manuscript are what the ticket wants sent.
- Seen: exit 0, and neither is copied. The preview has both under "Fonts that can't be passed on:",
  with "its licence flags can't be read". READ-ME.txt tells the engraver to supply licensed copies.
  `--allow guide.html` gets that one through.

**4. A font that's withheld by an attachment's name can't be brought back.** song.ly has
`#(ly:font-config-add-font "f/a.otf")`, a free font, and att/Bought.otf is a link to it. Gather with
`--attach att --restrict 'Bought*'`, which withholds it. Add a comment to the returned song.ly, and
bring it back with the same settings.
- Right: exit 0, with "f/a.otf" restored, since a withheld font's place stands for that font.
- Seen: exit 1, and `"fonts/a.otf" isn't anywhere in the search order`. With `--incomplete`, the
  office's score gets "fonts/a.otf", which reaches nothing.

### For the owner to decide
Each was tried. Most are named in README.md or NOTES.md, and all could hurt.
- **A restricted font can leave inside an attachment, with no warning.** With `--restrict 'Minion*'`,
  an attached folder's fonts.tar and Minion.otf.gz were copied, each holding Minion.otf. So were a
  PDF that names it as embedded, PostScript with a Ctrl-D before its `%!`, and Minion.svg, an SVG
  font with a byte order mark. README.md warns only of graphics in other formats.
- An EPS goes with its embedded MinionPro-Regular though that's flagged as restricted. It also goes
  with `--restrict Minion`, and there's no warning about the pattern unless a font file is copied.
- `--restrict contract.pdf` doesn't hold back an attached contract.pdf, and gives no warning.
  README.md's table says "Never copy this family, face, music font or file", and means a font's file.
- An attachment that's withheld leaves the exit code at 0, so with `--yes` it's easy to miss.
- An attached file that the scores use is rewritten, and isn't under "Also enclosed:".
- These were neither gathered nor listed: a music font named by `add-music-fonts` or
  `ly:system-font-load`, which README.md doesn't mention, a file or a font that an EPS only names,
  `system` with a variable, `(quote font-name)`, and a graphic after `50%` in a custom command.
- The same folder as both SENT and BACK gives "Nothing to bring back." and 0, whatever is in it.
- An office edit after a return's run is overwritten by the `cp`. A new Notes.ily comes back beside
  a score that takes notes.ily from a search folder, and would catch that on a disk that ignores case.

## 2027-01-08, at a90d46f
A second review of the same code, mostly on plain gathering: which font files are chosen, how
sources are read, configuration files and speed. The bugs above still stand, so the numbers go on.
Fonts were made from DejaVu Serif with new names, weights and versions, and Fontconfig's `fc-match`
said which file a name reaches. There's no LilyPond here, so no score was typeset.

These went right: 20,000 random sources and 5,000 damaged fonts (no panic or hang), a restricted font
cut off at every length, restricting `Alpha[wght].ttf`, includes of a folder, a device, a looping
link and the score itself, odd spellings of `--to`, configuration files in other encodings or from a
pipe, and gathering a gathered folder, which gives the same bytes. 800 scores, each in its own
folder, that share 100 includes, gather in 2 s. They come back right, all corrected, in 12 s.

### Bugs, worst first
For 5 and 6, run `gather job/song.ly --to out -y`, where job/song.ly is:

    #(ly:font-config-add-directory "../faces")
    \markup \override #'(font-name . "Alpha") x

**5. Of two files for one face, the one that the score doesn't use is sent, with no warning.**
faces/alpha-1.0/Alpha.ttf and faces/alpha-2.0/Alpha.ttf are versions 1 and 2 of Alpha Regular.
- Right: version 2 goes, since that's what Fontconfig takes from this folder, or else the two are
  reported. SPEC.md asks for "the files really used", and rule 1 for the same file as before.
- Seen: exit 0, nothing listed, and out/fonts has only version 1.

These also exit with 0 and list nothing, and in each the engraver gets another file than the office:
- faces/.Trash/Alpha.ttf is sent in place of faces/alpha/Alpha.ttf. Fontconfig doesn't even look in
  the hidden folder.
- The score adds ".", and its font is job/type/serif/alpha/Alpha.ttf. Gather to job/sent, update the
  font to version 2, and gather again. The plan has the stale job/sent/fonts/Alpha.ttf.
- Alpha-Light.ttf and Alpha-Regular.ttf both have the family Alpha and the style Regular (names 1
  and 2), but their own weights, full names and PostScript names. Only the light one is sent.
- faces/House.ttf is the house's Alpha Regular, and `--fonts lib` has Alpha.ttc, with the stock
  Regular and Bold. Both files are sent, and in out/fonts "Alpha" reaches the stock one.

**6. A font that's asked for with two style words is left out, with no warning.** Ask for
"Alpha Light Condensed", which Pango reads as the family Alpha, light and condensed. That's also how
Pango itself spells it. faces has:

| File | Family (name 1) | Typographic family and style (names 16 and 17) |
|-|-|-|
| Alpha-Regular.ttf, Alpha-Bold.ttf | Alpha | none |
| Alpha-Light.ttf | Alpha Light | Alpha, Light |
| Alpha-CondensedLight.ttf | Alpha Condensed Light | Alpha, Condensed Light |

- Right: Alpha-CondensedLight.ttf goes, since it's the file that's used. By NOTES.md, all of a
  family's faces do, and "Alpha, Light Condensed" does get all four.
- Seen: exit 0, nothing listed, and only Alpha-Light.ttf is sent. In out/fonts the name reaches
  that, which isn't condensed.

**7. After a markup with no words, a comment is read as code, and an include can be missed.**
fill.ily is beside song.ly, which is:

    \markup \vspace #1
    \drums {
      cymc1% 16" crash
      \include "fill.ily"
      cymr1% 20" ride
    }

- Right: `gather song.ly --to out -y` copies fill.ily, by rule 1, as it does without the first line.
  README.md's limit on `50%` is the opposite case, where markup is taken for a comment.
- Seen: exit 0, nothing listed, and no fill.ily.
- Without the line for the ride, it exits with 2 and "a string, comment or expression never ends",
  even with `--incomplete`.
- `{ c4^\markup \flat d4% \include "old.ily"`, with `}` on the next line, gathers old.ily, or exits
  with 1 if that's gone. NOTES.md says that a reference in a comment isn't followed.

**8. A hymnal with a shared font folder takes minutes to preview.** faces has 3,000 fonts of 20 kB,
each its own family. Each of 800 scores, hymns/N/hN.ly, is `\include "../../style.ily"`. That has
`#(ly:font-config-add-directory "../../faces")`, and asks for one of the families. Run
`gather hymns/*/*.ly --to out -n`, built by `stet release`.
- Right: about 0.2 s and 14 MB, which is what it takes if style.ily gives that folder's full path.
- Seen: 115 s and 714 MB. 100 of the scores take 14 s. With `--restrict 'Minion*'` too, which matches
  none of the fonts, it printed the preview but hadn't ended when I stopped it at 280 s.

### For the owner to decide
Each was tried, and none gives a warning unless that's said.
- **A font that's restricted by its file's name leaves as its duplicate.** faces has Alpha.ttf and an
  identical "Alpha copy.ttf". With `--restrict Alpha.ttf`, the second is sent and nothing is listed.
  The pattern matches a font in the folder, so it gets no warning either.
- **An EPS goes with a restricted font that it declares in another way.** With `--restrict 'Minion*'`,
  these went: `/CIDFontName /MinionPro-Regular`, `%%BeginResource: FontSet (MinionPro-Regular)` and
  `/FontName (MinionPro-Regular) cvn`. That follows the ticket's rule, but README.md's list of what's
  missed names only other formats.
- If house/style.ily is a link to a drive that isn't mounted, `-I house -I old` takes old/style.ily.
  A missing search folder stops the run to prevent just that, and so does such a link if it's attached.
- If job/gather.conf is a link to ../office/gather.conf, its `search house` means job/house.
- A returned include that was cut down to 0 bytes is brought back as a correction, and would empty
  its original. The preview gives only the total size.
- a.ly adds ../fa and uses Alpha, and b.ly adds ../fb and uses Beta. The engraver changes a.ly to
  Beta, which is in fonts/ too. That comes back with 0, and in the office a.ly can't find Beta.
- These fonts were neither gathered nor listed: one in an added folder that no source names, as when
  it only supplies missing characters, and those in `(apply set-global-fonts '(#:roman "Alpha"))` or
  `(apply make-pango-font-tree …)`.
- These stop the run though nothing is wrong. An include called kyrie.t1, for the first tenors, exits
  with 2 as "both a font and a source", whatever is allowed. Two music fonts, aa-20.otf and bb-20.otf,
  exit with 1 as rivals if both are called Emmentaler-20 inside, though they're found by file name.
