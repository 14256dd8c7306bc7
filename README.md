# gather

Collects a LilyPond project's scattered includes, graphics and fonts into one folder that can be
sent to an engraver. It follows each reference by your search order, shows you its plan, and once
you agree, copies the files and rewrites their references. Restricted fonts are listed, not copied.
When the job comes back, it brings the engraver's corrections back to their places.

## Running it
Build it with `stet release -o out/gather`. Then, with the sample office in example/:

    $ out/gather example/job/duet.ly --config example/gather.conf --to out/duet
    To copy into out/duet (5 files, 421 B):
      duet.ly            from …/example/job/duet.ly
      style.ily          from …/example/house/style.ily
      viola-notes.ily    from …/example/job/viola/notes.ily
      cello-notes.ily    from …/example/job/cello/notes.ily
      graphics/logo.eps  from …/example/art/logo.eps

    Fonts that aren't in any font folder:
      House Serif

    Copy these files? [y/N]

Name several scores, such as a full score and its parts, to gather them together. `--preview` only
shows the plan, and `--yes` copies without asking. The new folder has the sources at its top,
graphics/, fonts/, attachments/, and a READ-ME.txt that tells the engraver what's been left out.

Files that share a name each take the fewest folders' names that tell them apart, as in
viola-notes.ily, or allegro-violin-notes.ily and adagio-violin-notes.ily. Any ties are numbered in
the byte order of their real paths. A score keeps its name, unless another score has it too.

It exits with 0 when it's done, 1 if you declined or a reference can't be followed, 2 for a wrong
option or input that can't be read, and 3 if the folder or the preview couldn't be written.

## Sending other files along
`--attach PATH` encloses what no score refers to, such as scans of the manuscript or your letter:

    $ out/gather job/song.ly --attach scans --attach job/letter.txt --to out/song

For what goes with every job, put `attach PATH` in a configuration file. PATH is a file or a folder.
A folder stands for the files directly in it, in the byte order of their names, apart from names
that begin with a dot. It may be empty.

Attachments go in attachments/, byte for byte, so a sample's references are neither followed nor
rewritten. The preview lists them after the other files, and READ-ME.txt under "Also enclosed:". If
a PATH is missing or an attachment can't be read, it exits with 2, even with `--incomplete`.

- A file goes once. If the scores use it too, it stays at their place for it.
- An attachment has its original's name. If another file has that name too, it's named after its
  folder as well, as in attachments/old-song.ly.
- **The font rules apply to attachments.** A withheld font, or PostScript that holds a font which
  you `restrict`, is listed in the preview and READ-ME.txt, and the rest is copied without it.

## Bringing corrections back
Give the scores and settings that you gathered with, your copy of what you sent, and what came back:

    $ cp -r out/duet out/back
    $ echo '% proofed' >> out/back/viola-notes.ily
    $ touch out/back/duet.pdf
    $ out/gather example/job/duet.ly --config example/gather.conf \
        --sent out/duet --returned out/back --to out/fixes
    To copy into out/fixes, to go over …/example (1 file, 21 B):
      job/viola/notes.ily  from viola-notes.ily

    Left behind:
      duet.pdf

    Copy these files? [y/N]

The new folder has only the corrected and new files. Copy it over the folder that the preview names,
which is the deepest that holds all the originals but the fonts: `cp -r out/fixes/. example`.

The scores' copies are followed through what came back, with no search folders, and any file that it
lacks is taken from what you sent. A corrected file is bound for its original's real path, and a new
one for the first score's folder. Changed fonts, and changed files that no score reaches, are left
behind. If there's nothing to copy, no folder is made, and it exits with 0.

`--attach` and `attach` are ignored, even if PATH has gone, so a marked-up scan is left behind. If a
score now uses an attachment, the reference is listed with "was sent as an attachment", and so is the
file if it has changed.

A source loses the font command that gathering added. Each of its references gets the first of these
that will reach the right file from every score that uses it: its original's spelling, the
engraver's, or the full path. A withheld font's place stands for that font.

These are listed under "Can't be brought back:", and it exits with 1. With `--incomplete`, the files
are left out and the references stay as written.
- A corrected file whose original has changed or gone. A change in the office alone is fine.
- A new file whose place is taken, ignoring case, or that would catch another file's reference.
- A reference that can't be followed, or that leads out of the returned project, to a new font or to
  a file that has no original now. NOTES.md has a few rarer cases.
- A line that asks for a family which you sent or withheld, if a score would no longer find it in the
  fonts that its sources add or in your font folders. With `--incomplete`, its source comes back.

A sent file's original is the file that would be sent under its name today. Reordering your includes
or scores never gives that name to another file, so long as they use the same files. A folder that an
older gather sent, with its namesakes numbered in the order they were reached, may be refused.

It doesn't notice:
- **That the office has replaced a file by an equal namesake.** If the score now includes another
  notes.ily with the same bytes, the correction goes to that one. A reference that the engraver adds
  goes there even if the bytes differ, as it does to a font that now comes from another folder.
  Likewise for files in an older gather's folder that are still numbered, but in another order.
- What a change does to other jobs that share a file, or an edit in the office after the run.
- That a new Style.ily would catch a reference to another folder's style.ily, on a disk that ignores
  case.
- An original's other hard links. Copy with a tool that writes in place, as `cp` does, or they keep
  the old text.

## Configuration
A configuration file has one setting on each line, and lines that begin with # are comments. Its
paths start from the file's own folder, and come after those on the command line.

| In the file | As an option | Meaning |
|-|-|-|
| `search FOLDER` | `-I FOLDER` | Look here for includes and graphics. |
| `fonts FOLDER` | `--fonts FOLDER` | Look here, and below, for fonts that are asked for by name. |
| `attach PATH` | `--attach PATH` | Send this file, or this folder's files, in attachments/. |
| `restrict NAME` | `--restrict NAME` | Never copy this family, face, music font or file. NAME may have `*` and `?`. |
| `allow NAME` | `--allow NAME` | Copy this family or file though its licence flags leave doubt. |
| `relative-includes no` | `--no-relative-includes` | Don't look beside the including file. |

An include is looked for beside the file that includes it, then beside the score, then in each
search folder. A graphic skips the first step. LilyPond's own files, such as english.ly, stay as
they are.

A font's name stands for every family that it can mean as its last style words are dropped, so
"Alpha Light Condensed" also gathers Alpha Light and Alpha. All of a family's faces are gathered,
each from the first place that has it: the font files and folders that the sources add, and then the
configured folders. Inside a folder, names that begin with a dot are passed over. Files are one face
if they agree in family, style, weight and width.
- Of a face's files in that place, the one with the highest revision in its header is sent. **If
  they tie, it's the least deep and then the first by name,** which may not be the one LilyPond uses.
- If you `restrict` any of them, the face is withheld. A duplicate in another place isn't compared,
  nor one that's only added or attached by its path, so restrict a bought font by its family.
- If two files that would go hold one face, as a collection may, the font is listed as one that
  "comes from two files", and nothing is copied without `--incomplete`.

A font is withheld if you `restrict` it, or if its own flags mark its licence as restricted. It's
also withheld if its flags only allow embedding, or can't be read, unless you `allow` it. **Flags
aren't a licence,** so `restrict` every font that you've bought, as in `restrict Minion*`.

Names are read only from OpenType and TrueType fonts. Any other font might be one that you've
restricted, so if you restrict anything, `allow` has to give its file's name with no wildcard.

A PostScript graphic or data file that holds a font which you `restrict` is never copied, whatever you
`allow`. Each reference to it is treated as a missing file's is.
- A file is PostScript if it begins with `%!` or a binary EPS header, and doesn't count as a font.
- It holds the font NAME if it has `/FontName /NAME`, or a line that begins `%%BeginFont: NAME` or
  `%%BeginResource: font NAME`. A subset's prefix, such as `ABCDEF+`, is dropped.
- The pattern has to match NAME, or its part before the first hyphen.

If the plan copies a font file, a warning follows the preview for each `restrict` pattern that
matches no font in the project, its graphics or the font folders. `Minion` doesn't match Minion Pro,
so it gets `gather: restrict "Minion" matches no font`. The plan and the exit code stay the same.

## What it follows
- `\include`, `\epsfile`, `\image` and `\verbatim-file`, and their Scheme forms.
- Scheme's `load`, and files that it reads, as with `ly:gulp-file`.
- `ly:font-config-add-font` and `ly:font-config-add-directory`.
- Families named by `font-name`, `fonts.serif` and its kin, `set-global-fonts`,
  `make-pango-font-tree` and `add-pango-fonts`.

If a reference is missing, is computed, or means different files to different scores, the preview
gives its line and nothing is copied. With `--incomplete` it's left as written, and listed in
READ-ME.txt. The same goes for these, which are noticed but not followed:
- A Scheme module that doesn't come with LilyPond or Guile, as in `(use-modules (house tools))`.
- PostScript that opens a file, as in `\postscript #"(x.eps) run"`, that asks for a font outside the
  standard fourteen, or that's computed.
- Scheme's `include`, `open-file`, `file-exists?`, `system` and their kin, a file function that's
  handed on or given another name, and changes to the load path.
- Code in a string that names a file or a font.

It doesn't run Scheme or PostScript, and knows commands only by their usual spellings. So it
**misses, with no warning:**
- A command that's put together at run time, and `system` or `stat` with a variable as its argument.
- An option or a font property whose name is computed, as in `(ly:set-option name #f)`, and a font
  property that's written as `(quote font-name)`.
- **A restricted font inside a graphic in any other format,** such as PDF or SVG. It goes with it.
- An embedded font's licence flags. Only `restrict` keeps its graphic back.
- A file or a font that a graphic only names, which is left behind.
- A path that a source writes to, which isn't repaired.
- The rest of a line after a word such as `50%`, if it can't tell that the word is markup, as when
  a command of your own takes a string before its braces. Put such a word in quotes.
- What follows a comment that it takes for text. After a command or variable of your own, as in
  `\markup \title`, it reads text until the next word, string or braces have ended. So a `%` that
  touches a note there, as in `d4%`, begins no comment, and a reference or a quote in the comment
  counts. Put a space before the `%`, or the markup in braces.

## Limits
- A withheld collection isn't compared with the font files that do go. If it shares a face with one
  of them, nothing is reported, and the engraver's own copy of it may displace that face.
- If reordering your includes changes which font folder comes first, the score uses another file of
  the font. A reference that the engraver added to that font's path comes back to the new file.

## What's proved
On every run:
- The only thing that the program writes is one new folder, which replaces nothing.
- That happens only after its plan was printed, and you agreed or passed `--yes`. It never happens
  with `--preview`, or if a problem was reported and you didn't pass `--incomplete`. In a return,
  the problems are those under "Can't be brought back:".

The other rules are about the references, files and fonts that the program has found. Finding them
is only tested.

When you gather:
- The plan uses every `restrict` and `allow` pattern from the options and from each configuration
  file, and no other. The search order has the options' folders, and then each file's.
- Each score is read, and all that it includes or loads, but for a file that holds a restricted font.
  Each reference to a file leads to the first match in the search order, however its source is
  reached. Otherwise it names one of LilyPond's own files that the office lacks, or a problem is
  reported for its source. This assumes that the drive doesn't change while it's being read.
- Each file has exactly one place, inside the new folder, and no two have the same name, even
  ignoring case. None is called READ-ME.txt, or takes the name in a reference whose file is missing,
  ambiguous or kept back for a font inside it.
- Rewriting gives each reference that was followed the place of the file that it reached, and keeps
  every other byte. All it may add is one command at the start, to say where the fonts are.
- Once the folder is made, every file but a withheld font is at its place. A source is there as it
  was rewritten. Any other file is there byte for byte, if it didn't change meanwhile.
- Attaching never changes the place of a file that the scores use, and adds places only in
  attachments/. No file there is rewritten.
- Each attachment has a place, or is recorded as kept back. That it's kept back only for a
  restricted font inside it is only tested.

For the fonts in a gathered folder:
- A withheld font's file is never copied. The preview and READ-ME.txt list it, with the reason.
- A font is withheld, whatever you `allow`, if a `restrict` pattern matches its family, face or file,
  or if its flags mark its licence as restricted. It's also withheld if a pattern matches another
  file that was found for one of its faces. Only your patterns withhold a free font.
- A font whose flags leave doubt is withheld unless you `allow` it. If some of its names can't be
  read and you restrict anything, `allow` has to give its file's whole name.
- A graphic, data file or attachment isn't copied if a font that you `restrict` was found inside it.
  **Only PostScript is looked into,** so this says nothing about a PDF or an archive. A file that
  counts as a font is judged by the rules above instead.

When you bring corrections back:
- The folder is made only if it's outside SENT and BACK, and has something to hold.
- Each corrected or new file that the scores reach is either saved at its planned place or refused,
  unless it's a font. No other file is saved.
- A corrected file is saved only after a check that its original still gathers into what was sent.
  The check itself is only tested, and so is **which office file is taken for its original.**
- Each file or reference that's refused has a row in the preview.
- The step that restores a source changes only the parts that were marked as its references and the
  font command. That it's given the engraver's text, and that its result is what's saved, is only
  tested.

The proofs stop at the libraries that read and write files, match wildcards and lay out tables. They
also trust that `add_piece`, in src/saving.stet, is the only code that hands the library a copy's
bytes, and that it hands them over unchanged.

## What's only tested
- Recognizing the references in a source, including those that are only reported, and where a markup
  ends. LilyPond's markup commands are listed by hand, and no test runs LilyPond.
- Which name each namesake takes, and that **reordering never gives a name to another file.**
  Generated offices, with links, are planned in several orders.
- That a reference which can be followed isn't reported, that nothing unused is copied, and that two
  paths are seen to be one file. Generated office drives, with several scores, any search order,
  loads and links, are gathered, and each copy and reported line is compared with a model's.
- Recognizing fonts, reading their names and flags, comparing names without case or spaces, finding
  a family's files and noticing rivals, which scores get the font command, and that a font that you
  `allow` does go. The whole command runs on generated fonts, rules and configuration files, and what
  it copies and lists is compared with a model. So are the choice among a face's files, **finding
  the other files of a restricted face,** and the families that a name can mean.
- Finding the fonts inside PostScript, noticing that a source is a graphic or data too, and that
  each reference to such a file is listed with the first restricted font. Generated graphics are
  gathered and compared with a model.
- Finding the files to attach, their order, and their rows under "Also enclosed:" and among the
  attachments that can't be passed on. Generated offices are gathered with and without attachments.
- The warnings about `restrict`, and that the preview refuses a destination with no folder above it.
  It doesn't check that you may write in that folder.
- The rest of the preview and of READ-ME.txt, and how the options and your answer are read.
- In a return: following the returned project, comparing files, finding what's left behind, choosing
  places and spellings, marking the font command, and noticing clashes. So it's **only tested** that
  each reference reaches the right file afterward, and that every change is found. Generated offices
  are gathered, corrected on both sides, brought back and copied over, and then read again.
  The fonts that a return would lose are compared with what gathering again doesn't find.
- That the folder appears whole or not at all, through crashes, disk failures and a second run.

That no original has changed since the preview is checked on every run, by its size and time, as
it's copied. A return checks each file that it copies, and what's at its place in the office.
