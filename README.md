# gather

`gather` is a command for a music publisher who sends LilyPond projects to freelance engravers. A
score usually takes its house styles, graphics and fonts from all over the office drive, so it won't
typeset anywhere else. `gather` finds the files that the score really uses, copies them into one new
folder, and rewrites their references to work there. It lists the fonts that you may not pass on,
and leaves them out.

When the engraver returns the folder, `gather` picks out the corrections and restores your own
references in them, ready for you to copy over the office's files. It always shows you its plan
first, and it never changes your originals.

Before you rely on it to keep a bought font in the office, read [Limits](#limits).

## Gathering a job
Build the program with `stet release -o out/gather`. The examples below use a copy of the sample
office. Run them in order from the top of this project, and answer `y` to each question.

    $ cp -r example out/office

Give `gather` the score, your configuration file, and the name of a folder that doesn't exist yet:

    $ out/gather out/office/job/duet.ly --config out/office/gather.conf --to out/duet
    To copy into out/duet (5 files, 421 B):
      duet.ly            from …/out/office/job/duet.ly
      style.ily          from …/out/office/house/style.ily
      viola-notes.ily    from …/out/office/job/viola/notes.ily
      cello-notes.ily    from …/out/office/job/cello/notes.ily
      graphics/logo.eps  from …/out/office/art/logo.eps

    Fonts that aren't in any font folder:
      House Serif

    Copy these files? [y/N]

The configuration file says where the office keeps its files, and which fonts mustn't leave it:

    $ cat out/office/gather.conf
    # The office's search order.
    search house
    search art

    restrict House Serif*

The new folder has the sources at its top, and the other files in graphics/, fonts/ and attachments/.
Its READ-ME.txt tells the engraver what has been left out. Send the folder, and **keep a copy of it,**
which you'll need to bring the job back.

You can name several scores, such as a full score and its parts, to gather them together. `--preview`
only shows the plan, and `--yes` copies without asking.

If a reference can't be followed, the preview gives its line and nothing is copied. Mend it, or pass
`--incomplete` to leave it as written and list it in READ-ME.txt.

## Bringing it back
Suppose that the engraver corrects the viola part, and makes a PDF:

    $ cp -r out/duet out/back
    $ echo '% proofed' >> out/back/viola-notes.ily
    $ touch out/back/duet.pdf

Give the scores and settings that you gathered with, your copy of what you sent, and what came back:

    $ out/gather out/office/job/duet.ly --config out/office/gather.conf \
        --sent out/duet --returned out/back --to out/fixes
    To copy into out/fixes, to go over …/out/office (1 file, 21 B):
      job/viola/notes.ily  from viola-notes.ily

    Left behind:
      duet.pdf

    Copy these files? [y/N]

The new folder has only the corrected and new files, laid out as the office is. Copy it over the
folder that the preview names, which is the deepest that holds all the originals but the fonts:

    $ cp -r out/fixes/. out/office

If something can't come back, such as a file that you and the engraver have both changed, the preview
says why and nothing is copied. With `--incomplete`, you get the rest.

## Sending other files along
`--attach PATH` encloses what no score refers to, such as scans of the manuscript or your letter:

    $ out/gather out/office/job/duet.ly --config out/office/gather.conf \
        --attach example/scans --attach out/office/job/letter.txt --to out/parcel
    $ ls out/parcel/attachments
    letter.txt
    page-1.eps

PATH is a file or a folder. A folder stands for the files directly in it, in the byte order of their
names, apart from names that begin with a dot. It may be empty.

Attachments are copied byte for byte, so a sample's references are neither followed nor rewritten.
The preview lists them after the other files, and READ-ME.txt lists them under "Also enclosed:". If a
PATH is missing or an attachment can't be read, the run stops, even with `--incomplete`.

- A file goes only once. If the scores use it too, it stays at their place for it.
- An attachment has its original's name. If another file has that name too, the attachment is named
  after its folder as well, as in attachments/old-song.ly.
- **The font rules apply to attachments.** A withheld font, or PostScript that holds a font which
  you `restrict`, is listed in the preview and READ-ME.txt, and the rest is copied without it.

## Settings and exit codes
A configuration file has one setting on each line, and lines that begin with # are comments. Its
paths start from the file's own folder, and come after those on the command line.

| In the file | As an option | Meaning |
|-|-|-|
| `search FOLDER` | `-I FOLDER` | Look here for includes and graphics. |
| `fonts FOLDER` | `--fonts FOLDER` | Look here, and below, for fonts that are asked for by name. |
| `attach PATH` | `--attach PATH` | Send this file, or this folder's files, in attachments/. |
| `restrict NAME` | `--restrict NAME` | Never copy this family, face, music font or font file. NAME may have `*` and `?`. |
| `allow NAME` | `--allow NAME` | Copy this family or font file though its licence flags leave doubt. |
| `relative-includes no` | `--no-relative-includes` | Don't look beside the including file. |

| Exit code | Meaning |
|-|-|
| 0 | It's done, though fonts or attachments may have been withheld. |
| 1 | You declined, or something can't be followed or brought back. |
| 2 | An option is wrong, or some input is missing or can't be read. |
| 3 | The folder or the preview couldn't be written. |

## How it decides

### Which files go
- It follows `\include`, `\epsfile`, `\image` and `\verbatim-file`, and their Scheme forms.
- It follows Scheme's `load`, and takes the files that Scheme reads, as with `ly:gulp-file`.
- It follows `ly:font-config-add-font` and `ly:font-config-add-directory`.
- It looks up the families that are named by `font-name`, `fonts.serif` and its kin,
  `set-global-fonts`, `make-pango-font-tree` and `add-pango-fonts`.

An include is looked for beside the file that includes it, then beside the score, and then in each
search folder. A graphic skips the first step. Includes of LilyPond's own files, such as english.ly,
stay as they are.

A reference can't be followed if its file is missing, if its name is computed, or if it means
different files to different scores. These are reported in the same way:
- A source uses a Scheme module that doesn't come with LilyPond or Guile, as in
  `(use-modules (house tools))`.
- Its PostScript opens a file, as in `\postscript #"(x.eps) run"`, asks for a font outside the
  standard fourteen, or is computed.
- Its Scheme uses `include`, `open-file`, `file-exists?`, `system` or their kin, hands on or renames
  a file function, or changes the load path.
- It has code in a string that names a file or a font.

Files that share a name each take the fewest folders' names that tell them apart, as in
viola-notes.ily, or allegro-violin-notes.ily and adagio-violin-notes.ily. Any ties are numbered in
the byte order of their real paths. A score keeps its name, unless another score has it too.

### Which fonts go
A font's name stands for every family that it can mean as its last style words are dropped, so
"Alpha Light Condensed" also gathers Alpha Light and Alpha. All of a family's faces are gathered,
each from the first place that has it. The font files and folders that the sources add come first,
and then the configured folders. Inside a folder, names that begin with a dot are passed over.

Files are one face if they agree in family, style, weight and width. Of a face's files in that first
place, the one with the highest revision in its header is sent. If two files that would go hold one
face, as a collection may, the font is listed as one that "comes from two files", and nothing is
copied without `--incomplete`.

### Which fonts are withheld
A font is withheld if you `restrict` it, or any other file of its face in the place that it's taken
from, or if its own flags mark its licence as restricted. It's also withheld if its flags only allow
embedding, or can't be read, unless you `allow` it.

Names are read only from OpenType and TrueType fonts. Any other font might be one that you've
restricted, so if you restrict anything, `allow` has to give its file's name with no wildcard.

A PostScript graphic or data file that holds a font which you `restrict` is never copied, whatever you
`allow`. Each reference to it is treated as a missing file's is.
- A file is PostScript if it begins with `%!` or a binary EPS header, and doesn't count as a font.
- It holds the font NAME if it has `/FontName /NAME`, or a line that begins `%%BeginFont: NAME` or
  `%%BeginResource: font NAME`. A subset's prefix, such as `ABCDEF+`, is dropped.
- The pattern has to match NAME, or its part before the first hyphen.

If the plan copies a font file, a warning follows the preview for each `restrict` pattern that
matches no font in the project, its graphics or the font folders. `Minion` doesn't match Minion Pro,
so it gets `gather: restrict "Minion" matches no font`. The plan and the exit code stay the same.

### What comes back
The scores' copies are followed through what came back, with no search folders, and any file that it
lacks is taken from what you sent. A sent file's original is the file that would be sent under its
name today. Reordering your includes or scores never gives that name to another file, so long as
they use the same files.

A corrected file is bound for its original's real path, and a new one for the first score's folder.
Changed fonts, and changed files that no score reaches, are left behind. If there's nothing to copy,
no folder is made, and the exit code is 0.

A source loses the font command that gathering added. Each of its references gets the first of these
that will reach the right file from every score that uses it: its original's spelling, the
engraver's, or the full path. A withheld font's place stands for that font.

`--attach` and `attach` are ignored, even if PATH has gone, so a marked-up scan is left behind. If a
score now uses an attachment, the reference is listed with "was sent as an attachment", and so is the
file if it has changed.

The preview lists the following under "Can't be brought back:". With `--incomplete`, such a file is
left out, and such a reference stays as written.
- A corrected file is listed if its original has changed or gone. A change in the office alone is fine.
- A new file is listed if its place is taken, ignoring case, or if it would catch a reference that's
  meant for another file.
- A reference is listed if it can't be followed, or if it leads out of the returned project, to a new
  font or to a file that has no original now. NOTES.md has a few rarer cases.
- A line that asks for a family which you sent or withheld is listed if a score would no longer find
  that in the fonts that its sources add or in your font folders. With `--incomplete`, its source
  comes back.

## Limits

### A restricted font can get out
- **A font's flags aren't its licence.** A bought font whose flags say that it's free is copied unless
  you restrict it, so restrict each by its family, as in `restrict Minion*`.
- **Only PostScript is looked into for fonts.** A restricted font leaves inside an archive, a PDF, an
  SVG graphic or a file in any other format.
- It also leaves in PostScript that declares it another way, as by `/CIDFontName`.
- An SVG font that begins with a byte order mark isn't seen to be a font, so it's copied.
- An embedded font's licence flags aren't read. Only `restrict` keeps its graphic back.
- `restrict` applies only to fonts, so `restrict contract.pdf` doesn't hold back that document.
- If you restrict a font by its file's name, a duplicate still leaves if it's in another place, or is
  only added or attached by its path.

### A file or a font can be missed, with no warning
The program doesn't run Scheme or PostScript, and knows commands only by their usual spellings.
- It misses a command that's put together at run time, and `system` or `stat` with a variable as its
  argument.
- It misses fonts that are named through `apply`, `add-music-fonts` or `ly:system-font-load`.
- It misses an option or a font property whose name is computed, as in `(ly:set-option name #f)`, and
  a font property that's written as `(quote font-name)`.
- A file or a font that a graphic only names is left behind.
- A path that a source writes to isn't repaired.
- It misses the rest of a line after a word such as `50%`, if it can't tell that the word is markup,
  as when a command of your own takes a string before its braces. Put such a word in quotes.
- It may take a comment for text, and miss what follows. After a command or variable of your own, as
  in `\markup \title`, it reads text until the next word, string or braces have ended. So a `%` that
  touches a note there, as in `d4%`, begins no comment, and a reference or a quote in the comment
  counts. Put a space before the `%`, or the markup in braces.

### The engraver can get another file than you meant
- A dead link in a search folder gives way to a later file of the same name.
- If a configuration file is a link, its paths start from the link's folder.
- If a face's files have the same revision, the least deep is sent, and then the first by name. That
  may not be the one that LilyPond uses.
- A withheld collection isn't compared with the other files that are chosen for the same name. If it
  shares a face with one, nothing is reported, and the engraver's own copy of it may displace that.
- A music font's file is renamed with no warning if Windows or macOS couldn't hold its name, as with
  a:b-20.otf. LilyPond then can't find it.

### It can refuse something harmless
- Attached XML with a `<font>` tag, such as a MuseScore file, is withheld as a font unless you
  `allow` it by its file's name.
- An include called kyrie.t1 stops the run, since its name ends as a font's does.
- Two music fonts that have the same name inside their files stop the run.
- A font that's withheld only by an attachment's name stops a return, since a return ignores
  attachments.

### A return can miss something
- If you give one folder as both `--sent` and `--returned`, there's nothing to bring back.
- A file that has been emptied comes back as a correction.
- It doesn't notice **that the office has replaced a file by an equal namesake.** If the score now
  includes another notes.ily with the same bytes, the correction goes to that one. A reference that
  the engraver adds goes there even if the bytes differ.
- The same goes for a font that now comes from another folder, even if you only reordered the
  includes that add the folders. A reference that the engraver adds by its path goes to the new file.
- An older gather numbered namesakes in the order that they were reached. A folder that it sent may
  be refused, and files that are still numbered, but in another order, may be taken for each other.
- It doesn't notice what a change does to other jobs that share a file, or an edit in the office
  after the run.
- It doesn't notice that a new Style.ily would catch a reference to another folder's style.ily, on a
  disk that ignores case.
- It doesn't know an original's other hard links. Copy with a tool that writes in place, as `cp`
  does, or they keep the old text.

## What's proved
The compiler has proved the rules in this section for every input. These two hold on every run:
- The only thing that the program writes is one new folder, which replaces nothing.
- That happens only after its plan was printed, and you agreed or passed `--yes`. It never happens
  with `--preview`, or if a problem was reported and you didn't pass `--incomplete`. In a return,
  the problems are those under "Can't be brought back:".

The other rules are about the references, files and fonts that the program has found. Finding them
is only tested.

When you gather:
- The plan uses every `restrict` and `allow` pattern from the options and from each configuration
  file, and no other. The search order has the options' folders, and then each file's.
- Each score is read, and all that it includes or loads, but for a file that holds a restricted font.
  Each reference to a file leads to the first match in the search order, however its source is
  reached. Otherwise it names one of LilyPond's own files that the office lacks, or a problem is
  reported for its source. This assumes that the drive doesn't change while it's being read.
- Each file has exactly one place, inside the new folder, and no two have the same name, even
  ignoring case. None is called READ-ME.txt, or takes the name in a reference whose file is missing,
  ambiguous or kept back for a font inside it.
- Rewriting gives each reference that was followed the place of the file that it reached, and keeps
  every other byte. All it may add is one command at the start, to say where the fonts are.
- Once the folder is made, every file but a withheld font is at its place. A source is there as it
  was rewritten. Any other file is there byte for byte, if it didn't change meanwhile.
- Attaching never changes the place of a file that the scores use, and adds places only in
  attachments/. No file there is rewritten.
- Each attachment has a place, or is recorded as kept back. That it's kept back only for a
  restricted font inside it is only tested.

For the fonts in a gathered folder:
- A withheld font's file is never copied. The preview and READ-ME.txt list it, with the reason.
- A font is withheld, whatever you `allow`, if a `restrict` pattern matches its family, face or file,
  or if its flags mark its licence as restricted. It's also withheld if a pattern matches another
  file that was found for one of its faces. Only your patterns withhold a free font.
- A font whose flags leave doubt is withheld unless you `allow` it. If some of its names can't be
  read and you restrict anything, `allow` has to give its file's whole name.
- A graphic, data file or attachment isn't copied if a font that you `restrict` was found inside it.
  **Only PostScript is looked into,** so this says nothing about a PDF or an archive. A file that
  counts as a font is judged by the rules above instead.

When you bring corrections back:
- The folder is made only if it has something to hold, and is outside both what you sent and what
  came back.
- Each corrected or new file that the scores reach is either saved at its planned place or refused,
  unless it's a font. No other file is saved.
- A corrected file is saved only after a check that its original still gathers into what was sent.
  The check itself is only tested, and so is **which office file is taken for its original.**
- Each file or reference that's refused has a row in the preview.
- The step that restores a source changes only the parts that were marked as its references and the
  font command. That it's given the engraver's text, and that its result is what's saved, is only
  tested.

The proofs stop at the libraries that read and write files, match wildcards and lay out tables. They
also trust that `add_piece`, in src/saving.stet, is the only code that hands the library a copy's
bytes, and that it hands them over unchanged.

## What's only tested
No test runs LilyPond, and its markup commands are listed by hand.
- Tests check that the references in a source are recognized, including those that are only reported,
  and where a markup ends.
- They check which name each namesake takes, and that **reordering never gives a name to another
  file.** Generated offices, with links, are planned in several orders.
- They check that a reference which can be followed isn't reported, that nothing unused is copied,
  and that two paths are seen to be one file. Generated office drives, with several scores, any search
  order, loads and links, are gathered, and each copy and reported line is compared with a model's.
- They check how fonts are recognized, how their names and flags are read, that every name which
  leads to a font's file is collected, and that names are compared without case or spaces. They also
  check the families that a name can mean, the choice among a face's files, **finding the other files
  of a restricted face,** noticing that a face comes from two files, which scores get the font
  command, and that a font that you `allow` does go. The whole command runs on generated fonts, rules
  and configuration files, and what it copies and lists is compared with a model.
- They check that the fonts inside PostScript are found, that a source is noticed to be a graphic or
  data too, and that each reference to such a file is listed with the first restricted font.
  Generated graphics are gathered and compared with a model.
- They check which files are attached, their order, and their rows in the preview and READ-ME.txt.
  Generated offices are gathered with and without attachments.
- They check the warnings about `restrict`, the rest of the preview and of READ-ME.txt, and how the
  options and your answer are read. They check that the preview refuses a destination with no folder
  above it, though the preview doesn't check that you may write there.
- For a return, they check following the returned project, comparing files, finding what's left
  behind, choosing places and spellings, marking the font command, and noticing clashes. So it's
  **only tested** that each reference reaches the right file afterward, and that every change is
  found. Generated offices are gathered, corrected on both sides, brought back and copied over, and
  then read again. The fonts that a return would lose are compared with what gathering again doesn't
  find.
- They check that the folder appears whole or not at all, through crashes, disk failures and a second
  run.

The program itself checks on every run that no original has changed since the preview, by its size
and time, as it's copied. A return checks each file that it copies, and what's at its place in the
office. If one has changed, no folder is made, and the exit code is 3.

## Working on it
NOTES.md has the rules that must always hold, and the finer ones that this page leaves out. A change
has to pass `stet prove --thorough` and then `stet test --thorough --scripts`.

Start reading at src/main.stet. To gather, survey.stet finds the files, plan.stet gives them places,
licensing.stet decides which fonts stay behind, and saving.stet makes the folder. A return plans the
job again for baseline.stet, finds the engraver's work in changes.stet, tries that on a model of
the office in trial.stet, and lays out the result in return_plan.stet.
