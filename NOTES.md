# Notes
"I" is the publisher. FOLDER is the new folder that `--to` names. In a return, SENT is my copy of
what I sent, and BACK is what the engraver returned. BASE is the deepest folder in the office that
holds all the originals but the fonts, and FOLDER is laid out to be copied over it.

## Rules that must always hold
README.md's "Limits" says where each of these ends.

1. Each rewritten reference reaches the copy of the same file that it reached before, without
   leaving FOLDER. One that's left as written never reaches another file's copy.
2. A reference that's noticed is either followed or reported, never passed over.
3. A restricted font is listed and never copied, however it's reached and whatever else I pass. The
   same goes for a graphic, data file or attachment that holds a font which I restrict. Nor does such
   a font leave as another file of its face, in the place that the face is gathered from.
4. A file that's used many times is gathered once, and different files never share a name.
5. The music isn't changed: a copy differs from its original only in how it finds other files.
6. An attachment has exactly its original's bytes, and never displaces a file that the scores use.
7. My originals, SENT and BACK are never touched.
8. Nothing is written until I've seen the preview and agreed. Then I get the whole folder or none.
9. Once I copy FOLDER over BASE, each reference in a source that came back reaches the office's
   counterpart of the file that it reached for the engraver, unless it or that file was listed. The
   project's other references reach what they did before. Reordering my includes or scores never
   sends a correction or a reference to another file.
10. No change to a file, the engraver's or the office's, is lost without being listed.

## Other rules

### The new folder
- FOLDER mustn't exist, even empty, and the folder above it must. Both are checked after the preview
  and before the question, and with `--preview` too, but not if there's nothing to bring back.
- A run that's interrupted leaves a hidden `.partial-tree-of-NAME` beside FOLDER. The next copy to
  the same name removes it.
- Copies are plain, writable files, whatever the originals' modes and times.

### Following references
- LilyPond is taken to run in each score's own folder.
- Paths and links that lead to one file count as that file. Two files with equal contents stay two.
- A reference in a comment isn't followed. One in code that never runs is.
- A search folder that's missing, or a file there that can't be read, stops the run, since going on
  might take another file of the same name.
- So does a source that's in UTF-16, has a string left open or is used as a font too, and a
  configuration file whose lines end with CR alone.
- A module counts as LilyPond's if its name begins as a built-in one's does, as with `ice-9` or
  `scm`, and its file isn't beside the score or in a search folder.

### Naming the copies
- A namesake's folders are those of its real path, and it takes at least one. Of several hard links
  with one name, the least path counts. Folders' names are compared without case, and long ones are
  cut short. Files that no folder tells apart take only those that tell them from the rest.
- A file that's reached by several names, or attached twice, is listed where it first comes and sent
  under its first name. That makes it a namesake of any other file that's reached by that name, first
  or not.
- Names are changed where Windows or macOS couldn't hold them, or LilyPond has a file of that name.

### Finding fonts
- The system's fonts aren't searched unless configured.
- A family that isn't found is listed and doesn't stop the run, as LilyPond would use another font.
- Only OpenType and TrueType fonts are found by family.
- A music font is found by its files' names, and each file counts as a face. Its name means only the
  longest family that's found. It goes in fonts/, from where an older LilyPond may need it installed.
  If one of its files has a namesake, or was first reached by another name, that's reported as a
  reference that can't be followed.
- In a list of families, a style or a size is read only after the last comma. A decimal or a fraction
  names no font, whichever font property it's given to.
- A score that needs a gathered font begins by adding fonts/, unless it already begins that way.

### Withholding fonts
- A file counts as a font if it begins as one does, if any name that it's reached through ends as a
  font's does, or if it's added with `ly:font-config-add-font`. It's then judged by its own names,
  and not by the fonts inside it, even if it's also used as a graphic.
- A font is restricted by any name that it's reached or attached through, including each link on the
  way, and by its family, full and PostScript names in every language.
- Fonts' names and patterns are compared without case or spaces. A pattern has to match a whole
  name. One with a folder, quotes, `#`, a comma or a semicolon, or that begins with `=`, is refused.
  Write `?` for such a sign.
- A restricted file keeps back its face's other files in that place even if they're attached, or are
  collections that were chosen for another face. Its licence flags, or an `allow`, affect only it.
- A source that begins with `%!` counts as a graphic or data file only if some reference also uses
  it as one, or if a name that it's reached through ends in .eps or .ps.
- Any white space may follow `/FontName`, and any spaces or tabs the colon of a font's comment. NAME
  ends at white space, a bracket of any kind, `/` or `%`.
- The search ends at a file that holds a restricted font, and doesn't go on to a namesake. If that
  file is one of the scores, the run stops with 2.
- For the warning about a `restrict`, the font folders are the configured ones and those that the
  sources add. Whatever can't be read there is passed over.

### Attachments
- A file that the scores use isn't listed under "Also enclosed:", even if it's attached.
- If the scores use a file whose place is `attachments`, attaching another file stops the run with 2.
- In an attached folder, a link to a file counts as that file, and one that leads nowhere stops the
  run with 2. Folders, pipes and devices there are passed over. A PATH that's a pipe or a device
  stops the run with 2, and one whose own name begins with a dot is attached.
- Each attachment is read to its end before the preview, and is judged as a data file is. If the
  scores would copy it as something other than a font, and attaching shows that it's a font or holds
  a restricted one, the run stops with 2.

### Reading what came back
- A score whose copy is in neither SENT nor BACK, or is a link that leads out, stops the run with 2.
  So does a folder in either that can't be read, or a returned source that can't be made sense of.
- A link inside BACK counts as the file that it leads to, unless it has a sent file's name. Hard
  links there are separate files. A path that ends inside BACK doesn't lead out, but one into SENT
  does.
- A reference in a source that wasn't corrected stops a return if it can't be followed, leads out or
  leads to a new font, so a job that was gathered with `--incomplete` needs that again. It doesn't
  if its file merely has no original now.
- The preview always has its first line, and its size is that of the files as they'll be written.

### New and refused files in a return
- If the first score is a link from outside BASE, new files are bound for its real folder.
- A new file's place is taken past any link to a folder, since copying a folder over a link may
  replace the link. If that leads out of BASE, the file clashes with the link.
- Of two new files whose places differ only in case, the one that's reached later clashes.
- A new file may supply a reference that reaches nothing in the office. Nor does it clash if the
  reference that it would catch is in a source that comes back. That reference gets the next
  spelling that reaches its own file.
- A reference to a new file that's left out stays as written. One to a corrected file that's left
  out reaches its original. A file still comes back if the only source that uses it is left out.
- For rule 9, these are listed under "Can't be brought back:" too:
  - An include of one of LilyPond's own files that would reach a file in the office.
  - A reference in a source that stays, if it would lead elsewhere from where that's now included.
  - A corrected source that gathering rewrote, and that's now only used as data or a graphic.

### Fonts in a return
- A new font that's only asked for by name is left behind, and doesn't stop the run.
- A family isn't listed as lost if the score already asks for it in vain, or if LilyPond has it. One
  that the office has begun to use counts as sent, and one that was only attached doesn't. A line in
  a source that doesn't come back is listed by its path in the office.
- The font command is removed with the space after it. If it's no longer at the start, it's removed
  only if it's the first to add fonts/, and the source adds fonts/ more often than its original did.
- Where a source's original adds no font folder, fonts/ stands for the one folder that the project's
  sources add, or else for one that holds all its fonts. If there's none, the reference is listed,
  as is one to any other folder in BACK.
