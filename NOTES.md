# Notes

## Open questions
None.

## Rules that must always hold
1. No area's combined rate is above the cap.
2. A district has one rate, in every area that it covers and on every bill.
3. A rate is a whole number of units, rounded down, so no district raises more than it asked for. What
   it raises and its shortfall add up to its request.
4. Districts are trimmed in the clerk's order of ranks, all unprotected parts before any protected
   part. So no district is below its protected part while any in its named area is above its own.
5. No district is cut further than the cap forces, or while all its areas have room for another unit.
   An early one gets back a cut that has become needless, even if a later one is cut for another area.
6. A cut is shared fairly. In the area named for a district's cut, no other of its rank keeps a larger
   fraction of that round's part than the cut district would with one more unit.
7. A bill's lines add up to its total, to the cent, and no line is a cent or more from its exact share.
8. A bill's two installments come to its total, and the first equals the second or is one cent more.
   A line's two halves come to its tax, and differ by at most a cent. Each column of halves adds up to
   its installment, so all of a payment goes to some district.
9. A change alters only what it's about. Deleting an area moves no home, and leaves each district its
   other areas. Only `s`, `[` and `]` join or split ranks.
10. A change and then its undo leave both the worksheet and the selected row as they were.
11. Nothing that the clerk has entered is lost or overwritten without her being told. However a run
    ends, short of being killed outright, her changes are in the worksheet or in a copy that she's told
    of, or are printed if neither can be written. Whatever `w` writes over from elsewhere is already
    whole in a copy, and keeping a copy never alters a file that's already there.

## Other rules
These are the rules that neither SPEC.md nor README.md gives. The owner decided those marked (owner).

### Rates and bills
- The county has one cap. Every area has the same one, and every district counts toward it. (owner)
- An area with no taxable value is held to the cap too. If it's the area that's named for a cut, the
  district's explanation and the export's note add that it has no taxable value. (owner)
- What a district raises is rounded down to the cent.
- A sample home adds nothing to its area's taxable value.
- Half a cent in a bill's total goes up, even at the cap. So the total can be up to half a cent above
  the cap's exact share of the home's value. (owner)
- Even the smallest bill has both installments, and a zero is shown as 0.00. (owner)

### Entering
- Nothing in a dialog counts as entered until it's accepted. (owner)
- A new worksheet has no cap, and a unit of 0.001. A blank cap means none.
- A cap is from 0 to 1000 and a unit from 0.000001 to 1000, with at most six places. A cap needn't be
  a whole number of units.
- A request or a value is from $0 to $999,999,999,999.99. A typed number with too many places, even
  zeros, or with a comma that isn't between thousands, is refused and never rounded.
- A new district covers no area, and has no protected rate.
- To tidy a name, a form drops U+200B, U+2060, U+FEFF and U+00AD, makes each run of spaces or no-break
  spaces (U+00A0) one space, and trims the ends. Any other kind of space or invisible character, or a
  letter from another alphabet, still makes a different name, even if the two look the same.
- A form tidies its name even if she didn't retype it. So a row whose name in the file is untidy gets
  the tidy one when it's edited, and has to be given another if that's blank or taken.
- After Ctrl-U at the end of a field, Ctrl-Y brings its text back. From anywhere else in the field, it
  brings back nothing. Esc still keeps the old value. (owner)

### The screen
- A protected rate is shown like the cap, with at least the unit's places, so 0.5 reads 0.500. It's
  marked and exported even if it's less than a unit, or the district has nothing to tax.
- A cut district's explanation names even those of its rank that lose nothing. They come before the
  other areas that the cut reaches. The panel has seven lines.
- A name that's cut shares the room between its start and its end as evenly as whole characters allow,
  and any odd column goes to the start. So names that differ only in the middle can read alike.
- A number, a title or a sentence that doesn't fit ends in an ellipsis, even among the names of
  those who share a rank. The export has every digit.
- Undo and redo also put back the selection in the list below an area or a home. They don't move her
  between that list and the table above it.

### Saving and ending
- A file that isn't a valid worksheet is refused and left alone.
- A save that fails is shown and tried again.
- A window looks at the file only when it saves a change, and when it ends after any change. If the
  file has been removed, it's saved again. If it has been changed elsewhere, it's left alone, and her
  changes count as unsaved.
- `w` works from the first warning that the file was changed elsewhere until a save goes through.
- If the file changes again while `w` is keeping its copy, it's left alone until the next `w`.
- If `w` fails, its reason stays until the next `w` or a save. If it had kept its copy by then, the
  notice still names it, and the next `w` keeps another.
- A run that ends with changes unsaved exits with 1, even if it keeps a copy. After a signal, it ends
  by that signal.
- A run that's ending takes as long as its disk and terminal need, and ignores further signals once
  the screen has closed. So if either has hung, only SIGKILL is sure to end it.

### Copies and exports
- A copy's number follows the highest among the names that end in just digits, even a link's or a
  folder's. If the folder can't be listed, it's the first that's free. A worksheet that's named by a
  link has its copies beside that link.
- The notice of copies stays until the first key, and counts only plain files. It's given even if the
  worksheet is missing or is refused. If the folder can't be listed, it says that instead.
- The export writes names such as `3-4` and `007` as they are, though a spreadsheet may convert them.
  (owner)
