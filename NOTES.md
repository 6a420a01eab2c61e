# Notes

## Open questions
None.

## Rules that must always hold
1. No area's combined rate is above the cap.
2. A district has one rate, in every area that it covers and on every bill.
3. A rate is a whole number of units, rounded down, so no district raises more than it asked for.
4. Districts are trimmed in my order of ranks, all unprotected parts before any protected part, and
   no further than the cap forces. No district is cut while all its areas have room for another unit.
5. A bill's lines add up to its total, to the cent, and no line is a cent or more from its exact share.
6. What a district raises and its shortfall add up to its request.
7. Nothing that I've entered is lost or overwritten without my being told.
8. A change alters only what it's about. Deleting an area moves no home, and leaves each district its
   other areas. Only `s`, `[` and `]` join or split ranks.
9. However a run ends, short of being killed outright, my changes are in the worksheet or in a copy
   that I'm told of, or are printed if neither can be written.
10. Keeping a copy never alters a file that's already there.
11. A cut is shared fairly. In the area named for a district's cut, no other of its rank keeps a larger
    fraction of that round's part than the cut district would with one more unit.
12. No district is below its protected part while any district in its named area is above its own.
13. A bill's two installments come to its total. The first equals the second, or is one cent more.
14. A line's two halves come to its tax, and differ by at most a cent. Each column of halves adds up
    to its installment, so all of a payment goes to some district.
15. Whatever `w` writes over from elsewhere is already whole in a copy.
16. A change and then its undo leave both the worksheet and the selected row as they were.

## Other rules
The owner has decided these:
- A typed name may resemble an untidy one that's already in the file.
- An early district gets back a cut that has become needless, even if a later one is cut for another
  area.
- The county has one cap. Every area has the same one, and every district counts toward it.
- An area with no taxable value is held to the cap too. If it's the area that's named for a cut, the
  district's explanation and the export's note add that it has no taxable value.
- A bill's total rounds to the nearest cent, with half a cent going up, even at the cap. So it can be
  up to half a cent above the cap's exact share of the home's value.
- The export writes names such as `3-4` and `007` as they are, though a spreadsheet may convert them.
- A window needn't notice a replaced file until its next change or its end.
- A district's explanation that outruns its panel may end in an ellipsis, even among the names of those
  who share its rank.
- Every bill has two installments, however small it is, and a zero is shown as 0.00.
- Work may be lost if the worksheet's folder and the terminal are both gone.
- Columns may stay wide after a large number goes, until the clerk leaves the tab.
- Nothing in a dialog counts as entered until it's accepted.
- An export may be refused while the worksheet's folder can't be reached.

The rest are our own choices:
- A new worksheet has no cap, and a unit of 0.001. A blank cap means none.
- A cap is from 0 to 1000 and a unit from 0.000001 to 1000, with at most six places. A cap needn't be
  a whole number of units.
- A request or a value is from $0 to $999,999,999,999.99. A typed number with too many places, even
  zeros, or with a comma that isn't between thousands, is refused and never rounded.
- A new district covers no area, and has no protected rate.
- A protected rate is shown like the cap, with at least the unit's places, so 0.5 reads 0.500. It's
  marked and exported even if it's less than a unit, or the district has nothing to tax.
- A district with nothing to tax has a rate of zero, and is short by its whole request.
- What a district raises is rounded down to the cent.
- A bill's odd cents go to the lines with the largest fractions, and in a tie to the earlier district.
- Where several lines have an odd number of cents, the earlier ones put the odd cent in the 1st half,
  until the first installment is made up. The rest put it in the 2nd half, which is then the larger.
- A cut district's explanation names all the others of its rank that cover the named area, even those
  that lose nothing. They come before the other areas that the cut reaches. The panel has seven lines.
- An area is "at cap" if it has no room for one more unit.
- A sample home adds nothing to its area's taxable value.
- Two districts, or two areas, can't have the same name, ignoring case. Two homes can.
- A form tidies its name even if she didn't retype it. So a row whose name in the file is untidy gets
  the tidy one when it's edited, and has to be given another if that's blank or taken.
- After Ctrl-U, Ctrl-Y brings back only what was left of the cursor.
- An area can't be deleted while a sample home is in it.
- Undo and redo also put back the selection in the list below an area or a home. They don't move her
  between that list and the table above it.
- A file that isn't a valid worksheet is refused and left alone.
- A save that fails is shown and tried again. If the file was changed elsewhere, it's written over
  only when the clerk presses `w`. That key works from the first warning until a save goes through.
- If the file changes again while `w` is keeping its copy, it's left alone until the next `w`.
- If `w` fails, its reason stays until the next `w` or a save. If it had kept its copy by then, the
  notice still names it, and the next `w` keeps another.
- A run that ends with changes unsaved exits with 1, even if it keeps a copy. After a signal, it ends
  by that signal.
- A run that's ending takes as long as its disk and terminal need, and ignores further signals once
  the screen has closed. So if either has hung, only SIGKILL is sure to end it.
- A copy's number follows the highest among the names that end in just digits, even a link's or a
  folder's. If the folder can't be listed, it's the first that's free. A worksheet that's named by a
  link has its copies beside that link.
- The notice of copies stays until the first key, and counts only plain files. It's given even if the
  worksheet is missing or is refused. If the folder can't be listed, it says that instead.
- Ending a run after any change looks at the file again. If it has been removed since the last save,
  it's saved again. If it has been changed elsewhere, it's left alone, and her changes count as unsaved.
- An export asks before it replaces a file, and never replaces the worksheet, or takes the name of
  one that hasn't been saved yet.
- A number, a title or a sentence that doesn't fit ends in an ellipsis. The export has every digit.
