# Reviews

The owner has since settled all eleven of the questions below. README.md and NOTES.md have the rules.

## 2027-01-08, at 198c29c
No bug found: no wrong figure, panic or slow change, and no lost work beyond the gaps listed below.

### What I tried
All of it was typed into the built program, on a terminal.

- The installments ticket's six cases. Then 120 random counties with ties, shared ranks, protected
  rates, zero values and caps that aren't whole units. Their exports matched a separate model that
  hands out single units, and the lines, halves and totals of 353 bills added up.
- The largest amounts on a one-cent area, and a bill long enough to scroll. With 1,500 districts in
  one rank over 5,000 areas, opening the file or deleting a district takes under half a second.
- Files that are cut short, empty or doubled, or have a repeated or misspelt key, exponents or extra
  places. Names with quotes, formulas, emoji and other scripts. Pasted numbers with odd separators.
- A file changed elsewhere, with `w` then typed in each dialog or pasted. Copies beside odd file names
  and through links. Exports to the worksheet by a link or another path, to a folder and to a full disk.
- Ctrl-Z just after a change, and then closing the terminal. Piping the program into itself. About
  10,000 random edits, undos and other keys in bursts, on screens down to 20 by 5.

### For the owner to decide
1. **Should work survive when both the folder and the terminal are gone?** Open a worksheet, rename
   its folder, press `]`, and close the terminal while it says NOT SAVED. No copy can be written, so
   the worksheet is printed to a closed terminal. The change is lost, and there's no copy to give notice
   of. Rule 9 in NOTES.md allows that, but a shared drive and a connection can drop together.
2. **Should names come back whole after a large number is undone?** In the example at 80 by 24, change
   the Library's request to 610,000,000,000 and press `u`. The figures are right again, but the columns
   stay wide, so both towns read "Town of …". After the largest value for a home is undone, the list of
   homes has one letter of each name. Leaving the tab and coming back puts it right.
3. **Should a long name be cut in its middle?** At 80 by 24, "Cedar County Consolidated School District
   No. 1" and "… No. 2" both read "Cedar County Consolidated School Di…" on a bill, so she can't tell
   by name which one gets which halves. NOTES.md allows the ellipsis, and a wider terminal avoids it.
4. **Should every kind of space in a typed name count as a space?** "Valley Fire" with a narrow
   no-break space (U+202F), as pasted text can have, is accepted beside the example's Valley Fire. The
   two look the same. Once it's given an area, it levies too, and others are cut to make room for it.
   README.md names this gap.

## 2027-01-08, at 3208100
No bug found. This review looked where the one above didn't, and its four questions are still open.

### What I tried
All of it was done to the built program, on a terminal.

- The mouse, in lists and outside an open dialog. Then 80 random runs of edits, half of them with clicks
  and the wheel. Each saved the same worksheet whether it was typed slowly or in one burst, and none
  panicked when it was run again while resizing, from 0 by 0 to 1,000 by 300.
- File permissions: a read-only worksheet, folder and export, a folder that can't be listed, and one
  that's closed and reopened during a run. A limit on file size, a hard link, a named pipe for the
  export, and file names that are 250 bytes long or aren't UTF-8.
- Ctrl-Z on unsaved work, and then `bg`, `kill` or leaving the shell. Each kept a copy. After each of
  15 SIGKILLs around a large save, the file was whole, and the next run left nothing stray beside it.
- Three windows adding districts to one file at once, 25 times. Every district was in the file or a copy.
- Files in UTF-16 or Latin-1, with a byte-order mark, with nulls, missing keys or numbers that could
  overflow, and one worksheet inside another.
- Dense counties, up to 200 districts that each cover 5,000 areas, with 5,000 homes. Each reopened after
  a save, and a change took about half a second at most. Only very long bills are slow: a key on the
  homes tab takes 0.03 s if 200 districts cover each home, and 1.4 s if 1,500 do, which no county has.

### For the owner to decide
1. **Should `w` keep a copy of what it writes over?** Open the example in two windows. In one, add a
   district and quit. In the other, press `]` and then `w`. The new district is now in no file, and `u`
   doesn't bring it back. She was told "write over it", but not what would be lost.
2. **Should a dialog that's still open count as her work?** Press Space on the Library, `a` to check
   every area, and Ctrl-C. The checks are dropped, with no copy and no message. Rules 7 and 9 hold only
   if nothing counts as entered until Enter, and a long checklist can take a while to fill in.
3. **Should `d` act on an area while she's in the list below it?** In the example, select Ashford on the
   areas tab, press Tab, move down to Town of Ashford and press `d`. That deletes the area, and doesn't
   take the district off it. The notice says "Deleted Ashford", and offers `u`.
4. **Should the selection follow a move that's undone?** On the Library, press `]` and `u`. The order is
   as it was, but Valley Fire is selected, so the next `]`, `p` or `d` goes to it.
5. **Should Ctrl-U clear the whole field?** The form says "Ctrl-U clear", but it clears only what's left
   of the cursor. In the example, `c`, Home, Ctrl-U, `1` and Enter twice set the cap to 122.500.
6. **Should an export work while the worksheet's folder can't be reached?** Take away access to that
   folder, and press `x` with the export going elsewhere. It says "Not exported", and that access to the
   worksheet is denied. If the folder has been removed instead, the export works.
7. **Should a copy be as private as its worksheet?** With the worksheet at mode 600, a copy of unsaved
   work gets mode 644, so others can read it.
