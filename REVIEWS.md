# Reviews

## 2027-01-08, at 198c29c
No bug found: no wrong figure, panic or slow change, and no lost work beyond the gaps listed below.

### What I tried
All of it was typed into the built program, on a terminal.

- The installments ticket's six cases. Then 120 random counties with ties, shared ranks, protected
  rates, zero values and caps that aren't whole units. Their exports matched a separate model that
  hands out single units, and the lines, halves and totals of 353 bills added up.
- The largest amounts on a one-cent area, and a bill long enough to scroll. With 1,500 districts in
  one rank over 5,000 areas, opening the file or deleting a district takes under half a second.
- Files that are cut short, empty or doubled, or have a repeated or misspelt key, exponents or extra
  places. Names with quotes, formulas, emoji and other scripts. Pasted numbers with odd separators.
- A file changed elsewhere, with `w` then typed in each dialog or pasted. Copies beside odd file names
  and through links. Exports to the worksheet by a link or another path, to a folder and to a full disk.
- Ctrl-Z just after a change, and then closing the terminal. Piping the program into itself. About
  10,000 random edits, undos and other keys in bursts, on screens down to 20 by 5.

### For the owner to decide
1. **Should work survive when both the folder and the terminal are gone?** Open a worksheet, rename
   its folder, press `]`, and close the terminal while it says NOT SAVED. No copy can be written, so
   the worksheet is printed to a closed terminal. The change is lost, and there's no copy to give notice
   of. Rule 9 in NOTES.md allows that, but a shared drive and a connection can drop together.
2. **Should names come back whole after a large number is undone?** In the example at 80 by 24, change
   the Library's request to 610,000,000,000 and press `u`. The figures are right again, but the columns
   stay wide, so both towns read "Town of …". After the largest value for a home is undone, the list of
   homes has one letter of each name. Leaving the tab and coming back puts it right.
3. **Should a long name be cut in its middle?** At 80 by 24, "Cedar County Consolidated School District
   No. 1" and "… No. 2" both read "Cedar County Consolidated School Di…" on a bill, so she can't tell
   by name which one gets which halves. NOTES.md allows the ellipsis, and a wider terminal avoids it.
4. **Should every kind of space in a typed name count as a space?** "Valley Fire" with a narrow
   no-break space (U+202F), as pasted text can have, is accepted beside the example's Valley Fire. The
   two look the same. Once it's given an area, it levies too, and others are cut to make room for it.
   README.md names this gap.
