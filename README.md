# Overlapping tax levy table

This is a full-screen terminal worksheet for a county clerk. It turns the budgets of overlapping
school, fire and town districts into property tax rates. Where the rates add up to more than your cap,
it trims districts in the order that you give, and shows who loses revenue and what sample homes pay.

An *area* is a part of the county where every property pays toward the same districts. A district has
one rate in all of its areas. Rates are in dollars per $1,000 of taxable value, also called mills.

## From an empty worksheet to an export

In a terminal of at least 80 by 24, build the program and name a file that doesn't exist yet:

    stet build
    tmp/main tmp/county.json --export tmp/rates.csv

Each change is saved as you make it. In the steps below, press Enter after each name or number.

1. **Add the areas.** Press `2` and then `a`, and type `Village` and its taxable value, `1,000,000`.
   Press `a` again, and type `Farms` and `3,000,000`.
2. **Add the districts,** starting with the first to be trimmed. Press `1` to go to their tab.
   - Press `a`, and type `Fire` and its request, `8,000`. Press Space to list the areas, `a` to check
     them all, and Enter.
   - Press `a`, and type `Town` and `5,000`. Press Space, Space again to check only Village, and Enter.
   - Press `a`, and type `School` and `40,000`. Press Space, `a` and Enter.
3. **Set the cap.** Press `c`, and type `16`. Press Enter once more to keep 0.001 as the *unit*, which
   rates round down to.
4. **See who loses.** Press Up twice to select Fire. The screens here leave out blank lines.

```
╭ Districts, first to be trimmed at the top ───────────────────────────────────╮
│# District                          Request Needed   Rate  Shortfall Cause    │
│1 Fire                             8,000.00  2.000  1.000   4,000.00 CAP      │
│2 Town                             5,000.00  5.000  5.000       0.00          │
│3 School                          40,000.00 10.000 10.000       0.00          │
│In all, they raise $49,000.00 and are short $4,000.00.                        │
╰──────────────────────────────────────────────────────────────────────────────╯
╭ Fire ────────────────────────────────────────────────────────────────────────╮
│ Raises $4,000.00 on $4,000,000.00 of value in 2 areas.                       │
│ Loses $4,000.00 to the cap, and $0.00 to rounding.                           │
│ Cut by 1.000 to keep Village within the cap. The cut also reaches Farms.     │
╰──────────────────────────────────────────────────────────────────────────────╯
```

"Needed" is the rate that a district would have with no cap. Those come to 17 in Village, so Fire gives
up 1, there and in Farms too.

5. **Try a sample home.** Press `3` and then `a`, and type `Farmhouse` and `250,000`. It goes in Farms,
   which is selected on the areas tab, unless you choose another area with Up or Down.

```
╭ Bill for Farmhouse ──────────────────────────────────────────────────────────╮
│District                             Needed   Rate      Tax 1st half 2nd half │
│Fire                                  2.000  1.000   250.00   125.00   125.00 │
│School                               10.000 10.000 2,500.00 1,250.00 1,250.00 │
│                    Total $2,750.00   1st half $1,375.00   2nd half $1,375.00 │
╰──────────────────────────────────────────────────────────────────────────────╯
```

6. **Export.** Press `x`, and then `q` to quit. A spreadsheet can open tmp/rates.csv, which holds:

```
Trim order,District,Taxable value,Request,Needed per $1000,Rate per $1000,Raises,Shortfall,Lost to cap,Lost to rounding,Note,Protected per $1000
1,Fire,4000000.00,8000.00,2.000,1.000,4000.00,4000.00,4000.00,0.00,Cut by the cap in Village,
2,Town,1000000.00,5000.00,5.000,5.000,5000.00,0.00,0.00,0.00,,
3,School,4000000.00,40000.00,10.000,10.000,40000.00,0.00,0.00,0.00,,
```

To explore a larger county, open a copy of the example:

    cp examples/cedar-county.json tmp/cedar.json
    tmp/main tmp/cedar.json --export tmp/cedar-rates.csv

There the Library loses its whole rate, and Valley Fire part of its own. Press `]` to move the Library
down the order, and Valley Fire takes the whole cut. Then press `s`, and the two share it.

## Keys

| Key | What it does |
|-|-|
| `1` `2` `3`, or Left and Right | Show the districts, the areas or the sample homes. |
| Up, Down | Select a row. Tab moves to the list below an area or a home, and back. |
| `a`, `e` or Enter, `d` | Add, edit or delete a row. Nothing is deleted while you're in a lower list. |
| Space | Check off a district's areas, or an area's districts. |
| `[` `]` | Trim the selected district sooner or later. |
| `s` | Share a *rank* with the district above, or stop sharing. A rank's districts share a cut pro rata. |
| `p` | Set a district's *protected rate*, which is cut only after all that's unprotected. |
| `c` | Set the cap and the unit. |
| Ctrl-U, Esc | In a form, empty the field that you're in, or cancel the form. |
| `u` `r` | Undo and redo up to 100 changes. |
| `x` | Export to the file after `--export`, or else to ./levy-rates.csv. |
| `q` | Quit. |

## What's proved

The compiler proves these for every worksheet.

**Rates**

- No area's combined rate is above the cap.
- A needed rate is the most whole units that don't raise more than the request, or zero if there's
  nothing to tax. The district's rate is a whole number of units too, and no higher.
- No district is cut while all its areas have room for another unit.
- In the area that's named for a cut, ranks are cut in your order, protected parts are cut last, and a
  rank shares its cut fairly, to within a unit. The protected parts, and which area is named, are as
  "The order of cuts" says below.

**Figures**

- What a district raises and its shortfall add up to its request. If it has anything to tax, the
  shortfall is its loss to the cap plus its loss to rounding. The totals are the sums over all
  districts. Every shortfall has a cause, which is CAP just when the rate is below the needed rate.
- An area's Needed and Combined are the sums over its districts, and its Room is the cap less
  Combined. It's AT CAP just when one more unit wouldn't fit. An area that's named for a cut always is.
- A bill is the home's value times the combined rate, to the nearest cent. Its lines add up to it, and
  so do its two installments. The halves add up to each line and to each installment. The odd cents go
  where "Odd cents" says below.
- "With no cap" is the value times the needed rates, to the nearest cent. A home saves that less its
  bill, which is never negative, and is zero if none of its districts was cut.

**Changes**

- Adding, editing, moving, protecting or deleting a row, sharing a rank, or accepting a checklist does
  that and leaves the rest of the worksheet as it was. Setting the cap and unit changes no row.
- No district or home refers to an area that's gone. Deleting an area moves no home, and is refused
  just when a home is in it.
- No two districts, or two areas, share a name. A change that's refused for a name or a home changes
  nothing.

**Files**

- Every change, undo and redo marks the worksheet as needing a save. A save that fails leaves that mark.
- Only a save, a copy or an export writes to a file, and a copy only takes a name that's free.
- An export replaces a file only after `y`, and after checking that it isn't the worksheet.
- Only `w` gives a save permission to write over a change that was made elsewhere, and only for bytes
  that it has already put in a copy.
- If the last save of a run fails, the program tries to write a copy, and prints just when that fails.

## What's only tested

- **What you read.** The proofs stop at the numbers. The screens, the explanations and the export are
  compared with a plain version for generated counties. The export of a county of 1,500 districts and
  5,000 areas is checked with exact fractions.
- **What you type.** Tests check that each key chooses the right change and row, what a form opens with,
  accepts and refuses, how numbers and names are read, and what undo and redo bring back.
- **That your work reaches the file, a copy or the printout,** and opens as you left it. That a save
  notices a change from elsewhere, and keeps to its permission, is only tested too, as are the names of
  copies and the messages about them. The tests use full and failing disks, power cuts, signals, closed
  terminals, links and several windows on one file.
- **That an export doesn't take the name of a worksheet that has no file yet.**
- **That the rates are worked out quickly, or at all.** They're compared with handing out single units,
  and are timed for 200 districts in one rank over 1,000 areas. Overflow, and that a row exists, are
  checked as the program runs, so the proofs don't rule out a panic.

## The finer rules

NOTES.md has the rest of the rules, such as the limits on what you can type.

### Ranks

A rank is one district, or several neighbors in the order. The `#` column and the export's "Trim order"
give its number, as in 1, 1, 2. A new district is alone in the last rank.

`s` joins the selected district's rank to the one above, or splits the rank there if they're already
one. It's refused on the first row. `[` or `]` takes a district out of a shared rank, into its own just
before or after it. A district that's alone passes the whole neighboring rank. Moving or deleting a
district doesn't change which of the others share a rank.

### The order of cuts

A protected rate is from 0 to 1000, with at most six places, and blank or zero means none. The table
marks it with a P, and the explanation and the export give it. A district's *protected part* is that
rate rounded down to the unit, or its needed rate if that's less. The rest of its needed rate is its
*unprotected part*.

The rates are as if units were handed out singly, from zero, in two rounds: first all the protected
parts, then all the unprotected parts. Each round serves the ranks from last to first. Within a rank,
the turn goes to the district that, with one more unit, would have the smallest fraction of its part
for this round, or in a tie to the later one. A district stops when it has that whole part. If on its
turn one of its areas has no room for a unit, it's cut, and gets no more in either round. The first
area that's full at that turn is named for the cut, and the explanation names the others in its rank
that cover that area. With no shared rank and no protection, it's the area where the later districts
leave the least room.

The cap holds even against protected parts. If a rate is less than its protected part, the explanation
and the export's note add "below its protected rate".

### Odd cents

Each line of a bill is the home's value times one district's rate, rounded up or down to a cent. Those
with the largest fractions of a cent are rounded up, and in a tie the earlier one is.

The first installment is half of the bill, and takes any odd cent. A line's two halves are never
negative, and differ by at most a cent. Where several lines have an odd cent, the earlier ones put it in
the 1st half until that installment is made up, and the rest put it in the 2nd.

### Undo

Undo and redo go to the tab where the change was made. Undo selects the row that was selected just
before the change, and redo the one that was selected just after it.

### Names

Names that differ only in case, or in how an accent was typed, count as the same. Two homes may share a
name. A form drops extra spaces and some invisible characters from a name, but the names in a file are
read as they are.

A name that doesn't fit in a table or a list loses its middle, as in "Fire Protecti…strict No. 12". The
file and the export have every name whole.

### Unsaved work

If a run ends with changes that can't be saved, as when another window has written over the file,
your version goes in a new file beside it, such as `cedar.json.unsaved-1`. That holds for `q`, Ctrl-C,
a closed or failed terminal and SIGTERM. The closing message names the copy, which opens like any other
worksheet. The program never deletes one, and until you do, opening the worksheet shows a notice that
names the latest. A copy has the permissions of any new file, so it may be less private than the
worksheet. If no copy can be written either, the worksheet is printed, and is lost if the terminal has
closed.

To write over a file that was changed elsewhere, press `w` at the NOT SAVED warning. It first keeps
what's in the file as the next copy, byte for byte, and a notice names that. None is made if by then
the file is missing, or holds this window's own version. If the copy can't be written, the file is left
alone, the warning says why, and you can press `w` again. Another kind of program, such as an editor,
can still lose a write that it makes in the instant before a save replaces the file.

### The file

    {
      "cap": 10,
      "unit": 0.001,
      "areas": [{"name": "East", "value": 100000000}],
      "districts": [
        {"name": "Fire", "rank": 1, "request": 800000, "protected_rate": 6, "areas": ["East"]},
        {"name": "Park", "rank": 1, "request": 200000, "areas": ["East"]},
        {"name": "School", "rank": 2, "request": 300000, "areas": ["East"]}
      ],
      "homes": [{"name": "Cottage", "value": 150000, "area": "East"}]
    }

The districts are in the order of trimming. The first `rank` is 1, and each after it is the same as the
one above, or one more. A district with no `rank` starts a new one, and one with no `protected_rate`
has none. A file with any other rank, or with an invalid protected rate, is refused. A save writes
ranks only if one is shared. Earlier versions of the program refuse a file that has either field.
