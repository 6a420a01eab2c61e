# Overlapping tax levy table

A full-screen terminal worksheet for a county clerk. It turns the budgets of overlapping districts
into property tax rates, trims them in her order where their sum passes a cap, and shows who loses
revenue and what sample homes pay. Rates are in dollars per $1,000 of taxable value (mills).

    stet build
    cp examples/cedar-county.json tmp/cedar.json
    tmp/main tmp/cedar.json --export tmp/cedar-rates.csv

In the example, Millbrook Flats is over the cap, so the Library loses its whole rate everywhere, and
Valley Fire loses part of its own. Press `]` to move the Library down the order, and Valley Fire
takes the whole cut. Name a file that doesn't exist to start a county of your own. Each change is
saved as you make it, as JSON. Use a terminal of at least 80 by 24.

| Key | What it does |
|-|-|
| `1` `2` `3`, or Left and Right | Show the districts, the areas or the sample homes |
| Up, Down | Select a row. Tab moves to the list below an area or a home, to scroll it |
| `a`, `e` or Enter, `d` | Add, edit or delete a row |
| Space | Check off a district's areas, or an area's districts |
| `[` `]` | Trim the selected district sooner or later |
| `c` | Set the cap, and the unit that rates round down to |
| `u` `r` | Undo and redo, up to 100 changes |
| `x` | Export each district's rate and shortfall as CSV, to `--export` or else ./levy-rates.csv |
| `q` | Quit |

"Needed" is the rate that a district would have with no cap.

## What's proved

For any worksheet:

- No area's combined rate is above the cap.
- A district's needed rate is the most whole units that don't raise more than it asked for. Its rate
  is a whole number of units too, and no higher.
- A district is cut only if one more unit would put one of its areas over the cap, and every
  district that's earlier in the order and covers that area is already at zero.
- What a district raises and its shortfall add up to its request. If it has anything to tax, the
  shortfall is its loss to the cap plus its loss to rounding.
- A bill has a line for each district that covers the home, less than a cent from the home's value
  times that district's one rate. The lines add up to the total, which is the value times the
  combined rate, to the nearest cent.
- No district or home refers to an area that isn't in the worksheet.

## What's only tested

Reading and showing numbers, the screens and keys, undo, a bill's total with no cap, which line gets
an odd cent, saving, loading and the export. So is the rule that deleting an area leaves the other
areas their districts and homes. Saving is tried with a full disk, a power cut, signals and two runs
on one file. A script checks the export of a county of 1,500 districts and 5,000 areas with exact
fractions. Overflow is checked at run time.
