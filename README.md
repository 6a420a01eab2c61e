# Overlapping tax levy table

A full-screen terminal worksheet for a county clerk. It turns the budgets of overlapping districts
into property tax rates, trims them in her order where their sum passes a cap, and shows who loses
revenue and what sample homes pay. Rates are in dollars per $1,000 of taxable value (mills).

    stet build
    cp examples/cedar-county.json tmp/cedar.json
    tmp/main tmp/cedar.json --export tmp/cedar-rates.csv

In the example, Millbrook Flats is over the cap, so the Library loses its whole rate everywhere, and
Valley Fire loses part of its own. Press `]` to move the Library down the order, and Valley Fire
takes the whole cut. Or press `s` on Valley Fire, and the two share it. Name a file that doesn't exist
to start a county of your own. Each change is saved as you make it, as JSON. Use a terminal of at
least 80 by 24.

| Key | What it does |
|-|-|
| `1` `2` `3`, or Left and Right | Show the districts, the areas or the sample homes |
| Up, Down | Select a row. Tab moves to the list below an area or a home, to scroll it |
| `a`, `e` or Enter, `d` | Add, edit or delete a row. Nothing is deleted while you're in the list below an area or a home |
| Space | Check off a district's areas, or an area's districts |
| `[` `]` | Trim the selected district sooner or later |
| `s` | Join the selected district's rank to the one above, or split the rank there |
| `p` | Set the selected district's protected rate |
| `c` | Set the cap, and the unit that rates round down to |
| Ctrl-U | In a form, empty the field that you're in |
| `u` `r` | Undo and redo, up to 100 changes |
| `x` | Export each district's rate and shortfall as CSV, to `--export` or else ./levy-rates.csv |
| `q` | Quit |

"Needed" is the rate that a district would have with no cap.

Undo and redo go to the tab where the change was made. Undo selects the row that was selected just
before the change, and redo the one that was selected just after it.

## Ranks and protected rates

A rank is one district, or several neighbors in the order that share a cut pro rata. The `#` column
and the export's "Trim order" give its number: 1, 1, 2 and so on.

- `s` joins the selected district's rank to the one above. If it already shares with the district
  above, `s` splits the rank between those two. On the first row it's refused.
- `[` or `]` takes a district out of a shared rank, into its own just before or after it. A district
  that's alone passes the whole neighboring rank.
- A new district is alone in the last rank. Nothing else joins or splits ranks, not even deleting a
  district.

A protected rate is from 0 to 1000, with at most six places, and blank or zero means none. The table
marks it with a P, and the explanation and the export's last column give it. A district's *protected
part* is that rate rounded down to the unit, or its needed rate if that's less. The rest of its needed
rate is its *unprotected part*.

The rates are as if units were handed out singly, from zero, in two rounds: first all the protected
parts, then all the unprotected parts. Each round serves the ranks from last to first. Within a rank,
the turn goes to the district that, with one more unit, would have the smallest fraction of its part
for this round, or in a tie to the later one. A district stops when it has that whole part. If on its
turn one of its areas has no room for a unit, it's cut, and gets no more in either round. The first
area that's full at that turn is named for the cut, and the explanation names the others in its rank
that cover that area.

The cap holds even against protected parts. If a rate is less than its protected part, the explanation
and the export's note add "below its protected rate".

## Installments

A bill is paid in two installments, which the homes tab shows beside its total. The first is half of
the total, and takes the odd cent if there is one. The second is the rest.

The "1st half" and "2nd half" columns show how much of each installment goes to each district. A
line's halves add up to its tax, and each column adds up to its installment. So where several lines
have an odd cent, the earlier ones put it in the 1st half until that installment is made up, and the
rest put it in the 2nd. The example's Farmhouse has two such lines:

    District           Tax   1st half   2nd half
    Valley Fire     452.31     226.16     226.15
    West Schools  3,844.94   1,922.47   1,922.47
    County        1,234.31     617.15     617.16
    Total         5,531.56   2,765.78   2,765.78

## The file

    {
      "cap": 10,
      "unit": 0.001,
      "areas": [{"name": "East", "value": 100000000}],
      "districts": [
        {"name": "Fire", "rank": 1, "request": 800000, "protected_rate": 6, "areas": ["East"]},
        {"name": "Park", "rank": 1, "request": 200000, "areas": ["East"]},
        {"name": "School", "rank": 2, "request": 300000, "areas": ["East"]}
      ],
      "homes": [{"name": "Cottage", "value": 150000, "area": "East"}]
    }

The districts are in the order of trimming. The first `rank` is 1, and each after it is the same as the
one above, or one more. A district with no `rank` starts a new one, and one with no `protected_rate`
has none, so an older worksheet opens with each district alone and unprotected. A file with any other
rank, or with a protected rate that's out of range or finer than 0.000001, is refused. A save writes
ranks only if one is shared. Earlier versions of the program refuse a file that has either field.

## Unsaved work

If a run ends with changes that can't be saved, as when another window has written over the file,
your version goes in a new file beside it, such as `cedar.json.unsaved-1`. That holds for `q`, Ctrl-C,
a closed or failed terminal and SIGTERM. The closing message names the copy, which is a whole worksheet
and opens like any other. The program never deletes one, and until you do, opening the worksheet shows
a notice that names the latest. If no copy can be written either, the worksheet is printed. A copy has
the permissions of any new file, so others may be able to read it even if they can't read the worksheet.

To write over a file that was changed elsewhere, press `w` at the NOT SAVED warning. It first keeps
what's in the file as the next copy, byte for byte, even if that isn't a worksheet, and a notice names
the copy. None is made if by then the file is missing, or holds this window's own version. If the copy
can't be written, the file is left alone, the warning says why, and you can press `w` again.

## Names

A name that's accepted from a form is tidied first. U+200B, U+2060, U+FEFF and U+00AD are dropped,
each run of spaces or no-break spaces (U+00A0) becomes one space, and the ends are trimmed. Apart from
case, and how an accent was typed, any other difference still counts. So two names can look the same
if one has another kind of space or invisible character, or a letter from another alphabet. The names
in a file are read as they are, so a tidy name can also look like an untidy one that's already there.

A name that doesn't fit in a table, a checklist or a form's list of areas loses its middle, as in
"Fire Protecti…strict No. 12". Its start and its end share the room as evenly as whole characters allow,
and any odd column goes to the start. So names that differ only in the middle can still read alike. The
file and the export have every name whole.

## What's proved

The rates, for any worksheet:

- No area's combined rate is above the cap.
- A district's needed rate is the most whole units that don't raise more than it asked for, or zero if
  it has nothing to tax. Its rate is a whole number of units too, and no higher.
- Its protected part is the most whole units that pass neither its protected rate nor its needed rate.
- No district is cut while all its areas have room for another unit.
- The area named for a cut is the first of the district's areas that was full at its turn, in the order
  given under "Ranks and protected rates". With no shared rank and no protection, that's the area where
  the later districts leave the least room, or in a tie the first.
- Ranks are cut in order. In the area named for a cut, no district of an earlier rank keeps more than
  its protected part.
- Protected parts are cut last. If a district is below its protected part, then in the area named for
  its cut no district is above its own, and those of earlier ranks get nothing.
- A rank shares a cut fairly, to within a unit. In the area named for the cut, no other district of the
  rank keeps a larger fraction of its part than the cut one would with one more unit. That compares
  their protected parts if the cut one is below its own, and otherwise their unprotected parts.

The figures that come from those rates:

- What a district raises and its shortfall add up to its request. If it has anything to tax, the
  shortfall is its loss to the cap plus its loss to rounding. The totals are the sums over all
  districts. Every shortfall has a cause, which is CAP just when the rate is below the needed rate.
- An area's Needed and Combined are the sums over its districts, and its Room is the cap less
  Combined. It's AT CAP just when one more unit wouldn't fit. An area that's named for a cut always is.
- A bill's total is the home's value times the combined rate, to the nearest cent. Its lines, one for
  each district that covers the home, add up to that total.
- Each line is the value times that district's one rate, rounded up or down to a cent. Those with the
  largest fractions of a cent are the ones rounded up, and in a tie the earlier district's.
- A home's "With no cap" is its value times the needed rates, to the nearest cent. It saves that less
  its bill, which is never negative, and is zero if none of its districts was cut.
- A bill's two installments come to its total, and the first equals the second or is one cent more.
- A line's halves come to its tax, differ by at most a cent, and are never negative. Each column of
  halves adds up to its installment. Of the lines with an odd cent, it's the earlier ones that put it
  in the 1st half.

Changes to a worksheet:

- Adding, editing, moving or deleting a row, or accepting a checklist, does that and leaves all else
  as it was. Setting the cap and unit changes no row.
- Deleting an area leaves every home in the area that it was in, and every district with the rest of
  its areas and no others. It's refused just when a home is in the area.
- Joining or splitting ranks changes only whether that district shares with the one above, and is
  refused just on the first row. Protecting a district changes only its protected rate.
- Moving or deleting a district doesn't change which of the others share a rank. One that's moved ends
  up alone. It leaves its shared rank, or else passes one whole neighboring rank, if there is one.
- No district or home refers to an area that isn't in the worksheet. No two districts, or two areas,
  share a name, though two homes can.
- A change that's refused for one of those reasons changes nothing.

Files, of which only these parts are proved:

- Every change, undo and redo marks the worksheet as needing a save. A save that fails leaves that mark.
- Only a save, a copy or an export writes to a file.
- An export replaces a file only after `y`, and after checking that it isn't the worksheet.
- Only `w` gives a save permission to write over a change that was made elsewhere, and only for bytes
  that it has already written to a copy. That a save notices such a change, and stops unless it has
  permission for just those bytes, is only tested. Another kind of program, such as an editor, can still
  lose a write that it makes in the instant before a save replaces the file.
- A copy is written only under a name that's free.
- If the last save of a run fails, the program tries to write a copy, and prints just when that fails
  too. That the copy or the printout holds your work is only tested. A printout is lost if the terminal
  has closed.

## What's only tested

The proofs of the figures stop at the numbers. Formatting them, putting each in its column, and the
sentences that explain a cut are tested: all three tabs and the export are compared with a plain
version, for generated counties with amounts, caps and units of any size. A script checks the export
of a county of 1,500 districts and 5,000 areas with exact fractions. The mark and the words for a
protected rate, and who is said to share a cut, are tested in the same way. So are the
installments on the screen, and the example's bills are checked to fit whole at 80 by 24.

That the rates are worked out quickly, or at all, is only tested. They're compared with handing out
single units, and a script times changes to 200 districts in one rank over 1,000 areas.

The proofs of a change start from the row and the values that it's given. That the keys choose the
right change and row, what a form opens with, and undo and redo are tested, mostly against a plain
model. So are the rows that undo and redo select, reading typed numbers, tidying names, and which
spellings count as the same name. That a form accepts what's valid, and refuses the rest without
changing anything, is only tested too.

That your work reaches the file, and opens as you left it, is tested and not proved. Saving is tried
with a full or failing disk, a power cut, signals, two runs on one file, and a file that's replaced or
removed while it's open. That an export doesn't take the place of a worksheet that has no file yet is
tested too.

Where a copy goes, its number, the closing message and the notice are tested. So is that each way of
ending, and a signal that comes meanwhile, lets the last save run. Keeping a copy is tried with a
failing disk, links and files in its way, and several windows that end at once. A script closes a real
terminal on unsaved changes. `w` is tried with any bytes in the file, a failing disk, a power cut, and
several windows that press it at once.

Overflow, and that a row exists, are checked at run time. The proofs don't rule out a panic.
