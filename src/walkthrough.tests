// The steps in README.md, and what it says that the clerk will see.
import server/scenarios { read_file }
import ./clerks { up }
import ./windows { open, press, screen, with_county }

const rates_shown = """
  ╭ Districts, first to be trimmed at the top ───────────────────────────────────╮
  │# District                          Request Needed   Rate  Shortfall Cause    │
  │1 Fire                             8,000.00  2.000  1.000   4,000.00 CAP      │
  │2 Town                             5,000.00  5.000  5.000       0.00          │
  │3 School                          40,000.00 10.000 10.000       0.00          │
  │In all, they raise $49,000.00 and are short $4,000.00.                        │
  ╰──────────────────────────────────────────────────────────────────────────────╯
  ╭ Fire ────────────────────────────────────────────────────────────────────────╮
  │ Raises $4,000.00 on $4,000,000.00 of value in 2 areas.                       │
  │ Loses $4,000.00 to the cap, and $0.00 to rounding.                           │
  │ Cut by 1.000 to keep Village within the cap. The cut also reaches Farms.     │
  ╰──────────────────────────────────────────────────────────────────────────────╯
  """

const bill_shown = """
  ╭ Bill for Farmhouse ──────────────────────────────────────────────────────────╮
  │District                             Needed   Rate      Tax 1st half 2nd half │
  │Fire                                  2.000  1.000   250.00   125.00   125.00 │
  │School                               10.000 10.000 2,500.00 1,250.00 1,250.00 │
  │                    Total $2,750.00   1st half $1,375.00   2nd half $1,375.00 │
  ╰──────────────────────────────────────────────────────────────────────────────╯
  """

const exported = """
  Trim order,District,Taxable value,Request,Needed per $1000,Rate per $1000,Raises,Shortfall,Lost to cap,Lost to rounding,Note,Protected per $1000
  1,Fire,4000000.00,8000.00,2.000,1.000,4000.00,4000.00,4000.00,0.00,Cut by the cap in Village,
  2,Town,1000000.00,5000.00,5.000,5.000,5000.00,0.00,0.00,0.00,,
  3,School,4000000.00,40000.00,10.000,10.000,40000.00,0.00,0.00,0.00,,
  """

test "the README's steps lead from an empty worksheet to its export" with scenarios {
  with_county(() => {
    levy = open("new.json --export rates.csv")
    levy.type_text("2aVillage\r1,000,000\raFarms\r3,000,000\r")
    levy.type_text("1aFire\r8,000\r a\raTown\r5,000\r  \raSchool\r40,000\r a\r")
    press(levy, "c16\r\r{up}{up}", "Cut by")
    for line in rates_shown.lines() { expect screen(levy).contains(line) }

    press(levy, "3aFarmhouse\r250,000\r", "Bill for")
    for line in bill_shown.lines() { expect screen(levy).contains(line) }

    levy.type_text("xq")
    expect levy.wait_for_exit(5s) == 0
    expect read_file("rates.csv") == "\u{feff}{exported.replace("\n", "\r\n")}\r\n"
  })
}
