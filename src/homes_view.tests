// The sample homes, their bills and their installments, as the clerk reads them at 80 by 24.
import ./amounts { Usd }
import ./clerks { Clerk, clear, down }
import ./counties { cedar_county, county, named, small_county }
import ./worksheet { Home }

const heading = "District Needed Rate Tax 1st half 2nd half"

const bungalow: List<Text> = [
  "Library 0.652 0.000 0.00 0.00 0.00",
  "Valley Fire 1.904 1.446 271.05 135.53 135.52",
  "Town of Millbrook 4.816 4.816 902.76 451.38 451.38",
  "West Schools 12.292 12.292 2,304.14 1,152.07 1,152.07",
  "County 3.946 3.946 739.68 369.84 369.84",
  "Total $4,217.63 1st half $2,108.82 2nd half $2,108.81",
]

// Types the keys, and returns the bill's lines from below its heading to its total.
fn Clerk.bill(edit self, keys: Str) -> List<Text> {
  screen = @press(keys)
  top = screen.find_where(line => line == heading) else panic("the bill has its heading")
  end = screen.find_where(line => line.starts_with("Total ")) else panic("the bill has a total")
  screen[top + 1..end + 1].filter(line => not line.is_empty())
}

// Fire's rate is 2 mills, and School's is 9.
fn clerk_with_home(value: Usd) -> Clerk {
  var sheet =
    county(none, [("Town", 100_000_000)], [("Fire", 200_000, [0]), ("School", 900_000, [0])])
  sheet.put_home(none, Home { name: named("House"), value, area: 0 })
  Clerk(sheet)
}

test "a home shows its bill with and without the cap, and the lines that make it up" {
  var clerk = Clerk(small_county(16))
  screen = clerk.press("3{down}")
  expect screen[3..5] == [
    "Cottage Village 100,000.00 1,700.00 1,600.00 100.00",
    "Farmhouse Farms 250,000.00 3,000.00 2,750.00 250.00",
  ]
  expect screen.has("Fire 2.000 1.000 250.00 125.00 125.00")
  expect screen.has("School 10.000 10.000 2,500.00 1,250.00 1,250.00")
  expect screen.has("Total $2,750.00 1st half $1,375.00 2nd half $1,375.00")
}

test "each of the example's bills fits whole, with its installments" {
  var clerk = Clerk(cedar_county())
  expect clerk.bill("3") == bungalow
  expect clerk.bill(down) == [
    "Library 0.652 0.000 0.00 0.00 0.00",
    "Town of Millbrook 4.816 4.816 1,276.24 638.12 638.12",
    "West Schools 12.292 12.292 3,257.38 1,628.69 1,628.69",
    "County 3.946 3.946 1,045.69 522.85 522.84",
    "Total $5,579.31 1st half $2,789.66 2nd half $2,789.65",
  ]
  expect clerk.bill(down) == [
    "Valley Fire 1.904 1.446 452.31 226.16 226.15",
    "West Schools 12.292 12.292 3,844.94 1,922.47 1,922.47",
    "County 3.946 3.946 1,234.31 617.15 617.16",
    "Total $5,531.56 1st half $2,765.78 2nd half $2,765.78",
  ]
  expect clerk.bill(down) == [
    "Library 0.652 0.000 0.00 0.00 0.00",
    "Valley Fire 1.904 1.446 207.26 103.63 103.63",
    "East Schools 10.992 10.992 1,575.52 787.76 787.76",
    "County 3.946 3.946 565.59 282.80 282.79",
    "Total $2,348.37 1st half $1,174.19 2nd half $1,174.18",
  ]
}

test "a new home is in the area that's selected on the areas tab, and is billed there" {
  var clerk = Clerk(cedar_county())
  expect clerk.bill("2{down.repeat(3)}3aBarn\r$100,000\r") == [
    "Valley Fire 1.904 1.446 144.60 72.30 72.30",
    "West Schools 12.292 12.292 1,229.20 614.60 614.60",
    "County 3.946 3.946 394.60 197.30 197.30",
    "Total $1,768.40 1st half $884.20 2nd half $884.20",
  ]
  expect clerk.press("").has("Barn North Farms 100,000.00 1,814.20 1,768.40 45.80")
}

test "the halves follow a shared cut, and its undoing" {
  var clerk = Clerk(cedar_county())
  shared = clerk.bill("{down}s3")
  expect shared[..2]
    == ["Library 0.652 0.369 69.17 34.59 34.58", "Valley Fire 1.904 1.077 201.88 100.94 100.94"]
  expect shared[2..] == bungalow[2..]
  expect clerk.bill("u3") == bungalow
}

test "the installments follow the cap" {
  var clerk = Clerk(cedar_county())
  expect clerk.bill("3c{clear}\r\r") == [
    "Library 0.652 0.652 122.22 61.11 61.11",
    "Valley Fire 1.904 1.904 356.90 178.45 178.45",
    "Town of Millbrook 4.816 4.816 902.76 451.38 451.38",
    "West Schools 12.292 12.292 2,304.13 1,152.07 1,152.06",
    "County 3.946 3.946 739.68 369.84 369.84",
    "Total $4,425.69 1st half $2,212.85 2nd half $2,212.84",
  ]
}

test "an even bill is paid in equal halves, and a large one shows whole" {
  var clerk = clerk_with_home(150_000)
  expect clerk.bill("3") == [
    "Fire 2.000 2.000 300.00 150.00 150.00",
    "School 9.000 9.000 1,350.00 675.00 675.00",
    "Total $1,650.00 1st half $825.00 2nd half $825.00",
  ]
  expect clerk.bill("e\r{clear}25000000\r") == [
    "Fire 2.000 2.000 50,000.00 25,000.00 25,000.00",
    "School 9.000 9.000 225,000.00 112,500.00 112,500.00",
    "Total $275,000.00 1st half $137,500.00 2nd half $137,500.00",
  ]
}

test "a bill of a cent, or of nothing, still has two installments" {
  var clerk = clerk_with_home(1)
  expect clerk.bill("3") == [
    "Fire 2.000 2.000 0.00 0.00 0.00",
    "School 9.000 9.000 0.01 0.01 0.00",
    "Total $0.01 1st half $0.01 2nd half $0.00",
  ]
  expect clerk.bill("e\r{clear}0\r") == [
    "Fire 2.000 2.000 0.00 0.00 0.00",
    "School 9.000 9.000 0.00 0.00 0.00",
    "Total $0.00 1st half $0.00 2nd half $0.00",
  ]
}

test "a huge bill leaves no wide columns behind to cut the next one's names" {
  var clerk = Clerk(cedar_county())
  huge = clerk.bill("3e\r{clear}999999999999\r")
  expect huge[3] == "West …hools 12.292 12.292 12,291,999,999.99 6,145,999,999.99 6,146,000,000.00"
  expect clerk.bill("u") == bungalow
}
