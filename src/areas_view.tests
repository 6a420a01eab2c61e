// The areas tab, as the clerk reads it at 80 by 24.
import ./clerks { Clerk, down }
import ./counties { small_county }

test "an area shows its combined rate, and the cuts that reach it from elsewhere" {
  var clerk = Clerk(small_county(16))
  screen = clerk.press("2")
  expect screen[3..6] == [
    "Village 1,000,000.00 17.000 16.000 0.000 AT CAP",
    "Farms 3,000,000.00 12.000 11.000 5.000",
    "Hills 2,000,000.00 10.000 10.000 6.000",
  ]
  expect screen.has("Fire 2.000 1.000 this area")
  expect clerk.press(down).has("Fire 2.000 1.000 Village")
}
