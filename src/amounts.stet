// Dollars and tax rates: how they're typed, counted and shown.
//
// A rate is in dollars per $1,000 of taxable value, which is also called mills.
import decimal

// What the clerk enters. Usd stops below a trillion so that any value times any rate fits an i128.
pub type Dollars = Decimal(2)
pub type Mills = Decimal(6)
pub type Usd = Dollars where 0 <= it <= 999_999_999_999.99
pub type Cap = Mills where 0 <= it <= 1000
pub type ProtectedRate = Mills where 0 <= it <= 1000  // Zero means none.
pub type Unit = Mills where 0 < it <= 1000

// What's worked out from it. A large request on a tiny area needs a rate too large for an Int.
pub type Cents = i128
pub type Rate = i128  // in millionths of a mill

// Cents of value times a Rate, divided by this, is cents of tax.
pub const rate_scale = 1_000_000_000

const dollar_places = 2
const rate_places = 6

// Reads dollars as people type them, such as 1250000 or $1,250,000.00.
pub fn read_usd(typed: Str) -> Usd? {
  digits = try plain_number(typed.trim().trim_prefix("$"), dollar_places)
  Usd.of(try Dollars.read(digits))
}

pub fn read_cap(typed: Str) -> Cap? { Cap.of(try read_mills(typed)) }

pub fn read_protected_rate(typed: Str) -> ProtectedRate? { ProtectedRate.of(try read_mills(typed)) }

pub fn read_unit(typed: Str) -> Unit? { Unit.of(try read_mills(typed)) }

// A comma in a rate, as in 1,000 or 0,001, is too likely to be meant as a decimal point.
fn read_mills(typed: Str) -> Mills? {
  if typed.has(',') { return none }
  Mills.read(try plain_number(typed.trim(), rate_places))
}

// Returns the number without its commas. They have to be between thousands, so that a slip such as
// 12,50 isn't read as 1250. Zeros count as places too, so that 610.000 isn't read as $610.
fn plain_number(typed: Str, max_places: Int) -> Text? {
  digits = typed.replace(",", "")
  if not digits.bytes.all(byte => byte.is_digit() or byte == '.') { return none }
  if typed.has(',') and (typed != digits.with_commas() or typed.starts_with("0")) { return none }
  if digits.cut('.') is (_, some(places)) and places.size > max_places { return none }
  if digits.starts_with(".") and digits.size > 1 { "0{digits}" } else { digits }
}

pub fn plain_dollars(amount: Cents) -> Text { decimal.text(amount, dollar_places) }

pub fn dollars(amount: Cents) -> Text { plain_dollars(amount).with_commas() }

// Shows a rate with as many places as the unit has, or more if that would hide a digit.
pub fn mills(rate: Rate, unit: Unit) -> Text {
  var shown = rate, step = unit.units, places = rate_places
  while places > 0 and shown % 10 == 0 and step % 10 == 0 {
    shown /= 10
    step /= 10
    places -= 1
  }

  decimal.text(shown, places)
}
