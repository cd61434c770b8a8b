// Money is counted in whole pence, so nothing is rounded by accident.

// This is a billion pounds. No stamp comes near it, and it keeps every total far inside an Int.
pub const most_pence = 100_000_000_000

pub type Pence = Int where 0 <= it <= most_pence
pub type Stake = Int where 1 <= it <= most_pence

// Reads an amount such as "12", "£1,250.50", ".5" or "40p".
pub fn read_pence(text: Str) -> Pence? {
  if text.strip_suffix("p") is some(pence) { return Pence.of(try pence.parse_digits(10)) }

  amount = (text.strip_prefix("£") else text).trim()
  (whole, fraction) = amount.cut('.')
  decimals = fraction else "00"
  if amount.is_empty() or decimals.size is not 1..=2 { return none }

  digits = "{try without_commas(whole)}{decimals}{"0".repeat(2 - decimals.size)}"
  Pence.of(try digits.parse_digits(10))
}

// A comma may only mark off thousands, or "12,50" would be taken for £1,250.
fn without_commas(whole: Str) -> Text? {
  digits = whole.replace(",", "")
  if whole.has(',') and (try digits.parse_digits(10)).with_commas() != whole { return none }
  digits
}

pub fn pounds(pence: Int) -> Text {
  sign = if pence < 0 { "−" } else { "" }
  "{sign}£{(pence.abs() / 100).with_commas()}.{(pence.abs() % 100).zero_pad(2)}"
}
