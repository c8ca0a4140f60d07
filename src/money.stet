// Amounts of money, and how they're read and written.

// An amount that's read fits in 64 bits, so no file is long enough to overflow a total.
pub type Cents = i128

type Dollars = Decimal(2)

// Reads an amount such as 1200, 1200.5 or -1200.50. A fraction of a cent is refused.
pub fn parse(text: Str) -> Cents? {
  dollars = try parse_decimal<Dollars>(text)
  i128(dollars.units)
}

// An exponent is refused, since a spreadsheet that writes 1.23E+11 has already dropped digits.
pub fn parse_decimal<D: Decimal>(text: Str) -> D? {
  if text.has('e') or text.has('E') { none } else { D.read(text) }
}

// Writes an amount as -1200.50.
pub fn plain(amount: Cents) -> Text {
  sign = if amount < 0 { "-" } else { "" }
  size = amount.abs()
  "{sign}{size / 100}.{Int(size % 100).zero_pad(2)}"
}

// Writes an amount as -1,200.50.
pub fn grouped(amount: Cents) -> Text { plain(amount).with_commas() }

// Writes a change as +1,200.50.
pub fn signed(amount: Cents) -> Text {
  if amount > 0 { "+{grouped(amount)}" } else { grouped(amount) }
}
