// Amounts of money, in whole cents.

// One amount from a statement. It's negative for a refund or a correction.
pub type Cents = Int

// A sum of amounts. It's wide enough for any number of lines that fit in memory.
pub type Total = i128

type Amount = Decimal(2)

// Reads an amount such as 12.50 or -3. A fraction of a cent is refused. So is an exponent, which is
// how a spreadsheet writes a number that it has rounded.
pub fn parse(text: Str) -> Cents? {
  if text.has('e') or text.has('E') { return none }
  (try Amount.read(text)).units
}

pub fn format(cents: Total) -> Text {
  sign = if cents < 0 { "-" } else { "" }
  size = if cents < 0 { -cents } else { cents }
  "{sign}{size / 100}.{Int(size % 100).zero_pad(2)}"
}

expect parse("12.5") == 1250 and parse("-3") == -300 and parse("0.010") == 1
expect parse(each("", "0.004", "1,000.00", "$5", "1.2E+11", "92233720368547758.08")) is none
expect format(-5) == "-0.05" and format(0) == "0.00" and format(123_450) == "1234.50"

test "an amount reads back as it was written" (cents: Cents) {
  expect parse(format(cents)) == cents
}
