expect parse("1200") == 120_000
expect parse("1200.5") == 120_050
expect parse("-0.07") == -7
expect plain(-7) == "-0.07"
expect grouped(-123_456_789) == "-1,234,567.89"
expect signed(100_000) == "+1,000.00"
expect signed(0) == "0.00"

test "anything but an exact number of cents is refused" {
  expect parse(each("", "-", "1.005", "1,200", "$5", "1.2E+5", "1e2", "92233720368547758.08"))
    is none
}

test "an amount reads back as it was written" (cents: Int) {
  expect parse(plain(cents)) == i128(cents)
}

type Digit = Int where 1 <= it <= 9
type ZeroCount = Int where 0 <= it <= 50

test "a fraction of a cent is never rounded" (cents: Int, zeros: ZeroCount, digit: Digit) {
  expect parse("{plain(cents)}{"0".repeat(zeros)}{digit}") is none
}
