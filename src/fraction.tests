test "whole numbers, fractions and decimals are read exactly, in lowest terms" {
  (typed, shown) = each(
    ("7", "7"),
    ("+7", "7"),
    ("-0", "0"),
    ("0/5", "0"),
    (" -6 / 16 ", "-3/8"),
    ("0.125", "1/8"),
    ("-.5", "-1/2"),
    ("2.", "2"),
    ("0.333", "333/1000"),
    ("-9223372036854775807", "-9223372036854775807"),
    ("10000000000000000000/30000000000000000000", "1/3"),
  )
  expect "{parse(typed)}" == shown
}

test "a value that fits is read, though it's written with more digits than an i128 has" {
  expect "{parse("0.5" + "0".repeat(59))}" == "1/2"
  expect "{parse("0.0000000000009094947017729282379150390625")}" == "1/1099511627776"
}

test "text that isn't a fraction is refused" {
  typed =
    each("", "-", ".", "--1", "-+1", "1/", "/2", "1/-2", "1/2/3", "1.5/2", "1.2.3", "1e3", "½")
  expect parse(typed) fails ParseError.malformed
}

expect parse("1/0") fails ParseError.zero_denominator

test "a number that doesn't fit is an overflow" {
  typed = each(
    "9223372036854775808",
    "-9223372036854775808",
    "1/9223372036854775808",
    "0.33333333333333333333",
    "9".repeat(50),
    "9".repeat(5001),
  )
  expect parse(typed) fails ParseError.overflow
}

test "a fraction reads back from its text, in lowest terms" (top: Numerator, bottom: Denominator) {
  value = reduced(top, bottom)
  expect value.numerator.gcd(value.denominator) == 1
  expect parse("{value}") == value
}

test "a fraction reads the same with any factor above and below" (
  top: Numerator,
  bottom: Denominator,
  base: Denominator,
  power: u8,
) {
  factor = Integer.from_int(base).pow(power)
  expect parse("{factor.mul_int(top)}/{factor.mul_int(bottom)}") == reduced(top, bottom)
}

type Places = Int where 0 <= it <= 62

// A whole number over 2^places has just that many decimal places.
test "a decimal reads the same with any zeros after it" (top: u32, places: Places, zeros: u8) {
  digits = "{Integer.from_int(5).pow(places).mul_int(top)}".pad_start(places, '0')
  point = digits.size - places
  expect parse("{digits[..point]}.{digits[point..]}{"0".repeat(zeros)}")
    == reduced(top, 2.pow(places))
}

test "no text makes the parser panic" (text: Text) {
  _ = parse(text) catch _ { zero }
}

test "sums and products are exact" {
  expect parse("1/6").add(parse("1/3")) == parse("1/2")
  expect parse("-1/2").add(parse("1/2")) == zero
  expect parse("-2/3").multiply(parse("9/4")) == parse("-3/2")
  expect not parse("0.333333333333333333").equals(parse("1/3"))
}

test "a result that doesn't fit is an overflow" {
  largest = parse("9223372036854775807")
  expect largest.add(one) fails Overflow {}
  expect parse("-9223372036854775807").add(parse("-1")) fails Overflow {}
  expect parse("1/4294967296").multiply(parse("1/4294967296")) fails Overflow {}
}

test "a result that fits once it's reduced isn't an overflow" {
  expect parse("9223372036854775807/2").multiply(parse("2/9223372036854775807")) == one
  expect parse("1/9223372036854775807").add(parse("9223372036854775806/9223372036854775807")) == one
}

test "no sum or product panics" (x: Fraction, y: Fraction) {
  _ = x.add(y) catch Overflow {} { zero }
  _ = x.multiply(y) catch Overflow {} { zero }
}
