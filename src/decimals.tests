import big { Integer }

test "a decimal has six significant digits, and a tie goes away from zero" {
  (typed, shown) = each(
    ("0", "0"),
    ("-1", "-1"),
    ("1/2", "0.5"),
    ("100.001", "100.001"),
    ("-25360/2187", "~-11.5958"),
    ("19372/6561", "~2.9526"),
    ("1/512", "~0.00195313"),
    ("-1/1024", "~-0.000976563"),
    ("0.1234565", "~0.123457"),
    ("0.123456499999999999", "~0.123456"),
    ("99999.95", "~100000"),
    ("9223372036854775806/9223372036854775807", "~1"),
    ("9223372036854775807/9223372036854775806", "~1"),
  )
  expect text(fraction.parse(typed)) == shown
}

test "it's the rounded size that decides whether there's an exponent" {
  (typed, shown) = each(
    ("1/10000", "0.0001"),
    ("0.00009999996", "~0.0001"),
    ("0.00009999994", "~9.99999e-05"),
    ("1/30000", "~3.33333e-05"),
    ("-1/100000", "-1e-05"),
    ("120000", "120000"),
    ("999999.4", "~999999"),
    ("999999.5", "~1e+06"),
    ("1000000", "1e+06"),
    ("2500000", "2.5e+06"),
    ("15000000000", "1.5e+10"),
    ("9223372036854775807", "~9.22337e+18"),
    ("-9223372036854775807", "~-9.22337e+18"),
    ("1/9223372036854775807", "~1.0842e-19"),
  )
  expect text(fraction.parse(typed)) == shown
}

// A slow model of the rules for decimals in README.md and NOTES.md. It counts in units of 10^-60,
// which are so small that a fraction and a decimal that differ at all differ by many of them.
const places = 60

fn ten_to(power: Size) -> Integer { Integer.from_int(10).pow(power) }

fn units_of(value: Fraction) -> Integer {
  scaled = ten_to(places).mul_int(value.numerator.abs())
  (scaled.div_rem_floor(Integer.from_int(value.denominator)) else panic("it isn't 0")).quotient
}

// Keeps six digits, and goes up if the seventh is 5 or more.
fn rounded_by_hand(units: Integer) -> Integer {
  written = "{units}"
  kept = written[..6].to_int() else panic("they're digits")
  ten_to(written.size - 6).mul_int(if written[6] >= '5' { kept + 1 } else { kept })
}

fn check_against_model(value: Fraction) {
  shown = text(value)
  if value.numerator == 0 {
    expect shown == "0"
    return
  }

  wanted = rounded_by_hand(units_of(value))
  expect shown.starts_with("~") == (wanted != units_of(value))
  signed = shown.trim_prefix("~")
  expect signed.starts_with("-") == (value.numerator < 0)

  (number, exponent) = signed.trim_prefix("-").cut('e')
  (before, after) = number.cut('.')
  digits = Integer.parse_decimal(number.replace(".", "")) else panic("{shown} isn't a number")
  power = (exponent else "0").to_int() else panic("{shown} has a bad exponent")
  expect digits.mul(ten_to(places + power - (after else "").size)) == wanted

  is_plain = wanted.compare(ten_to(places - 4)) >= 0 and wanted.compare(ten_to(places + 6)) < 0
  expect (exponent is none) == is_plain
  expect before[0] != '0' or (is_plain and before == "0")
  if after is some(tail) { expect not tail.is_empty() and not tail.ends_with("0") }
  if exponent is some(tail) {
    expect before.size == 1 and tail.size == 3 and tail[0] is '+' | '-'
  }
}

test "any fraction reads back as the model rounds it" (value: Fraction) {
  check_against_model(value)
}

test "so do exact decimals, ties and their neighbors, at every size" {
  for power in 0..=36 {
    (above, below) = (10.pow(max(power - 18, 0)), 10.pow(max(18 - power, 0)))
    for middle in [1, -25, 123_456, 1_000_005, -1_234_565, 9_999_995, 999_999_500_000] {
      for digits in middle - 1..=middle + 1 {
        value = fraction.reduced(i128(digits) * above, below) catch fraction.Overflow {} {
          continue
        }

        check_against_model(value)
      }
    }
  }
}
