fn sum_of(numbers: Str) -> Text {
  total(numbers.words().map(it => Amount.of(:number(it)) else panic("it can't be added"))).json()
}

expect sum_of("0.1 0.2") == "0.3" and sum_of("1.50 2") == "3.5" and sum_of("0.5 99.5") == "100"
expect sum_of("9007199254740993 2e0") == "9007199254740995"
expect sum_of("-0.25 0.2") == "-0.05" and sum_of("-1.5 15E-1") == "0" and sum_of("-0 -0.0") == "0"

test "the longest numbers add up exactly, even to a longer one" {
  nines = "9".repeat(30)
  expect sum_of("{nines}.{nines} 1e-30") == "1{"0".repeat(30)}"
  expect sum_of("-1e+29 1e-30") == "-{nines[1..]}.{nines}"
}

test "only a number with at most 30 digits on each side can be added" {
  fitting = ["1e29", "-9.9e29", "0.001e32", "1e-30", "100e-32", "0e99999999999999999999"]
  expect fitting.all(it => is_addable(:number(it))) and is_addable(:number("1.{"0".repeat(40)}"))

  long = [
    "1e30", "-10e29", "1e-31", "1.5e-30", "1e9223372036854775807", "0.01e-9223372036854775808",
  ]
  expect not long.any(it => is_addable(:number(it)))
  expect not is_addable(
    :number(each("1e99999999999999999999", "1".repeat(31), "0.{"1".repeat(31)}"))
  )
  expect not is_addable(:text("7")) and not is_addable(:truth(true))
}

type Shift = Int where -8 <= it <= 8

// It's worth `digits` times 10 to the power of `power`, and has `places` digits after its point.
data Numeral { digits: i32, power: Shift, places: Shift }

fn Numeral.written(self) -> Text {
  (size, places) = (Int(@digits).abs(), max(@places, 0))
  fraction: Text = if places == 0 { "" } else { ".{(size % 10.pow(places)).zero_pad(places)}" }
  exponent: Text = if @power + places == 0 { "" } else { "e{@power + places}" }
  "{if @digits < 0 { "-" } else { "" }}{size / 10.pow(places)}{fraction}{exponent}"
}

test "a sum is what whole numbers give, however its terms are written" (numerals: List<Numeral>) {
  expected = numerals.sum(it => i128(it.digits) * 10.pow(it.power + 8))
  (whole, fraction) = sum_of(numerals.map(it => it.written()).join(" ")).cut('.')
  expect Integer.parse_decimal(whole + (fraction else "").pad_end(8, '0'))?.to_i128() == expected
  expect not (fraction is some(digits) and (digits.is_empty() or digits.ends_with("0")))
  expect whole.trim_prefix("-") == "0" or not whole.trim_prefix("-").starts_with("0")
}
