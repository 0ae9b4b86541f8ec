// Numbers that add up exactly.
import big { Integer }
import ./value { Value }

// A number can be added if it has at most this many digits on each side of the point.
const most_digits = 30

const zeros = ascii_set("0")
const exponent_marks = ascii_set("eE")

// A unit is a 1 in the last place that a number can have.
pub data Amount { units: Integer }

// Returns none unless the value is a number that can be added.
pub fn Amount.of(value: Value) -> Amount? {
  Amount { units: Integer.parse_decimal(try units_in(value)) else panic("they're digits") }
}

// This is quicker than making the amount.
pub fn is_addable(value: Value) -> Bool { units_in(value) is not none }

// The digits of a number's units, after its sign.
fn units_in(value: Value) -> Text? {
  :number(written) = value else return none
  (mantissa, exponent) = written.trim_prefix("-").cut_in(exponent_marks)
  (whole, fraction) = mantissa.cut('.')
  all: Text = whole + (fraction else "")
  digits = all.trim_chars(zeros)
  if digits.is_empty() { return "0" }

  // An exponent that's too long for an Int is far outside the limit.
  shift = try (exponent else "0").to_int()
  leading_zeros = all.size - all.trim_start_chars(zeros).size
  before_point = try shift.checked_add(whole.size - leading_zeros)
  if not (digits.size - most_digits <= before_point <= most_digits) { return none }
  "{if written.starts_with("-") { "-" } else { "" }}{digits.pad_end(before_point + most_digits, '0')}"
}

pub fn total(amounts: [Amount]) -> Amount {
  claim result.units.value() == amounts.sum(amount => amount.units.value())

  var units = Integer.from_int(0)
  for amount in amounts { units = units.add(amount.units) }
  Amount { units }
}

// It has no exponent, and no trailing decimal zeros.
pub fn Amount.json(self) -> Text {
  digits = @units.magnitude.decimal().pad_start(most_digits + 1, '0')
  point = digits.size - most_digits
  whole: Text = "{if @units.negative { "-" } else { "" }}{digits[..point]}"
  fraction = digits[point..].trim_end_chars(zeros)
  if fraction.is_empty() { whole } else { "{whole}.{fraction}" }
}
