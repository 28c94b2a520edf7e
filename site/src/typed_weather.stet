// A wind or a wave height as the lead types or pastes it, with any number of decimals.
import decimal
import unicode
import ./weather { Tenths, Waves, Wind }

// Exactly what she gave, which is `digits` tenths, times ten to the `power`.
data Number { is_negative: Bool, digits: Text, power: Int }
  where digits.bytes.all(digit => digit.is_digit())

pub fn read_wind(text: Str) -> Wind? { Wind.of(try rounded_up(try number_in(text))) }
pub fn read_waves(text: Str) -> Waves? { Waves.of(try rounded_up(try number_in(text))) }

fn number_in(text: Str) -> Number? {
  with_point = unicode.trim(text).replace(",", ".")
  parts = try decimal.split(with_point)
  Number { is_negative: parts.is_negative, digits: parts.digits(), power: parts.scale() + 1 }
}

// The nearest tenth won't do, since waves of 1.44 m would then pass a limit of 1.4 m. This is none
// for a number that's below zero, or too large to count.
fn rounded_up(number: Number) -> Tenths? {
  digits = number.digits.bytes
  if digits.all(digit => digit == '0') { return 0 }
  if number.is_negative { return none }

  kept = max(0, digits.size + min(number.power, 0))
  var tenths = if kept == 0 { 0 } else { try digits[..kept].parse_digits(10) }
  for _ in 0..number.power { tenths = try tenths.checked_mul(10) }
  if digits[kept..].any(digit => digit != '0') { tenths = try tenths.checked_add(1) }
  Tenths.units(tenths)
}
