// A wind or a wave height as the lead types or pastes it, with any number of decimals.
import decimal
import unicode
import ./weather { Limit, Tenths, Waves, Weather, Wind }

// Exactly what she gave, which is `digits` tenths, times ten to the `power`.
data Number { is_negative: Bool, digits: Text, power: Int }
  where digits.bytes.all(digit => digit.is_digit())

// The number is the fraction `above` over `below`, in tenths.
spec fn Number.above(self) -> Int {
  size = value_of_digits(@digits.bytes, 10) * Int(10).power(max(@power, 0))
  if @is_negative { -size } else { size }
}

spec fn Number.below(self) -> Int { Int(10).power(max(-@power, 0)) }

spec fn Number.is_at_most(self, tenths: Int) -> Bool { @above() <= tenths * @below() }
spec fn Number.is_exactly(self, tenths: Int) -> Bool { @above() == tenths * @below() }
spec fn Number.is_from_0_to(self, tenths: Int) -> Bool { @above() >= 0 and @is_at_most(tenths) }

spec fn Number.rounds_up_to(self, tenths: Int) -> Bool {
  @is_at_most(tenths) and not @is_at_most(tenths - 1)
}

pub fn read_wind(text: Str) -> Wind? {
  claim (result is not none) == (number_in(text) is some(number) and number.is_from_0_to(600))
  claim if result is some(wind) and number_in(text) is some(number) {
    number.rounds_up_to(wind.units)
  }

  Wind.of(try rounded_up(try number_in(text)))
}

pub fn read_waves(text: Str) -> Waves? {
  claim (result is not none) == (number_in(text) is some(number) and number.is_from_0_to(200))
  claim if result is some(waves) and number_in(text) is some(number) {
    number.rounds_up_to(waves.units)
  }

  Waves.of(try rounded_up(try number_in(text)))
}

// Rounding never moves the weather to the other side of a limit.
pub proof fn a_limit_judges_what_was_given(wind_text: Str, waves_text: Str, limit: Limit) {
  claim if read_wind(wind_text) is some(wind) and read_waves(waves_text) is some(waves) {
    number_in(wind_text) is some(given_wind)
      and number_in(waves_text) is some(given_waves)
      and limit.allows(Weather { wind, waves })
        == (given_wind.is_at_most(limit.wind.units) and given_waves.is_at_most(limit.waves.units))
  }
}

pub proof fn a_tenth_is_kept(text: Str, tenth: Tenths) {
  require number_in(text) is some(number) and number.is_exactly(tenth.units)
  claim if 0 <= tenth <= 60 { read_wind(text) is some(wind) and wind == tenth }
  claim if 0 <= tenth <= 20 { read_waves(text) is some(waves) and waves == tenth }
}

fn number_in(text: Str) -> Number? {
  with_point = unicode.trim(text).replace(",", ".")
  parts = try decimal.split(with_point)
  Number { is_negative: parts.is_negative, digits: parts.digits(), power: parts.scale() + 1 }
}

// The nearest tenth won't do, since waves of 1.44 m would then pass a limit of 1.4 m. This is none
// for a number that's below zero, or too large to count.
fn rounded_up(number: Number) -> Tenths? {
  claim (result is not none) == number.is_from_0_to(Int.max_value())
  claim if result is some(tenth) { number.rounds_up_to(tenth.units) }

  digits = number.digits.bytes
  proof digits_are_bounded(digits)
  if digits.all(digit => digit == '0') { return 0 }
  if number.is_negative { return none }
  if number.power < 0 {
    return Tenths.units(try without_places(digits, -number.power))
  }

  var tenths = try digits.parse_digits(10)
  for place in 0..number.power {
    invariant tenths == value_of_digits(digits, 10) * Int(10).power(place)

    proof power_grows_with_exponent(10, place + 1, number.power)
    tenths = try tenths.checked_mul(10)
  }

  Tenths.units(tenths)
}

// Drops the last `places` digits, and adds one unless they were all zeros.
fn without_places(digits: [u8], places: Int) -> Int? {
  proved require places > 0 and digits.all(digit => digit.is_digit())
  spec value = value_of_digits(digits, 10)
  spec unit = Int(10).power(places)
  claim (result is not none) == (value <= Int.max_value() * unit)
  claim if result is some(count) { (count - 1) * unit < value <= count * unit }

  kept = max(0, digits.size - places)
  proof digits_split(digits, kept)
  proof digits_are_bounded(digits[kept..])
  proof power_grows_with_exponent(10, digits.size - kept, places)
  whole = if kept == 0 { 0 } else { try digits[..kept].parse_digits(10) }
  if digits[kept..].all(digit => digit == '0') { whole } else { whole.checked_add(1) }
}

proof fn digits_are_bounded(digits: [u8]) {
  require digits.all(digit => digit.is_digit())
  claim value_of_digits(digits, 10) < Int(10).power(digits.size)
  claim (value_of_digits(digits, 10) == 0) == digits.all(digit => digit == '0')

  if digits.size > 0 { digits_are_bounded(digits[..digits.size - 1]) }
}

proof fn digits_split(digits: [u8], at: Int) {
  require 0 <= at <= digits.size
  claim value_of_digits(digits, 10)
    == value_of_digits(digits[..at], 10) * Int(10).power(digits.size - at)
      + value_of_digits(digits[at..], 10)

  if at < digits.size { digits_split(digits[..digits.size - 1], at) }
}
