fn as_wind(text: Str) -> Text { read_wind(text).map(wind => "{wind}") else "refused" }
fn as_waves(text: Str) -> Text { read_waves(text).map(waves => "{waves}") else "refused" }

test "a number is rounded up, however little it's over a tenth" {
  expect ["7.46", "7,41", "8.999999999999998", "1.4000000000000001", "0.001", "1E-05"].map(as_wind)
    == ["7.5", "7.5", "9.0", "1.5", "0.1", "0.1"]
}

test "waves that are over a limit are still over it once they're rounded" {
  waves = read_waves("1.44") else panic("that's a wave height")
  expect not Limit { wind: 15, waves: 1.4 }.allows(Weather { wind: 0, waves })
}

test "a tenth is kept, however it's written" {
  text = each("7.5", "7,5", "7.50", "7,500", "+007.5", " 7.5\u{a0}", "7.50E+00", "75e-1", ",75e1")
  expect as_wind(text) == "7.5"
}

test "either side of the mark may be empty, and zero may have a sign" {
  expect ["7", "7.", "7,", ".5", ",5", "1e1", "0", "-0", "-0,00"].map(as_wind)
    == ["7.0", "7.0", "7.0", "0.5", "0.5", "10.0", "0.0", "0.0", "0.0"]
}

test "the ranges go by the number as it was given" {
  expect ["59.97", "60.000", "60.001", "60.06", "-0.001", "-0.06"].map(as_wind)
    == ["60.0", "60.0", "refused", "refused", "refused", "refused"]
  expect ["19.91", "20.000", "20.001", "-0.001"].map(as_waves)
    == ["20.0", "20.0", "refused", "refused"]
}

test "a blank, a word or a second mark is refused" {
  text = each(
    "",
    " ",
    ".",
    ",",
    "-",
    "gale",
    "NaN",
    "inf",
    "e1",
    "1e",
    "7.5 m/s",
    "1 0",
    "1,2,3",
    "1.2,3",
    "1,2.3",
    "1..2",
    "1,000.0",
    "7.46x",
  )
  expect read_wind(text) is none and read_waves(text) is none
}

test "there's no limit to a number's digits" {
  (zeros, nines) = ("0".repeat(5000), "9".repeat(5000))
  expect ["{zeros}7.5{zeros}", "7.5{zeros}1", "59.{nines}", "0e{nines}", "1e-{nines}"].map(as_wind)
    == ["7.5", "7.6", "60.0", "0.0", "0.1"]
  for text in ["60.{zeros}1", "-0.{zeros}1", nines, "1e{nines}", "922337203685477580.71"] {
    expect read_wind(text) is none
  }
}

type SomeTenths = Int where -20 <= it <= 620
type Thousandths = Int where 0 <= it < 100

// The model looks through the scale for the first tenth that's no lower.
test "a number in thousandths is read as a slow model has it" (
  tenths: SomeTenths,
  more: Thousandths,
  has_comma: Bool,
) {
  exact = tenths * 100 + more
  (sign, mark) = (if exact < 0 { "-" } else { "" }, if has_comma { "," } else { "." })
  text = "{sign}{exact.abs() / 1000}{mark}{(exact.abs() % 1000).zero_pad(3)}"
  for (top, found) in [(600, as_wind(text)), (200, as_waves(text))] {
    match List.filled_by(top + 1, step => step).first_where(step => step * 100 >= exact) {
      some(step) if exact >= 0 => expect found == "{step / 10}.{step % 10}"
      else => expect found == "refused"
    }
  }
}

test "every wind and wave height that the sheet can show reads back" {
  for units in 0..=600 {
    shown = "{Tenths.units(units)}"
    expect as_wind(shown) == shown and (units > 200 or as_waves(shown) == shown)
  }
}

test "any text is read or refused, and never breaks the page" (text: Text) {
  if read_waves(text) is some(waves) { expect as_wind(text) == "{waves}" }
}
