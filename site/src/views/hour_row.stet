// One hour of the forecast, as a row of the sheet.
import fields
import ../clock { time_of_hour }
import ../typed_weather { read_waves, read_wind }
import ../weather { Weather }

// The cells are text, so that the grid takes any decimals. It refuses a whole paste at the first of
// these conditions that a row breaks. They're on the row, and the numbers are optional, since the
// grid would otherwise refuse a blank without saying what's needed.
pub data HourRow { hour: Size, time: Text, wind: Text?, waves: Text? }
  // If the times were merely skipped, a paste that began on one would put its waves in as wind.
  where time == time_of_hour(hour), "From: the times are fixed, so start at a wind cell.",
    read_wind(wind else "") is not none, "Wind (m/s): needs a number from 0 to 60.",
    read_waves(waves else "") is not none, "Waves (m): needs a number from 0 to 20."

pub HourRow is fields.Fields

pub fn HourRow.weather(self) -> Weather {
  Weather {
    wind: read_wind(@wind else "") else panic("a row's wind can be read"),
    waves: read_waves(@waves else "") else panic("a row's waves can be read"),
  }
}
