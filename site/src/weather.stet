// The forecast, the limits that it's held to, and what it means for it to get worse.
import ./clock { hours_in_day }

pub type Tenths = Decimal(1)

// Wind is in meters a second, and waves are their significant height in meters.
pub type Wind = Tenths where 0 <= it <= 60, "must be from 0 to 60 m/s"
pub type Waves = Tenths where 0 <= it <= 20, "must be from 0 to 20 m"

// A limit stops short of the top of its scale, so weather that's capped there is over every limit.
pub type WindLimit = Tenths where 0 <= it <= 40, "must be from 0 to 40 m/s"
pub type WavesLimit = Tenths where 0 <= it <= 10, "must be from 0 to 10 m"

const top_wind: Tenths = 60
const top_waves: Tenths = 20

// How much worse than forecast the day may be supposed to turn out, in percent.
pub const max_worsening = 50
pub type Worsening = Int where 0 <= it <= max_worsening

pub table Measure | label: Str | unit: Str {
  wind            | "Wind"     | "m/s"
  waves           | "Waves"    | "m"
}

pub data Weather { wind: Wind, waves: Waves }
pub data Limit { wind: WindLimit, waves: WavesLimit }
pub data Forecast { hours: List<Weather> } where hours.size == hours_in_day

pub fn Weather.of(self, measure: Measure) -> Tenths {
  if measure == :wind { @wind } else { @waves }
}

pub fn Limit.text(self) -> Text { "{@wind} m/s · {@waves} m" }

// Weather that's exactly at a limit is within it.
pub fn Limit.allows(self, weather: Weather) -> Bool {
  weather.wind <= @wind and weather.waves <= @waves
}

// `after` is `before` with `percent` added, rounded up to a tenth, and no more than `top`.
spec fn is_raised(after: Tenths, before: Tenths, percent: Int, top: Tenths) -> Bool {
  exact = before.units * (100 + percent)
  after <= top and (after.units - 1) * 100 < exact and (exact <= after.units * 100 or after == top)
}

pub fn Weather.worsened(self, percent: Worsening) -> Weather {
  claim is_raised(result.wind, @wind, percent, 60) and is_raised(result.waves, @waves, percent, 20)

  // Rounding and capping never move the weather to the other side of a limit.
  claim every limit: Limit {
    limit.allows(result)
      == (@wind.units * (100 + percent) <= limit.wind.units * 100
        and @waves.units * (100 + percent) <= limit.waves.units * 100)
  }

  Weather {
    wind: min(raised(@wind, percent), top_wind),
    waves: min(raised(@waves, percent), top_waves),
  }
}

fn raised(value: Tenths, percent: Worsening) -> Tenths {
  Tenths.units((value.units * (100 + percent)).ceil_div(100))
}

pub fn Forecast.worsened(self, percent: Worsening) -> Forecast {
  claim every hour in 0..hours_in_day { result.hours[hour] == @hours[hour].worsened(percent) }

  Forecast { hours: @hours.map(weather => weather.worsened(percent)) }
}

// No hour of `worse` has less wind or lower waves than the same hour of `better`.
pub spec fn is_no_calmer(worse: Forecast, better: Forecast) -> Bool {
  every hour in 0..hours_in_day {
    worse.hours[hour].wind >= better.hours[hour].wind
      and worse.hours[hour].waves >= better.hours[hour].waves
  }
}

pub proof fn worsening_never_calms(forecast: Forecast, less: Worsening, more: Worsening) {
  require less <= more
  claim is_no_calmer(forecast.worsened(more), forecast.worsened(less))
  claim forecast.worsened(0) == forecast
}
