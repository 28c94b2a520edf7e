// Made-up boats and forecasts to start from.
import ./clock { hours_in_day }
import ./job { Boat }
import ./limits { Limits }
import ./weather { Forecast, Limit, Waves, Weather, Wind }

pub const sample_fleet: List<Boat> = [
  Boat {
    name: "Catamaran",
    knots: 24,
    limits: Limits {
      sailing: Limit { wind: 18, waves: 2.2 },
      climbing: Limit { wind: 15, waves: 1.5 },
      lifting: Limit { wind: 10, waves: 1.6 },
      inside: Limit { wind: 17, waves: 2.2 },
      outside: Limit { wind: 9, waves: 1.8 },
      leaving: Limit { wind: 15, waves: 1.4 },
    },
  },
  Boat {
    name: "Heavy SWATH",
    knots: 17,
    limits: Limits {
      sailing: Limit { wind: 20, waves: 3 },
      climbing: Limit { wind: 17, waves: 2 },
      lifting: Limit { wind: 11, waves: 2 },
      inside: Limit { wind: 17, waves: 3 },
      outside: Limit { wind: 9, waves: 2.2 },
      leaving: Limit { wind: 17, waves: 1.9 },
    },
  },
  Boat {
    name: "Fast launch",
    knots: 36,
    limits: Limits {
      sailing: Limit { wind: 14, waves: 1.6 },
      climbing: Limit { wind: 12, waves: 1.2 },
      lifting: Limit { wind: 9, waves: 1.1 },
      inside: Limit { wind: 14, waves: 1.6 },
      outside: Limit { wind: 9, waves: 1.3 },
      leaving: Limit { wind: 12, waves: 1.1 },
    },
  },
]

pub table Outlook | label: Str {
  closing         | "Closing window"
  squall          | "Midday squall"
  easing          | "Easing swell"
  settled         | "Settled"
}

pub fn Outlook.forecast(self) -> Forecast {
  match self {
    :closing => forecast_of(
      [
        12.4, 12, 11.5, 10.8, 10.1, 9.3, 8.4, 7.6, 7, 6.8, 7.4, 8.6, 10.4, 9.2, 8.8, 9.6, 11.2,
        12.8, 14.3, 15.8, 17.2, 18.6, 19.4, 19,
      ],
      [
        2.1, 2, 1.9, 1.8, 1.7, 1.6, 1.4, 1.2, 1, 0.9, 0.9, 1, 1.1, 1.2, 1.3, 1.4, 1.5, 1.7, 2,
        2.3, 2.6, 2.8, 2.9, 3,
      ],
    )
    :squall => forecast_of(
      [
        6, 6.2, 6.1, 6.4, 6.6, 6.8, 7, 7.3, 7.8, 8.6, 9.8, 13.5, 17.6, 14.2, 9.7, 8.4, 7.6, 7.1,
        6.8, 6.5, 6.3, 6, 5.8, 5.6,
      ],
      [
        0.8, 0.8, 0.8, 0.8, 0.8, 0.9, 0.9, 0.9, 1, 1, 1.2, 1.5, 1.9, 1.8, 1.5, 1.3, 1.2, 1.1, 1, 1,
        0.9, 0.9, 0.8, 0.8,
      ],
    )
    :easing => forecast_of(
      [
        17.5, 17, 16.2, 15.4, 14.5, 13.6, 12.6, 11.7, 10.8, 10, 9.3, 8.7, 8.1, 7.6, 7.2, 6.8, 6.5,
        6.2, 6, 5.8, 5.7, 5.6, 5.5, 5.5,
      ],
      [
        3.2, 3.1, 3, 2.8, 2.7, 2.5, 2.3, 2.1, 1.9, 1.8, 1.6, 1.5, 1.4, 1.3, 1.2, 1.2, 1.1, 1, 1,
        0.9, 0.9, 0.9, 0.8, 0.8,
      ],
    )
    :settled => forecast_of(
      [
        4.2, 4, 3.8, 3.7, 3.8, 4, 4.3, 4.7, 5.1, 5.6, 6, 6.4, 6.8, 7, 7.1, 7, 6.7, 6.2, 5.7, 5.2,
        4.8, 4.5, 4.3, 4.2,
      ],
      [
        0.6, 0.6, 0.5, 0.5, 0.5, 0.5, 0.5, 0.6, 0.6, 0.6, 0.7, 0.7, 0.8, 0.8, 0.8, 0.8, 0.8, 0.8,
        0.7, 0.7, 0.7, 0.6, 0.6, 0.6,
      ],
    )
  }
}

fn forecast_of(wind: [Wind; hours_in_day], waves: [Waves; hours_in_day]) -> Forecast {
  Forecast {
    hours: List.filled_by(hours_in_day, hour => Weather { wind: wind[hour], waves: waves[hour] }),
  }
}
