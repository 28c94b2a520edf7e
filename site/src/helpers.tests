// Conditions and jobs that tests can write down in a line.
import time { Date }
import ./backlog { Backlog }
import ./dating { Dating }
import ./desk { Desk }
import ./job { Boat, Crew, Job, Percent }
import ./setup { Setup }
import ./limits { Activity, Limits }
import ./plan { Conditions, Length, Shift, Stage }
import ./weather { Forecast, Limit, Weather, WindLimit }

pub fn date_of(text: Str) -> Date { Date.parse(text) else panic("it's a date") }

// A page test's clock starts on this day.
pub const test_today = date_of("2027-03-01")
pub const for_tomorrow = Dating { date: date_of("2027-03-02"), today: test_today }

// Every activity has different limits, so that mixing two up shows.
pub const test_limits = Limits {
  sailing: Limit { wind: 18, waves: 2.5 },
  climbing: Limit { wind: 15, waves: 1.5 },
  lifting: Limit { wind: 10, waves: 1.8 },
  inside: Limit { wind: 17, waves: 3 },
  outside: Limit { wind: 8, waves: 2.8 },
  leaving: Limit { wind: 16, waves: 1.2 },
}

pub table Sky | mark: Char | weather: Weather {
  calm        | '.'        | Weather { wind: 5, waves: 1 }
  windy       | 'w'        | Weather { wind: 12, waves: 1 }  // This stops lifting and work outside.
  choppy      | 'c'        | Weather { wind: 5, waves: 1.4 }  // This only stops leaving.
  swell       | 's'        | Weather { wind: 5, waves: 1.6 }  // This stops climbing aboard too.
  storm       | 'X'        | Weather { wind: 5, waves: 2.6 }  // This stops sailing.
}

// The shift begins at 06:00, and has an hour for each of `skies`. The night is calm.
pub fn conditions_with(skies: [Sky]) -> Conditions {
  hours = List.filled_by(24, hour => (skies.get(hour - 6) else Sky.calm).weather)
  Conditions {
    forecast: Forecast { hours },
    limits: test_limits,
    shift: Shift { start: 6, end: 6 + skies.size },
  }
}

// The same, with each hour written as its Sky's mark, as in "..ww.X".
pub fn conditions_of(marks: Str) -> Conditions {
  var skies = List<Sky>()
  for mark in marks.chars {
    skies.push(Sky.all.first_where(sky => sky.mark == mark) else panic("no sky has this mark"))
  }

  conditions_with(skies)
}

// A job that's an hour's sail away at 20 knots, and has one stage of work.
pub fn job_with(id: Int, activity: Activity, length: Length, percent_lost: Percent = 100) -> Job {
  Job {
    id,
    title: "Job {id}",
    turbine: "A0{id}",
    miles: 20,
    percent_lost,
    hands: 2,
    skills: [:mechanical],
    work: [Stage { name: "Work", activity, length }],
  }
}

// A lift between two short stages outside, which need less wind than it does.
pub fn roped_lift() -> Job {
  Job {
    ..job_with(1, :lifting, 4),
    work: [
      Stage { name: "Rig", activity: :outside, length: 1 },
      Stage { name: "Lift", activity: :lifting, length: 4 },
      Stage { name: "Unrig", activity: :outside, length: 2 },
    ],
  }
}

// A shift until 13:00, with these winds from 08:00. Three hours of more than 8 m/s keep a roped
// lift's crew aboard from before 08:00 until after 11:00.
pub fn conditions_with_winds(winds: [WindLimit]) -> Conditions {
  var conditions = conditions_of(".......")
  for i, wind in winds { conditions.forecast.hours[8 + i].wind = wind }
  conditions
}

// Two mechanics in a boat that makes 20 knots, with five days until the next chance.
pub fn setup_for(conditions: Conditions) -> Setup {
  Setup {
    forecast: conditions.forecast,
    boat: Boat { name: "Test", knots: 20, limits: conditions.limits },
    crew: Crew { hands: 2, skills: [:mechanical] },
    shift: conditions.shift,
    days_to_next: 5,
    miles_across: 3,
  }
}

// The same as a desk, on which the jobs are numbered from 1.
pub fn desk_for(conditions: Conditions, jobs: [Job]) -> Desk {
  Setup { forecast, boat, crew, shift, days_to_next, miles_across } = setup_for(conditions)
  Desk {
    forecast,
    date: for_tomorrow.date,
    fleet: [boat],
    chosen_boat: 0,
    crew,
    shift,
    days_to_next,
    miles_across,
    backlog: Backlog.of(jobs),
  }
}
