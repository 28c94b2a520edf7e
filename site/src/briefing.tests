import ./helpers { conditions_of, for_tomorrow, job_with, setup_for }
import ./plan { Stage }
import ./shortlist { shortlist }

test "a briefing gives each piece of a paused stage, the waiting and the closest call" {
  work = Stage { name: "Hoist", activity: :lifting, length: 4, can_pause: true }
  job = Job { ..job_with(1, :lifting, 4), work: [work] }
  setup = setup_for(conditions_of("..w..")).worsened(10)
  expect briefing(shortlist([job], setup)[0].plan, job, setup, 10, for_tomorrow) == """
    A01: Job 1 (Test), Tuesday 2 March
    These times are for this job as a trip of its own. In a day with other jobs, go by the day's briefing.
    Sail at 06:00, home at 11:00, with 1 h of waiting.

    06:00–07:00  Sail out (unbroken, up to 18.0 m/s · 2.5 m)
    07:00–07:30  Climb aboard (unbroken, up to 15.0 m/s · 1.5 m)
    07:30–08:00, 09:00–09:30  Hoist (can pause, up to 10.0 m/s · 1.8 m)
    09:30–10:00  Leave the turbine (unbroken, up to 16.0 m/s · 1.2 m)
    10:00–11:00  Sail home (unbroken, up to 18.0 m/s · 2.5 m)

    This supposes weather 10% worse than forecast.
    The limits for leaving hold for the whole stay, 07:30–10:00.
    The last chance to leave is 09:30, as planned, so there's no time in hand.
    The closest call is leaving at 09:30, in waves of 1.1 m against a limit of 1.2 m.
    """
}
