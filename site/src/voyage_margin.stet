// How much worse the forecast can get before a voyage's jobs no longer fit into one trip.
import ./ferry { any_voyage, go_together }
import ./job { Job }
import ./setup { Setup }
import ./voyage { Voyage, safe_in_calmer_weather }
import ./weather { Worsening, max_worsening, worsening_never_calms }

// Some safe voyage is for just these jobs, and sails at `departure` if that's given.
pub spec fn fit_one_trip(jobs: [Job], departure: Int?, setup: Setup) -> Bool {
  any voyage: Voyage { voyage.answers(jobs, departure, setup) }
}

// The furthest that the slider can go with the jobs still fitting into one trip.
pub fn voyage_margin(jobs: [Job], departure: Int?, setup: Setup) -> Worsening? {
  proved require go_together(jobs, setup)
  claim every percent: Worsening {
    fit_one_trip(jobs, departure, setup.worsened(percent))
      == (result is some(most) and percent <= most)
  }

  // A trip that has become unsafe never comes back, so the range can be halved.
  var holds = -1, breaks = max_worsening + 1
  while breaks - holds > 1 {
    invariant -1 <= holds < breaks <= max_worsening + 1
    invariant every percent: Worsening {
      (if percent <= holds { fit_one_trip(jobs, departure, setup.worsened(percent)) })
        and (if percent >= breaks { not fit_one_trip(jobs, departure, setup.worsened(percent)) })
    }

    middle: Worsening = (holds + breaks) / 2
    prove every other: Worsening {
      (if other <= middle and fit_one_trip(jobs, departure, setup.worsened(middle)) {
        fit_one_trip(jobs, departure, setup.worsened(other))
      })
        and (if middle <= other and fit_one_trip(jobs, departure, setup.worsened(other)) {
          fit_one_trip(jobs, departure, setup.worsened(middle))
        })
    } by {
      never_comes_back(jobs, departure, setup, other, middle)
      never_comes_back(jobs, departure, setup, middle, other)
    }

    if any_voyage(jobs, departure, setup.worsened(middle)) is none {
      breaks = middle
    } else {
      holds = middle
    }
  }

  Worsening.of(holds)
}

proof fn never_comes_back(
  jobs: [Job],
  departure: Int?,
  setup: Setup,
  less: Worsening,
  more: Worsening,
) {
  claim if less <= more and fit_one_trip(jobs, departure, setup.worsened(more)) {
    fit_one_trip(jobs, departure, setup.worsened(less))
  }

  prove every voyage: Voyage {
    if less <= more and voyage.answers(jobs, departure, setup.worsened(more)) {
      voyage.answers(jobs, departure, setup.worsened(less))
    }
  } by {
    worsening_never_calms(setup.forecast, less, more)
    safe_in_calmer_weather(voyage, setup.worsened(less), setup.forecast.worsened(more))
  }
}
