// Each thing that a crew does has weather limits of its own.
import ./weather { Limit }

pub table Activity | label: Str {
  sailing          | "Sailing"
  climbing         | "Climbing aboard"
  lifting          | "Lifting"
  inside           | "Work inside"
  outside          | "Work outside"
  leaving          | "Leaving"
}

pub data Limits {
  sailing: Limit,
  climbing: Limit,
  lifting: Limit,
  inside: Limit,
  outside: Limit,
  leaving: Limit,
}

pub fn Limits.of(self, activity: Activity) -> Limit {
  match activity {
    :sailing => @sailing
    :climbing => @climbing
    :lifting => @lifting
    :inside => @inside
    :outside => @outside
    :leaving => @leaving
  }
}

pub fn Limits.set(edit self, activity: Activity, limit: Limit) {
  claim @of(activity) == limit
  claim every other: Activity { other == activity or @of(other) == (old self).of(other) }

  match activity {
    :sailing => @sailing = limit
    :climbing => @climbing = limit
    :lifting => @lifting = limit
    :inside => @inside = limit
    :outside => @outside = limit
    :leaving => @leaving = limit
  }
}
