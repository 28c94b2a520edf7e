// A picture of the farm in the shift's average weather. It's only decoration.
import ../state/current
import ../weather { Measure }

fn shift_average(measure: Measure) -> F64 {
  (forecast, shift) = (current.setup.forecast, current.setup.shift)
  hours = forecast.hours[shift.start..shift.end]
  F64(hours.sum(weather => weather.of(measure).units)) / F64(hours.size) / 10.0
}

pub view Seascape() {
  live seconds_a_turn = 40.0 / max(2.0, shift_average(:wind))
  live swell = min(20.0, 1.0 + 5.0 * shift_average(:waves))

  <svg viewBox="0 0 640 130" preserveAspectRatio="xMaxYMax slice" aria-hidden="true">
    <g class="far">
      <Turbine x={150} size={0.42} seconds={@seconds_a_turn * 1.1}/>
      <Turbine x={330} size={0.5} seconds={@seconds_a_turn * 0.93}/>
      <Turbine x={560} size={0.45} seconds={@seconds_a_turn * 1.05}/>
    </g>
    <Turbine x={240} size={0.72} seconds={@seconds_a_turn * 0.97}/>
    <Turbine x={430} size={0.95} seconds={@seconds_a_turn}/>
    if not current.choices.is_empty() { <Boat/> }
    <Swell class="behind" height={@swell * 0.7} level={112}/>
    <Swell height={@swell} level={120}/>
  </svg>
}

view Turbine(x: Int, size: F64, seconds: F64) {
  <g transform="translate({x} 118) scale({size})">
    <path class="steel" d="M-2.6 0 L-1.3 -76 H1.3 L2.6 0 Z"/>
    <path class="platform" d="M-3.4 20 V-17 H-7 V-19 H7 V-17 H3.4 V20 Z"/>
    <g transform="translate(0 -77)">
      <g class="rotor" style.animation-duration="{seconds}s">
        for angle in [0, 120, 240] {
          <path
            class="steel"
            d="M-1 0 L-3 -10 L0 -43 L1.2 -43 L1.2 0 Z"
            transform="rotate({angle})"
          />
        }
      </g>
      <circle class="steel" r="2.8"/>
    </g>
  </g>
}

view Boat() {
  <g transform="translate(378 112)">
    <g class="boat">
      <path class="hull" d="M-19 -6 H21 L16 5 H-18 Z"/>
      <path class="steel" d="M-14 -6 V-14 H-9 V-20 H-8 V-14 H0 L5 -6 Z"/>
    </g>
  </g>
}

// The wave is longer than the picture by one wavelength, so that it can roll along without a seam.
view Swell(height: F64, level: Int, ...path) {
  crests = " t40 0".repeat(17)
  <path class="swell" d="M0 {level} q20 {-height} 40 0{crests} V140 H0 Z" .../>
}
