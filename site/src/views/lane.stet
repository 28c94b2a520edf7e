// A lane is one day wide. Every lane on the board lines up with the forecast's hours.
import ../clock { hours_in_day, quarters_in_day }
import ../plan { Booking, Stage }
import ../span { Span, spans_of }
import ../state/current

pub view Lane(children: view(), ...span) {
  shift = current.setup.shift
  <span class="lane" ...>
    <Block class="off-shift" span={Span { start: 0, end: shift.first_quarter() }}/>
    <Block class="off-shift" span={Span { start: shift.end_quarter(), end: quarters_in_day }}/>
    children()
  </span>
}

pub view Block(span: Span, ...span) {
  <span
    class="block"
    style.left="{percent_of_day(span.start)}%"
    style.width="{percent_of_day(span.end - span.start)}%"
    ...
  ></span>
}

fn percent_of_day(quarters: Int) -> F64 { F64(quarters) * 100.0 / F64(quarters_in_day) }

// A stage, with a block for each piece of it.
pub view StageBlocks(stage: Stage, booking: Booking) {
  for span in spans_of(booking.quarters) key span.start {
    <Block
      class="stage"
      class.can-pause={stage.can_pause}
      span={span}
      data-activity={stage.activity.name}
      data-tip="{stage.name}, {span.text()}"
    />
  }
}

// The stages that are booked, on a line that shows through wherever the crew waits.
pub view TripBlocks(stages: [Stage], bookings: [Booking]) {
  if bookings.first() is some(first) and bookings.last() is some(last) {
    <Block class="at-sea" span={Span { start: first.start(), end: last.end() }}/>
  }
  for i, booking in bookings key i { <StageBlocks stage={stages[i]} booking={booking}/> }
}

pub view HourAxis() {
  <span class="axis" aria-hidden="true">
    for hour in 0..hours_in_day by 2 { <span>{hour.zero_pad(2)}</span> }
  </span>
}
