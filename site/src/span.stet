// Stretches of the day, for drawing.
import ./clock { quarters_in_day, time_of }

// The quarter hours from `start` up to, but not including, `end`.
pub data Span { start: Int, end: Int }

pub fn Span.text(self) -> Text { "{time_of(@start)}–{time_of(@end)}" }

spec fn covers(spans: [Span], quarter: Int) -> Bool {
  any span in spans { span.start <= quarter < span.end }
}

// Joins quarters that follow one another into spans.
pub fn spans_of(quarters: [Int]) -> List<Span> {
  // So a stage that pauses is never drawn or printed as running through the bad hour.
  claim every quarter: Int { covers(result, quarter) == quarters.has(quarter) }

  var spans = List<Span>()
  for quarter in quarters {
    invariant every span in spans { span.start < span.end }

    if spans.last()?.end == quarter {
      spans[spans.size - 1].end += 1
    } else {
      spans.push(Span { start: quarter, end: quarter + 1 })
    }
  }

  spans
}

// The times of some quarters, such as "08:00–09:00, 10:00–10:30".
pub fn times_of(quarters: [Int]) -> Text { spans_of(quarters).map(span => span.text()).join(", ") }

pub fn spans_where(is_in: fn(Int) -> Bool) -> List<Span> {
  spans_of(List.filled_by(quarters_in_day, quarter => quarter).filter(is_in))
}

expect spans_of([]).is_empty()
expect spans_of([4, 5, 6, 8]).map(span => span.text()) == ["01:00–01:45", "02:00–02:15"]
expect spans_where(quarter => quarter >= 94) == [Span { start: 94, end: 96 }]
