// A span of minutes that runs across a chart.
import ./rules/clock

pub data Span { first: Int, last: Int }

// How far across the chart a time is, as a percentage.
pub fn Span.place(self, minute: Int) -> F64 {
  100.0 * F64(minute - @first) / F64(max(@last - @first, 1))
}

// Round times to label, few enough to fit on a phone.
pub fn Span.ticks(self) -> List<Int> {
  gap = [10, 15, 30, 60, 120].first_where(it => it * 6 >= @last - @first) else 240
  first = @first.ceil_div(gap) * gap
  List.filled_by(max((@last - first).floor_div(gap) + 1, 0), n => first + n * gap)
}

pub view TimeAxis(span: Span) {
  <div class="time-axis" aria-hidden="true">
    for minute in span.ticks() {
      <span style.left="{span.place(minute)}%">{clock.show(minute)}</span>
    }
  </div>
}
