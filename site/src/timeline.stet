// Draws how long some pollen lasts against the days that a flower is open.
import time { Date }
import ../../share/calendar

// The days from `today` through `last`. Every row of a list has the same, so that they line up.
pub data Axis { today: Date, last: Date }

// Leaves some room after the flower's last day, to show the pollen that outlasts it.
pub fn Axis.new(today: Date, closes: Date) -> Axis {
  margin = max(2, time.days_between(today, closes) / 4)
  Axis { today, last: closes.plus_days(margin) else closes }
}

// How much of the axis these days cover, as a percentage.
fn Axis.percent(self, days: Int) -> F64 {
  whole = max(1, time.days_between(@today, @last) + 1)
  (F64(days.clamp(0, whole)) * 100.0 / F64(whole)).round_to(1)
}

fn Axis.start_of(self, day: Date) -> F64 { @percent(time.days_between(@today, day)) }
fn Axis.after(self, day: Date) -> F64 { @percent(time.days_between(day, @last)) }

// The days that are still to come on which the flower is open and the pollen is good.
fn chance(opens: Date, closes: Date, use_by: Date, today: Date) -> Text {
  if use_by >= closes { return "Lasts through the flowering" }
  first = if opens < today { today } else { opens }
  "Pollinate {calendar.written_span(first, use_by)}"
}

pub view Timeline(axis: Axis, opens: Date, closes: Date, use_by: Date) {
  <figure class="timeline">
    <div class="track" aria-hidden="true">
      <div
        class="flower"
        style.left="{axis.start_of(opens)}%"
        style.right="{axis.after(closes)}%"
      ></div>
      <div
        class="pollen"
        class.goes-on={use_by > axis.last}
        style.right="{axis.after(use_by)}%"
      ></div>
    </div>
    <figcaption class.warning={use_by < closes}>
      {chance(opens, closes, use_by, axis.today)}
    </figcaption>
  </figure>
}

pub view TimelineKey() {
  <p class="key muted" aria-hidden="true">
    "From today:"
    <span><i class="pollen"></i>"pollen is good"</span>
    <span><i class="flower"></i>"flower is open"</span>
  </p>
}
