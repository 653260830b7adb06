// The days that the photographer isn't free.
import time { Date }
import ./inquiry { Span }

// In the order of `Date.weekday`, which counts from 1.
pub const weekday_names: [Str; 7] = ["Mon", "Tue", "Wed", "Thu", "Fri", "Sat", "Sun"]

pub type Weekday = Int where 1 <= it <= 7

// One row of days_off.csv. If it has weekdays, only those days of its span are off.
pub data DaysOff { span: Span, weekdays: List<Weekday> = [], reason: Text = "" }

spec fn DaysOff.covers(self, day: Date) -> Bool {
  @span.covers(day) and (@weekdays.is_empty() or any each in @weekdays { each == day.weekday() })
}

// However long the spans are, this looks at no more than a week.
pub fn DaysOff.first_in(self, needed: Span) -> Date? {
  claim if result is some(first) { needed.covers(first) and @covers(first) }
  claim every other: Date {
    if needed.covers(other) and @covers(other) { result is some(first) and first <= other }
  }

  var day = max(@span.first, needed.first)
  while day <= @span.last and day <= needed.last {
    invariant @span.first <= day and needed.first <= day
    invariant every other: Date {
      if needed.covers(other) and @covers(other) { day <= other }
    }

    if @weekdays.is_empty() or @weekdays.has(day.weekday()) { return day }
    day = try day.plus_days(1)
  }

  none
}

// Returns the earliest of the needed days that any row has off.
pub fn first_day_off(rows: [DaysOff], needed: Span) -> Date? {
  claim if result is some(first) {
    needed.covers(first) and any row in rows { row.covers(first) }
  }

  claim every row in rows {
    every day: Date {
      if needed.covers(day) and row.covers(day) { result is some(first) and first <= day }
    }
  }

  rows.filter_map(row => row.first_in(needed)).min()
}
