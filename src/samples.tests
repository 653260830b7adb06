// Inquiries, dates and a time zone for tests. All the weddings are in June 2027.
import time { Date, TimeOfDay }
import zone
import ./inquiry { Inquiry, Interest, Span }

pub fn june(day: Int) -> Date { Date.of(2027, 6, day) else panic("that isn't a day in June") }

pub const march_1 = Date { year: 2027, month: 3, day: 1 }

// As `TZ` gives it. In 2027, its clocks go forward on 14 March.
pub const new_york = "EST5EDT,M3.2.0,M11.1.0"

// `minute` says when the inquiry came.
pub fn asks(
  id: Str,
  day: Int,
  minute: Int = 0,
  before: Int = 0,
  after: Int = 0,
  interest: Interest = :asking,
  has_deposit: Bool = false,
) -> Inquiry {
  Inquiry {
    id,
    names: id.upper_ascii(),
    email: "{id}@example.com",
    received: zone.LocalTime {
      date: march_1,
      time: TimeOfDay.from_ms_since_midnight(minute * 60_000),
    },
    date: june(day),
    span: Span { first: june(day - before), last: june(day + after) },
    interest,
    has_deposit,
  }
}

// The same inquiry, once the last day that it needs is a day off.
pub fn off(inquiry: Inquiry) -> Inquiry { Inquiry { ..inquiry, day_off: inquiry.span.last } }
