// What the photographer knows about one couple's request.
import time { Date }
import zone

// The photographer's own name for a couple. It joins their rows in the sheets to their entry in the
// ledger, and stands for them in messages and on the calendar.
pub type Id = Text where is_id(it), "must be made of letters, digits, - and _"

fn is_id(text: Str) -> Bool {
  not text.is_empty() and text.bytes.all(c => c.is_letter() or c.is_digit() or c is '-' | '_')
}

// The days that a wedding takes up, from the first day of travel to the last.
pub data Span { first: Date, last: Date } where first <= last

pub spec fn Span.covers(self, day: Date) -> Bool { @first <= day and day <= @last }

pub fn Span.clashes(self, other: Span) -> Bool {
  claim result == any day: Date { @covers(day) and other.covers(day) }

  @first <= other.last and other.first <= @last
}

// What the couple last said. `ready` means that they're ready to pay.
pub type Interest = asking | ready | withdrawn

pub data Inquiry {
  id: Id,
  names: Text,
  email: Text,
  received: zone.LocalTime,
  date: Date,
  span: Span,
  interest: Interest,
  has_deposit: Bool,
  day_off: Date? = none,   // the first day of the span that the photographer has off
  pay_by: Moment? = none,  // 23:59 on the day that they've agreed to pay by
}
