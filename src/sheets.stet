// Reads the spreadsheets that the photographer keeps.
import csv
import smtp
import time { Date, TimeOfDay }
import unicode
import zone
import ./days_off { DaysOff, Weekday, first_day_off, weekday_names }
import ./inquiry { Id, Inquiry, Interest, Span }
import ./problem { Problem }
import ./terms { is_missing_its_deposit }

// The text of inquiries.csv, deposits.csv, travel.csv and, if there is one, days_off.csv.
pub data Sheets { inquiries: Text, deposits: Text, travel: Text, days_off: Text? = none }

fn is_one_line(text: Str) -> Bool { not text.chars.any(c => Int(c) < 32) }

type Names = Text where not it.is_blank() and is_one_line(it), "must be one line, and not blank"
type Reason = Text where is_one_line(it), "must be one line"
type Email = Text where smtp.Address.parse_international(it) is not none, "isn't an email address"
type TravelDays = Int where it >= 0, "can't be negative"

// A date alone would be read as midnight, and go ahead of everyone else who wrote that day.
type Received = Text
  where it.has(':') and zone.LocalTime.read(it) is not none, "must look like 2027-01-31 14:05"

data InquiryRow is csv.Csv {
  id: Id,
  received: Received,
  couple: Names,
  email: Email,
  date: Date,
  status: Interest?,
  pay_by: Date?,
}

data DepositRow is csv.Csv { id: Id }
data TravelRow is csv.Csv { id: Id, days_before: TravelDays, days_after: TravelDays }
data DaysOffRow is csv.Csv { first: Date, last: Date?, weekdays: Text, reason: Reason }

// Joins the sheets by id, and returns the inquiries in the order of their rows.
pub fn Sheets.parse(self, days_off: [DaysOff], local: zone.Zone) -> List<Inquiry> {
  claim if succeeds {
    every inquiry in result { inquiry.day_off == first_day_off(days_off, inquiry.span) }
  }

  var inquiries = Map<Text, Inquiry>()
  for row in rows<InquiryRow>("inquiries.csv", @inquiries, optional: ["pay_by"]) {
    if inquiries.has(row.id) {
      fail Problem { message: "inquiries.csv: {row.id} has two rows" }
    }

    inquiries[row.id] = Inquiry {
      id: row.id,
      names: row.couple,
      email: row.email,
      received: zone.LocalTime.read(row.received) else panic("Received has checked it"),
      date: row.date,
      span: Span { first: row.date, last: row.date },
      interest: row.status else :asking,
      has_deposit: false,
      pay_by: row.pay_by.map(day => last_minute(day, local)),
    }
  }

  for row in rows<DepositRow>("deposits.csv", @deposits) {
    edit payer = inquiries.get(row.id) else fail unknown_id("deposits.csv", row.id)
    payer.has_deposit = true
  }

  var seen = Set<Text>()
  for row in rows<TravelRow>("travel.csv", @travel) {
    if seen.has(row.id) {
      fail Problem { message: "travel.csv: {row.id} has two rows" }
    }

    seen.add(row.id)
    edit trip = inquiries.get(row.id) else fail unknown_id("travel.csv", row.id)
    trip.span = with_travel(trip.date, row)
      else fail Problem { message: "travel.csv: {row.id} would travel outside the years 0 to 9999" }
  }

  inquiries.values().map(it => Inquiry { ..it, day_off: first_day_off(days_off, it.span) })
}

// Returns 23:59 on that day. If the clocks repeat or skip it, the couple gets the later reading.
fn last_minute(day: Date, local: zone.Zone) -> Moment {
  wall = zone.LocalTime { date: day, time: TimeOfDay { hour: 23, minute: 59, second: 0, ms: 0 } }
  match local.to_moment(wall) {
    :unique(moment) | :ambiguous(_, moment) | :skipped(_, moment) => moment
  }
}

fn with_travel(date: Date, travel: TravelRow) -> Span? {
  Span {
    first: try date.plus_days(-travel.days_before),
    last: try date.plus_days(travel.days_after),
  }
}

fn unknown_id(file: Str, id: Str) -> Problem {
  Problem { message: "{file}: inquiries.csv has no row for {id}" }
}

// Fails if a couple seems to have moved to a new row without their deposit. Only the photographer
// knows whether that money still counts.
pub fn check_deposits(rows: [Inquiry], today: Date) {
  claim fails == any row in rows { is_missing_its_deposit(row, rows, today) }

  left_behind = rows.filter(row => row.interest == :withdrawn and row.has_deposit)
  for row in rows {
    if row.interest == :withdrawn or row.has_deposit or row.date < today { continue }
    if left_behind.first_where(it => unicode.equals_no_case(it.email, row.email)) is some(paid) {
      fail Problem {
        message: "deposits.csv: {paid.id} is withdrawn but has a deposit, while {row.id}, at the same address, has none. Move the deposit to {row.id}, or delete it if it no longer counts",
      }
    }
  }
}

// Returns the days off in the order of their rows. A sheet that had some isn't taken for an empty
// one when it goes missing, since its days would then be offered.
pub fn Sheets.parse_days_off(self, had_days_off: Bool) -> List<DaysOff> {
  if had_days_off and @days_off is none {
    fail Problem {
      message: "days_off.csv is gone, but the last run saw days off in it. Restore it. If you no longer have any, run `holds init`",
    }
  }

  text = @days_off else return []
  rows<DaysOffRow>("days_off.csv", text, key: "first").map(row => row.days_off())
}

fn DaysOffRow.days_off(self) -> DaysOff {
  var weekdays = List<Weekday>()
  for word in @weekdays.words() {
    at = weekday_names.find_where(name => name.equals_no_case_ascii(word))
      else fail @mistake("has {word} for a weekday. Write them as in Mon Tue")
    weekdays.push_unique(at + 1)
  }

  if @last is none and not weekdays.is_empty() { fail @mistake("has weekdays, so it needs a last") }

  last = @last else @first
  if last < @first { fail @mistake("covers no day") }

  span = Span { first: @first, last }
  found = DaysOff { span, weekdays: weekdays.sorted(), reason: @reason }
  if found.first_in(span) is none { fail @mistake("covers no day") }
  found
}

fn DaysOffRow.mistake(self, fault: Str) -> Problem {
  Problem { message: "days_off.csv: the row for {@first} {fault}" }
}

fn rows<Row: csv.Csv + Owned>(
  file: Str,
  text: Str,
  key: Str = "id",
  optional: [Str] = [],
) -> List<Row> {
  {
    headings = csv.named_reader(text, ',').names

    // A file that's being saved may be empty for a moment, and one whose header was deleted loses
    // its first row. Neither may pass for "nobody has paid".
    if not headings.any(name => name.trim() == key) {
      fail Problem { message: "{file}: the first line must name the columns, including {key}" }
    }

    // A column that the sheet may lack would be ignored if it were misspelled.
    for column in optional {
      if headings.first_where(it => is_misspelling(it, column)) is some(heading) {
        fail Problem { message: "{file}: the heading \"{heading}\" must be spelled {column}" }
      }
    }

    records = csv.RecordOptions { allow_missing: optional, trim_cells: true }
    csv.decode_with<Row>(text, csv.Options {}, skip_empty_rows: true, records: records)
  } catch e {
    fail match e {
      Problem(problem) => problem
      csv.ParseError(reason) => Problem { message: "{file}: {reason}" }
      csv.RecordError(reason) => Problem { message: "{file}: {reason}" }
    }
  }
}

// What `trim_cells` removes from around a heading.
const padding = ascii_set(" \t")

fn is_misspelling(heading: Str, column: Str) -> Bool {
  heading.trim_chars(padding) != column and letters_of(heading) == letters_of(column)
}

fn letters_of(text: Str) -> List<Char> {
  text.lower_ascii().char_list().filter(c => unicode.is_letter(c))
}
