// Reads the three spreadsheets that the photographer keeps.
import csv
import smtp
import time { Date }
import zone
import ./inquiry { Id, Inquiry, Interest, Span }
import ./problem { Problem }

// The text of inquiries.csv, deposits.csv and travel.csv.
pub data Sheets { inquiries: Text, deposits: Text, travel: Text }

type Names = Text
  where not it.is_blank() and not it.chars.any(c => Int(c) < 32), "must be one line, and not blank"

type Email = Text where smtp.Address.parse_international(it) is not none, "isn't an email address"
type TravelDays = Int where it >= 0, "can't be negative"

// A date alone would be read as midnight, and go ahead of everyone else who wrote that day.
type Received = Text
  where it.has(':') and zone.LocalTime.read(it) is not none, "must look like 2027-01-31 14:05"

data InquiryRow is csv.Csv {
  id: Id,
  received: Received,
  couple: Names,
  email: Email,
  date: Date,
  status: Interest?,
}

data DepositRow is csv.Csv { id: Id }
data TravelRow is csv.Csv { id: Id, days_before: TravelDays, days_after: TravelDays }

// Joins the sheets by id, and returns the inquiries in the order of their rows.
pub fn Sheets.parse(self) -> List<Inquiry> {
  var inquiries = Map<Text, Inquiry>()
  for row in rows<InquiryRow>("inquiries.csv", @inquiries) {
    if inquiries.has(row.id) {
      fail Problem { message: "inquiries.csv: {row.id} has two rows" }
    }

    inquiries[row.id] = Inquiry {
      id: row.id,
      names: row.couple,
      email: row.email,
      received: zone.LocalTime.read(row.received) else panic("Received has checked it"),
      date: row.date,
      span: Span { first: row.date, last: row.date },
      interest: row.status else :asking,
      has_deposit: false,
    }
  }

  for row in rows<DepositRow>("deposits.csv", @deposits) {
    edit payer = inquiries.get(row.id) else fail unknown_id("deposits.csv", row.id)
    payer.has_deposit = true
  }

  var seen = Set<Text>()
  for row in rows<TravelRow>("travel.csv", @travel) {
    if seen.has(row.id) {
      fail Problem { message: "travel.csv: {row.id} has two rows" }
    }

    seen.add(row.id)
    edit trip = inquiries.get(row.id) else fail unknown_id("travel.csv", row.id)
    trip.span = with_travel(trip.date, row)
      else fail Problem { message: "travel.csv: {row.id} would travel outside the years 0 to 9999" }
  }

  inquiries.values()
}

fn with_travel(date: Date, travel: TravelRow) -> Span? {
  Span {
    first: try date.plus_days(-travel.days_before),
    last: try date.plus_days(travel.days_after),
  }
}

fn unknown_id(file: Str, id: Str) -> Problem {
  Problem { message: "{file}: inquiries.csv has no row for {id}" }
}

fn rows<Row: csv.Csv + Owned>(file: Str, text: Str) -> List<Row> {
  {
    // A file that's being saved may be empty for a moment, and one whose header was deleted loses
    // its first row. Neither may pass for "nobody has paid".
    if not csv.named_reader(text, ',').names.any(name => name.trim() == "id") {
      fail Problem { message: "{file}: the first line must name the columns, including id" }
    }

    records = csv.RecordOptions { trim_cells: true }
    csv.decode_with<Row>(text, csv.Options {}, skip_empty_rows: true, records: records)
  } catch e {
    fail match e {
      Problem(problem) => problem
      csv.ParseError(reason) => Problem { message: "{file}: {reason}" }
      csv.RecordError(reason) => Problem { message: "{file}: {reason}" }
    }
  }
}
