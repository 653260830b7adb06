// Each date's standing, as the photographer reads it.
import time { Date }
import unicode
import zone
import ./couple { Couple }
import ./days_off { DaysOff, weekday_names }
import ./followups
import ./inquiry { Inquiry }
import ./ledger { Ledger }
import ./line

// One line of the standings.
data Entry { date: Date, standing: Text, title: Text, remarks: List<Text> }

pub fn standings(ledger: Ledger, days_off: [DaysOff], now: Moment, local: zone.Zone) -> Text {
  couples = ledger.couples
  today = local.to_local(now).date
  upcoming = line.in_order(couples)
    .filter(at => couples[at].inquiry.span.last >= today)
    .sorted_by(at => Int(line.standing(couples, at)))

  // The sort by date is stable, so each date's days off stay ahead of its couples.
  var entries = days_off.filter(row => row.span.last >= today).map(row => days_off_entry(row))
  for at in upcoming {
    inquiry = couples[at].inquiry
    entries.push(Entry {
      date: inquiry.date,
      standing: line.standing(couples, at).label,
      title: "{inquiry.names} ({inquiry.id})",
      remarks: remarks(ledger, at, now, local),
    })
  }

  if entries.is_empty() { return "No upcoming dates.\n" }
  entries.sort_by(entry => entry.date)

  var rows = List<List<Text>>(), previous: Date? = none
  for entry in entries {
    rows.push([
      if previous == entry.date { "" } else { zone.format("%a %F", entry.date.start_of_day()) },
      entry.standing,
      entry.title,
      entry.remarks.join("; "),
    ])
    previous = entry.date
  }

  unicode.format_table(rows, [])
}

fn days_off_entry(row: DaysOff) -> Entry {
  var found = List<Text>()
  if row.span.last > row.span.first { found.push("to {row.span.last}") }
  if not row.weekdays.is_empty() {
    found.push("{row.weekdays.map(day => weekday_names[day - 1]).join(" ")} only")
  }

  Entry { date: row.span.first, standing: "day off", title: row.reason, remarks: found }
}

fn remarks(ledger: Ledger, at: Size, now: Moment, local: zone.Zone) -> List<Text> {
  couples = ledger.couples
  couple = couples[at]
  span = couple.inquiry.span
  var found = List<Text>()
  if span.first != span.last { found.push("away {span.first} to {span.last}") }
  if couple.stage is :first | :booked | :waiting and couple.inquiry.day_off is some(day) {
    found.push("day off {day}")
  }

  if line.is_in_line(couples, couple) {
    if (line.find_holder(couples, at) else line.find_ahead(couples, at)) is some(other) {
      found.push("behind {couples[other].inquiry.id}")
    }

    if couple.is_ready() {
      found.push(if couple.inquiry.has_deposit { "has paid" } else { "ready to pay" })
    }
  }

  if couple.stage is :first | :lapsed and couple.deadline is some(deadline) {
    found.push("deadline {local.format("%a %F %H:%M", deadline.end())}")
  }

  if followups.next_letter(ledger, at, now, local.to_local(now).date) is some(kind) {
    found.push("{kind.name} letter due")
  }

  found
}

// Returns what the photographer should look into.
pub fn warnings(couples: [Couple], rows: [Inquiry], now: Moment, local: zone.Zone) -> List<Text> {
  // The photographer can do nothing about a row that's gone, so only a letter outlives one.
  claim if not result.is_empty() {
    any couple in couples {
      couple.unconfirmed is not none or any row in rows { row.id == couple.inquiry.id }
    }
  }

  listed = Set.of(rows.map(row => row.id))  // The ledger also has the rows that were deleted.
  today = local.to_local(now).date
  var found = List<Text>()
  for at, couple in couples {
    if unconfirmed_letter(couple) is some(warning) { found.push(warning) }
    if not listed.has(couple.inquiry.id) { continue }

    about_row = [
      impossible_date(couple.inquiry),
      hold_given_up(couple, today),
      deadline_too_late(couple, local),
      promise_on_day_off(couple, today),
      refund_owed(couples, at, today),
    ]
    for each in take about_row {
      if each is some(warning) { found.push(warning) }
    }
  }

  found
}

fn unconfirmed_letter(couple: Couple) -> Text? {
  attempt = try couple.unconfirmed
  "The {attempt.kind.name} letter to {couple.inquiry.id} isn't confirmed. The next run will ask about it."
}

fn impossible_date(row: Inquiry) -> Text? {
  if row.interest == :withdrawn or row.date >= row.received.date { return none }
  "{row.id} asks for {row.date}, which is before their inquiry came. Check the date."
}

fn hold_given_up(couple: Couple, today: Date) -> Text? {
  row = couple.inquiry
  if couple.stage != :withdrawn or row.interest == :withdrawn or row.date < today { return none }
  "{row.id} has given up their hold. Set their status back to withdrawn, and add a row with a new id."
}

fn deadline_too_late(couple: Couple, local: zone.Zone) -> Text? {
  row = couple.inquiry
  deadline = try couple.deadline
  if couple.stage != :first or local.to_local(deadline.end()).date < row.date { return none }
  "{row.id}'s deadline ends too late for {row.date}. Settle it with them yourself."
}

fn promise_on_day_off(couple: Couple, today: Date) -> Text? {
  row = couple.inquiry
  day = try row.day_off
  if not couple.holds() or row.span.last < today { return none }
  "{row.id} has been promised {row.date}, but {day} is a day off. Settle it with them yourself."
}

fn refund_owed(couples: [Couple], at: Size, today: Date) -> Text? {
  row = couples[at].inquiry
  if not is_owed_refund(couples, at, today) { return none }
  "{row.id} has paid, but can't have {row.date}. Refund them, and set their status to withdrawn."
}

fn is_owed_refund(couples: [Couple], at: Size, today: Date) -> Bool {
  couple = couples[at]
  if not couple.inquiry.has_deposit { return false }

  match couple.stage {
    :lapsed => true
    :waiting if couple.inquiry.date >= today => not line.is_in_line(couples, couple)
    // A couple who was never written to is only an old record.
    :waiting | :passed => couple.was_written_to() and not couple.was_promised()
    :first | :booked | :withdrawn => false
  }
}
