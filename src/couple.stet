// One couple's entry in the ledger.
import time { Date }
import unicode
import ./inquiry { Inquiry }
import ./letter { Attempt, Days, Kind, Sent }
import ./problem { Problem }
import ./terms

// What has been decided. A waiting couple's place in line isn't kept, since it follows from the
// other couples.
//
// These names are saved in the ledger, so they can't change. `first` is the standing, the letter
// and the calendar's rank that are called `first_hold`. `lapsed` is what the standings, the letter
// and the rules call "released".
pub type Stage = waiting | first | booked | lapsed | withdrawn | passed

// `start` is when the notice was confirmed sent. `pay_by` follows the couple's row until they're
// released.
pub data Deadline { start: Moment, days: Days, pay_by: Moment? = none }

// An agreed day never cuts short the time that the notice gave (rule 3).
pub fn Deadline.end(self) -> Moment {
  as_told = @start + 24h * @days
  if @pay_by is some(agreed) { max(agreed, as_told) } else { as_told }
}

// Whether it ends on its `pay_by`. A day that's too soon to count doesn't make it an agreed one.
pub fn Deadline.is_agreed(self) -> Bool { @pay_by == @end() }

pub data Couple {
  inquiry: Inquiry,
  stage: Stage = :waiting,
  sent: List<Sent> = [],
  unconfirmed: Attempt? = none,
  deadline: Deadline? = none,
}

// Whether the couple's days are theirs, by a first hold or a booking.
pub fn Couple.holds(self) -> Bool { @stage is :first | :booked }

pub fn Couple.clashes(self, other: Couple) -> Bool { @inquiry.span.clashes(other.inquiry.span) }

pub fn Couple.needs_day_off(self) -> Bool { @inquiry.day_off is not none }

// A deposit from a couple who is still in line shows that they're ready, too.
pub fn Couple.is_ready(self) -> Bool { @inquiry.interest == :ready or @inquiry.has_deposit }

// A hold ends with the wedding day, but a paid wedding still needs its days of travel home.
pub fn Couple.is_over(self, today: Date) -> Bool {
  if @inquiry.has_deposit { @inquiry.span.last < today } else { @inquiry.date < today }
}

pub fn Couple.is_out_of_time(self, now: Moment) -> Bool {
  @stage == :first and @deadline is some(deadline) and now >= deadline.end()
}

pub fn Couple.last_letter(self) -> Kind? { @sent.last()?.kind }

pub fn Couple.was_sent(self, kind: Kind) -> Bool { @sent.any(letter => letter.kind == kind) }

pub fn Couple.was_written_to(self) -> Bool { not @sent.is_empty() or @unconfirmed is not none }

// Whether the couple may have been told that the date is theirs.
pub fn Couple.was_promised(self) -> Bool {
  @was_sent(:first_hold)
    or @was_sent(:booked)
    or (@unconfirmed is some(attempt) and attempt.kind is :first_hold | :booked)
}

pub fn Couple.has_address(self, email: Str) -> Bool {
  unicode.equals_no_case(email, @inquiry.email)
}

// Brings the couple up to date with their rows in the sheets.
pub fn Couple.take_in(edit self, row: Inquiry, today: Date) {
  claim @sent == old @sent
  claim if terms.is_same_address(row.email, old @inquiry.email) {
    @unconfirmed == old @unconfirmed and terms.has_same_notice(old self, self)
  }

  // No edit but a withdrawal takes away a hold that was promised.
  claim if (old self).holds() and (old self).was_promised() and row.interest != :withdrawn {
    @holds()
  }

  // The order matters. Each step compares the row with the old inquiry, so that's replaced last. A
  // released couple's deadline is left alone even as they withdraw, so it comes before the stage.
  @check_same_wedding(row)
  @follow_address(row.email)
  @follow_pay_by(row.pay_by)
  @stage = @next_stage(row, today)
  @inquiry = row
}

// Fails if the row is no longer about the wedding that the couple's letters were for.
fn Couple.check_same_wedding(self, row: Inquiry) {
  if not @was_written_to() { return }

  if row.names != @inquiry.names and row.email != @inquiry.email {
    fail Problem {
      message: "inquiries.csv: {row.id} was {@inquiry.names}, at {@inquiry.email}. Another couple needs a new id. If it's the same couple, correct their names in one run and their address in the next",
    }
  }

  if row.date != @inquiry.date {
    fail Problem {
      message: "inquiries.csv: {row.id} asked for {@inquiry.date}. Put that date back. For another date, withdraw the row and add one with a new id. Then move the deposit and travel to that id",
    }
  }
}

// They may never have seen a notice that went to their old address, but a release is final.
fn Couple.follow_address(edit self, email: Str) {
  if @has_address(email) { return }

  if @stage != :lapsed { @deadline = none }
  if edit @unconfirmed is some(attempt) and attempt.old_address is none {
    attempt.old_address = @inquiry.email
  }
}

fn Couple.follow_pay_by(edit self, pay_by: Moment?) {
  if @stage != :lapsed and edit @deadline is some(deadline) { deadline.pay_by = pay_by }
}

// Fails if a promised booking has lost its deposit.
fn Couple.next_stage(self, row: Inquiry, today: Date) -> Stage {
  if row.interest == :withdrawn { return :withdrawn }

  // Until something has been promised, or a booked wedding has taken place, the couple's place is
  // decided afresh on each run.
  has_taken_place = @stage == :booked and row.date < today
  if not (@was_promised() or has_taken_place) { return :waiting }

  if @stage == :booked and not row.has_deposit {
    fail Problem {
      message: "deposits.csv: {row.id} is booked, but their deposit is gone. Put it back, or set their status to withdrawn",
    }
  }

  // If the day is still to come, then the run that saw it pass had the wrong date.
  has_first_hold = @stage == :first or (@stage == :passed and row.date >= today)
  if not has_first_hold { return @stage }
  if row.has_deposit { :booked } else { :first }
}
