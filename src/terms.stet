// The words of SPEC.md and NOTES.md, for the claims. They don't call the code that they judge, so
// that one slip can't change both. Keep them apart from it, however alike they look.
import time { Date }
import unicode
import ./couple { Couple, Stage }
import ./inquiry { Inquiry }
import ./letter { Kind, Sent }

// Travel days count. `Span.clashes` has a claim of its own, which says that it means just this.
pub spec fn share_a_day(one: Couple, other: Couple) -> Bool {
  one.inquiry.span.clashes(other.inquiry.span)
}

pub spec fn has_date(couple: Couple) -> Bool { couple.stage == :first or couple.stage == :booked }

// `first_day_off` has claims of its own, which say what this field is given.
pub spec fn needs_day_off(couple: Couple) -> Bool { couple.inquiry.day_off is not none }

pub spec fn has_had(couple: Couple, kind: Kind) -> Bool {
  any letter in couple.sent { letter.kind == kind }
}

pub spec fn is_offer(kind: Kind?) -> Bool { kind == :first_hold or kind == :booked }

// Whether a letter that gives them the date has gone out, or may have.
pub spec fn was_offered(couple: Couple) -> Bool {
  has_had(couple, :first_hold) or has_had(couple, :booked) or is_offer(couple.unconfirmed?.kind)
}

// ## The sheets

// Whether an entry is still about the wedding that its letters were for. A couple is known by their
// names and by their address, so either can be corrected while the other vouches for them.
pub spec fn is_same_wedding(was: Couple, couple: Couple) -> Bool {
  if was.sent.is_empty() and was.unconfirmed is none { return true }

  couple.inquiry.date == was.inquiry.date
    and (couple.inquiry.names == was.inquiry.names or couple.inquiry.email == was.inquiry.email)
}

// Whether a couple who had been offered their date and held it still has it, unless their row says
// that they've withdrawn, or their wedding day has gone by without a booking.
pub spec fn is_offer_kept(was: Couple, couple: Couple, rows: [Inquiry], today: Date) -> Bool {
  if not (was_offered(was) and has_date(was)) { return true }

  couple.inquiry.date == was.inquiry.date and match couple.stage {
    :booked => true
    :first => was.stage == :first
    :passed => was.stage == :first and is_past(couple, today)
    :withdrawn => any row in rows { row.id == was.inquiry.id and row.interest == :withdrawn }
    :waiting | :lapsed => false
  }
}

// A row can be deleted once its last day of travel is over, which is never before the wedding.
spec fn is_past(couple: Couple, today: Date) -> Bool {
  couple.inquiry.date < today or couple.inquiry.span.last < today
}

// Whether a couple is waiting, or has cause not to be. A date that hasn't been offered is no cause.
pub spec fn has_fair_stage(couple: Couple, today: Date) -> Bool {
  match couple.stage {
    :waiting => true
    :first | :booked | :lapsed => was_offered(couple) or is_past(couple, today)
    :withdrawn => true  // `is_up_to_date` says when.
    :passed => is_past(couple, today)
  }
}

// Whether a couple's entry has their row. Only a couple who was offered their date stays withdrawn
// once their row says otherwise.
pub spec fn is_up_to_date(couple: Couple, rows: [Inquiry], today: Date) -> Bool {
  if not rows.any(row => row.id == couple.inquiry.id) {
    return couple.stage == :withdrawn or is_past(couple, today)
  }

  rows.has(couple.inquiry)
    and if couple.inquiry.interest == :withdrawn {
      couple.stage == :withdrawn
    } else {
      couple.stage != :withdrawn or was_offered(couple)
    }
}

// Whether a row asks for an upcoming date as if unpaid, though a deposit from its address is on a
// withdrawn row.
pub spec fn is_missing_its_deposit(row: Inquiry, rows: [Inquiry], today: Date) -> Bool {
  row.interest != :withdrawn and not row.has_deposit and row.date >= today and any other in rows {
    other.interest == :withdrawn and other.has_deposit and is_same_address(other.email, row.email)
  }
}

// ## Letters

// Capitals make no difference to an address.
pub spec fn is_same_address(one: Str, other: Str) -> Bool {
  unicode.folded(one) == unicode.folded(other)
}

// Where a couple's unconfirmed letter is going.
pub spec fn destination(couple: Couple) -> Str {
  couple.unconfirmed?.old_address else couple.inquiry.email
}

// Whether a letter tells a couple something that the ones they've been sent haven't. A notice also
// has to wait until no deadline is running.
pub spec fn is_news(sent: [Sent], kind: Kind) -> Bool {
  latest = sent.last()?.kind
  is_first = every letter in sent { letter.kind != kind }
  match kind {
    :first_hold | :booked | :released => is_first
    :check_in => is_first and latest == :first_hold
    :second_hold | :waitlist => latest != kind
    :unavailable | :day_off => latest != :unavailable and latest != :day_off
    :notice => any letter in sent { letter.kind == :first_hold }
    :reminder => latest == :notice
    :deadline_lifted => latest == :notice or latest == :reminder
  }
}

// Whether the ledger bears out what a letter's template says.
spec fn is_true(couples: [Couple], at: Int, kind: Kind) -> Bool {
  couple = couples.get(at) else return false
  has_paid = couple.inquiry.has_deposit
  is_deciding = couple.stage == :first and not has_paid
  match kind {
    :first_hold => is_deciding and not needs_day_off(couple)
    :booked =>
      couple.stage == :booked and has_paid and (was_offered(couple) or not needs_day_off(couple))
    :notice => is_deciding and is_pressed(couples, couple)
    :reminder => is_deciding and is_pressed(couples, couple) and couple.deadline is not none
    :deadline_lifted => is_deciding and not is_pressed(couples, couple)
    :check_in => is_deciding
      and not is_pressed(couples, couple)
      and couple.deadline is none
      and not needs_day_off(couple)
    :released => couple.stage == :lapsed and not has_paid
    :unavailable => couple.stage == :waiting and has_rival(couples, couple, :booked)
    :day_off =>
      couple.stage == :waiting and needs_day_off(couple) and not has_rival(couples, couple, :booked)
    :waitlist => in_line(couples, couple) and has_someone_ahead(couples, at)
    :second_hold => in_line(couples, couple)
      and not has_someone_ahead(couples, at)
      and has_rival(couples, couple, :first)
  }
}

spec fn has_rival(couples: [Couple], couple: Couple, stage: Stage) -> Bool {
  any rival in couples { rival.stage == stage and share_a_day(rival, couple) }
}

// Rules 4, 5 and 6: the letter is true and new, and no other may still be on its way.
pub spec fn may_send(couples: [Couple], at: Int, kind: Kind) -> Bool {
  couple = couples.get(at) else return false
  is_true(couples, at, kind)
    and is_news(couple.sent, kind)
    and (kind != :notice or couple.deadline is none)
    and couple.unconfirmed is none
}

// ## The line

// A tie goes to the couple who was entered first.
pub spec fn asked_before(couples: [Couple], one: Int, other: Int) -> Bool {
  if not (0 <= one < couples.size and 0 <= other < couples.size) { return false }

  a = couples[one].inquiry.received
  b = couples[other].inquiry.received
  if a.date != b.date {
    a.date < b.date
  } else if a.time != b.time {
    a.time < b.time
  } else {
    one < other
  }
}

pub spec fn in_line(couples: [Couple], couple: Couple) -> Bool {
  couple.stage == :waiting
    and not needs_day_off(couple)
    and every other in couples { other.stage != :booked or not share_a_day(other, couple) }
}

// Whether an earlier couple is in line for one of the same days.
pub spec fn has_someone_ahead(couples: [Couple], at: Int) -> Bool {
  0 <= at < couples.size and any other, rival in couples {
    asked_before(couples, other, at) and share_a_day(rival, couples[at]) and in_line(couples, rival)
  }
}

pub spec fn is_day_taken(couples: [Couple], couple: Couple) -> Bool {
  any other in couples { has_date(other) and share_a_day(other, couple) }
}

// Whether a day that they need is a day off, or is booked by someone who had booked it already, or
// asked before them.
pub spec fn is_fairly_shut_out(before: [Couple], couples: [Couple], at: Int) -> Bool {
  if not (0 <= at < couples.size and before.size == couples.size) { return false }

  needs_day_off(couples[at]) or any other, rival in couples {
    rival.stage == :booked
      and share_a_day(rival, couples[at])
      and (before[other].stage == :booked or asked_before(couples, other, at))
  }
}

// Whether each couple who has been given a date had no earlier couple waiting for one of its days,
// other than those who were fairly shut out.
pub spec fn nobody_jumped(before: [Couple], couples: [Couple]) -> Bool {
  before.size == couples.size and every at, couple in couples {
    every other, rival in couples {
      if has_date(couple)
          and not has_date(before[at])
          and before[other].stage == :waiting
          and asked_before(couples, other, at)
          and share_a_day(rival, couple) {
        is_fairly_shut_out(before, couples, other)
      }
    }
  }
}

// Whether everyone in line is waiting for someone, and not for days that are free.
pub spec fn nobody_waits_in_vain(couples: [Couple]) -> Bool {
  every at, couple in couples {
    if in_line(couples, couple) {
      is_day_taken(couples, couple) or has_someone_ahead(couples, at)
    }
  }
}

// ## Deadlines

// Whether the notice's full time has run, and any day that was agreed has ended too.
pub spec fn is_overdue(couple: Couple, now: Moment) -> Bool {
  couple.deadline is some(deadline)
    and now >= deadline.start + 24h * deadline.days
    and not (deadline.pay_by is some(agreed) and now < agreed)
}

// Whether a couple has a deadline that leaves them at least this long.
pub spec fn has_time_left(couple: Couple, now: Moment, time: Duration) -> Bool {
  couple.deadline is some(deadline)
    and (deadline.start + 24h * deadline.days - now >= time
      or (deadline.pay_by is some(agreed) and agreed - now >= time))
}

// Whether both have no deadline, or have one from the same notice, whatever day has been agreed.
pub spec fn has_same_notice(was: Couple, couple: Couple) -> Bool {
  couple.deadline?.start == was.deadline?.start and couple.deadline?.days == was.deadline?.days
}

// Whether a couple is in line, and they or someone behind them is ready to pay.
pub spec fn is_pressing(couples: [Couple], at: Int) -> Bool {
  decreases count_later(couples, at)

  couple = couples.get(at) else return false
  in_line(couples, couple)
    and (would_pay(couple) or any other, rival in couples {
      asked_before(couples, at, other)
        and share_a_day(rival, couple)
        and is_pressing(couples, other)
    })
}

pub spec fn would_pay(couple: Couple) -> Bool {
  couple.inquiry.interest == :ready or couple.inquiry.has_deposit
}

pub spec fn count_later(couples: [Couple], at: Int) -> Int {
  range_list(0, couples.size).count(other => asked_before(couples, at, other))
}

// Whether someone who is ready to pay is waiting on this holder, directly or behind others.
pub spec fn is_pressed(couples: [Couple], holder: Couple) -> Bool {
  any at, rival in couples { share_a_day(rival, holder) and is_pressing(couples, at) }
}

// Whether a challenged first holder's latest letter is their notice, their wedding day hasn't
// passed, and no letter is unconfirmed.
pub spec fn awaits_reminder(couples: [Couple], couple: Couple, today: Date) -> Bool {
  couple.stage == :first
    and is_pressed(couples, couple)
    and couple.sent.last()?.kind == :notice
    and couple.inquiry.date >= today
    and every other in couples { other.unconfirmed is none }
}

// Whether some couple is waiting, is ready to pay and needs no day off.
pub spec fn has_real_challenger(couples: [Couple]) -> Bool {
  any couple in couples {
    couple.stage == :waiting and would_pay(couple) and not needs_day_off(couple)
  }
}

// Whether a couple who was waiting before a run now has their date or is still in line, and is
// ready to pay, or is ahead of another such couple.
pub spec fn stands_to_gain(before: [Couple], couples: [Couple], at: Int) -> Bool {
  decreases count_later(couples, at)

  couple = couples.get(at) else return false
  before.get(at)?.stage == :waiting
    and not needs_day_off(couple)
    and (has_date(couple) or in_line(couples, couple))
    and (would_pay(couple) or any other, rival in couples {
      asked_before(couples, at, other)
        and share_a_day(rival, couple)
        and stands_to_gain(before, couples, other)
    })
}

// Whether a ready couple was waiting on this holder, leaving out everyone whom the run has shut
// out.
pub spec fn is_hold_wanted(before: [Couple], couples: [Couple], holder: Couple) -> Bool {
  any at, rival in couples {
    share_a_day(rival, holder) and stands_to_gain(before, couples, at)
  }
}
