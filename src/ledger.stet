// Who holds which days. Only this module can change that.
part proofs/ledger

import json { Json }
import time { Date }
import ./couple { Couple, Deadline }
import ./inquiry { Inquiry }
import ./letter { Attempt, Sent }
import ./line
import ./problem { Problem }
import ./terms {
  asked_before, count_later, destination, has_date, has_fair_stage, has_had, has_real_challenger,
  has_same_notice, has_someone_ahead, in_line, is_day_taken, is_fairly_shut_out, is_hold_wanted,
  is_missing_its_deposit, is_news, is_offer_kept, is_overdue, is_pressed, is_pressing,
  is_same_address, is_same_wedding, is_up_to_date, may_send, needs_day_off, nobody_jumped,
  nobody_waits_in_vain, share_a_day, stands_to_gain, was_offered,
}

// The couples are in the order that they were first seen, and none is ever removed. `had_days_off`
// is whether the last run saw a row in days_off.csv.
pub type Ledger { pub readonly couples: List<Couple> = [], pub had_days_off: Bool = false }
  // No two couples hold clashing days.
  claim has_no_clash(@couples)

  // A couple who was offered their date never goes back in line, and only they get a deadline.
  claim every couple in @couples {
    if was_offered(couple) { couple.stage != :waiting }
  }

  claim every couple in @couples {
    if couple.deadline is not none { has_had(couple, :first_hold) }
  }

  // Only these two change where anyone stands, and each has claims that say when it may.
  claim every pub method except [take_in, advance] {
    @couples.size == (old @couples).size and every at, was in old @couples {
      @couples[at].stage == was.stage and @couples[at].inquiry == was.inquiry
    }
  }

  claim every pub method except [take_in, advance] {
    if nobody_waits_in_vain(old @couples) { nobody_waits_in_vain(@couples) }
  }

  // A deadline starts when a notice is confirmed sent, and nobody is released without one.
  claim every couple in @couples {
    if couple.deadline is some(deadline) {
      any letter in couple.sent { letter.kind == :notice and letter.at == deadline.start }
    } else {
      couple.stage != :lapsed
    }
  }

  // Rule 3: a deadline has the days that its notice said, and only a `pay_by` moves it.
  claim every pub method {
    every at, was in old @couples {
      @couples.get(at) is some(couple) and is_deadline_as_told(was, couple)
    }
  }

  // Rule 3: a deadline counts only for the address that its notice went to.
  claim every pub method {
    every at, was in old @couples {
      @couples.get(at) is some(couple) and is_deadline_for_address(was, couple)
    }
  }

  // While an address stays the same, only `advance` lifts its deadline, and has a claim that says
  // when.
  claim every pub method except [advance] {
    every at, was in old @couples {
      if was.deadline is not none {
        @couples.get(at) is some(couple)
          and (has_same_notice(was, couple)
            or not is_same_address(was.inquiry.email, couple.inquiry.email))
      }
    }
  }

  // A first holder's deadline goes by the `pay_by` that their row now has.
  claim every couple in @couples {
    if couple.stage == :first and couple.deadline is some(deadline) {
      deadline.pay_by == couple.inquiry.pay_by
    }
  }

  // A released couple keeps the very deadline that ended their hold.
  claim every pub method {
    every at, was in old @couples {
      if @couples.get(at) is some(couple) and couple.stage == :lapsed {
        couple.deadline == was.deadline
      }
    }
  }

  // Rule 12: nothing in the sheets, such as a `pay_by`, gives a couple a deadline.
  claim every pub method except [confirm_letter] {
    every at, couple in @couples {
      if couple.deadline is not none {
        (old @couples).get(at) is some(was) and was.deadline is not none
      }
    }
  }

  // A deposit is what makes a first hold a booking.
  claim every couple in @couples {
    if has_date(couple) { couple.inquiry.has_deposit == (couple.stage == :booked) }
  }

  // Rule 4: no letter that has gone, or is on its way, repeats an earlier one.
  claim every couple in @couples {
    every at, letter in couple.sent { is_news(couple.sent[..at], letter.kind) }
  }

  claim every couple in @couples {
    if couple.unconfirmed is some(attempt) {
      is_news(couple.sent, attempt.kind) and (attempt.kind != :notice or couple.deadline is none)
    }
  }

  // Nobody inherits another couple's hold, deadline or letters.
  claim every pub method {
    every at, was in old @couples {
      @couples.get(at) is some(couple) and is_same_wedding(was, couple)
    }
  }

  // No couple or sent letter is ever forgotten, and only `drop_letter` forgets an unconfirmed one.
  claim every pub method {
    every at, was in old @couples {
      @couples.get(at) is some(couple)
        and couple.inquiry.id == was.inquiry.id
        and was.sent.is_prefix_of(couple.sent)
    }
  }

  claim every pub method except [drop_letter] {
    every at, was in old @couples {
      @couples.get(at) is some(couple) and is_attempt_kept(was, couple)
    }
  }

pub Ledger is Json { is_saved = true }

fn has_no_clash(couples: [Couple]) -> Bool {
  every i in 0..couples.size {
    every j in 0..i {
      not (couples[i].holds() and couples[j].holds() and couples[i].clashes(couples[j]))
    }
  }
}

// The photographer is never needed in two places on one day.
pub proof fn no_day_is_held_twice(ledger: Ledger, one: Size, other: Size, day: Date) {
  require other < one < ledger.couples.size
  claim not (needs(ledger.couples[one], day) and needs(ledger.couples[other], day))
}

spec fn needs(couple: Couple, day: Date) -> Bool {
  (couple.stage == :first or couple.stage == :booked) and couple.inquiry.span.covers(day)
}

// Whether a deadline is from the same notice as before, or from one that's only now confirmed.
spec fn is_deadline_as_told(was: Couple, couple: Couple) -> Bool {
  deadline = couple.deadline else return true
  if was.deadline is not none { return has_same_notice(was, couple) }

  was.unconfirmed is some(notice)
    and notice.kind == :notice
    and couple.sent == was.sent + [Sent { kind: :notice, at: deadline.start }]
    and deadline.start >= notice.at
    and deadline.days == notice.days
}

// Whether any deadline that could still cost a couple their hold comes from a notice to the address
// that they now have.
spec fn is_deadline_for_address(was: Couple, couple: Couple) -> Bool {
  if couple.deadline is none or was.stage == :lapsed { return true }

  told_at = if was.deadline is none { destination(was) } else { was.inquiry.email }
  is_same_address(told_at, couple.inquiry.email)
}

// Whether an unconfirmed letter is still the same letter, or else has been added to those sent.
// It's never backdated, since a deadline and the wait for a late call both count from its time.
spec fn is_attempt_kept(was: Couple, couple: Couple) -> Bool {
  attempt = was.unconfirmed else return couple.sent == was.sent
  if couple.unconfirmed is some(kept) {
    kept == Attempt { ..attempt, at: kept.at, old_address: kept.old_address }
      and is_same_address(destination(was), destination(couple))
      and kept.at >= attempt.at
      and couple.sent == was.sent
  } else {
    couple.sent.size == was.sent.size + 1
      and couple.sent.last() is some(letter)
      and letter.kind == attempt.kind
      and letter.at >= attempt.at
  }
}

pub fn Ledger.new() -> Ledger { Ledger {} }

// Takes in what the sheets now say. If they contradict a promise, this fails and changes nothing,
// since only the photographer can choose whom to let down.
pub fn Ledger.take_in(edit self, inquiries: [Inquiry], today: Date) {
  // Rule 15: nobody is taken in as unpaid while a deposit of theirs is on a withdrawn row.
  proved require every row in inquiries { not is_missing_its_deposit(row, inquiries, today) }

  claim if fails { @couples == old @couples }

  // Rules 1 and 9: an offer stands until the couple withdraws or their day has passed, whatever
  // days off their row now has.
  claim every at, was in old @couples {
    @couples.get(at) is some(couple) and is_offer_kept(was, couple, inquiries, today)
  }

  // A booked wedding that has taken place has used its days, whatever the couple was told.
  claim every at, was in old @couples {
    if was.stage == :booked and @couples.get(at) is some(couple) and couple.inquiry.date < today {
      couple.stage == :booked or couple.inquiry.interest == :withdrawn
    }
  }

  // Rules 2 and 12: no edit gives back a date that was released or given up, gives an upcoming one
  // to a couple who wasn't offered it, or takes anyone out of the line without cause.
  claim every at, was in old @couples {
    if was.stage is :lapsed | :withdrawn {
      @couples.get(at) is some(couple) and not has_date(couple)
    }
  }

  claim if succeeds {
    every couple in @couples { has_fair_stage(couple, today) }
  }

  // Rules 5 and 6: the ledger has what the sheets now say, such as each deposit and withdrawal.
  claim if succeeds {
    every row in inquiries {
      any couple in @couples { couple.inquiry.id == row.id }
    }
  }

  claim if succeeds {
    every couple in @couples { is_up_to_date(couple, inquiries, today) }
  }

  rows = Map.of(inquiries, inquiry => (inquiry.id, inquiry))
  var couples = with_newcomers(@couples, inquiries)
  spec listed = couples
  for at, edit couple in couples {
    invariant every i, was in listed {
      if i < at { is_taken_in(was, couples[i], inquiries, today) } else { couples[i] == was }
    }

    if rows.get(couple.inquiry.id) is some(row) {
      couple.take_in(row, today)
    } else {
      check_row_may_go(couple, today)
    }
  }

  pass_weddings(@couples, edit couples, today)
  if not has_no_clash(couples) { fail clash_problem(couples) }
  @couples = couples
}

fn with_newcomers(known: [Couple], inquiries: [Inquiry]) -> List<Couple> {
  claim known.is_prefix_of(result)
  claim every at in known.size..result.size { result[at] == Couple { inquiry: result[at].inquiry } }
  claim every row in inquiries {
    any couple in result { couple.inquiry.id == row.id }
  }

  ids = Set.of(known.map(couple => couple.inquiry.id))
  var couples = copy known
  for inquiry in inquiries {
    if not ids.has(inquiry.id) { couples.push(Couple { inquiry }) }
  }

  couples
}

fn check_row_may_go(couple: Couple, today: Date) {
  if couple.stage != :withdrawn and couple.inquiry.span.last >= today {
    fail Problem {
      message: "inquiries.csv: {couple.inquiry.id}'s row is gone. Put it back, and if they've dropped out, set its status to withdrawn",
    }
  }
}

// A wedding passes once it's over, or once it has been missed. Those that are over go first, so
// that they aren't in the way of one that's only entered afterward.
fn pass_weddings(before: [Couple], edit couples: List<Couple>, today: Date) {
  claim only_passes(old couples, couples, today)

  for edit couple in couples {
    if couple.stage is :waiting | :first and couple.is_over(today) { couple.stage = :passed }
  }

  for at in 0..couples.size {
    if has_missed_wedding(before, couples, at, today) { couples[at].stage = :passed }
  }
}

// Whether a wedding went by without the photographer, who then has no journey home from it, even if
// it was paid for. One that's only entered afterward counts as missed if anyone, or a day off, is
// in its way.
fn has_missed_wedding(before: [Couple], couples: [Couple], at: Size, today: Date) -> Bool {
  if couples[at].stage != :waiting or couples[at].inquiry.date >= today { return false }

  (before.get(at) is some(was) and not was.holds())
    or couples[at].needs_day_off()
    or line.find_holder(couples, at) is not none
    or line.find_ahead(couples, at) is not none
}

fn clash_problem(couples: [Couple]) -> Problem {
  for at, couple in couples {
    if couple.holds() and line.find_holder(couples, at) is some(other) {
      return Problem {
        message: "travel.csv: {couple.inquiry.id} and {couples[other].inquiry.id} have each been promised their date, and would now clash. Shorten the travel, or withdraw one of them",
      }
    }
  }

  panic("two holders clash")
}

// Gives the free days to whoever is next, and ends the holds whose deadlines have run out.
pub fn Ledger.advance(edit self, now: Moment) {
  claim @couples.size == (old @couples).size

  // The sheets' facts are left alone, and a couple without a date can only be promoted from the
  // line.
  claim every at, was in old @couples {
    couple = @couples[at]
    couple.inquiry == was.inquiry
      and (has_date(was)
        or couple.stage == was.stage
        or (was.stage == :waiting and has_date(couple)))
  }

  // Rule 3: a booking is kept, and so is a hold, until its deadline has run out with no deposit and
  // with a ready couple still waiting.
  claim every at, was in old @couples {
    if has_date(was) and @couples[at].stage != was.stage {
      was.stage == :first
        and @couples[at].stage == :lapsed
        and not was.inquiry.has_deposit
        and is_overdue(was, now)
        and is_pressed(old @couples, was)
    }
  }

  // Rule 7: a hold is released only for a ready couple who then has their date or is still in line.
  claim every at, was in old @couples {
    if has_date(was) and not has_date(@couples[at]) { is_hold_wanted(old @couples, @couples, was) }
  }

  // Rule 8: nobody is given a date while they need a day off.
  claim every at, was in old @couples {
    if needs_day_off(was) and not has_date(was) { not has_date(@couples[at]) }
  }

  // Rule 10: nobody is released if a day off shuts out everyone who is ready.
  claim every at, was in old @couples {
    if has_date(was) and not has_date(@couples[at]) { has_real_challenger(old @couples) }
  }

  // Rule 11: until the `pay_by` in their row, a first holder stays one, whoever has paid.
  claim every at, was in old @couples {
    if was.stage == :first and was.inquiry.pay_by is some(agreed) and now < agreed {
      @couples[at].stage == :first
    }
  }

  // A deadline that has run out is acted on, and one is lifted just when nobody is ready any more.
  claim every at, couple in @couples {
    if couple.stage == :first and (old @couples)[at].deadline is not none {
      not is_overdue(couple, now) and (couple.deadline is not none) == is_pressed(@couples, couple)
    }
  }

  // Rule 2: nobody jumps the line, and whoever is next for free days gets them.
  claim nobody_jumped(old @couples, @couples)
  claim nobody_waits_in_vain(@couples)

  // A booking may shut out a challenger, so all the bookings come before any other hold is ended.
  @book_payers(now)
  spec booked = @couples
  @release_overdue_holds(now)
  spec released = @couples
  @promote()
  spec handed_on = @couples
  proof two_rounds_are_fair(old @couples, booked, released, handed_on, now)
  @lift_needless_deadlines()
  proof pressure_only_eases(booked, handed_on)
  proof pressure_only_eases(handed_on, @couples)
  proof pressure_only_eases(@couples, handed_on)
  proof lifting_keeps_the_line(old @couples, handed_on, @couples)
  proof releases_are_wanted(old @couples, booked, @couples, now)
  proof line.pressure_has_a_source(old @couples)
}

// Goes in the order of the line, since a booking can clear the way for those behind it.
fn Ledger.book_payers(edit self, now: Moment) {
  claim only_books(old @couples, @couples, now)
  claim nobody_jumped(old @couples, @couples)
  claim every at in 0..@couples.size { not is_bookable(@couples, at, now) }

  order = line.in_order(@couples)
  for done, at in order {
    // Each booking is fair by itself, as `booking_is_fair` shows, so all of them together are.
    invariant nobody_jumped(old @couples, @couples)
    invariant only_books(old @couples, @couples, now)
    invariant every i in 0..done { not is_bookable(@couples, order[i], now) }

    if can_book(@couples, at, now) {
      spec before = @couples
      @book(at, now)
      proof booking_is_fair(old @couples, before, @couples, at, now)
    }
  }
}

// Whether a waiting couple has paid, and only overdue holds are in their way.
fn can_book(couples: [Couple], at: Size, now: Moment) -> Bool {
  claim result == is_bookable(couples, at, now)

  payer = couples[at]
  payer.stage == :waiting
    and payer.inquiry.has_deposit
    and not payer.needs_day_off()
    and not couples.any(
      other => other.holds() and other.clashes(payer) and not other.is_out_of_time(now)
    )
    and line.find_ahead(couples, at) is none
}

// Releases the overdue holds that are in a couple's way, and books them.
fn Ledger.book(edit self, payer: Size, now: Moment) {
  proved require is_bookable(@couples, payer, now)
  claim books_one(old @couples, @couples, payer, now)

  for at in 0..@couples.size {
    invariant @couples.size == (old @couples).size
    invariant every i, was in old @couples {
      @couples[i] == if i < at { after_giving_way(was, (old @couples)[payer], now) } else { was }
    }

    if @couples[at].is_out_of_time(now) and @couples[at].clashes(@couples[payer]) {
      @couples[at].stage = :lapsed
    }
  }

  @couples[payer].stage = :booked
}

fn Ledger.release_overdue_holds(edit self, now: Moment) {
  claim @couples.size == (old @couples).size
  claim every at, was in old @couples { @couples[at] == after_release(old @couples, was, now) }

  for at in 0..@couples.size {
    invariant @couples.size == (old @couples).size
    invariant every i, was in old @couples {
      @couples[i] == if i < at { after_release(old @couples, was, now) } else { was }
    }

    proof pressure_only_eases(old @couples, @couples)
    proof pressure_only_eases(@couples, old @couples)
    if @couples[at].is_out_of_time(now) and line.is_challenged(@couples, at) {
      @couples[at].stage = :lapsed
    }
  }
}

// A later challenge then needs a notice of its own, and gives the full time again.
fn Ledger.lift_needless_deadlines(edit self) {
  claim @couples.size == (old @couples).size
  claim every at, was in old @couples { @couples[at] == after_lifting(old @couples, was) }

  for at in 0..@couples.size {
    invariant @couples.size == (old @couples).size
    invariant every i, was in old @couples {
      @couples[i] == if i < at { after_lifting(old @couples, was) } else { was }
    }

    proof pressure_only_eases(old @couples, @couples)
    proof pressure_only_eases(@couples, old @couples)
    if @couples[at].stage == :first
        and @couples[at].deadline is not none
        and not line.is_challenged(@couples, at) {
      @couples[at].deadline = none
    }
  }
}

// Gives first hold to whoever is next for free days.
fn Ledger.promote(edit self) {
  proved require no_payer_is_next(@couples)
  claim only_promotes(old @couples, @couples)
  claim nobody_jumped(old @couples, @couples)
  claim nobody_waits_in_vain(@couples)

  order = line.in_order(@couples)
  for done, at in order {
    // A couple who is promoted is still in the way of those behind them, so no payer's turn comes.
    invariant no_payer_is_next(@couples)
    invariant only_promotes(old @couples, @couples)
    invariant nobody_jumped(old @couples, @couples)
    invariant every i in 0..done {
      if in_line(@couples, @couples[order[i]]) {
        is_day_taken(@couples, @couples[order[i]]) or has_someone_ahead(@couples, order[i])
      }
    }

    @promote_if_next(at)
  }
}

fn Ledger.promote_if_next(edit self, at: Size) {
  proved require no_payer_is_next(@couples)

  if @couples[at].stage == :waiting
      and not @couples[at].needs_day_off()
      and line.find_holder(@couples, at) is none
      and line.find_ahead(@couples, at) is none {
    @couples[at].stage = :first
  }
}

// Notes that a letter is about to be handed to the mail server.
pub fn Ledger.begin_letter(edit self, at: Size, attempt: Attempt) {
  proved require may_send(@couples, at, attempt.kind)

  @couples[at].unconfirmed = attempt
}

// Notes that the call for the couple's unconfirmed letter has only now ended, with no clear answer.
pub fn Ledger.leave_in_doubt(edit self, at: Size, now: Moment) {
  edit attempt = @couples[at].unconfirmed else panic("only a letter that was begun is in doubt")
  attempt.at = max(now, attempt.at)  // The clock may have been set back during the call.
}

// Notes that the mail server has confirmed sending the couple's unconfirmed letter.
pub fn Ledger.confirm_letter(edit self, at: Size, now: Moment) {
  spec was = (old @couples)[at]

  // Rule 3: a notice to the couple's address starts a deadline, no sooner than it's confirmed.
  claim if was.unconfirmed?.kind == :notice
      and is_same_address(destination(was), was.inquiry.email) {
    @couples[at].deadline is some(deadline) and deadline.start >= now
  }

  edit couple = @couples[at]
  attempt = couple.unconfirmed.take() else panic("only a letter that was begun is confirmed")

  // The clock may have been set back, but the letter can't have gone before it was handed over.
  sent_at = max(now, attempt.at)
  couple.sent.push(Sent { kind: attempt.kind, at: sent_at })
  if attempt.kind == :notice and couple.has_address(attempt.old_address else couple.inquiry.email) {
    couple.deadline = Deadline { start: sent_at, days: attempt.days, pay_by: couple.inquiry.pay_by }
  }
}

// Notes that the couple's unconfirmed letter didn't go out, and never will.
pub fn Ledger.drop_letter(edit self, at: Size) { @couples[at].unconfirmed = none }
