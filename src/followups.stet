// Chooses a couple's next letter. There's no queue of letters: each is worked out from what's true
// now and what the couple was last told, so one that has become obsolete never comes up.
import time { Date }
import ./couple { Couple, Deadline }
import ./ledger { Ledger }
import ./letter { Kind }
import ./line
import ./terms {
  awaits_reminder, has_real_challenger, has_time_left, is_offer, may_send, needs_day_off,
  nobody_waits_in_vain, share_a_day, was_offered,
}

const check_in_delay: Duration = 24h * 7

// The times of a deadline's reminder. The claims spell theirs out, so a slip here can't change
// them.
const quiet_start: Duration = 16h    // None is due this soon after the notice.
const final_stretch: Duration = 36h  // It's due once this much is left, if not before.
const time_to_act: Duration = 1h     // None goes with less than this left.

pub fn next_letter(ledger: Ledger, at: Size, now: Moment, today: Date) -> Kind? {
  spec couple = ledger.couples[at]

  // Rules 4 and 6: once `Ledger.advance` has given out the free days, no letter is chosen twice, or
  // unless it's true.
  claim if nobody_waits_in_vain(ledger.couples) and result is some(kind) {
    may_send(ledger.couples, at, kind)
  }

  // Rule 1: a day is only offered if everyone else who was offered it has been released, has seen
  // their wedding day pass, or has withdrawn with no letter still on its way.
  claim if is_offer(result) {
    every other, rival in ledger.couples {
      if other != at and was_offered(rival) and share_a_day(rival, couple) {
        rival.stage is :lapsed | :passed
          or (rival.stage == :withdrawn and rival.unconfirmed is none)
      }
    }
  }

  // Rule 8: a couple who needs a day off only hears that the date is theirs if they had already.
  claim if is_offer(result) and needs_day_off(couple) { result == :booked and was_offered(couple) }

  // Rule 10: nobody gets a notice if a day off shuts out everyone who is ready.
  claim if result == :notice { has_real_challenger(ledger.couples) }

  // Only a couple who has first hold is offered it, and just once.
  claim if result == :first_hold {
    couple.stage == :first and every letter in couple.sent { letter.kind != :first_hold }
  }

  // Nobody is reminded once they've paid or lost their hold.
  claim if result is some(:reminder | :check_in) {
    couple.stage == :first and not couple.inquiry.has_deposit
  }

  // Rule 13: a reminder is of a deadline that leaves the couple an hour to act on it.
  claim if result == :reminder { has_time_left(couple, now, 1h) }

  // Rule 14: daily runs are at most 25 hours apart, even when the clocks change. So one of them
  // comes in the 25 hours before a deadline's last, and it finds the reminder due.
  claim if awaits_reminder(ledger.couples, couple, today)
      and couple.deadline is some(deadline)
      and has_time_left(couple, deadline.start, 48h)
      and has_time_left(couple, now, 1h)
      and not has_time_left(couple, now, 26h) {
    result == :reminder
  }

  // Nothing follows a letter that may be on its way, or goes to a couple who is out of the running.
  claim if couple.unconfirmed is not none
      or couple.stage == :withdrawn
      or couple.inquiry.date < today {
    result is none
  }

  couples = ledger.couples
  proof line.pressure_has_a_source(couples)
  if is_held_back(couples, couples[at]) { none } else { true_letter(couples, at, now, today) }
}

// Returns what the couple should be told next, whether or not it can be sent yet.
pub fn true_letter(couples: [Couple], at: Size, now: Moment, today: Date) -> Kind? {
  couple = couples[at]
  if couple.inquiry.date < today { return none }

  // A day off is never offered, even by a letter that's being tried again because it didn't go.
  if couple.holds() and couple.needs_day_off() and not couple.was_sent(:first_hold) { return none }

  match line.standing(couples, at) {
    :booked => once(couple, :booked)
    :first_hold => next_for_first_hold(couple, line.is_challenged(couples, at), now)
    :second_hold => unless_told(couple, :second_hold)
    :waitlist => unless_told(couple, :waitlist)
    :unavailable => next_for_unavailable(couples, couple)
    // That letter says that no deposit came. If one has since, it's for the photographer to answer.
    :lapsed => if couple.inquiry.has_deposit { none } else { once(couple, :released) }
    :withdrawn | :passed => none
  }
}

fn next_for_unavailable(couples: [Couple], couple: Couple) -> Kind? {
  if couple.last_letter() is some(:unavailable | :day_off) { return none }
  if line.needs_booked_day(couples, couple) { :unavailable } else { :day_off }
}

fn next_for_first_hold(couple: Couple, is_challenged: Bool, now: Moment) -> Kind? {
  if not couple.was_sent(:first_hold) { return :first_hold }
  if is_challenged {
    if couple.deadline is none { return :notice }
    if is_too_late_to_remind(couple, now) { return none }
  } else if couple.last_letter() is some(:notice | :reminder) {
    return :deadline_lifted
  }

  scheduled_reminder(couple, now)
}

// Returns the reminder whose time has come, going by the couple's own entry. It may be obsolete.
pub fn scheduled_reminder(couple: Couple, now: Moment) -> Kind? {
  if couple.stage != :first or couple.inquiry.has_deposit or couple.unconfirmed is not none {
    return none
  }

  latest = try couple.sent.last()
  if couple.deadline is some(deadline) {
    if latest.kind == :notice and now >= reminder_time(deadline) { :reminder } else { none }
  } else {
    is_quiet = latest.kind == :first_hold and now >= latest.at + check_in_delay
    if is_quiet and not couple.needs_day_off() { :check_in } else { none }
  }
}

// Whether a run's decisions have made obsolete a reminder that was scheduled before them.
pub fn is_skipped(couples: [Couple], at: Size, reminder: Kind, now: Moment, today: Date) -> Bool {
  // While a deadline still runs, its reminder may yet go, even from its last hour if a `pay_by` is
  // then entered.
  if couples[at].stage == :first and couples[at].deadline is not none { return false }

  true_letter(couples, at, now, today) != reminder
}

// A reminder is due in a deadline's final stretch or, unless it's an agreed one, in its last third.
fn reminder_time(deadline: Deadline) -> Moment {
  two_thirds_of_a_day = 24h * 2 / 3
  last_third_begins = deadline.start + two_thirds_of_a_day * deadline.days
  stretch_begins = deadline.end() - final_stretch
  due = if deadline.is_agreed() { stretch_begins } else { min(stretch_begins, last_third_begins) }
  max(due, deadline.start + quiet_start)
}

pub fn is_too_late_to_remind(couple: Couple, now: Moment) -> Bool {
  couple.deadline is some(deadline) and now > deadline.end() - time_to_act
}

// An unconfirmed letter may still go out. It mustn't arrive after this couple's next one, or offer
// a couple who has withdrawn the days that have since been offered to this one.
fn is_held_back(couples: [Couple], couple: Couple) -> Bool {
  couple.unconfirmed is not none or couples.any(other => {
    other.stage == :withdrawn and other.unconfirmed is not none and other.clashes(couple)
  })
}

fn unless_told(couple: Couple, kind: Kind) -> Kind? {
  if couple.last_letter() == kind { none } else { kind }
}

fn once(couple: Couple, kind: Kind) -> Kind? {
  if couple.was_sent(kind) { none } else { kind }
}
