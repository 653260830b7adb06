// Chooses a couple's next letter. There's no queue of letters: each is worked out from what's true
// now and what the couple was last told, so one that has become obsolete never comes up.
import time { Date }
import ./couple { Couple }
import ./letter { Kind }
import ./line

pub fn next_letter(couples: [Couple], at: Size, today: Date) -> Kind? {
  couple = couples[at]
  if couple.inquiry.date < today or is_held_back(couples, couple) { return none }

  match line.standing(couples, at) {
    :booked => unless_told(couple, :booked)
    :first_hold => next_for_first_hold(couple, line.is_challenged(couples, at))
    :second_hold => unless_told(couple, :second_hold)
    :waitlist => unless_told(couple, :waitlist)
    :unavailable => unless_told(couple, :unavailable)
    // That letter says that no deposit came. If one has since, it's for the photographer to answer.
    :lapsed => if couple.inquiry.has_deposit { none } else { unless_told(couple, :released) }
    :withdrawn | :passed => none
  }
}

fn next_for_first_hold(couple: Couple, is_challenged: Bool) -> Kind? {
  if not couple.was_sent(:first_hold) { return :first_hold }
  if is_challenged {
    return if couple.deadline is none { :notice } else { none }
  }

  if couple.last_letter() == :notice { :deadline_lifted } else { none }
}

// An unconfirmed letter may still go out. It mustn't arrive after this couple's next one, or offer
// a couple who has withdrawn the days that have since been offered to this one.
fn is_held_back(couples: [Couple], couple: Couple) -> Bool {
  couple.unconfirmed is not none or couples.any(other => {
    other.stage == :withdrawn and other.unconfirmed is not none and other.clashes(couple)
  })
}

fn unless_told(couple: Couple, kind: Kind) -> Kind? {
  if couple.last_letter() == kind { none } else { kind }
}
