// The words of SPEC.md and NOTES.md, for the claims. They don't call the code that they judge, so
// that one slip can't change both. Keep them apart from it, however alike they look.
import ./couple { Couple }
import ./letter { Kind, Sent }

pub spec fn has_date(couple: Couple) -> Bool { couple.stage == :first or couple.stage == :booked }

pub spec fn has_had(couple: Couple, kind: Kind) -> Bool {
  any letter in couple.sent { letter.kind == kind }
}

pub spec fn is_offer(kind: Kind?) -> Bool { kind == :first_hold or kind == :booked }

// Whether a letter that gives them the date has gone out, or may have.
pub spec fn was_offered(couple: Couple) -> Bool {
  has_had(couple, :first_hold) or has_had(couple, :booked) or is_offer(couple.unconfirmed?.kind)
}

// ## Letters

// Whether a letter tells a couple something that the ones they've been sent haven't. A notice also
// has to wait until no deadline is running.
pub spec fn is_news(sent: [Sent], kind: Kind) -> Bool {
  latest = sent.last()?.kind
  is_first = every letter in sent { letter.kind != kind }
  match kind {
    :first_hold | :booked | :released => is_first
    :check_in => is_first and latest == :first_hold
    :second_hold | :waitlist | :unavailable => latest != kind
    :notice => any letter in sent { letter.kind == :first_hold }
    :reminder => latest == :notice
    :deadline_lifted => latest == :notice or latest == :reminder
  }
}

pub spec fn may_send(couples: [Couple], at: Int, kind: Kind) -> Bool {
  couple = couples.get(at) else return false
  couple.unconfirmed is none
    and is_news(couple.sent, kind)
    and (kind != :notice or couple.deadline is none)
    and (not is_offer(kind) or has_date(couple))
}
