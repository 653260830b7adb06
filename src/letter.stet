// The kinds of letter that a couple can get.

// Each has a template of the same name in letters/.
pub type Kind =
  | first_hold
  | second_hold
  | waitlist
  | unavailable
  | booked
  | notice  // Another couple is ready to pay, so here's a deadline.
  | deadline_lifted
  | released
  | check_in  // A reminder, for a first hold with no deadline.
  | reminder  // The deadline is near.
  | day_off   // Like `unavailable`, but it gives no reason.

pub type Days = Int where it >= 1, "must be at least 1"

// A letter that the mail server has confirmed. `at` is when we learned of that.
pub data Sent { kind: Kind, at: Moment }

// A letter that the mail server may have been given. `at` is when we last tried to give it.
// If it's a notice, `days` is how long it gives, whatever a later run is told.
// `old_address` is where it's going, if the couple's address has changed since it was begun.
pub data Attempt { id: Text, kind: Kind, at: Moment, days: Days, old_address: Text? = none }
