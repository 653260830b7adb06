// The kinds of letter that a couple can get.

// Each has a template of the same name in letters/.
pub type Kind = first_hold | second_hold | waitlist | unavailable | booked

// A letter that the mail server has confirmed. `at` is when we learned of that.
pub data Sent { kind: Kind, at: Moment }

// A letter that the mail server may have been given. `at` is when we last tried to give it.
pub data Attempt { id: Text, kind: Kind, at: Moment }
