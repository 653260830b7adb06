// The kinds of letter that a couple can get.

// Each has a template of the same name in letters/.
pub type Kind = first_hold | second_hold | waitlist | unavailable | booked
