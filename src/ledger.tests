import ./samples { asks, june, march_1 }

fn Ledger.standings(self) -> List<line.Standing> {
  List.filled_by(@couples.size, at => line.standing(@couples, at))
}

fn decided(inquiries: [Inquiry], today: Date = march_1) -> List<line.Standing> {
  var ledger = Ledger(inquiries)
  ledger.advance(today)
  ledger.standings()
}

test "the earliest inquiry gets first hold, whatever the order of the rows" {
  expect decided([asks("c", 12, minute: 3), asks("a", 12, minute: 1), asks("b", 12, minute: 2)])
    == [:waitlist, :first_hold, :second_hold]
}

test "a tie goes to the earlier row" {
  expect decided([asks("b", 12), asks("a", 12)]) == [:first_hold, :second_hold]
}

test "a travel day clashes with a wedding, and with another travel day" {
  expect decided([asks("a", 12), asks("b", 13)]) == [:first_hold, :first_hold]
  expect decided([asks("a", 12, after: 1), asks("b", 13)]) == [:first_hold, :second_hold]
  expect decided([asks("a", 12, after: 1), asks("b", 14, before: 1)]) == [:first_hold, :second_hold]
  expect decided([asks("a", 12, after: 1), asks("b", 15, before: 1)]) == [:first_hold, :first_hold]
}

test "nobody gets a day that an earlier couple is waiting for" {
  expect decided([asks("a", 11), asks("b", 12, before: 1), asks("c", 12)])
    == [:first_hold, :second_hold, :waitlist]
}

test "a couple who is shut out by a booking holds nobody up" {
  expect decided([asks("a", 11, has_deposit: true), asks("b", 12, before: 1), asks("c", 12)])
    == [:booked, :unavailable, :first_hold]
}

test "a deposit doesn't jump the line" {
  expect decided([asks("a", 12), asks("b", 12, has_deposit: true)]) == [:first_hold, :second_hold]
}

test "a couple who withdraws leaves the line" {
  expect decided([asks("a", 12, interest: :withdrawn), asks("b", 12)]) == [:withdrawn, :first_hold]
}

test "after the wedding day, only a paid wedding keeps its travel days" {
  expect decided([asks("a", 12, after: 2), asks("b", 14)], june(12)) == [:first_hold, :second_hold]
  expect decided([asks("a", 12, after: 2), asks("b", 14)], june(13)) == [:passed, :first_hold]
  expect decided([asks("a", 12, after: 2, has_deposit: true), asks("b", 14)], june(13))
    == [:booked, :unavailable]
}
