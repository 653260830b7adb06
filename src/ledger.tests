import ./samples { asks, june, march_1, off }

fn Ledger.standings(self) -> List<line.Standing> {
  List.filled_by(@couples.size, at => line.standing(@couples, at))
}

fn decided(inquiries: [Inquiry], today: Date = march_1) -> List<line.Standing> {
  var ledger = Ledger()
  ledger.update(inquiries, today)
}

fn Ledger.update(edit self, inquiries: [Inquiry], today: Date = march_1) -> List<line.Standing> {
  @take_in(inquiries, today)
  @advance(today.start_of_day())
  @tell_holders()
  @standings()
}

// A hold is only firm once its couple has been told of it.
fn Ledger.tell_holders(edit self) {
  for at in 0..@couples.size {
    if @couples[at].holds() and not @couples[at].was_promised() {
      @begin_letter(at, Attempt {
        id: "id",
        kind: if @couples[at].stage == :booked { :booked } else { :first_hold },
        at: march_1.start_of_day(),
        days: 3,
      })

      @confirm_letter(at, march_1.start_of_day())
    }
  }
}

fn Ledger.refusal(edit self, inquiries: [Inquiry]) -> Text {
  _ = @update(inquiries) catch e { return e.message }
  "accepted"
}

fn ledger_of(inquiries: [Inquiry]) -> Ledger {
  var ledger = Ledger()
  _ = ledger.update(inquiries)
  ledger
}

test "the earliest inquiry gets first hold, whatever the order of the rows" {
  expect decided([asks("c", 12, minute: 3), asks("a", 12, minute: 1), asks("b", 12, minute: 2)])
    == [:waitlist, :first_hold, :second_hold]
}

test "a tie goes to the earlier row" {
  expect decided([asks("b", 12), asks("a", 12)]) == [:first_hold, :second_hold]
}

test "a travel day clashes with a wedding, and with another travel day" {
  expect decided([asks("a", 12), asks("b", 13)]) == [:first_hold, :first_hold]
  expect decided([asks("a", 12, after: 1), asks("b", 13)]) == [:first_hold, :second_hold]
  expect decided([asks("a", 12, after: 1), asks("b", 14, before: 1)]) == [:first_hold, :second_hold]
  expect decided([asks("a", 12, after: 1), asks("b", 15, before: 1)]) == [:first_hold, :first_hold]
}

test "nobody gets a day that an earlier couple is waiting for" {
  expect decided([asks("a", 11), asks("b", 12, before: 1), asks("c", 12)])
    == [:first_hold, :second_hold, :waitlist]
}

test "a couple who is shut out by a booking holds nobody up" {
  expect decided([asks("a", 11, has_deposit: true), asks("b", 12, before: 1), asks("c", 12)])
    == [:booked, :unavailable, :first_hold]
}

test "a couple who needs a day off gets no hold or booking, and holds nobody up" {
  expect decided([off(asks("a", 12, after: 1, has_deposit: each(false, true))), asks("b", 12)])
    == [:unavailable, :first_hold]
}

test "a paid wedding that's entered after its day isn't booked over a day off" {
  late = off(asks("a", 12, after: 2, has_deposit: true))
  expect decided([late, asks("b", 13)], june(13)) == [:passed, :first_hold]
}

test "a deposit doesn't jump the line" {
  expect decided([asks("a", 12), asks("b", 12, has_deposit: true)]) == [:first_hold, :second_hold]
}

test "a couple who withdraws leaves the line" {
  expect decided([asks("a", 12, interest: :withdrawn), asks("b", 12)]) == [:withdrawn, :first_hold]
}

test "after the wedding day, only a paid wedding keeps its travel days" {
  expect decided([asks("a", 12, after: 2), asks("b", 14)], june(12)) == [:first_hold, :second_hold]
  expect decided([asks("a", 12, after: 2), asks("b", 14)], june(13)) == [:passed, :first_hold]
  expect decided([asks("a", 12, after: 2, has_deposit: true), asks("b", 14)], june(13))
    == [:booked, :unavailable]
}

test "a paid wedding that's entered after its day doesn't wait in line" {
  late = asks("a", 12, minute: 1, after: 2, has_deposit: true)
  expect decided([late, asks("b", 14)], june(13)) == [:passed, :first_hold]

  var ledger = ledger_of([asks("b", 14, minute: 2)])
  expect ledger.update([asks("b", 14, minute: 2), late], june(13)) == [:first_hold, :passed]
}

test "a hold that a wrong clock ended is given back, unless its days have been promised again" {
  rows = [asks("a", 12, after: 2), asks("b", 14)]
  var ledger = ledger_of(rows[..1])
  expect ledger.update(rows[..1], june(13)) == [:passed]
  expect ledger.update(rows, june(12)) == [:first_hold, :second_hold]

  expect ledger.update(rows, june(13)) == [:passed, :first_hold]
  expect ledger.refusal(rows).contains("a and b have each been promised")
}

test "an earlier inquiry that's entered late doesn't take away a hold" {
  var ledger = ledger_of([asks("b", 12, minute: 2)])
  expect ledger.update([asks("a", 12, minute: 1), asks("b", 12, minute: 2)])
    == [:first_hold, :second_hold]
}

test "sorting the sheet doesn't change a tie" {
  var ledger = ledger_of([asks("a", 12), asks("b", 12), asks("c", 12)])
  expect ledger.update([asks("c", 12), asks("b", 12), asks("a", 12)])
    == [:first_hold, :second_hold, :waitlist]
}

test "a deposit books the date, and a cancellation brings the others back" {
  var ledger = ledger_of([asks("a", 12), asks("b", 12)])
  expect ledger.update([asks("a", 12, has_deposit: true), asks("b", 12)]) == [:booked, :unavailable]
  expect ledger.update([asks("a", 12, interest: :withdrawn), asks("b", 12)])
    == [:withdrawn, :first_hold]
  expect ledger.update([asks("a", 12), asks("b", 12)]) == [:withdrawn, :first_hold]
}

test "new travel is refused only if it would make two holders clash" {
  var ledger = ledger_of([asks("a", 12), asks("b", 14)])
  expect ledger.refusal([asks("a", 12, after: 1), asks("b", 14)]) == "accepted"
  expect ledger.refusal([asks("a", 12, after: 2), asks("b", 14)])
    .starts_with("travel.csv: a and b have each been promised")
  expect ledger.update([asks("a", 12, after: 2), asks("b", 14, interest: :withdrawn)])
    == [:first_hold, :withdrawn]
}

test "a changed date, a lost deposit and a lost row are refused" {
  var ledger = ledger_of([asks("a", 12, has_deposit: true)])
  expect ledger.refusal([asks("a", 19, has_deposit: true)]).contains("a asked for 2027-06-12")
  expect ledger.refusal([asks("a", 12)]).contains("their deposit is gone")
  expect ledger.refusal([]).contains("a's row is gone")
}

test "a changed date that's still refused after a withdrawal says to put the date back" {
  var ledger = ledger_of([asks("a", 12)])
  expect ledger.refusal([asks("a", 19, interest: :withdrawn), asks("a2", 19)])
    .contains("Put that date back")
}

test "each refusal names every edit of a way out, and those edits end it" {
  a = asks("a", 12, has_deposit: true)
  gone = Inquiry { ..a, interest: :withdrawn }
  far = asks("a", 12, after: 2, has_deposit: true)
  cases: List<(List<Inquiry>, Str, List<Inquiry>)> = [
    ([], "set its status to withdrawn", [gone]),
    ([asks("a", 12)], "or set their status to withdrawn", [Inquiry { ..gone, has_deposit: false }]),
    ([far], "or withdraw one of them", [Inquiry { ..far, interest: :withdrawn }]),
    ([Inquiry { ..asks("c", 12), id: "a" }], "Another couple needs a new id", [a, asks("c", 12)]),
    (
      [asks("a", 19, has_deposit: true)],
      "Put that date back. For another date, withdraw the row and add one with a new id",
      [gone, asks("a2", 19)],
    ),
  ]
  (wrong, advice, mended) = cases[each(0..cases.size)]
  others: List<Inquiry> = [asks("b", 14)]
  var ledger = ledger_of(others + [a])
  expect ledger.refusal(others + wrong).contains(advice)
  expect ledger.refusal(others + mended) == "accepted"
}

test "names and an address can each be corrected, and both at once until a letter has gone" {
  renamed = Inquiry { ..asks("a", 12), names: "Ann & Al" }
  moved = Inquiry { ..asks("a", 12), email: "al@example.com" }
  both = Inquiry { ..renamed, email: moved.email }
  var ledger = ledger_of([asks("a", 12)])
  expect ledger.refusal([both]).contains("Another couple needs a new id")
  expect ledger.update([each(renamed, moved)]) == [:first_hold]
  expect ledger.update([both]) == [:first_hold]

  var untold = Ledger()
  untold.take_in([asks("a", 12)], march_1)
  expect untold.update([both]) == [:first_hold]
}

test "a row can go once its couple has withdrawn, or its days are over" {
  var ledger = ledger_of([asks("a", 12), asks("b", 19, interest: :withdrawn)])
  expect ledger.update([], june(13)) == [:passed, :withdrawn]
}

test "a saved ledger with two holders on one day is refused" {
  saved = json.encode(ledger_of([asks("a", 12), asks("b", 12)]))
  expect json.decode_saved<Ledger>(saved).standings() == [:first_hold, :second_hold]
  expect json.decode_saved<Ledger>(saved.replace(`"waiting"`, `"first"`)) fails json.Error { .. }
}

// The first version of the program wrote this one, and it has every kind of letter.
const early_ledger: [u8] = embed "golden/ledger.json"

test "a ledger that the first version saved can still be read" {
  expect json.decode_saved<Ledger>(early_ledger).standings()
    == [:lapsed, :first_hold, :unavailable, :booked, :first_hold]
}

test "a saved ledger is refused if it repeats an offer, puts one back in line or has lost a deposit" {
  (right, wrong) = each(
    (`"kind":"check_in"`, `"kind":"first_hold"`),
    (`"stage":"first"`, `"stage":"waiting"`),
    (`"has_deposit":true`, `"has_deposit":false`),
  )
  expect json.decode_saved<Ledger>(early_ledger.replace(right, wrong)) fails json.Error { .. }
}
