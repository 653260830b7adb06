import ./inquiry { Inquiry }
import ./ledger { Ledger }
import ./letter { Attempt }
import ./samples { asks, june, march_1 }

// A ledger and a clock, with a mail server that confirms at once.
type Desk { ledger: Ledger = Ledger(), now: Moment = march_1.start_of_day() }

fn Desk.update(edit self, inquiries: [Inquiry]) {
  @ledger.take_in(inquiries, time.date(@now))
  @ledger.advance()
}

fn Desk.begin(edit self, at: Size) -> Kind? {
  kind = try next_letter(@ledger.couples, at, time.date(@now))
  @ledger.begin_letter(at, Attempt { id: "id", kind, at: @now })
  kind
}

// Returns the letters that were sent.
fn Desk.run(edit self, inquiries: [Inquiry]) -> Text {
  @update(inquiries)
  var sent = List<Text>()
  for at in 0..@ledger.couples.size {
    while @begin(at) is some(kind) {
      @ledger.confirm_letter(at, @now)
      sent.push("{@ledger.couples[at].inquiry.id} {kind.name}")
    }
  }

  sent.join(", ")
}

test "each couple is told where they stand, and again only when that changes" {
  var desk = Desk {}
  b = asks("b", 12)
  c = asks("c", 12)
  expect desk.run([asks("a", 12), b, c]) == "a first_hold, b second_hold, c waitlist"
  expect desk.run([asks("a", 12), b, c]) == ""
  expect desk.run([asks("a", 12, has_deposit: true), b, c])
    == "a booked, b unavailable, c unavailable"
  expect desk.run([asks("a", 12, interest: :withdrawn), b, c]) == "b first_hold, c second_hold"
}

test "a letter that was never sent is dropped once it's no longer true" {
  var desk = Desk {}
  desk.update([asks("a", 12), asks("b", 12)])
  expect desk.run([asks("a", 12, has_deposit: true), asks("b", 12)]) == "a booked, b unavailable"
}

test "nothing is sent about a wedding that's over" {
  var desk = Desk { now: june(13).start_of_day() }
  expect desk.run([asks("a", 12, after: 3, has_deposit: true), asks("b", 5)]) == ""
}

test "an offer waits while a withdrawn couple's offer may still go out" {
  var desk = Desk {}
  desk.update([asks("a", 12)])
  expect desk.begin(0) == :first_hold

  rows = [asks("a", 12, interest: :withdrawn), asks("b", 12), asks("c", 19)]
  expect desk.run(rows) == "c first_hold"
  desk.ledger.drop_letter(0)
  expect desk.run(rows) == "b first_hold"
}

test "a hold is firm from the moment that its letter may have gone out" {
  rows = [asks("b", 12, minute: 2), asks("a", 12, minute: 1)]
  var desk = Desk {}
  desk.update(rows[..1])
  var untold = copy desk
  expect untold.run(rows) == "b second_hold, a first_hold"

  expect desk.begin(0) == :first_hold
  expect desk.run(rows) == "a second_hold"
}

test "a date can be corrected until the couple has been written to" {
  var desk = Desk {}
  desk.update([asks("a", 12)])
  expect desk.run([asks("a", 19)]) == "a first_hold"
  expect desk.run([asks("a", 12)]) fails _
}
