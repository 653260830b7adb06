import ./inquiry { Inquiry }
import ./ledger { Ledger }
import ./letter { Attempt, Days }
import ./samples { asks, june, march_1, off }

// A ledger and a clock, with a mail server that confirms at once.
type Desk { ledger: Ledger = Ledger(), now: Moment = march_1.start_of_day(), days: Days = 3 }

fn Desk.update(edit self, inquiries: [Inquiry]) {
  @ledger.take_in(inquiries, time.date(@now))
  @ledger.advance(@now)
}

fn Desk.begin(edit self, at: Size) -> Kind? {
  kind = try next_letter(@ledger, at, @now, time.date(@now))
  @ledger.begin_letter(at, Attempt { id: "id", kind, at: @now, days: @days })
  kind
}

// Returns the letters that were sent.
fn Desk.run(edit self, inquiries: [Inquiry]) -> Text {
  @update(inquiries)
  var sent = List<Text>()
  for at in 0..@ledger.couples.size {
    while @begin(at) is some(kind) {
      @ledger.confirm_letter(at, @now)
      sent.push("{@ledger.couples[at].inquiry.id} {kind.name}")
    }
  }

  sent.join(", ")
}

test "each couple is told where they stand, and again only when that changes" {
  var desk = Desk {}
  b = asks("b", 12)
  c = asks("c", 12)
  expect desk.run([asks("a", 12), b, c]) == "a first_hold, b second_hold, c waitlist"
  expect desk.run([asks("a", 12), b, c]) == ""
  expect desk.run([asks("a", 12, has_deposit: true), b, c])
    == "a booked, b unavailable, c unavailable"
  expect desk.run([asks("a", 12, interest: :withdrawn), b, c]) == "b first_hold, c second_hold"
}

test "a letter that was never sent is dropped once it's no longer true" {
  var desk = Desk {}
  desk.update([asks("a", 12), asks("b", 12)])
  expect desk.run([asks("a", 12, has_deposit: true), asks("b", 12)]) == "a booked, b unavailable"
}

test "nothing is sent about a wedding that's over" {
  var desk = Desk { now: june(13).start_of_day() }
  expect desk.run([asks("a", 12, after: 3, has_deposit: true), asks("b", 5)]) == ""
}

test "an offer waits while a withdrawn couple's offer may still go out" {
  var desk = Desk {}
  desk.update([asks("a", 12)])
  expect desk.begin(0) == :first_hold

  rows = [asks("a", 12, interest: :withdrawn), asks("b", 12), asks("c", 19)]
  expect desk.run(rows) == "c first_hold"
  desk.ledger.drop_letter(0)
  expect desk.run(rows) == "b first_hold"
}

test "a hold is firm from the moment that its letter may have gone out" {
  rows = [asks("b", 12, minute: 2), asks("a", 12, minute: 1)]
  var desk = Desk {}
  desk.update(rows[..1])
  var untold = copy desk
  expect untold.run(rows) == "b second_hold, a first_hold"

  expect desk.begin(0) == :first_hold
  expect desk.run(rows) == "a second_hold"
}

test "a date can be corrected until the couple has been written to" {
  var desk = Desk {}
  desk.update([asks("a", 12)])
  expect desk.run([asks("a", 19)]) == "a first_hold"
  expect desk.run([asks("a", 12)]) fails _
}

type Few = Int where 0 <= it <= 3
type Travel = Int where 0 <= it <= 1
data Ask { day: Few, minute: Few, before: Travel, after: Travel }

fn Ask.needs(self, day: Int) -> Bool { @day - @before <= day <= @day + @after }

test "a couple is offered a date only if no earlier couple needs one of its days" (
  crowd: List<Ask>,
) {
  var desk = Desk {}
  _ = desk.run(List.filled_by(crowd.size, who => {
    ask = crowd[who]
    asks("c{who}", 10 + ask.day, ask.minute, ask.before, ask.after)
  }))

  for who, ask in crowd {
    has_rival = any other, it in crowd {
      (it.minute, other) < (ask.minute, who)
        and any day in -1..=4 { ask.needs(day) and it.needs(day) }
    }

    expect (desk.ledger.couples[who].sent[0].kind == :first_hold) == not has_rival
  }
}

// ## Deadlines

const ready = asks("b", 12, interest: :ready)

// A has had first hold and a notice, because B is ready.
fn challenged() -> Desk {
  var desk = Desk {}
  expect desk.run([asks("a", 12), ready]) == "a first_hold, a notice, b second_hold"
  desk
}

test "a hold lasts until its deadline, and then goes to whoever is next" {
  var desk = challenged()
  desk.now += 72h - 1ms
  desk.update([asks("a", 12), ready])
  expect desk.ledger.couples[0].stage == :first

  desk.now += 1ms
  expect desk.run([asks("a", 12), ready]) == "a released, b first_hold"
}

test "a deposit that's there when the deadline is noticed keeps the date" {
  var desk = challenged()
  desk.now += 100h
  expect desk.run([asks("a", 12, has_deposit: true), ready]) == "a booked, b unavailable"
}

test "a deposit after the release doesn't take the date back" {
  var desk = challenged()
  desk.now += 100h
  desk.update([asks("a", 12), ready])
  expect desk.run([asks("a", 12, has_deposit: true), ready]) == "b first_hold"
}

test "a deadline is lifted when the challenger goes, and the next one starts afresh" {
  var desk = challenged()
  desk.now += each(1h, 100h)
  gone = asks("b", 12, interest: :withdrawn)
  expect desk.run([asks("a", 12), gone]) == "a deadline_lifted"

  desk.now += 100h
  expect desk.run([asks("a", 12), gone, asks("c", 12, interest: :ready)])
    == "a notice, c second_hold"
  expect desk.ledger.couples[0].deadline?.end() == desk.now + 72h
}

test "a third couple who has paid waits for each couple ahead, in turn" {
  var desk = Desk {}
  rows = [asks("a", 11), asks("b", 12, before: 1), asks("c", 12, has_deposit: true)]
  expect desk.run(rows) == "a first_hold, a notice, b second_hold, c waitlist"
  desk.now += 1000h
  expect desk.run(rows) == "a released, b first_hold, b notice, c second_hold"
  desk.now += 72h
  expect desk.run(rows) == "b released, c booked"
}

test "a challenger who needs two holds presses both, until one of them books" {
  var desk = Desk {}
  c = asks("c", 12, after: 1, interest: :ready)
  expect desk.run([asks("a", 12), asks("b", 13), c])
    == "a first_hold, a notice, b first_hold, b notice, c second_hold"
  desk.now += 100h
  expect desk.run([asks("a", 12), asks("b", 13, has_deposit: true), c])
    == "a deadline_lifted, b booked, c unavailable"
}

test "a hold isn't released for a challenger whom a promotion shuts out" {
  var desk = Desk {}
  a = asks("a", 13)
  c = asks("c", 11, after: 1, has_deposit: true)
  d = asks("d", 12, after: 1, interest: :ready)
  expect desk.run([a, asks("b", 11), c, d]).starts_with("a first_hold, a notice")
  desk.now += 100h
  expect desk.run([a, asks("b", 11, interest: :withdrawn), c, d])
    == "a deadline_lifted, c booked, d unavailable"
}

test "a hold isn't released when a booking shuts out the couple who linked it to a ready one" {
  holders = [asks("a", 12, minute: each(0, 2)), asks("b", 14, minute: 1)]
  rows = each(holders[..], holders.reversed()) + [
    asks("c", 12, minute: 3, before: 1, has_deposit: true),
    asks("d", 12, minute: 4, after: 2),
    asks("e", 13, minute: 5, interest: :ready),
  ]
  var desk = Desk {}
  expect desk.run(rows).contains("b notice")
  desk.now += 72h
  expect desk.run(rows).split_text(", ").list().sorted()
    == ["a released", "b deadline_lifted", "c booked", "d unavailable", "e first_hold"]
}

test "a new challenge gets a new notice, even if the couple never heard that the last was lifted" {
  var desk = challenged()
  desk.update([asks("a", 12), asks("b", 12)])
  desk.now += 100h
  expect desk.run([asks("a", 12), ready]) == "a notice"
  expect desk.ledger.couples[0].deadline?.end() == desk.now + 72h
}

// ## Addresses

fn a_at(email: Str) -> Inquiry { Inquiry { ..asks("a", 12), email } }

test "capitals don't make an address new, in any alphabet" {
  var desk = Desk {}
  expect desk.run([a_at("zoë@example.com"), ready]) == "a first_hold, a notice, b second_hold"
  desk.now += 72h
  expect desk.run([a_at("ZOË@Example.com"), ready]) == "a released, b first_hold"
}

test "a release that's already made outlasts a change of address" {
  var desk = challenged()
  desk.now += 72h
  desk.update([asks("a", 12), ready])
  expect desk.run([a_at("al@example.com"), ready]) == "a released, b first_hold"
}

test "a new address gets no notice if the challenger has gone" {
  var desk = challenged()
  expect desk.run([a_at("al@example.com"), asks("b", 12)]) == "a deadline_lifted"
}

test "a notice counts if its address is put back before it's confirmed" {
  var desk = Desk {}
  expect desk.run([asks("a", 12)]) == "a first_hold"
  desk.update([asks("a", 12), ready])
  expect desk.begin(0) == :notice
  for name in ["al", "ally", "A"] { desk.update([a_at("{name}@example.com"), ready]) }
  desk.ledger.confirm_letter(0, desk.now)
  expect desk.ledger.couples[0].deadline?.end() == desk.now + 72h
}

test "an address that changes while the clock is wrongly past the wedding gets a new notice" {
  var desk = challenged()
  desk.now += 24h * 365
  expect desk.run([asks("a", 12), ready]) == ""
  expect desk.run([a_at("al@example.com"), ready]) == ""
  desk.now -= 24h * 360
  expect desk.run([a_at("al@example.com"), ready]) == "a notice"
}

// ## Reminders

test "a reminder goes once, in the last 36 hours of three days" {
  var desk = challenged()
  desk.now += 36h - 1ms
  expect desk.run([asks("a", 12), ready]) == ""
  desk.now += 1ms
  expect desk.run([asks("a", 12), ready]) == "a reminder"
  desk.now += 23h
  expect desk.run([asks("a", 12), ready]) == ""
  expect desk.run([asks("a", 12), asks("b", 12)]) == "a deadline_lifted"
}

// Expects A's reminder to be due from `first` after now until `last`, and not just outside those.
fn Desk.check_reminder_hours(self, first: Duration, last: Duration) {
  for waited in [first - 1ms, first, last, last + 1ms] {
    now = @now + waited
    expect (next_letter(@ledger, 0, now, time.date(now)) == :reminder) == (first <= waited <= last)
  }
}

test "a reminder is due in the last third or 36 hours, but not the first 16 or the very last" {
  (days, first, last) =
    each((1, 16h, 23h), (2, 16h, 47h), (3, 36h, 71h), (4, 60h, 95h), (5, 80h, 119h))
  var desk = Desk { days }
  _ = desk.run([asks("a", 12), ready])
  desk.check_reminder_hours(first, last)
}

test "a deadline that passes during a run isn't reminded of" {
  expect next_letter(challenged().ledger, 0, march_1.start_of_day() + 72h, march_1) is none
}

test "a quiet first hold gets one check-in, after a week" {
  var desk = Desk {}
  expect desk.run([asks("a", 12)]) == "a first_hold"
  desk.now += 167h
  expect desk.run([asks("a", 12)]) == ""
  desk.now += 1h
  expect desk.run([asks("a", 12)]) == "a check_in"
  desk.now += 1000h
  expect desk.run([asks("a", 12)]) == ""
}

test "a deposit or a notice takes the place of a check-in" {
  var desk = Desk {}
  expect desk.run([asks("a", 12)]) == "a first_hold"
  desk.now += 200h
  var paid = copy desk
  expect paid.run([asks("a", 12, has_deposit: true)]) == "a booked"
  expect desk.run([asks("a", 12), ready]) == "a notice, b second_hold"
}

// ## Days off

test "once a day off is gone, a couple is back in line, behind any promise made meanwhile" {
  var desk = Desk {}
  (a, b, c) = (asks("a", 12, after: 1), asks("b", 12), asks("c", 12))
  expect desk.run([off(a), b, c]) == "a day_off, b first_hold, c second_hold"
  expect desk.run([off(a), b, c]) == ""
  expect desk.run([a, b, c]) == "a second_hold, c waitlist"
  expect desk.run([off(a), b, c]) == "a day_off, c second_hold"
}

test "a couple who stays unavailable gets one letter, whichever cause came first" {
  a = asks("a", 12, has_deposit: true)
  b = asks("b", 12, after: 1)
  var desk = Desk {}
  expect desk.run([a, off(b)]) == "a booked, b unavailable"
  expect desk.run([Inquiry { ..a, interest: :withdrawn }, off(b)]) == ""

  desk = Desk {}
  expect desk.run([off(b)]) == "b day_off"
  expect desk.run([a, off(b)]) == "a booked"
  expect desk.run([a, b]) == ""
  expect desk.run([Inquiry { ..a, interest: :withdrawn }, b]) == "b first_hold"
}

test "a day off for the challenger lifts a deadline, even one that has passed" {
  var desk = challenged()
  desk.now += each(1h, 100h)
  b = asks("b", 12, after: 1, interest: :ready, has_deposit: each(false, true))
  expect desk.run([asks("a", 12), off(b)]) == "a deadline_lifted, b day_off"
  expect desk.run([asks("a", 12), b]) == "a notice, b second_hold"
}

test "a couple who needs a day off passes on no challenge" {
  var desk = Desk {}
  rows = [asks("a", 11), off(asks("b", 12, before: 1, after: 1)), asks("c", 12, interest: :ready)]
  expect desk.run(rows) == "a first_hold, b day_off, c first_hold"
}

test "a holder who needs a day off can pay, or be challenged as usual" {
  var desk = Desk {}
  expect desk.run([asks("a", 12)]) == "a first_hold"
  a = off(asks("a", 12, after: 1))
  var paid = copy desk
  expect paid.run([Inquiry { ..a, has_deposit: true }]) == "a booked"

  expect desk.run([a, ready]) == "a notice, b second_hold"
  desk.now += 48h
  expect desk.run([a, ready]) == "a reminder"
  desk.now += 24h
  expect desk.run([a, ready]) == "a released, b first_hold"
}

test "an offer that never went isn't tried again once its couple needs a day off" {
  var desk = Desk {}
  a = asks("a", 12, has_deposit: each(false, true))
  desk.update([a])
  expect desk.begin(0) is some(:first_hold | :booked)
  desk.update([off(a)])
  desk.ledger.drop_letter(0)
  expect desk.begin(0) is none
  expect desk.run([off(a)]) == "a day_off"
}

// ## A day to pay by

// The same inquiry, with a `pay_by` at the end of that day in March.
fn agreed(inquiry: Inquiry, day: Int) -> Inquiry {
  Inquiry { ..inquiry, pay_by: march_1.start_of_day() + 24h * day - 1m }
}

test "a hold lasts until 23:59 on the agreed day, even for a couple who has paid" {
  var desk = challenged()
  has_deposit = each(false, true)
  rows = [agreed(asks("a", 12), 10), Inquiry { ..ready, has_deposit }]
  desk.now += 24h * 10 - 1m - 1ms
  desk.update(rows)
  expect desk.ledger.couples[0].stage == :first

  desk.now += 1ms
  expect desk.run(rows) == "a released, b {if has_deposit { "booked" } else { "first_hold" }}"
}

test "an agreed day that's too soon leaves the notice its full time" {
  var desk = Desk {}
  rows = [agreed(asks("a", 12), each(-365, 1, 3)), ready]
  expect desk.run(rows) == "a first_hold, a notice, b second_hold"
  desk.now += 72h - 1ms
  desk.update(rows)
  expect desk.ledger.couples[0].stage == :first

  desk.now += 1ms
  expect desk.run(rows) == "a released, b first_hold"
}

test "a day that's brought forward or blanked no longer keeps the hold" {
  var desk = challenged()
  desk.now += 24h * 6
  expect desk.run([agreed(asks("a", 12), 10), ready]) == ""
  expect desk.run([each(agreed(asks("a", 12), 6), asks("a", 12)), ready])
    == "a released, b first_hold"
}

test "an agreed day does nothing without a deadline" {
  var desk = Desk {}
  day = each(2, 30)
  rows = [agreed(asks("a", 12), day), agreed(asks("b", 12), day)]
  expect desk.run(rows) == "a first_hold, b second_hold"
  desk.now += 24h * 7
  expect desk.run(rows) == "a check_in"
  expect desk.ledger.couples.all(couple => couple.deadline is none)
}

test "an agreed deadline is lifted or dropped like any other, and the day counts for the next" {
  var desk = challenged()
  a = agreed(asks("a", 12), 10)
  expect desk.run([a, asks("b", 12)]) == "a deadline_lifted"
  expect desk.run([a, ready]) == "a notice"
  expect desk.ledger.couples[0].deadline?.end() == a.pay_by

  desk.now += 24h * 20
  expect desk.run([agreed(a_at("al@example.com"), 10), ready]) == "a notice"
  expect desk.ledger.couples[0].deadline?.end() == desk.now + 72h
}

test "a reminder waits for the last 36 hours of an agreed deadline, and still goes only once" {
  var desk = challenged()
  rows = [agreed(asks("a", 12), 10), ready]
  desk.now += 24h * 10 - 36h - 1m - 1ms
  expect desk.run(rows) == ""
  desk.now += 1ms
  expect desk.run(rows) == "a reminder"
  desk.now += 25h
  expect desk.run([agreed(asks("a", 12), 11), ready]) == ""
}

test "an agreed deadline has no last third, and no reminder in its first 16 hours or its last" {
  (days, day, first) = each((1, 2, 16h), (9, 10, 204h - 1m))
  var desk = Desk { days }
  _ = desk.run([agreed(asks("a", 12), day), ready])
  desk.check_reminder_hours(first, last: 24h * day - 1m - 1h)
}
