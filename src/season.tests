// Plays generated seasons, and judges each letter by SPEC.md's rules. The judge knows only what the
// photographer entered and what the couples were sent, and uses none of the program's rules.
import time
import ./followups
import ./inquiry { Interest }
import ./ledger { Ledger }
import ./letter { Attempt, Kind }
import ./samples { asks, march_1 }

type Few = Int where 0 <= it <= 3
type Travel = Int where 0 <= it <= 1

table Pause  | length: Duration {
  hour       | 1h
  day        | 24h
  three_days | 72h
  week       | 168h
}

// What becomes of a run's letters. The last two are only found out by the next run.
type Post = confirmed | refused | sent_silently | lost

type Step =
  | inquire(day: Few, minute: Few, before: Travel, after: Travel)
  | say(who: Few, interest: Interest)
  | pay(who: Few)
  | travel(who: Few, before: Travel, after: Travel)
  | run(Pause, Post)

data Row {
  day: Int,
  minute: Int,
  before: Int,
  after: Int,
  interest: Interest = :asking,
  has_paid: Bool = false,
}

data Inbox {
  letters: List<Kind> = [],
  notice_at: Moment? = none,
  // Whether they were told that the date is theirs, and have neither withdrawn nor run out of time.
  has_promise: Bool = false,
  is_unanswered_sent: Bool = false,
}

type Season {
  rows: List<Row> = [],
  inboxes: List<Inbox> = [],
  ledger: Ledger = Ledger(),
  now: Moment = march_1.start_of_day(),
}

fn Season.share_a_day(self, one: Int, other: Int) -> Bool {
  needs = @rows.map(row => (row.day - row.before, row.day + row.after))
  one != other and any day in 1..=30 {
    needs[one].0 <= day <= needs[one].1 and needs[other].0 <= day <= needs[other].1
  }
}

fn Season.is_overdue(self, who: Int) -> Bool {
  @inboxes[who].notice_at is some(sent) and @now >= sent + 72h
}

fn Season.receive(edit self, who: Int, kind: Kind) {
  row = @rows[who]
  letters = copy @inboxes[who].letters
  expect row.interest != :withdrawn
  if kind is :first_hold | :booked | :released | :check_in { expect not letters.has(kind) }
  if kind != :notice { expect letters.last() != kind }
  if kind is :first_hold | :notice | :reminder | :check_in | :released { expect not row.has_paid }

  match kind {
    :first_hold | :booked => {
      expect row.has_paid == (kind == :booked)
      for other, inbox in @inboxes {
        if @share_a_day(who, other) and inbox.has_promise { expect @is_overdue(other) }
      }

      @inboxes[who].has_promise = true
      @inboxes[who].notice_at = none
    }
    :notice => {
      expect @inboxes[who].has_promise
      expect any other, it in @rows { other != who and (it.interest == :ready or it.has_paid) }
      @inboxes[who].notice_at = @now
    }
    :reminder => expect letters.last() == :notice and not @is_overdue(who)
    :released => {
      expect @is_overdue(who)
      @inboxes[who].has_promise = false
    }
    :deadline_lifted => {
      expect @inboxes[who].notice_at is not none
      @inboxes[who].notice_at = none
    }
    :check_in => expect letters.last() == :first_hold
    :unavailable => expect any other, it in @rows { @share_a_day(who, other) and it.has_paid }
    :second_hold | :waitlist => {
      expect not @inboxes[who].has_promise
      expect any other in 0..@rows.size { @share_a_day(who, other) }
    }
  }

  @inboxes[who].letters.push(kind)
}

// Returns false if the sheets were refused.
fn Season.run(edit self, post: Post) -> Bool {
  for who in 0..@ledger.couples.size {
    if @ledger.couples[who].unconfirmed is none { continue }
    if @inboxes[who].is_unanswered_sent {
      @ledger.confirm_letter(who, @now)

      // A deadline counts from when its notice is confirmed, and not from when it went.
      if @inboxes[who].letters.last() == :notice { @inboxes[who].notice_at = @now }
    } else {
      @ledger.drop_letter(who)
    }
  }

  inquiries = List.filled_by(@rows.size, who => {
    row = @rows[who]
    asks("c{who}", row.day, row.minute, row.before, row.after, row.interest, row.has_paid)
  })

  today = time.date(@now)
  @ledger.take_in(inquiries, today) catch e {
    expect e.message.starts_with("travel.csv")
    return false
  }

  @ledger.advance(@now)
  for who, row in @rows {
    if row.interest == :withdrawn { @inboxes[who].has_promise = false }
  }

  for who in 0..@rows.size {
    while post != :refused
        and followups.next_letter(@ledger.couples, who, @now, today) is some(kind) {
      @ledger.begin_letter(who, Attempt { id: "id", kind, at: @now, days: 3 })
      if post != :lost { @receive(who, kind) }
      if post == :confirmed { @ledger.confirm_letter(who, @now) }
      @inboxes[who].is_unanswered_sent = post == :sent_silently
    }
  }

  true
}

// After a good run, nobody is left unanswered, or waiting for a date that's free.
fn Season.check_everyone_is_answered(self) {
  for who, row in @rows {
    if row.interest == :withdrawn { continue }
    latest = @inboxes[who].letters.last() else panic("a couple was never answered")
    if latest == :second_hold {
      expect any other, inbox in @inboxes { @share_a_day(who, other) and inbox.has_promise }
    }

    // Whoever holds a day that a ready couple is next for has a deadline.
    if latest == :second_hold and (row.interest == :ready or row.has_paid) {
      for other, inbox in @inboxes {
        if @share_a_day(who, other) and inbox.has_promise { expect inbox.notice_at is not none }
      }
    }
  }
}

fn Season.take_step(edit self, step: Step) {
  match step {
    :inquire(day, minute, before, after) => {
      @rows.push(Row { day: 10 + day, minute, before, after })
      @inboxes.push(Inbox {})
    }
    :say(who, interest) => if edit @rows.get(who) is some(row) and row.interest != :withdrawn {
      row.interest = interest
    }
    :pay(who) => if edit @rows.get(who) is some(row) { row.has_paid = true }
    :travel(who, before, after) => if edit @rows.get(who) is some(row) {
      row.before = before
      row.after = after
    }
    :run(pause, post) => {
      @now += pause.length
      if @run(post) and post == :confirmed { @check_everyone_is_answered() }
    }
  }
}

// Twelve weeks of pauses still end before the weddings.
type Steps = List<Step> where it.count(step => step is :run(_, _)) <= 12

test "no season breaks a rule" (crowd: [(Few, Few, Travel, Travel); 3], steps: Steps) {
  var season = Season {}
  for (day, minute, before, after) in crowd {
    season.take_step(:inquire(day, minute, before, after))
  }

  for step in steps { season.take_step(step) }
  for _ in 0..3 { season.take_step(:run(:three_days, :confirmed)) }
}

test "a couple is offered a date only if no earlier couple needs one of its days" (
  crowd: List<(Few, Few, Travel, Travel)>,
) {
  var season = Season {}
  for (day, minute, before, after) in crowd {
    season.take_step(:inquire(day, minute, before, after))
  }

  season.take_step(:run(:hour, :confirmed))
  for who, row in season.rows {
    has_rival = any other, it in season.rows {
      season.share_a_day(who, other) and (it.minute, other) < (row.minute, who)
    }

    expect season.inboxes[who].has_promise == not has_rival
  }
}
