// Judges each calendar, letter and warning by SPEC.md and NOTES.md. It knows only what the
// photographer entered and what the servers saw and said, and uses none of the program's rules.
import time { Date }
import ./inquiry { Interest }
import ./letter { Kind }

// `day` and `pay_by` are day numbers, `minute` says when the inquiry came, and `mailbox` says which
// of the couple's addresses the row has.
pub data Row {
  day: Int,
  minute: Int,
  before: Int,
  after: Int,
  interest: Interest = :asking,
  has_paid: Bool = false,
  pay_by: Int? = none,
  mailbox: Int = 0,
  is_in_capitals: Bool = false,
  is_deleted: Bool = false,
}

pub type Rank = booked | first_hold | second_hold

// `days` is the number that a notice's own words give.
pub data Letter { kind: Kind, days: Int, mailbox: Int, at: Moment }

pub data Client {
  row: Row,
  is_new: Bool = true,       // No calendar has been sent since they were entered.
  rank: Rank? = none,        // on the latest calendar
  mailbox: Int = 0,          // when that calendar was sent
  inbox: List<Letter> = [],  // each at the time that the server confirmed it
  in_doubt: Letter? = none,
  deadline: Moment? = none,  // as their notice gave it
  pay_by: Int? = none,       // when the latest calendar was sent, or when they were released
  is_released: Bool = false,
}

fn Client.has_date(self) -> Bool { @rank is some(:first_hold | :booked) }

fn Client.has_had(self, kind: Kind) -> Bool {
  @inbox.any(letter => letter.kind == kind) or @in_doubt?.kind == kind
}

// Returns 23:59 on the agreed day, if they have a deadline and that leaves them its full time.
fn Client.agreed_end(self) -> Moment? {
  agreed = Date.from_day_number(try @pay_by).start_of_day() + 23h + 59m
  if agreed >= (try @deadline) { agreed } else { none }
}

fn Client.end(self) -> Moment? { @agreed_end() else @deadline }

// A row of days_off.csv, in day numbers. With `only`, it has just that day's weekday.
pub data Leave { first: Int, last: Int, only: Int? = none }

pub data Judge { clients: List<Client> = [], leaves: List<Leave> = [], now: Moment }

fn Judge.is_upcoming(self, who: Int) -> Bool {
  @clients[who].row.day >= time.date(@now).day_number()
}

fn Judge.is_overdue(self, who: Int) -> Bool { @clients[who].end() is some(end) and @now >= end }

// Returns the first day off that they need.
fn Judge.day_off(self, who: Int) -> Int? {
  row = @clients[who].row
  for day in (row.day - row.before)..=(row.day + row.after) {
    for leave in @leaves {
      if leave.first <= day <= leave.last and (day - (leave.only else day)) % 7 == 0 { return day }
    }
  }

  none
}

// Returns the other couples who need one of the same days.
fn Judge.rivals(self, who: Int) -> List<Int> {
  mine = @clients[who].row
  List.filled_by(@clients.size, other => Int(other)).filter(other => {
    theirs = @clients[other].row
    other != who and any day in (mine.day - mine.before)..=(mine.day + mine.after) {
      theirs.day - theirs.before <= day <= theirs.day + theirs.after
    }
  })
}

fn Judge.asked_before(self, one: Int, other: Int) -> Bool {
  (@clients[one].row.minute, one) < (@clients[other].row.minute, other)
}

// Whether they may have been told that the date is theirs, and only a deadline could now end that.
// A booked wedding that has taken place counts, with or without a letter.
fn Judge.has_promise(self, who: Int) -> Bool {
  client = @clients[who]
  has_taken_place = client.rank == :booked and not @is_upcoming(who)
  client.has_date()
    and (client.has_had(:first_hold) or client.has_had(:booked) or has_taken_place)
    and client.row.interest != :withdrawn
    and (client.row.has_paid or @is_upcoming(who))
}

pub fn Judge.do_promises_clash(self) -> Bool {
  any who in 0..@clients.size {
    @has_promise(who) and @rivals(who).any(other => @has_promise(other))
  }
}

fn Judge.is_waiting(self, who: Int) -> Bool {
  client = @clients[who]
  @is_upcoming(who)
    and not (client.has_date() or client.is_released or client.row.interest == :withdrawn)
}

fn Judge.has_booked_rival(self, who: Int) -> Bool {
  @rivals(who).any(other => @clients[other].rank == :booked)
}

fn Judge.is_in_line(self, who: Int) -> Bool {
  @is_waiting(who) and not @has_booked_rival(who) and @day_off(who) is none
}

fn Judge.is_next(self, who: Int) -> Bool {
  @is_in_line(who)
    and not @rivals(who).any(other => @asked_before(other, who) and @is_in_line(other))
}

// Whether they're in line, and they or someone behind them is ready to pay.
fn Judge.is_pressing(self, who: Int) -> Bool {
  if not @is_in_line(who) { return false }

  row = @clients[who].row
  row.interest == :ready
    or row.has_paid
    or @rivals(who).any(other => @asked_before(who, other) and @is_pressing(other))
}

fn Judge.is_pressed(self, who: Int) -> Bool { @rivals(who).any(other => @is_pressing(other)) }

// Like `is_pressing`, once a run has decided. Those who were waiting and got their date count too.
fn Judge.stands_to_gain(self, who: Int, was_waiting: [Bool]) -> Bool {
  client = @clients[who]
  if not (was_waiting[who] and (client.has_date() or @is_in_line(who))) { return false }

  client.row.interest == :ready
    or client.row.has_paid
    or @rivals(who).any(other => @asked_before(who, other) and @stands_to_gain(other, was_waiting))
}

// ## The calendar

pub fn Judge.see_calendar(edit self, ranks: [Rank?]) {
  expect not @do_promises_clash()

  // Nobody is given a date once it's over, unless their wedding was only entered afterward.
  for who, client in @clients {
    if ranks[who] is not none {
      expect @is_upcoming(who) or client.has_date() or client.is_new
    }
  }

  // Only the promises carry over from the last run.
  is_firm = List.filled_by(@clients.size, who => @has_promise(who))
  for who in 0..@clients.size {
    edit client = @clients[who]
    client.rank = if client.row.has_paid { :booked } else { :first_hold }
    if not is_firm[who] { client.rank = none }
    if client.mailbox != client.row.mailbox and not client.is_released { client.deadline = none }
    client.mailbox = client.row.mailbox
    if not client.is_released { client.pay_by = client.row.pay_by }
  }

  for who in 0..@clients.size {
    if is_firm[who] and ranks[who] != @clients[who].rank {
      expect @is_overdue(who) and not @clients[who].row.has_paid and @is_pressed(who)
      @clients[who].is_released = true
    }
  }

  was_waiting = List.filled_by(@clients.size, who => @is_waiting(who))
  for who, rank in ranks { @clients[who].rank = rank }
  for who in 0..@clients.size {
    if is_firm[who] and @clients[who].is_released {
      expect @rivals(who).any(other => @stands_to_gain(other, was_waiting))
    }

    @check_rank(who, is_firm[who])
    if ranks[who] == :first_hold and not @is_pressed(who) { @clients[who].deadline = none }
    @clients[who].is_new = false
  }
}

fn Judge.check_rank(self, who: Int, is_firm: Bool) {
  client = @clients[who]
  expect (client.rank == :second_hold) == @is_next(who)
  if @is_next(who) {
    expect @rivals(who).any(other => @clients[other].rank == :first_hold)
  }

  if not client.has_date() { return }

  expect client.row.interest != :withdrawn and not client.is_released
  expect client.row.has_paid == (client.rank == :booked)
  expect is_firm or @day_off(who) is none
  if client.rank == :first_hold {
    expect @is_upcoming(who) and not (@is_overdue(who) and @is_pressed(who))
  }

  for other in @rivals(who) {
    expect not @clients[other].has_date()

    // An earlier couple is only passed over if a day off or someone else's booking has shut them
    // out.
    if not is_firm
        and @is_waiting(other)
        and @asked_before(other, who)
        and @day_off(other) is none {
      expect @rivals(other).any(third => third != who and @clients[third].rank == :booked)
    }
  }
}

// ## The letters

// Checks a letter as it's handed to the mail server, whatever then becomes of it.
pub fn Judge.check_letter(self, who: Int, kind: Kind) {
  client = @clients[who]
  latest = client.inbox.last()?.kind
  expect client.row.interest != :withdrawn and @is_upcoming(who) and client.in_doubt is none
  if kind is :first_hold | :booked | :released | :check_in { expect not client.has_had(kind) }
  if kind != :notice { expect latest != kind }
  if kind is :first_hold | :notice | :deadline_lifted | :reminder | :check_in {
    expect client.rank == :first_hold and not client.row.has_paid
  }

  match kind {
    :first_hold | :booked => {
      expect client.has_date() and client.row.has_paid == (kind == :booked)
      expect client.has_had(:first_hold) or @day_off(who) is none
      for other in @rivals(who) {
        expect not @has_promise(other)
        if @is_upcoming(other) {
          expect @clients[other].in_doubt?.kind is not some(:first_hold | :booked)
        }
      }
    }
    :notice => expect client.has_had(:first_hold) and @is_pressed(who) and client.deadline is none
    :deadline_lifted => expect latest is some(:notice | :reminder) and not @is_pressed(who)
    :reminder | :check_in => expect @reminder_due(who) == kind
    :released => expect client.is_released and @is_overdue(who) and not client.row.has_paid
    :unavailable | :day_off => {
      expect @is_waiting(who) and not @is_in_line(who)
      expect (kind == :unavailable) == @has_booked_rival(who)
      expect latest is not some(:unavailable | :day_off)
    }
    :second_hold => expect @is_next(who)
    :waitlist => expect @is_in_line(who) and not @is_next(who)
  }
}

fn Judge.reminder_due(self, who: Int) -> Kind? {
  latest = try @clients[who].inbox.last()
  waited = @now - latest.at
  if @is_pressed(who) {
    left = (try @clients[who].end()) - @now
    is_last_third = @clients[who].agreed_end() is none and left <= 8h * latest.days
    is_near = (is_last_third or left <= 36h) and waited >= 16h and left >= 1h
    if latest.kind == :notice and is_near { :reminder } else { none }
  } else {
    is_due = latest.kind == :first_hold and waited >= 168h and @day_off(who) is none
    if is_due { :check_in } else { none }
  }
}

// The server has just said that the couple's letter was sent.
pub fn Judge.see_confirmed(edit self, who: Int) {
  edit client = @clients[who]
  letter = client.in_doubt.take() else return
  client.inbox.push(Letter { ..letter, at: @now })
  if letter.kind == :notice and letter.mailbox == client.mailbox {
    client.deadline = @now + 24h * letter.days
  }
}

// After a run that the mail server took letters in, each couple knows where they stand, unless an
// unconfirmed letter is holding theirs back.
pub fn Judge.check_everyone_is_answered(self) {
  for who, client in @clients {
    is_held_back = client.in_doubt is not none or @rivals(who).any(other => {
      @clients[other].row.interest == :withdrawn and @clients[other].in_doubt is not none
    })

    if is_held_back or client.row.interest == :withdrawn or not @is_upcoming(who) { continue }
    latest = client.inbox.last()?.kind
    if client.rank == :first_hold {
      expect client.has_had(:first_hold) and @reminder_due(who) is none
      expect (client.deadline is not none) == @is_pressed(who)
      expect (latest is some(:notice | :reminder)) == @is_pressed(who)
    } else if client.rank is some(rank) {
      expect latest?.name == rank.name
    } else if client.is_released {
      expect latest == :released or client.row.has_paid
    } else if @is_in_line(who) {
      expect latest == :waitlist
    } else {
      expect latest is some(:unavailable | :day_off)  // `check_letter` has said which.
    }
  }
}

// ## The warnings

fn Judge.is_owed_refund(self, who: Int) -> Bool {
  client = @clients[who]
  if not client.row.has_paid or client.rank == :booked { return false }
  if @is_upcoming(who) { return not @is_in_line(who) }

  was_written_to = Kind.all.any(kind => client.has_had(kind))
  client.is_released or (was_written_to and not client.has_had(:first_hold))
}

// Returns all that a run should warn of, apart from trouble with its letters.
pub fn Judge.warnings(self) -> List<Text> {
  var due = List<Text>()
  for who, client in @clients {
    if client.row.is_deleted or client.row.interest == :withdrawn { continue }

    date = Date.from_day_number(client.row.day)
    if client.rank == :first_hold and client.end() is some(end) and end >= date.start_of_day() {
      due.push("{who}'s deadline ends too late for {date}. Settle it with them yourself.")
    }

    is_shown = client.row.day + client.row.after >= time.date(@now).day_number()
    if client.has_date() and is_shown and @day_off(who) is some(day) {
      due.push(
        "{who} has been promised {date}, but {Date.from_day_number(day)} is a day off. Settle it with them yourself."
      )
    }

    if @is_owed_refund(who) {
      due.push(
        "{who} has paid, but can't have {date}. Refund them, and set their status to withdrawn."
      )
    }
  }

  due
}
