// One run: settles what the last one left open, takes in the sheets, and tells the calendar and the
// couples.
import time { Date }
import uuid
import zone
import ./calendar { Calendar }
import ./couple { Couple }
import ./folder { Entries }
import ./followups
import ./ledger { Ledger }
import ./letter { Attempt, Days, Kind }
import ./mailer { Mailer, Message }
import ./templates { Templates }
import ./terms

pub data Studio {
  calendar: Calendar,
  mailer: Mailer,
  templates: Templates,
  local: zone.Zone,
  deadline_days: Days,
}

pub data Outcome {
  entries: Entries,      // as they were last taken in
  troubles: List<Text>,  // what went wrong with the servers, which the next run tries again
}

// Reads the sheets, and works out where everyone now stands. This saves and sends nothing, so
// `status` shows just what a run would decide.
pub fn decide(
  edit ledger: Ledger,
  edit templates: Templates,
  now: Moment,
  local: zone.Zone,
) -> Entries {
  claim if succeeds { terms.nobody_waits_in_vain(ledger.couples) }

  today = local.to_local(now).date
  entries = folder.read_entries(edit templates, ledger.had_days_off, today, local)
  ledger.had_days_off = not entries.days_off.is_empty()
  ledger.take_in(entries.rows, today)
  ledger.advance(now)
  entries
}

// The caller has to hold the folder's lock.
pub fn Studio.run(edit self, edit ledger: Ledger) -> Outcome {
  loop {
    var troubles = List<Text>()
    @settle_unconfirmed(edit ledger, edit troubles)

    now = Clock.now()
    scheduled = ledger.couples.map(couple => followups.scheduled_reminder(couple, now))
    entries = decide(edit ledger, edit @templates, now, @local)
    folder.save_ledger(ledger)
    @print_skipped(ledger.couples, scheduled, now)

    @calendar.sync(ledger.couples) catch e {
      troubles.push("The calendar is out of date: {e.operator_message()}")
    }

    // A deposit may be entered, or a wedding day may end, while we wait for a server. If so,
    // everything is decided again.
    is_done = @send_due_letters(edit ledger, edit troubles, () => {
      folder.read_sheets() == entries.sheets and @date_at(Clock.now()) == @date_at(now)
    })

    if is_done { return Outcome { entries, troubles } }
  }
}

fn Studio.date_at(self, moment: Moment) -> Date { @local.to_local(moment).date }

// `scheduled` has each couple's reminder, if its time had come before this run decided anything.
fn Studio.print_skipped(self, couples: [Couple], scheduled: [Kind?], now: Moment) {
  today = @date_at(now)
  for at, reminder in scheduled {
    if reminder is some(kind) and followups.is_skipped(couples, at, kind, now, today) {
      Console.print("Skipped {describe(couples[at], kind)}, which is out of date.")
    }
  }
}

fn Studio.next_letter(self, ledger: Ledger, at: Size) -> Kind? {
  now = Clock.now()
  followups.next_letter(ledger, at, now, @date_at(now))
}

// Asks the mail server what became of each letter that it hasn't confirmed.
fn Studio.settle_unconfirmed(self, edit ledger: Ledger, edit troubles: List<Text>) {
  // A letter is only settled on the server's word about that same letter, and isn't given up for
  // lost within an hour of its call.
  claim before Ledger.confirm_letter(noted, who, _) {
    noted.couples.get(who)?.unconfirmed is some(open)
      and last Mailer.look_up(_, id) returned :sent
      and id == open.id
  }

  claim before Ledger.drop_letter(noted, who) {
    noted.couples.get(who)?.unconfirmed is some(open)
      and last Mailer.look_up(_, id) returned :unsent
      and id == open.id
      and any Clock.now() returned asked { asked >= open.at + 1h }
  }

  for at in 0..ledger.couples.size {
    attempt = ledger.couples[at].unconfirmed else continue
    asked_at = Clock.now()
    status = @mailer.look_up(attempt.id) catch e {
      troubles.push(
        "Can't ask about {describe(ledger.couples[at], attempt.kind)}: {e.operator_message()}"
      )
      continue
    }

    match status {
      :sent => confirm(edit ledger, at, attempt.kind, Clock.now())
      :unsent => if asked_at >= attempt.at + mailer.longest_transit { ledger.drop_letter(at) }
      :queued => {}
    }
  }
}

// Returns false if it stopped early, because the sheets or the date had changed.
fn Studio.send_due_letters<E>(
  self,
  edit ledger: Ledger,
  edit troubles: List<Text>,
  is_current: fn() -> Bool fails E,
) -> Bool {
  proved require terms.nobody_waits_in_vain(ledger.couples)

  // Each letter is the one that has just been chosen for that couple.
  claim before Studio.send_letter(_, current, who, letter) {
    last followups.next_letter(seen, who, _, _) returned chosen
      and chosen == letter
      and seen.couples == current.couples
  }

  for at in 0..ledger.couples.size {
    // Sending moves nobody in the line, so the next letter that's chosen is true as well.
    invariant terms.nobody_waits_in_vain(ledger.couples)

    while @next_letter(ledger, at) is some(kind) {
      if not is_current() { return false }
      match @send_letter(edit ledger, at, kind) {
        :sent | :dropped => {}
        :trouble(reason) => {
          troubles.push("Trouble with {describe(ledger.couples[at], kind)}: {reason}")
          break
        }
      }
    }
  }

  true
}

type Delivery =
  | sent           // The mail server has confirmed it.
  | dropped        // It was no longer due once it had been saved, so no call was made.
  | trouble(Text)  // It was refused, or isn't confirmed.

fn Studio.send_letter(self, edit ledger: Ledger, at: Size, kind: Kind) -> Delivery {
  proved require terms.may_send(ledger.couples, at, kind)
  claim if terms.nobody_waits_in_vain(old ledger.couples) {
    terms.nobody_waits_in_vain(ledger.couples)
  }

  claim Mailer.send.calls.size <= 1

  // What's saved is what the message was written from, such as the days that a notice gives.
  claim before Mailer.send(_, mail) {
    last folder.save_ledger(saved) returned _
      and saved.couples[at].unconfirmed is some(noted)
      and noted.id == mail.id
      and noted.kind == kind
      and noted.days == @deadline_days
      and any Clock.now() returned began { noted.at == began }
      and mail.to == saved.couples[at].inquiry.email
      and mail.to == terms.destination(saved.couples[at])
      and last Studio.compose(_, reader, noted) returned written
      and reader.inquiry == saved.couples[at].inquiry
      and written == mail
  }

  // Rule 13: a reminder only goes if the clock, read again here, still leaves the couple an hour.
  claim before Mailer.send(_, _) {
    if kind == :reminder {
      any Clock.now() returned now { terms.has_time_left((old ledger.couples)[at], now, 1h) }
    }
  }

  claim before Ledger.confirm_letter(_, who, _) { who == at and Mailer.send returned :sent }

  // Rule 4: a letter is only free to be tried again if it's certain that it didn't go. Either its
  // call did nothing, or it's a reminder that's out of time, whose call is then never made.
  claim before Ledger.drop_letter(_, who) {
    who == at
      and if Mailer.send called {
        any Mailer.send(_, _) failed e { e.had_no_effect() }
      } else {
        kind == :reminder
          and any Clock.now() returned now {
            not terms.has_time_left((old ledger.couples)[at], now, 1h)
          }
      }
  }

  claim before Mailer.send(_, _) { Ledger.drop_letter never called }

  started = Clock.monotonic()
  id = "{uuid.v4(Random.bytes(16))}"
  attempt = Attempt { id, kind, at: Clock.now(), days: @deadline_days }
  message = @compose(ledger.couples[at], attempt)

  // The attempt is saved first, so that after any crash we ask about it and don't send it again.
  ledger.begin_letter(at, attempt)
  folder.save_ledger(ledger)

  // The save may have been slow, or the machine may have slept, since the letter was chosen.
  if kind == :reminder and followups.is_too_late_to_remind(ledger.couples[at], Clock.now()) {
    ledger.drop_letter(at)
    folder.save_ledger(ledger)
    return :dropped
  }

  status = @mailer.send(message) catch e {
    if e.had_no_effect() {
      ledger.drop_letter(at)
    } else {
      // The machine may have slept since the save, so the wait for a late call counts from now.
      ledger.leave_in_doubt(at, Clock.now())
    }

    folder.save_ledger(ledger)
    return :trouble(e.operator_message())
  }

  if status != :sent {
    return :trouble("the mail server says that it's {status.name}")
  }

  // A clock that's set back meanwhile mustn't start a deadline before its notice went. The steady
  // clock may only count whole milliseconds, so its reading is rounded up.
  elapsed = Clock.monotonic() - started + 1ms
  confirm(edit ledger, at, kind, max(Clock.now(), attempt.at + elapsed))
  :sent
}

fn Studio.compose(self, couple: Couple, attempt: Attempt) -> Message {
  wording = @templates.fill(attempt.kind, blank => match blank {
    :couple => couple.inquiry.names
    :date => templates.long_date(couple.inquiry.date)
    :days => attempt.days.with_noun("day", "days")
    :deadline => {
      deadline = couple.deadline else panic("only a couple with a deadline is reminded of it")
      templates.long_time(deadline.end(), @local)
    }
  })

  Message { id: attempt.id, to: couple.inquiry.email, subject: wording.subject, text: wording.body }
}

fn confirm(edit ledger: Ledger, at: Size, kind: Kind, now: Moment) {
  ledger.confirm_letter(at, now)
  folder.save_ledger(ledger)
  Console.print("Sent {describe(ledger.couples[at], kind)}.")
}

fn describe(couple: Couple, kind: Kind) -> Text { "the {kind.name} letter to {couple.inquiry.id}" }
