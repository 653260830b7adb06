// These tests run the real main on a simulated machine, starting on 2027-03-01 at 09:00 UTC.
import json
import tasks
import server/scenarios {
  CommandResult, Peers, checkpoint, move_clock, run_command, set_disk_fault, set_peer, wait,
  write_file,
}
import ./machine { with_studio }
import ./samples { new_york }
import ./services { Services }
import ./stories/photographer {
  add_row, ann_is_too_late, ann_needs_day_off, booked, contents, day_off, first_hold, inbox,
  inquire, no_days_off, notice, on_calendar, pay, readdress, released, reminder, run_ok, run_slowly,
  run_warned, second_hold, set_pay_by, set_status, with_challenge,
}

with scenarios
with Peers = Services {}

test "a deadline keeps the length that its notice gave" {
  with_challenge(() => {
    expect run_command("run --days 0").exit_code == 2
    expect run_command("run --days 5").stdout.contains("deadline Sat 2027-03-06 09:00")
    move_clock(24h * 2)
    expect run_command("run --days 1").stdout.contains("deadline Sat 2027-03-06 09:00")
    expect inbox("ann") == [first_hold, "You have 5 days to decide about …"]
  })
}

test "no deadline runs while the notice is refused, or waits in the mail server's queue" {
  with_challenge(() => {
    set_peer("mail", :status(401))
    expect run_command("run").exit_code == 1
    move_clock(24h * 10)

    set_peer("mail", :ok)
    Peers.is_queueing = true
    for _ in 0..2 {
      waiting = run_command("run")
      expect waiting.exit_code == 1 and not waiting.stdout.contains("deadline")
      move_clock(24h * 5)
    }

    Peers.send_queued()
    expect run_command("run").stdout.contains("deadline Wed 2027-03-24 09:00")
    expect on_calendar() == ["ann first_hold", "bea second_hold"]

    move_clock(73h)
    run_ok()
    expect inbox("ann") == [first_hold, notice, released]
    expect inbox("bea") == [second_hold, first_hold] and on_calendar() == ["bea first_hold"]

    pay("ann")
    expect run_command("run").stderr.contains("ann has paid, but can't have 2027-06-12")
  })
}

test "a corrected address gets a new notice, with the full time and its own reminder" {
  with_challenge(() => {
    run_ok()
    move_clock(50h)
    run_ok()
    move_clock(each(1h, 100h))
    readdress("ann", "anne")
    run_ok()
    expect inbox("anne") == [notice]

    move_clock(70h)
    run_ok()
    move_clock(1h)
    run_ok()
    expect on_calendar() == ["ann first_hold", "bea second_hold"]
    move_clock(2h)
    run_ok()
    expect inbox("ann") == [first_hold, notice, reminder]
    expect inbox("anne") == [notice, reminder, released]
  })
}

test "a notice to an old address that's confirmed later starts no deadline" {
  with_challenge(() => {
    Peers.is_queueing = true
    expect run_command("run").exit_code == 1
    readdress("ann", "anne")
    for _ in 0..each(0, 1, 2) { expect run_command("run").exit_code == 1 }

    Peers.send_queued()
    expect run_command("run --days 5").stdout.contains("deadline Sat 2027-03-06 09:00")
    expect inbox("ann") == [first_hold, notice]
    expect inbox("anne") == ["You have 5 days to decide about …"]
  })
}

test "a reminder names the deadline in the photographer's time zone" {
  with_studio(new_york, () => {
    for id in ["ann", "bea"] { inquire(id) }
    set_status("bea", "ready")
    run_ok()
    move_clock(50h)
    run_ok()
    expect Peers.sent.last()?.text.contains("ends on Thursday 4 March 2027 at 04:00 EST.") == true
  })
}

test "a run at the same time each day reminds a couple a day before their deadline" {
  with_challenge(() => {
    run_ok()
    move_clock(-5s)  // The deadline began a moment after the run did.
    for expected in [notice, reminder, reminder, released] {
      move_clock(24h)
      run_ok()
      expect inbox("ann").last() == expected
    }
  })
}

test "a reminder with less than an hour left is skipped" {
  with_challenge(() => {
    run_ok()
    move_clock(71h + 1m)
    expect not run_command("status").stdout.contains("letter due")
    run_ok()
    move_clock(1h)
    expect run_command("run").stdout.starts_with("Skipped the reminder letter to ann")
    expect inbox("ann") == [first_hold, notice, released]
  })
}

test "a reminder doesn't go if its last hour begins while it's being saved" {
  with_challenge(() => {
    run_ok()

    // Each save syncs twice, so the reminder is chosen with 61 minutes left, and saved with 59.
    move_clock(71h - 3m)
    set_disk_fault(:slow(1m))
    run_ok()
    expect inbox("ann") == [first_hold, notice]
  })
}

test "a reminder that the mail server refused isn't sent once the deposit has come" {
  with_challenge(() => {
    run_ok()
    move_clock(50h)
    set_peer("mail", :status(429))
    expect run_command("run").stderr.contains("Trouble with the reminder letter to ann")

    set_peer("mail", :ok)
    pay("ann")
    run_ok()
    expect inbox("ann") == [first_hold, notice, booked]
  })
}

test "after days without running, it skips obsolete reminders and prints each date's standing" {
  with_challenge(() => {
    inquire("cat", "2027-06-19")
    inquire("dee", "2027-06-26")
    run_ok()
    pay("cat")
    move_clock(24h * 10)
    expect run_command("run") == CommandResult {
      stdout: """
        Skipped the reminder letter to ann, which is out of date.
        Skipped the check_in letter to cat, which is out of date.
        Sent the released letter to ann.
        Sent the first_hold letter to bea.
        Sent the booked letter to cat.
        Sent the check_in letter to dee.
        Sat 2027-06-12  first hold  BEA (bea)
                        released    ANN (ann)  deadline Thu 2027-03-04 09:00
        Sat 2027-06-19  booked      CAT (cat)
        Sat 2027-06-26  first hold  DEE (dee)

        """,
    }

    expect not run_command("run").stdout.contains("Skipped")
  })
}

test "a couple who needs a day off is given no reason, and is booked once it's gone" {
  with_studio(() => {
    inquire("ann")
    pay("ann")
    add_row("days_off.csv", "2027-06-12,,,Rome")
    warned = run_command("run")
    expect warned.exit_code == 1 and warned.stderr.contains("ann has paid, but can't have")
    expect on_calendar().is_empty() and not Peers.sent[0].text.contains("Rome")

    write_file("days_off.csv", no_days_off)
    run_ok()
    expect inbox("ann") == [day_off, booked] and on_calendar() == ["ann booked"]
  })
}

test "a day off that has passed still shuts out a couple who would have traveled on it" {
  with_studio(() => {
    inquire("ann", "2027-03-02")
    add_row("travel.csv", "ann,2,0")
    add_row("days_off.csv", "2027-02-28,,,Rome")
    run_ok()
    expect inbox("ann") == ["I'm not free on Tuesday 2 March 2027"]
  })
}

test "a holder whose new travel needs a day off keeps their hold, and their check-in waits" {
  with_studio(() => {
    inquire("ann")
    add_row("days_off.csv", "2027-06-13,2027-06-30,,Rome")
    run_ok()
    add_row("travel.csv", "ann,0,2")
    move_clock(24h * 8)
    expect run_warned(ann_needs_day_off("2027-06-13"))
      .contains("Skipped the check_in letter to ann")
    expect not run_warned(ann_needs_day_off("2027-06-13")).contains("Skipped")
    expect inbox("ann") == [first_hold] and on_calendar() == ["ann first_hold"]

    write_file("days_off.csv", no_days_off)
    run_ok()
    expect inbox("ann") == [first_hold, "Still thinking about …?"]
  })
}

test "an unconfirmed offer outlasts a day off, until it's known not to have gone" {
  with_studio(() => {
    inquire("ann")
    Peers.is_queueing = true
    expect run_command("run").exit_code == 1
    add_row("days_off.csv", "2027-06-12,,,Rome")
    move_clock(2h)
    expect run_command("run").stderr.contains("ann has been promised")
    expect on_calendar() == ["ann first_hold"]

    has_gone = each(true, false)
    if not has_gone { Peers.queue = [] }
    Peers.send_queued()
    if has_gone { _ = run_warned(ann_needs_day_off("2027-06-12")) } else { run_ok() }
    expect inbox("ann") == [if has_gone { first_hold } else { day_off }]
    expect on_calendar().size == if has_gone { 1 } else { 0 }
  })
}

test "the standings keep the deadline that ended a hold, whatever is entered afterward" {
  with_challenge(() => {
    set_pay_by("ann", "2027-03-08")
    expect run_command("run").stdout.contains("deadline Mon 2027-03-08 23:59")
    move_clock(24h * 8)
    run_ok()

    set_pay_by("ann", each("", "2027-03-05", "2027-04-01"))
    for command in ["run", "status"] {
      expect run_command(command) == CommandResult {
        stdout: """
          Sat 2027-06-12  first hold  BEA (bea)
                          released    ANN (ann)  deadline Mon 2027-03-08 23:59

          """,
      }
    }

    expect inbox("ann") == [first_hold, notice, released]
  })
}

test "a reminder names the agreed day, which ends in the photographer's time zone" {
  with_studio(new_york, () => {
    for id in ["ann", "bea"] { inquire(id) }
    set_status("bea", "ready")
    run_ok()
    set_pay_by("ann", "2027-03-15")
    move_clock(24h * 14 + 17h + 58m)
    run_ok()
    expect Peers.sent.last()?.text.contains("ends on Monday 15 March 2027 at 23:59 EDT.") == true
    move_clock(1h)
    run_ok()
    expect inbox("ann").last() == reminder
    move_clock(1m)
    run_ok()
    expect inbox("ann") == [first_hold, notice, reminder, released]
  })
}

test "a reminder that an agreed day puts off isn't said to be skipped, unless it's then missed" {
  with_challenge(() => {
    run_ok()
    move_clock(each(50h, 100h))
    set_pay_by("ann", "2027-03-08")
    expect run_command("run") == CommandResult {
      stdout: """
        Sat 2027-06-12  first hold   ANN (ann)  deadline Mon 2027-03-08 23:59
                        second hold  BEA (bea)  behind ann; ready to pay

        """,
    }

    move_clock(24h * 7)
    expect run_command("run").stdout.starts_with("Skipped the reminder letter to ann")
  })
}

test "a day that's entered during a run puts off the reminder" {
  with_studio(() => {
    inquire("cat", "2027-06-19")
    for id in ["ann", "bea"] { inquire(id) }
    set_status("bea", "ready")
    run_ok()
    move_clock(50h)
    pay("cat")
    run_slowly(() => set_pay_by("ann", "2027-03-08"))
    expect inbox("ann") == [first_hold, notice]
  })
}

test "a day that's too soon to count doesn't bring a reminder straight after its notice" {
  with_challenge(() => {
    set_pay_by("ann", "2027-03-01")
    expect run_command("run --days 1").stdout.contains("deadline Tue 2027-03-02 09:00")
    move_clock(15h)
    run_ok()
    expect not inbox("ann").has(reminder)
    move_clock(2h)
    run_ok()
    expect inbox("ann").last() == reminder
  })
}

type SeveralDays = Int where 2 <= it <= 7
type MinuteOfDay = Int where 0 <= it < 24 * 60

test "daily runs at any time of day give a deadline of two days or more one timely reminder" (
  days: SeveralDays,
  agreed_day: SeveralDays?,
  minute: MinuteOfDay,
  do_clocks_go_back: Bool,
) {
  with_challenge(() => {
    if agreed_day is some(day) { set_pay_by("ann", "2027-03-0{day}") }
    expect run_command("run --days {days}").exit_code == 0
    saved = json.decode_saved<Ledger>(contents("ledger.json"))
    deadline = saved.couples[0].deadline else panic("no deadline")

    move_clock(1m * minute - 5s)
    for day in 0..9 {
      run_ok()
      move_clock(if do_clocks_go_back and day == days - 2 { 25h } else { 24h })
    }

    expect inbox("ann") == [first_hold, notice.replace("3", "{days}"), reminder, released]
    sent = Peers.sent.first_where(mail => mail.subject.contains("ends soon")) else panic("none")
    expect deadline.start + 16h <= sent.at and sent.at + 1h <= deadline.end()
  })
}

test "a wedding day ends at midnight in the photographer's time zone" {
  with_studio(new_york, () => {
    inquire("ann", "2027-03-01")
    move_clock(19h + 59m)
    run_ok()
    expect on_calendar() == ["ann first_hold"]
    move_clock(1m)
    run_ok()
    expect on_calendar().is_empty()
  })
}

test "a run whose clock is a year ahead doesn't cost a couple their hold" {
  with_studio(() => {
    for id in ["ann", "bea"] { inquire(id) }
    run_ok()
    move_clock(24h * 365)
    run_ok()
    move_clock(24h * -365)
    run_ok()
    expect inbox("ann") == [first_hold] and inbox("bea") == [second_hold]
    expect on_calendar() == ["ann first_hold", "bea second_hold"]
  })
}

test "a couple who paid but never got their date isn't booked once it's over" {
  with_studio(() => {
    for id in ["ann", "bea"] { inquire(id, "2027-03-02") }
    inquire("cat", "2027-03-04")
    add_row("travel.csv", "bea,0,2")
    pay("bea")
    _ = run_warned(ann_is_too_late("2027-03-02"))
    move_clock(48h)
    for _ in 0..2 {
      warned = run_command("run")
      expect warned.exit_code == 1
      expect warned.stderr
        == "holds: bea has paid, but can't have 2027-03-02. Refund them, and set their status to withdrawn.\n"
      expect on_calendar() == ["cat first_hold"]
    }
  })
}

test "a booked wedding keeps its days once it has taken place, even if its letter never went" {
  with_studio(() => {
    add_row("inquiries.csv", "ann,2027-02-01 09:00,ANN,ann@example.invalid,2027-03-01,,")
    pay("ann")
    inquire("bea", "2027-03-03")
    add_row("travel.csv", "bea,2,0")
    expect run_command("run").stderr.contains("Trouble with the booked letter to ann")

    move_clock(24h)
    run_ok()
    expect inbox("bea") == ["I'm no longer free on Wednesday 3 March 2027"]
    expect on_calendar() == ["ann booked"]
  })
}

test "a run that goes past midnight stops the letters that the new day makes untrue" {
  with_studio(() => {
    inquire("ann", "2027-03-01")
    inquire("bea", "2027-03-03")
    add_row("travel.csv", "ann,0,2")
    set_peer("calendar", :slow(5s))
    move_clock(15h - 3s)
    run_ok()
    expect inbox("bea") == ["You have first hold on Wednesday 3 March 2027"]
  })
}

test "a clock that's behind when a notice is confirmed doesn't shorten its deadline" {
  with_challenge(() => {
    Peers.is_queueing = true
    expect run_command("run").exit_code == 1
    Peers.send_queued()
    move_clock(24h * -10)
    run_ok()
    move_clock(24h * 10)
    expect run_command("run").stdout.contains("deadline Thu 2027-03-04 09:00")
    expect inbox("ann") == [first_hold, notice]
  })
}

test "a clock that's set back during a call with no reply doesn't shorten a deadline" {
  with_challenge(() => {
    run_slowly(delay: 20s, exit_code: 1, () => move_clock(24h * -10))
    wait(20s)
    run_ok()
    move_clock(24h * 10)
    run_ok()
    expect on_calendar() == ["ann first_hold", "bea second_hold"]
    expect inbox("ann") == [first_hold, notice]
  })
}

test "a clock that's set back during a call doesn't make a late letter pass for a lost one" {
  with_studio(() => {
    inquire("ann")
    run_slowly(delay: 20s, exit_code: 1, () => move_clock(-2h))
    move_clock(2h)
    since = checkpoint()
    _ = run_command("run")
    expect since.outgoing_calls("POST").is_empty()

    wait(20s)
    run_ok()
    expect inbox("ann") == [first_hold]
  })
}

test "a deadline that's far in the future never runs out" {
  with_challenge(() => {
    _ = run_warned(ann_is_too_late(), "run --days {each(3_000_000, 200_000_000, Int.max_value())}")
    move_clock(24h * 100)
    _ = run_warned(ann_is_too_late())
    expect on_calendar() == ["ann first_hold", "bea second_hold"] and inbox("ann").size == 2
  })
}

// Runs until whatever a failure left in doubt is settled.
fn recover() {
  _ = run_command("run")
  wait(61m, jumps: 3)
  run_ok()
}

test "a machine that sleeps during a call doesn't take a late letter for a lost one" {
  with_studio(() => {
    inquire("ann")
    sleeps_while_sending = each(true, false)
    run_slowly(delay: 20s, exit_code: 1, () => if sleeps_while_sending { move_clock(2h) })
    run_slowly(exit_code: 1, () => if not sleeps_while_sending { move_clock(2h) })
    wait(10s)  // Only the clock was moved. In a real sleep, the letter would have arrived by now.
    recover()
    expect inbox("ann") == [first_hold]
  })
}

test "whatever fails, each couple gets their answer and their notice once" {
  set_time_limit(120s)
  with_studio(() => {
    for id in ["ann", "bea"] { inquire(id) }
    set_status("bea", "ready")
    _ = simulate(() => run_command("run"))
    recover()
    expect inbox("ann") == [first_hold, notice] and inbox("bea") == [second_hold]
    expect on_calendar() == ["ann first_hold", "bea second_hold"]

    // The deadline is never short of three days from when the notice really went.
    sent =
      Peers.sent.first_where(mail => mail.subject.contains("to decide")) else panic("no notice")
    saved = json.decode_saved<Ledger>(contents("ledger.json"))
    expect saved.couples[0].deadline is some(deadline) and deadline.end() >= sent.at + 72h
  })
}

test "whatever fails, a hold is handed on once" {
  set_time_limit(120s)
  with_challenge(() => {
    run_ok()
    move_clock(73h)
    _ = simulate(() => run_command("run"))
    recover()
    expect inbox("ann") == [first_hold, notice, released]
    expect inbox("bea") == [second_hold, first_hold] and on_calendar() == ["bea first_hold"]
  })
}

test "whatever fails, a couple who withdraws isn't offered the date after the next one is" {
  set_time_limit(120s)
  with_studio(() => {
    for id in ["ann", "bea"] { inquire(id) }
    _ = simulate(() => run_command("run"))
    set_status("ann", "withdrawn")
    recover()
    offers = Peers.sent.filter(mail => mail.subject.contains("first hold"))
    expect offers.last()?.to == "bea@example.com" and on_calendar() == ["bea first_hold"]
  })
}

test "two runs at once send each letter once, even to a flaky server" {
  set_time_limit(120s)
  with_studio(() => {
    for id in ["ann", "bea"] { inquire(id) }
    set_peer("mail", :flaky(30))
    _ = simulate(only: [], () => tasks.map_index(2, _ => run_command("run")))
    set_peer("mail", :ok)
    recover()
    expect inbox("ann") == [first_hold] and inbox("bea") == [second_hold]
  })
}

test "whatever fails, init can be run again to finish" {
  set_time_limit(120s)
  scenarios.run(main, autostart: false, settings: ["TZ=UTC"], () => {
    _ = simulate(() => run_command("init"))
    expect run_command("init").exit_code == 0
    expect run_command("status") == CommandResult { stdout: "No upcoming dates.\n" }
  })
}
