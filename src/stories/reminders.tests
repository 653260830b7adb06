// When a reminder goes, what it says, and when it's skipped.
import json
import server/scenarios { CommandResult, Peers, move_clock, run_command, set_disk_fault, set_peer }
import ../ledger { Ledger }
import ../machine { with_studio }
import ../samples { new_york }
import ../services { Services }
import ./photographer {
  booked, contents, first_hold, inbox, inquire, notice, pay, released, reminder, run_ok, run_slowly,
  set_pay_by, set_status, with_challenge,
}

with scenarios
with Peers = Services {}

test "a reminder names the deadline in the photographer's time zone" {
  with_studio(new_york, () => {
    for id in ["ann", "bea"] { inquire(id) }
    set_status("bea", "ready")
    run_ok()
    move_clock(50h)
    run_ok()
    expect Peers.sent.last()?.text.contains("ends on Thursday 4 March 2027 at 04:00 EST.") == true
  })
}

test "a run at the same time each day reminds a couple a day before their deadline" {
  with_challenge(() => {
    run_ok()
    move_clock(-5s)  // The deadline began a moment after the run did.
    for expected in [notice, reminder, reminder, released] {
      move_clock(24h)
      run_ok()
      expect inbox("ann").last() == expected
    }
  })
}

type SeveralDays = Int where 2 <= it <= 7
type MinuteOfDay = Int where 0 <= it < 24 * 60

test "daily runs at any time of day give a deadline of two days or more one timely reminder" (
  days: SeveralDays,
  agreed_day: SeveralDays?,
  minute: MinuteOfDay,
  do_clocks_go_back: Bool,
) {
  with_challenge(() => {
    if agreed_day is some(day) { set_pay_by("ann", "2027-03-0{day}") }
    expect run_command("run --days {days}").exit_code == 0
    saved = json.decode_saved<Ledger>(contents("ledger.json"))
    deadline = saved.couples[0].deadline else panic("no deadline")

    move_clock(1m * minute - 5s)
    for day in 0..9 {
      run_ok()
      move_clock(if do_clocks_go_back and day == days - 2 { 25h } else { 24h })
    }

    expect inbox("ann") == [first_hold, notice.replace("3", "{days}"), reminder, released]
    sent = Peers.sent.first_where(mail => mail.subject.contains("ends soon")) else panic("none")
    expect deadline.start + 16h <= sent.at and sent.at + 1h <= deadline.end()
  })
}

test "a reminder with less than an hour left is skipped" {
  with_challenge(() => {
    run_ok()
    move_clock(71h + 1m)
    expect not run_command("status").stdout.contains("letter due")
    run_ok()
    move_clock(1h)
    expect run_command("run").stdout.starts_with("Skipped the reminder letter to ann")
    expect inbox("ann") == [first_hold, notice, released]
  })
}

test "a reminder doesn't go if its last hour begins while it's being saved" {
  with_challenge(() => {
    run_ok()

    // Each save syncs twice, so the reminder is chosen with 61 minutes left, and saved with 59.
    move_clock(71h - 3m)
    set_disk_fault(:slow(1m))
    run_ok()
    expect inbox("ann") == [first_hold, notice]
  })
}

test "a reminder that the mail server refused isn't sent once the deposit has come" {
  with_challenge(() => {
    run_ok()
    move_clock(50h)
    set_peer("mail", :status(429))
    expect run_command("run").stderr.contains("Trouble with the reminder letter to ann")

    set_peer("mail", :ok)
    pay("ann")
    run_ok()
    expect inbox("ann") == [first_hold, notice, booked]
  })
}

test "after days without running, it skips obsolete reminders and prints each date's standing" {
  with_challenge(() => {
    inquire("cat", "2027-06-19")
    inquire("dee", "2027-06-26")
    run_ok()
    pay("cat")
    move_clock(24h * 10)
    expect run_command("run") == CommandResult {
      stdout: """
        Skipped the reminder letter to ann, which is out of date.
        Skipped the check_in letter to cat, which is out of date.
        Sent the released letter to ann.
        Sent the first_hold letter to bea.
        Sent the booked letter to cat.
        Sent the check_in letter to dee.
        Sat 2027-06-12  first hold  BEA (bea)
                        released    ANN (ann)  deadline Thu 2027-03-04 09:00
        Sat 2027-06-19  booked      CAT (cat)
        Sat 2027-06-26  first hold  DEE (dee)

        """,
    }

    expect not run_command("run").stdout.contains("Skipped")
  })
}

// ## With a day to pay by

test "a reminder names the agreed day, which ends in the photographer's time zone" {
  with_studio(new_york, () => {
    for id in ["ann", "bea"] { inquire(id) }
    set_status("bea", "ready")
    run_ok()
    set_pay_by("ann", "2027-03-15")
    move_clock(24h * 14 + 17h + 58m)
    run_ok()
    expect Peers.sent.last()?.text.contains("ends on Monday 15 March 2027 at 23:59 EDT.") == true
    move_clock(1h)
    run_ok()
    expect inbox("ann").last() == reminder
    move_clock(1m)
    run_ok()
    expect inbox("ann") == [first_hold, notice, reminder, released]
  })
}

test "a reminder that an agreed day puts off isn't said to be skipped, unless it's then missed" {
  with_challenge(() => {
    run_ok()
    move_clock(each(50h, 100h))
    set_pay_by("ann", "2027-03-08")
    expect run_command("run") == CommandResult {
      stdout: """
        Sat 2027-06-12  first hold   ANN (ann)  deadline Mon 2027-03-08 23:59
                        second hold  BEA (bea)  behind ann; ready to pay

        """,
    }

    move_clock(24h * 7)
    expect run_command("run").stdout.starts_with("Skipped the reminder letter to ann")
  })
}

test "a day that's entered during a run puts off the reminder" {
  with_studio(() => {
    inquire("cat", "2027-06-19")
    for id in ["ann", "bea"] { inquire(id) }
    set_status("bea", "ready")
    run_ok()
    move_clock(50h)
    pay("cat")
    run_slowly(() => set_pay_by("ann", "2027-03-08"))
    expect inbox("ann") == [first_hold, notice]
  })
}

test "a day that's too soon to count doesn't bring a reminder straight after its notice" {
  with_challenge(() => {
    set_pay_by("ann", "2027-03-01")
    expect run_command("run --days 1").stdout.contains("deadline Tue 2027-03-02 09:00")
    move_clock(15h)
    run_ok()
    expect not inbox("ann").has(reminder)
    move_clock(2h)
    run_ok()
    expect inbox("ann").last() == reminder
  })
}
