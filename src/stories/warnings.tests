// What's pointed out to the photographer, and when that stops.
import server/scenarios { CommandResult, Peers, move_clock, run_command, write_file }
import ../machine { with_studio }
import ../samples { new_york }
import ../services { Services }
import ./photographer {
  add_row, ann_is_too_late, ann_needs_day_off, contents, first_hold, inbox, inquire, notice,
  on_calendar, pay, run_ok, run_warned, set_cell, set_pay_by, set_status, with_challenge,
}

with scenarios
with Peers = Services {}

// ## Refunds

test "a deposit for a date that's gone is pointed out until it's dealt with" {
  with_studio(() => {
    for id in ["ann", "bea"] {
      inquire(id)
      pay(id)
    }

    warned = run_command("run")
    expect warned.exit_code == 1
      and warned.stderr.contains("bea has paid, but can't have 2027-06-12")
    set_status("bea", "withdrawn")
    run_ok()
  })
}

test "a released couple's refund is pointed out after their day, until it's dealt with" {
  with_challenge(() => {
    run_ok()
    move_clock(73h)
    run_ok()
    pay("ann")
    move_clock(24h * 365)
    for command in ["run", "status"] {
      warned = run_command(command)
      expect warned.exit_code == 1 and warned.stderr.contains("ann has paid, but can't have")
    }

    if each(true, false) {
      set_status("ann", "withdrawn")
    } else {
      write_file("deposits.csv", "id\n")
      if each(true, false) {
        write_file("inquiries.csv", "id,received,couple,email,date,status\n")
      }
    }

    expect run_command("status") == CommandResult { stdout: "No upcoming dates.\n" }
    run_ok()
  })
}

test "a first holder whose deposit is entered after the wedding is owed no refund" {
  with_studio(() => {
    inquire("ann")
    run_ok()
    move_clock(24h * 365)
    if each(true, false) { run_ok() }
    pay("ann")
    run_ok()
  })
}

// ## Rows to correct

test "a withdrawal that can't be undone is pointed out" {
  with_studio(() => {
    for id in ["ann", "bea"] { inquire(id) }
    pay("bea")
    expect run_command("run").stdout.contains("behind ann; has paid")
    set_status("ann", "withdrawn")
    run_ok()

    set_status("ann", "ready")
    warned = run_command("run")
    expect warned.exit_code == 1 and warned.stderr.contains("ann has given up their hold")
    expect on_calendar() == ["bea booked"]
  })
}

test "the warning about a hold that was given up stops once its row is gone" {
  with_studio(() => {
    no_rows = contents("inquiries.csv")
    inquire("ann")
    run_ok()
    set_status("ann", "withdrawn")
    run_ok()
    set_status("ann", "")
    expect run_command("run").stderr.contains("ann has given up their hold")

    if each(true, false) {
      set_cell("ann", 0, "ann2")
      Peers.sent = []  // A new id gets its own offer, which the server would take for a repeat.
    } else {
      write_file("inquiries.csv", no_rows)
    }

    run_ok()
  })
}

test "a mistyped year is pointed out until it's corrected or its row is deleted" {
  with_studio(() => {
    no_rows = contents("inquiries.csv")
    inquire("ann", "2026-06-12")
    warned = run_command("run")
    expect warned.exit_code == 1 and warned.stderr.contains("ann asks for 2026-06-12")

    write_file("inquiries.csv", no_rows)
    if each(true, false) { run_ok() }
    inquire("ann")
    run_ok()
    expect inbox("ann") == [first_hold]
  })
}

// ## Promises to settle

test "a deadline is too late from midnight in the photographer's time zone, until it's settled" {
  with_studio(new_york, () => {
    for id in ["ann", "bea"] { inquire(id, "2027-03-05") }
    set_status("bea", "ready")
    is_midnight = each(false, true)
    move_clock(if is_midnight { 20h } else { 20h - 1m })
    if is_midnight { _ = run_warned(ann_is_too_late("2027-03-05")) } else { run_ok() }
    expect inbox("ann").last() == "You have 3 days to decide about Friday 5 March 2027"

    if each(true, false) { pay("ann") } else { set_status(each("ann", "bea"), "withdrawn") }
    run_ok()
  })
}

test "an agreed day after the wedding is pointed out, and the hold still ends with the wedding" {
  with_studio(new_york, () => {
    for id in ["ann", "bea"] { inquire(id) }
    set_status("bea", "ready")
    set_pay_by("ann", each("2027-07-01", "9999-12-31"))
    for _ in 0..2 { _ = run_warned(ann_is_too_late()) }
    move_clock(24h * 104)
    run_ok()
    expect on_calendar().is_empty() and inbox("ann") == [first_hold, notice]
  })
}

test "a booking on a day off is pointed out until its travel is over, even with no letter" {
  with_studio(() => {
    add_row("inquiries.csv", "ann,2027-02-01 09:00,ANN,ann@example.invalid,2027-03-01,,")
    pay("ann")
    add_row("travel.csv", "ann,0,1")
    expect run_command("run").stderr.contains("Trouble with the booked letter to ann")

    move_clock(24h)
    add_row("days_off.csv", "2027-03-01,,,Rome")
    _ = run_warned(ann_needs_day_off("2027-03-01", date: "2027-03-01"))
    move_clock(24h)
    run_ok()
    expect on_calendar() == ["ann booked"]
  })
}
