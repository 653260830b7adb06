// Whom a day off shuts out, and who keeps their date.
import server/scenarios { Peers, move_clock, run_command, write_file }
import ../machine { with_studio }
import ../services { Services }
import ./photographer {
  add_row, ann_needs_day_off, booked, day_off, first_hold, inbox, inquire, no_days_off, on_calendar,
  pay, run_ok, run_warned,
}

with scenarios
with Peers = Services {}

test "a couple who needs a day off is given no reason, and is booked once it's gone" {
  with_studio(() => {
    inquire("ann")
    pay("ann")
    add_row("days_off.csv", "2027-06-12,,,Rome")
    warned = run_command("run")
    expect warned.exit_code == 1 and warned.stderr.contains("ann has paid, but can't have")
    expect on_calendar().is_empty() and not Peers.sent[0].text.contains("Rome")

    write_file("days_off.csv", no_days_off)
    run_ok()
    expect inbox("ann") == [day_off, booked] and on_calendar() == ["ann booked"]
  })
}

test "a day off that has passed still shuts out a couple who would have traveled on it" {
  with_studio(() => {
    inquire("ann", "2027-03-02")
    add_row("travel.csv", "ann,2,0")
    add_row("days_off.csv", "2027-02-28,,,Rome")
    run_ok()
    expect inbox("ann") == ["I'm not free on Tuesday 2 March 2027"]
  })
}

test "a holder whose new travel needs a day off keeps their hold, and their check-in waits" {
  with_studio(() => {
    inquire("ann")
    add_row("days_off.csv", "2027-06-13,2027-06-30,,Rome")
    run_ok()
    add_row("travel.csv", "ann,0,2")
    move_clock(24h * 8)
    expect run_warned(ann_needs_day_off("2027-06-13"))
      .contains("Skipped the check_in letter to ann")
    expect not run_warned(ann_needs_day_off("2027-06-13")).contains("Skipped")
    expect inbox("ann") == [first_hold] and on_calendar() == ["ann first_hold"]

    write_file("days_off.csv", no_days_off)
    run_ok()
    expect inbox("ann") == [first_hold, "Still thinking about …?"]
  })
}

test "an unconfirmed offer outlasts a day off, until it's known not to have gone" {
  with_studio(() => {
    inquire("ann")
    Peers.is_queueing = true
    expect run_command("run").exit_code == 1
    add_row("days_off.csv", "2027-06-12,,,Rome")
    move_clock(2h)
    expect run_command("run").stderr.contains("ann has been promised")
    expect on_calendar() == ["ann first_hold"]

    has_gone = each(true, false)
    if not has_gone { Peers.queue = [] }
    Peers.send_queued()
    if has_gone { _ = run_warned(ann_needs_day_off("2027-06-12")) } else { run_ok() }
    expect inbox("ann") == [if has_gone { first_hold } else { day_off }]
    expect on_calendar().size == if has_gone { 1 } else { 0 }
  })
}
