// Wedding days that pass, and clocks that are wrong.
import server/scenarios { Peers, checkpoint, move_clock, run_command, set_peer, wait }
import ../machine { with_studio }
import ../samples { new_york }
import ../services { Services }
import ./photographer {
  add_row, ann_is_too_late, first_hold, inbox, inquire, notice, on_calendar, pay, run_ok,
  run_slowly, run_warned, second_hold, with_challenge,
}

with scenarios
with Peers = Services {}

// ## Wedding days

test "a wedding day ends at midnight in the photographer's time zone" {
  with_studio(new_york, () => {
    inquire("ann", "2027-03-01")
    move_clock(19h + 59m)
    run_ok()
    expect on_calendar() == ["ann first_hold"]
    move_clock(1m)
    run_ok()
    expect on_calendar().is_empty()
  })
}

test "a couple who paid but never got their date isn't booked once it's over" {
  with_studio(() => {
    for id in ["ann", "bea"] { inquire(id, "2027-03-02") }
    inquire("cat", "2027-03-04")
    add_row("travel.csv", "bea,0,2")
    pay("bea")
    _ = run_warned(ann_is_too_late("2027-03-02"))
    move_clock(48h)
    for _ in 0..2 {
      warned = run_command("run")
      expect warned.exit_code == 1
      expect warned.stderr
        == "holds: bea has paid, but can't have 2027-03-02. Refund them, and set their status to withdrawn.\n"
      expect on_calendar() == ["cat first_hold"]
    }
  })
}

test "a booked wedding keeps its days once it has taken place, even if its letter never went" {
  with_studio(() => {
    add_row("inquiries.csv", "ann,2027-02-01 09:00,ANN,ann@example.invalid,2027-03-01,,")
    pay("ann")
    inquire("bea", "2027-03-03")
    add_row("travel.csv", "bea,2,0")
    expect run_command("run").stderr.contains("Trouble with the booked letter to ann")

    move_clock(24h)
    run_ok()
    expect inbox("bea") == ["I'm no longer free on Wednesday 3 March 2027"]
    expect on_calendar() == ["ann booked"]
  })
}

test "a run that goes past midnight stops the letters that the new day makes untrue" {
  with_studio(() => {
    inquire("ann", "2027-03-01")
    inquire("bea", "2027-03-03")
    add_row("travel.csv", "ann,0,2")
    set_peer("calendar", :slow(5s))
    move_clock(15h - 3s)
    run_ok()
    expect inbox("bea") == ["You have first hold on Wednesday 3 March 2027"]
  })
}

// ## Wrong clocks

test "a run whose clock is a year ahead doesn't cost a couple their hold" {
  with_studio(() => {
    for id in ["ann", "bea"] { inquire(id) }
    run_ok()
    move_clock(24h * 365)
    run_ok()
    move_clock(24h * -365)
    run_ok()
    expect inbox("ann") == [first_hold] and inbox("bea") == [second_hold]
    expect on_calendar() == ["ann first_hold", "bea second_hold"]
  })
}

test "a clock that's behind when a notice is confirmed doesn't shorten its deadline" {
  with_challenge(() => {
    Peers.is_queueing = true
    expect run_command("run").exit_code == 1
    Peers.send_queued()
    move_clock(24h * -10)
    run_ok()
    move_clock(24h * 10)
    expect run_command("run").stdout.contains("deadline Thu 2027-03-04 09:00")
    expect inbox("ann") == [first_hold, notice]
  })
}

test "a clock that's set back during a call with no reply doesn't shorten a deadline" {
  with_challenge(() => {
    run_slowly(delay: 20s, exit_code: 1, () => move_clock(24h * -10))
    wait(20s)
    run_ok()
    move_clock(24h * 10)
    run_ok()
    expect on_calendar() == ["ann first_hold", "bea second_hold"]
    expect inbox("ann") == [first_hold, notice]
  })
}

test "a clock that's set back during a call doesn't make a late letter pass for a lost one" {
  with_studio(() => {
    inquire("ann")
    run_slowly(delay: 20s, exit_code: 1, () => move_clock(-2h))
    move_clock(2h)
    since = checkpoint()
    _ = run_command("run")
    expect since.outgoing_calls("POST").is_empty()

    wait(20s)
    run_ok()
    expect inbox("ann") == [first_hold]
  })
}
