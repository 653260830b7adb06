// When a deadline starts, and when it ends.
import server/scenarios { CommandResult, Peers, move_clock, run_command, set_peer }
import ../services { Services }
import ./photographer {
  ann_is_too_late, first_hold, inbox, notice, on_calendar, pay, readdress, released, reminder,
  run_ok, run_warned, second_hold, set_pay_by, with_challenge,
}

with scenarios
with Peers = Services {}

test "a deadline keeps the length that its notice gave" {
  with_challenge(() => {
    expect run_command("run --days 0").exit_code == 2
    expect run_command("run --days 5").stdout.contains("deadline Sat 2027-03-06 09:00")
    move_clock(24h * 2)
    expect run_command("run --days 1").stdout.contains("deadline Sat 2027-03-06 09:00")
    expect inbox("ann") == [first_hold, "You have 5 days to decide about …"]
  })
}

test "no deadline runs while the notice is refused, or waits in the mail server's queue" {
  with_challenge(() => {
    set_peer("mail", :status(401))
    expect run_command("run").exit_code == 1
    move_clock(24h * 10)

    set_peer("mail", :ok)
    Peers.is_queueing = true
    for _ in 0..2 {
      waiting = run_command("run")
      expect waiting.exit_code == 1 and not waiting.stdout.contains("deadline")
      move_clock(24h * 5)
    }

    Peers.send_queued()
    expect run_command("run").stdout.contains("deadline Wed 2027-03-24 09:00")
    expect on_calendar() == ["ann first_hold", "bea second_hold"]

    move_clock(73h)
    run_ok()
    expect inbox("ann") == [first_hold, notice, released]
    expect inbox("bea") == [second_hold, first_hold] and on_calendar() == ["bea first_hold"]

    pay("ann")
    expect run_command("run").stderr.contains("ann has paid, but can't have 2027-06-12")
  })
}

test "a corrected address gets a new notice, with the full time and its own reminder" {
  with_challenge(() => {
    run_ok()
    move_clock(50h)
    run_ok()
    move_clock(each(1h, 100h))
    readdress("ann", "anne")
    run_ok()
    expect inbox("anne") == [notice]

    move_clock(70h)
    run_ok()
    move_clock(1h)
    run_ok()
    expect on_calendar() == ["ann first_hold", "bea second_hold"]
    move_clock(2h)
    run_ok()
    expect inbox("ann") == [first_hold, notice, reminder]
    expect inbox("anne") == [notice, reminder, released]
  })
}

test "a notice to an old address that's confirmed later starts no deadline" {
  with_challenge(() => {
    Peers.is_queueing = true
    expect run_command("run").exit_code == 1
    readdress("ann", "anne")
    for _ in 0..each(0, 1, 2) { expect run_command("run").exit_code == 1 }

    Peers.send_queued()
    expect run_command("run --days 5").stdout.contains("deadline Sat 2027-03-06 09:00")
    expect inbox("ann") == [first_hold, notice]
    expect inbox("anne") == ["You have 5 days to decide about …"]
  })
}

test "the standings keep the deadline that ended a hold, whatever is entered afterward" {
  with_challenge(() => {
    set_pay_by("ann", "2027-03-08")
    expect run_command("run").stdout.contains("deadline Mon 2027-03-08 23:59")
    move_clock(24h * 8)
    run_ok()

    set_pay_by("ann", each("", "2027-03-05", "2027-04-01"))
    for command in ["run", "status"] {
      expect run_command(command) == CommandResult {
        stdout: """
          Sat 2027-06-12  first hold  BEA (bea)
                          released    ANN (ann)  deadline Mon 2027-03-08 23:59

          """,
      }
    }

    expect inbox("ann") == [first_hold, notice, released]
  })
}

test "a deadline that's far in the future never runs out" {
  with_challenge(() => {
    _ = run_warned(ann_is_too_late(), "run --days {each(3_000_000, 200_000_000, Int.max_value())}")
    move_clock(24h * 100)
    _ = run_warned(ann_is_too_late())
    expect on_calendar() == ["ann first_hold", "bea second_hold"] and inbox("ann").size == 2
  })
}
