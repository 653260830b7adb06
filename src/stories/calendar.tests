// What the calendar is told.
import server/scenarios { CommandResult, Peers, checkpoint, run_command, set_peer }
import ../machine { with_studio }
import ../services { Services }
import ./photographer { add_row, inquire, on_calendar, pay, run_ok, set_status }

with scenarios
with Peers = Services {}

test "the calendar has first holds, second holds and bookings, with their travel days" {
  with_studio(() => {
    for id in ["ann", "bea", "cat"] { inquire(id) }
    add_row("travel.csv", "ann,1,2")
    since = checkpoint()
    run_ok()
    expect on_calendar() == ["ann first_hold", "bea second_hold"]
    expect since.outgoing_calls("PUT /holds")[0].body.starts_with(
      `[{"id":"ann","rank":"first_hold","couple":"ANN","date":"2027-06-12","first_day":"2027-06-11","last_day":"2027-06-14"},`
    )

    set_status("ann", "withdrawn")
    run_ok()
    expect on_calendar() == ["bea first_hold", "cat second_hold"]

    pay("bea")
    run_ok()
    expect on_calendar() == ["bea booked"]
  })
}

test "a calendar that was down or edited is put right" {
  with_studio(() => {
    inquire("ann")
    run_ok()
    Peers.holds = []

    set_peer("calendar", :status(503))
    failed = run_command("run")
    expect failed.exit_code == 1 and failed.stderr.contains("The calendar is out of date")
    expect failed.stdout.contains("first hold")

    set_peer("calendar", :ok)
    run_ok()
    expect on_calendar() == ["ann first_hold"]
  })
}

test "days off are in the standings, and not on the calendar" {
  with_studio(() => {
    add_row("days_off.csv", "2027-06-12,,,Rome")
    expect run_command(each("run", "status"))
      == CommandResult { stdout: "Sat 2027-06-12  day off  Rome\n" }
    expect on_calendar().is_empty()
  })
}
