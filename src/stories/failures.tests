// Crashes, lost replies and two runs at once.
import json
import tasks
import server/scenarios { CommandResult, Peers, move_clock, run_command, set_peer, wait }
import ../ledger { Ledger }
import ../machine { with_studio }
import ../main as program
import ../services { Services }
import ./photographer {
  contents, first_hold, inbox, inquire, notice, on_calendar, released, run_ok, run_slowly,
  second_hold, set_status, with_challenge,
}

with scenarios
with Peers = Services {}

// Runs until whatever a failure left in doubt is settled.
fn recover() {
  _ = run_command("run")
  wait(61m, jumps: 3)
  run_ok()
}

test "a machine that sleeps during a call doesn't take a late letter for a lost one" {
  with_studio(() => {
    inquire("ann")
    sleeps_while_sending = each(true, false)
    run_slowly(delay: 20s, exit_code: 1, () => if sleeps_while_sending { move_clock(2h) })
    run_slowly(exit_code: 1, () => if not sleeps_while_sending { move_clock(2h) })
    wait(10s)  // Only the clock was moved. In a real sleep, the letter would have arrived by now.
    recover()
    expect inbox("ann") == [first_hold]
  })
}

test "whatever fails, each couple gets their answer and their notice once" {
  set_time_limit(120s)
  with_studio(() => {
    for id in ["ann", "bea"] { inquire(id) }
    set_status("bea", "ready")
    _ = simulate(() => run_command("run"))
    recover()
    expect inbox("ann") == [first_hold, notice] and inbox("bea") == [second_hold]
    expect on_calendar() == ["ann first_hold", "bea second_hold"]

    // The deadline is never short of three days from when the notice really went.
    sent =
      Peers.sent.first_where(mail => mail.subject.contains("to decide")) else panic("no notice")
    saved = json.decode_saved<Ledger>(contents("ledger.json"))
    expect saved.couples[0].deadline is some(deadline) and deadline.end() >= sent.at + 72h
  })
}

test "whatever fails, a hold is handed on once" {
  set_time_limit(120s)
  with_challenge(() => {
    run_ok()
    move_clock(73h)
    _ = simulate(() => run_command("run"))
    recover()
    expect inbox("ann") == [first_hold, notice, released]
    expect inbox("bea") == [second_hold, first_hold] and on_calendar() == ["bea first_hold"]
  })
}

test "whatever fails, a couple who withdraws isn't offered the date after the next one is" {
  set_time_limit(120s)
  with_studio(() => {
    for id in ["ann", "bea"] { inquire(id) }
    _ = simulate(() => run_command("run"))
    set_status("ann", "withdrawn")
    recover()
    offers = Peers.sent.filter(mail => mail.subject.contains("first hold"))
    expect offers.last()?.to == "bea@example.com" and on_calendar() == ["bea first_hold"]
  })
}

test "two runs at once send each letter once, even to a flaky server" {
  set_time_limit(120s)
  with_studio(() => {
    for id in ["ann", "bea"] { inquire(id) }
    set_peer("mail", :flaky(30))
    _ = simulate(only: [], () => tasks.map_index(2, _ => run_command("run")))
    set_peer("mail", :ok)
    recover()
    expect inbox("ann") == [first_hold] and inbox("bea") == [second_hold]
  })
}

test "whatever fails, init can be run again to finish" {
  set_time_limit(120s)
  scenarios.run(program.main, autostart: false, settings: ["TZ=UTC"], () => {
    _ = simulate(() => run_command("init"))
    expect run_command("init").exit_code == 0
    expect run_command("status") == CommandResult { stdout: "No upcoming dates.\n" }
  })
}
