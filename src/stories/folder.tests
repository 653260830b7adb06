// The files in the working folder: setting them up, saving them and losing them.
import server/scenarios {
  CommandResult, Peers, checkpoint, move_clock, read_file, remove_file, run_command, set_peer,
  start_command, wait, write_file,
}
import ../machine { with_studio }
import ../main as program
import ../services { Services }
import ./photographer {
  add_row, contents, first_hold, inbox, inquire, no_days_off, notice, on_calendar, pay, run_ok,
  run_slowly, set_cell, set_status, with_challenge,
}

with scenarios
with Peers = Services {}

// ## Saving

test "run keeps its decisions, and status changes nothing" {
  with_studio(() => {
    inquire("ann")
    before = contents("ledger.json")
    expect run_command("status")
      == CommandResult { stdout: "Sat 2027-06-12  first hold  ANN (ann)  first_hold letter due\n" }
    expect contents("ledger.json") == before

    pay("ann")
    expect run_command("run").exit_code == 0
    write_file("deposits.csv", "id\n")
    refused = run_command("run")
    expect refused.exit_code == 2 and refused.stderr.contains("their deposit is gone")
  })
}

test "a run saves what it decided, even if it has no letter to send" {
  with_studio(() => {
    no_rows = contents("inquiries.csv")
    inquire("ann")
    run_ok()
    set_status("ann", "withdrawn")
    run_ok()
    write_file("inquiries.csv", no_rows)
    run_ok()
  })
}

// ## Setting up

test "init says what to do next" {
  scenarios.run(program.main, autostart: false, () => {
    expect run_command("init") == CommandResult {
      stdout: "Ready. Add each inquiry to inquiries.csv, and then run `holds run`.\n",
    }
  })
}

test "init never replaces a file" {
  with_studio(() => {
    inquire("ann")
    expect run_command("run").exit_code == 0
    before = (contents("inquiries.csv"), contents("ledger.json"))
    expect run_command("init").exit_code == 0
    expect (contents("inquiries.csv"), contents("ledger.json")) == before
  })
}

test "init sets up a folder whose inquiries were written first" {
  scenarios.run(program.main, autostart: false, settings: ["TZ=UTC"], () => {
    write_file("inquiries.csv", "id,received,couple,email,date,status\n")
    add_row("inquiries.csv", "ann,2027-02-01 09:30,ANN,ann@example.com,2027-06-12,")
    expect run_command("init").exit_code == 0
    expect run_command("status").stdout.contains("first_hold letter due")
  })
}

test "init puts pay_by last in a new sheet" {
  with_studio(() => {
    expect contents("inquiries.csv") == "id,received,couple,email,date,status,pay_by\n"
  })
}

test "init creates the sheet of days off, which a folder can do without" {
  with_studio(() => {
    expect contents("days_off.csv") == no_days_off
    run_ok()
    remove_file("days_off.csv")
    inquire("ann")
    run_ok()
    expect inbox("ann") == [first_hold]
  })
}

// ## Lost files

test "init doesn't put an empty ledger in place of one that was lost" {
  with_studio(() => {
    inquire("ann")
    run_ok()
    remove_file("ledger.json")
    refused = run_command("init")
    expect read_file("ledger.json") is none
    expect refused.exit_code == 2 and refused.stderr.contains("Restore it")
  })
}

fn lost(file: Str, first_line: Str) -> Text {
  "{file} is gone. Restore it. If you have to type it afresh, its first line is {first_line}"
}

const lost_deposits = lost("deposits.csv", "id,amount")
const lost_travel = lost("travel.csv", "id,days_before,days_after")

test "init doesn't put an empty travel.csv in place of one that was lost" {
  with_studio(() => {
    inquire("ann")
    inquire("bea", "2027-06-13")
    pay("ann")
    add_row("travel.csv", "ann,0,1")
    run_ok()
    remove_file("travel.csv")
    outcomes = ["init", "status", "run"].map(command => run_command(command))
    expect on_calendar() == ["ann booked"] and read_file("travel.csv") is none
    for outcome in outcomes {
      expect outcome == CommandResult { exit_code: 2, stderr: "holds: {lost_travel}\n" }
    }
  })
}

test "init doesn't put an empty deposits.csv in place of one that was lost" {
  with_challenge(() => {
    run_ok()
    move_clock(73h)
    pay("ann")
    remove_file("deposits.csv")
    outcomes = ["init", "status", "run"].map(command => run_command(command))
    expect inbox("ann") == [first_hold, notice] and read_file("deposits.csv") is none
    for outcome in outcomes {
      expect outcome == CommandResult { exit_code: 2, stderr: "holds: {lost_deposits}\n" }
    }
  })
}

test "whichever files are lost, init leads to no letter being sent again" {
  with_studio(() => {
    for id in ["ann", "bea"] { inquire(id) }
    run_ok()
    for file in [
      "ledger.json", "inquiries.csv", "deposits.csv", "travel.csv", "letters/notice.txt",
    ] {
      if each(false, true) { remove_file(file) }
    }

    since = checkpoint()
    _ = run_command("init")
    _ = run_command("run")
    expect since.outgoing_calls("POST").is_empty()
  })
}

test "whichever files are lost, init creates them unless couples' deposits or travel are among them" {
  with_studio(() => {
    inquire("ann")
    has_couples = each(false, true)
    if has_couples { run_ok() }

    var gone = List<Str>()
    for file in [
      "inquiries.csv", "deposits.csv", "travel.csv", "days_off.csv", "letters/notice.txt",
    ] {
      if each(false, true) {
        remove_file(file)
        gone.push(file)
      }
    }

    messages = [lost_deposits, lost_travel].filter(it => gone.any(file => it.starts_with(file)))
    if has_couples and not messages.is_empty() {
      for command in ["init", "run", "status"] {
        expect run_command(command)
          == CommandResult { exit_code: 2, stderr: "holds: {messages.join("\n")}\n" }
      }

      expect gone.all(file => read_file(file) is none)
    } else {
      expect run_command("init").exit_code == 0
      expect gone.all(file => read_file(file) is not none)
    }
  })
}

test "a ledger that can't be read stops init only if it would replace deposits or travel" {
  with_studio(() => {
    write_file("ledger.json", "\{")
    expect run_command("init").exit_code == 0

    file = each("deposits.csv", "travel.csv")
    remove_file(file)
    refused = run_command("init")
    expect refused.exit_code == 2 and refused.stderr.contains("ledger.json is damaged")
    expect read_file(file) is none
  })
}

test "a file that's missing or damaged stops the run" {
  with_studio(() => {
    remove_file("travel.csv")
    expect run_command("run")
      == CommandResult { exit_code: 2, stderr: "holds: travel.csv: no such file or folder\n" }

    write_file("ledger.json", "\{")
    damaged = run_command("run")
    expect damaged.exit_code == 2 and damaged.stderr.contains("ledger.json is damaged")
    expect contents("ledger.json") == "\{"

    remove_file("ledger.json")
    missing = run_command("run")
    expect missing.exit_code == 2 and missing.stderr.contains("there's no ledger.json here")
  })
}

test "a sheet that's lost or given a mistake during a first run stops its letters" {
  with_studio(() => {
    for id in ["ann", "bea"] { inquire(id) }
    set_peer("mail", :slow(5s))
    running = start_command("run")
    wait(2s)
    message = match each(0..3) {
      0 => {
        remove_file("travel.csv")
        lost_travel
      }
      1 => {
        set_cell("id", 6, "Pay by")
        "must be spelled pay_by"
      }
      else => {
        add_row("inquiries.csv", "old,2027-01-01 09:30,BEA,bea@example.com,2027-06-05,withdrawn,")
        pay("old")
        "Move the deposit to bea"
      }
    }

    expect running.wait_for_exit(1m) == 2 and running.stderr().contains(message)
    expect inbox("ann") == [first_hold] and inbox("bea").is_empty()
  })
}

test "a lost sheet stops everything if the last run saw a row in it, even one that has passed" {
  with_studio(() => {
    add_row("days_off.csv", each("2027-06-12,,,Rome", "2020-06-12,,,Rome"))
    run_ok()
    remove_file("days_off.csv")
    inquire("ann")
    for command in ["run", "status", "run"] {
      refused = run_command(command)
      expect refused.exit_code == 2 and refused.stderr.starts_with("holds: days_off.csv is gone")
    }

    expect inbox("ann").is_empty()
    expect run_command("init").exit_code == 0
    run_ok()
    remove_file("days_off.csv")
    run_ok()
    expect inbox("ann") == [first_hold]
  })
}

test "a saved ledger that has only seen days off still misses their sheet" {
  with_studio(() => {
    write_file("ledger.json", `{"couples":[],"had_days_off":true}`)
    inquire("ann")
    for file in ["days_off.csv", "letters/day_off.txt"] { remove_file(file) }
    refused = run_command("status")
    expect refused.exit_code == 2 and refused.stdout == ""
    expect refused.stderr.starts_with("holds: days_off.csv is gone")
  })
}

test "a sheet of days off that's lost during a run stops its letters" {
  with_studio(() => {
    for id in ["ann", "bea"] { inquire(id) }
    add_row("days_off.csv", "2027-07-01,,,Rome")
    run_slowly(exit_code: 2, () => remove_file("days_off.csv"))
    expect inbox("ann") == [first_hold] and inbox("bea").is_empty()
  })
}

test "days off that only status has seen aren't missed" {
  with_studio(() => {
    add_row("days_off.csv", "2027-06-12,,,Rome")
    expect run_command("status").exit_code == 0
    remove_file("days_off.csv")
    run_ok()
  })
}
