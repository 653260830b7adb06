// Mistakes in the settings, the templates and the sheets, each of which stops a command.
import server/scenarios {
  CommandResult, Peers, checkpoint, move_clock, remove_file, run_command, write_file,
}
import ../machine { with_studio }
import ../main as program
import ../services { Services }
import ./photographer {
  add_row, booked, contents, inbox, inquire, on_calendar, pay, readdress, released, run_ok,
  second_hold, set_cell, set_status,
}

with scenarios
with Peers = Services {}

test "a setting that's missing stops the run" {
  scenarios.run(program.main, autostart: false, () => {
    stopped = run_command("run")
    expect stopped.exit_code == 2 and stopped.stderr.contains("CALENDAR_URL")
  })
}

test "status finds a mistake in a template" {
  with_studio(() => {
    write_file("letters/booked.txt", "Subject: Hi\n\nDear \{name\}")
    expect run_command("status") == CommandResult {
      exit_code: 2,
      stderr: "holds: letters/booked.txt: this letter has no \{name\}\n",
    }
  })
}

test "the day_off template is needed only while the sheet has a row" {
  with_studio(() => {
    file = "letters/day_off.txt"
    if each(true, false) { remove_file(file) } else { write_file(file, "Hello") }
    command = each("run", "status")
    expect run_command(command).exit_code == 0

    add_row("days_off.csv", "2020-06-12,,,Rome")
    refused = run_command(command)
    expect refused.exit_code == 2 and refused.stderr.starts_with("holds: letters/day_off.txt: ")
  })
}

test "a mistake in the days off stops everything" {
  with_studio(() => {
    inquire("ann")
    add_row("days_off.csv", "2027-07-02,2027-07-01,,Rome")
    before = contents("ledger.json")
    expect run_command(each("run", "status")) == CommandResult {
      exit_code: 2,
      stderr: "holds: days_off.csv: the row for 2027-07-02 covers no day\n",
    }

    expect contents("ledger.json") == before
      and on_calendar().is_empty()
      and inbox("ann").is_empty()
  })
}

test "a booked couple who moves their date isn't released for want of their deposit" {
  with_studio(() => {
    inquire("ann", "2027-06-05")
    pay("ann")
    run_ok()
    set_cell("ann", 4, "2027-06-12")
    advice = run_command("run")

    set_cell("ann", 4, "2027-06-05")
    set_status("ann", "withdrawn")
    add_row("inquiries.csv", "ann2,2027-02-01 09:30,ANN,ann@example.com,2027-06-12,,")
    inquire("bea")
    set_status("bea", "ready")
    since = checkpoint()
    for _ in 0..2 {
      _ = run_command("run")
      move_clock(73h)
    }

    expect not inbox("ann").has(released)
    expect since.outgoing_calls("POST").is_empty() and on_calendar() == ["ann booked"]
    expect advice.exit_code == 2 and advice.stderr.contains("move the deposit and travel")

    write_file("deposits.csv", "id\nann2\n")
    run_ok()
    expect inbox("ann") == ["Saturday 5 June 2027 is yours", booked]
  })
}

test "renumbering the rows doesn't hand one couple's hold to another" {
  with_studio(() => {
    header = contents("inquiries.csv")
    ann = "2027-02-01 09:30,ANN,ann@example.com,2027-06-12,,"
    bea = "2027-02-02 09:30,BEA,bea@example.com,2027-06-12,,"
    write_file("inquiries.csv", "{header}1,{ann}\n2,{bea}\n")
    run_ok()

    move_clock(24h * 8)
    write_file("inquiries.csv", "{header}1,{bea}\n2,{ann}\n")
    refused = run_command("run")
    expect inbox("bea") == [second_hold]
    expect refused.exit_code == 2 and refused.stderr.contains("1 was ANN, at ann@example.com")
  })
}

test "a new couple who is given a deleted row's id isn't left unanswered" {
  with_studio(() => {
    inquire("ann")
    rows = contents("inquiries.csv")
    inquire("bea")
    run_ok()
    set_status("bea", "withdrawn")
    run_ok()

    cat = "2027-02-02 09:30,CAT,cat@example.com,2027-06-12,,"
    write_file("inquiries.csv", "{rows}bea,{cat}\n")
    expect run_command("run").exit_code == 2
    write_file("inquiries.csv", "{rows}cat,{cat}\n")
    run_ok()
    expect inbox("cat") == [second_hold]
  })
}

// ## Several at once

// In the order that they're looked for.
table Mistake           | message: Str {
  damaged_ledger        | "ledger.json is damaged"
  lost_deposits         | "deposits.csv is gone"
  lost_template         | "letters/notice.txt: no such file"
  bad_template          | "letters/reminder.txt: it needs a first line"
  unreadable_sheet      | "travel.csv: "
  bad_day_off           | "days_off.csv: the row for 2027-07-02 covers no day"
  bad_row               | "inquiries.csv: date: "
  lost_day_off_template | "letters/day_off.txt: no such file"
  deposit_left_behind   | "deposits.csv: old is withdrawn"
  another_couple        | "inquiries.csv: ann was ANN"
  changed_date          | "inquiries.csv: ann asked for 2027-06-12"
  removed_deposit       | "deposits.csv: ann is booked"
  lost_row              | "inquiries.csv: cat's row is gone"
  clash                 | "travel.csv: ann and bea have each been promised"
}

fn make(mistake: Mistake) {
  match mistake {
    :damaged_ledger => write_file("ledger.json", "\{")
    :lost_deposits => remove_file("deposits.csv")
    :lost_template => remove_file("letters/notice.txt")
    :bad_template => write_file("letters/reminder.txt", "Hello")
    :unreadable_sheet => write_file("travel.csv", [u8(0xff)])
    :bad_day_off => add_row("days_off.csv", "2027-07-02,2027-07-01,,Rome")
    :bad_row => inquire("dee", "June")
    :lost_day_off_template => remove_file("letters/day_off.txt")
    :deposit_left_behind => {
      add_row("inquiries.csv", "old,2027-01-01 09:30,BEA,bea@example.com,2027-06-05,withdrawn,")
      pay("old")
    }
    :another_couple => {
      set_cell("ann", 2, "EVE")
      readdress("ann", "eve")
    }
    :changed_date => set_cell("ann", 4, "2027-06-11")
    :removed_deposit => write_file("deposits.csv", "id,amount\n")
    :lost_row => set_cell("cat", 0, "cat2")
    :clash => add_row("travel.csv", "ann,0,1")
  }
}

test "of several mistakes, run and status report the same one" {
  with_studio(() => {
    for (id, date) in [("ann", "2027-06-12"), ("bea", "2027-06-13"), ("cat", "2027-06-19")] {
      inquire(id, date)
    }

    pay("ann")
    add_row("days_off.csv", "2027-08-01,,,Rome")
    run_ok()

    // Each new mistake takes the place of all those before it.
    for mistake in reverse Mistake.all {
      make(mistake)
      for command in ["run", "status"] {
        refused = run_command(command)
        expect refused.exit_code == 2 and refused.stdout == ""
        expect refused.stderr.starts_with("holds: {mistake.message}")
      }
    }
  })
}

test "status reports an unknown time zone before a lost template, and run reports it after" {
  with_studio("Nowhere/Land", () => {
    unknown_zone = run_command("run")
    expect unknown_zone.exit_code == 2
    make(:lost_template)
    expect run_command("status") == unknown_zone
    expect run_command("run").stderr.contains(Mistake.lost_template.message)
  })
}

test "a run settles an unconfirmed letter despite a bad row, but not a lost sheet or template" {
  with_studio(() => {
    inquire("ann")
    Peers.is_queueing = true
    expect run_command("run").exit_code == 1
    Peers.send_queued()

    mistake = each(Mistake.bad_row, :lost_deposits, :lost_template)
    make(mistake)
    refused = run_command("run")
    expect refused.exit_code == 2
    expect refused.stdout
      == if mistake == :bad_row { "Sent the first_hold letter to ann.\n" } else { "" }
  })
}
