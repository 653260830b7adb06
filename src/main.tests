// These tests run the real main on a simulated machine, starting on 2027-03-01 at 09:00 UTC.
import server/scenarios { CommandResult, read_file, remove_file, run_command, write_file }

with scenarios

// ## The photographer's side

fn with_studio(story: fn()) {
  scenarios.run(main, autostart: false, settings: ["TZ=UTC"], () => {
    expect run_command("init").exit_code == 0
    story()
  })
}

fn contents(file: Str) -> Text { read_file(file) else panic("the file is missing") }

fn add_row(file: Str, row: Str) { write_file(file, "{contents(file)}{row}\n") }

fn inquire(id: Str, date: Str = "2027-06-12") {
  add_row("inquiries.csv", "{id},2027-02-01 09:30,{id.upper_ascii()},{id}@example.com,{date},")
}

fn pay(id: Str) { add_row("deposits.csv", "{id},500") }

// ## The folder

test "run keeps its decisions, and status changes nothing" {
  with_studio(() => {
    inquire("ann")
    before = contents("ledger.json")
    expect run_command("status")
      == CommandResult { stdout: "Sat 2027-06-12  first hold  ANN (ann)\n" }
    expect contents("ledger.json") == before

    pay("ann")
    expect run_command("run").exit_code == 0
    write_file("deposits.csv", "id\n")
    refused = run_command("run")
    expect refused.exit_code == 2 and refused.stderr.contains("their deposit is gone")
  })
}

test "init never replaces a file" {
  with_studio(() => {
    inquire("ann")
    expect run_command("run").exit_code == 0
    before = (contents("inquiries.csv"), contents("ledger.json"))
    expect run_command("init").exit_code == 0
    expect (contents("inquiries.csv"), contents("ledger.json")) == before
  })
}

test "a file that's missing or damaged stops the run" {
  with_studio(() => {
    remove_file("travel.csv")
    expect run_command("run")
      == CommandResult { exit_code: 2, stderr: "holds: travel.csv: no such file or folder\n" }

    write_file("ledger.json", "\{")
    damaged = run_command("run")
    expect damaged.exit_code == 2 and damaged.stderr.contains("ledger.json is damaged")
    expect contents("ledger.json") == "\{"

    remove_file("ledger.json")
    missing = run_command("run")
    expect missing.exit_code == 2 and missing.stderr.contains("there's no ledger.json here")
  })
}
