// These tests run the real main on a simulated machine, starting on 2027-03-01 at 09:00 UTC.
import server/scenarios {
  CommandResult, Peers, checkpoint, peer_address, read_file, remove_file, run_command, set_peer,
  write_file,
}

import ./services { Entry, Services }

with scenarios
with Peers = Services {}

// ## The photographer's side

fn with_studio(story: fn()) {
  variables: [Str] = [
    "TZ=UTC",
    "CALENDAR_URL={peer_address("calendar")}",
    "CALENDAR_TOKEN=calendar-token",
  ]
  scenarios.run(main, autostart: false, settings: variables, () => {
    expect run_command("init").exit_code == 0
    story()
  })
}

fn contents(file: Str) -> Text { read_file(file) else panic("the file is missing") }

fn add_row(file: Str, row: Str) { write_file(file, "{contents(file)}{row}\n") }

fn inquire(id: Str, date: Str = "2027-06-12") {
  add_row("inquiries.csv", "{id},2027-02-01 09:30,{id.upper_ascii()},{id}@example.com,{date},")
}

fn pay(id: Str) { add_row("deposits.csv", "{id},500") }

fn set_status(id: Str, status: Str) {
  rows = contents("inquiries.csv").lines().map(row => {
    if row.starts_with("{id},") { "{row.cut_last(',').0},{status}\n" } else { "{row}\n" }
  })

  write_file("inquiries.csv", rows.join(""))
}

fn run_ok() {
  expect run_command("run") is CommandResult { exit_code: 0, stderr: "", .. }
}

fn on_calendar() -> List<Text> { Peers.holds.map((id, entry) => "{id} {entry.rank}").sorted() }

// ## The folder

test "run keeps its decisions, and status changes nothing" {
  with_studio(() => {
    inquire("ann")
    before = contents("ledger.json")
    expect run_command("status")
      == CommandResult { stdout: "Sat 2027-06-12  first hold  ANN (ann)  first_hold letter due\n" }
    expect contents("ledger.json") == before

    pay("ann")
    expect run_command("run").exit_code == 0
    write_file("inquiries.csv", "id,received,couple,email,date,status\n")
    write_file("deposits.csv", "id\n")
    refused = run_command("run")
    expect refused.exit_code == 2 and refused.stderr.contains("ann's row is gone")
  })
}

test "init never replaces a file" {
  with_studio(() => {
    inquire("ann")
    expect run_command("run").exit_code == 0
    before = (contents("inquiries.csv"), contents("ledger.json"))
    expect run_command("init").exit_code == 0
    expect (contents("inquiries.csv"), contents("ledger.json")) == before
  })
}

test "a file that's missing or damaged stops the run" {
  with_studio(() => {
    remove_file("travel.csv")
    expect run_command("run")
      == CommandResult { exit_code: 2, stderr: "holds: travel.csv: no such file or folder\n" }

    write_file("ledger.json", "\{")
    damaged = run_command("run")
    expect damaged.exit_code == 2 and damaged.stderr.contains("ledger.json is damaged")
    expect contents("ledger.json") == "\{"

    remove_file("ledger.json")
    missing = run_command("run")
    expect missing.exit_code == 2 and missing.stderr.contains("there's no ledger.json here")
  })
}

// ## The calendar

test "the calendar has first holds, second holds and bookings, with their travel days" {
  with_studio(() => {
    for id in ["ann", "bea", "cat"] { inquire(id) }
    add_row("travel.csv", "ann,1,2")
    run_ok()
    expect on_calendar() == ["ann first_hold", "bea second_hold"]
    expect Peers.holds["ann"].body
      == `{"id":"ann","rank":"first_hold","couple":"ANN","date":"2027-06-12","first_day":"2027-06-11","last_day":"2027-06-14"}`

    since = checkpoint()
    run_ok()
    expect since.outgoing_calls("PUT").is_empty()

    set_status("ann", "withdrawn")
    run_ok()
    expect on_calendar() == ["bea first_hold", "cat second_hold"]

    pay("bea")
    run_ok()
    expect on_calendar() == ["bea booked"]
  })
}

test "a calendar that was down or edited is put right, and other entries are left alone" {
  with_studio(() => {
    inquire("ann")
    run_ok()
    body = Peers.holds["ann"].body.replace("ann", "dentist").replace("06-12", "01-05")
    Peers.holds = Map.of_pairs([
      (
        "dentist",
        Entry { rank: "first_hold", first_day: "2027-01-05", last_day: "2027-01-05", body },
      ),
    ])

    set_peer("calendar", :status(503))
    failed = run_command("run")
    expect failed.exit_code == 1 and failed.stderr.contains("The calendar is out of date")
    expect failed.stdout.contains("first hold")

    set_peer("calendar", :ok)
    run_ok()
    expect on_calendar() == ["ann first_hold", "dentist first_hold"]
  })
}

// ## Letters

test "status finds a mistake in a template" {
  with_studio(() => {
    write_file("letters/booked.txt", "Subject: Hi\n\nDear \{name\}")
    expect run_command("status") == CommandResult {
      exit_code: 2,
      stderr: "holds: letters/booked.txt: this letter has no \{name\}\n",
    }
  })
}
