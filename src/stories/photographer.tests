// What the photographer does and sees, for the stories in this folder. Each of them runs the real
// main on a simulated machine, starting on 2027-03-01 at 09:00 UTC.
import tasks
import server/scenarios { CommandResult, Peers, read_file, run_command, set_peer, wait, write_file }

import ../machine { with_studio }
import ../services { Services }

with scenarios
with Peers = Services {}

// Ann has been told of her first hold, and Bea has just said that she's ready to pay.
pub fn with_challenge(story: fn()) {
  with_studio(() => {
    for id in ["ann", "bea"] { inquire(id) }
    run_ok()
    set_status("bea", "ready")
    story()
  })
}

// ## The sheets

pub const no_days_off = "first,last,weekdays,reason\n"

pub fn contents(file: Str) -> Text { read_file(file) else panic("the file is missing") }

pub fn add_row(file: Str, row: Str) { write_file(file, "{contents(file)}{row}\n") }

pub fn inquire(id: Str, date: Str = "2027-06-12") {
  add_row("inquiries.csv", "{id},2027-02-01 09:30,{id.upper_ascii()},{id}@example.com,{date},,")
}

pub fn pay(id: Str) { add_row("deposits.csv", "{id},500") }

pub fn set_cell(id: Str, column: Size, value: Str) {
  rows = contents("inquiries.csv").lines().map(row => {
    var cells = row.split(',').list()
    if cells[0] == id { cells[column] = value }
    "{cells.join(",")}\n"
  })

  write_file("inquiries.csv", rows.join(""))
}

pub fn set_status(id: Str, status: Str) { set_cell(id, 5, status) }

pub fn set_pay_by(id: Str, day: Str) { set_cell(id, 6, day) }

pub fn readdress(from: Str, to: Str) {
  write_file("inquiries.csv", contents("inquiries.csv").replace(",{from}@", ",{to}@"))
}

// ## Runs

pub fn run_ok() {
  expect run_command("run") is CommandResult { exit_code: 0, stderr: "", .. }
}

// Expects this warning and no other, and returns what the command printed.
pub fn run_warned(warning: Str, command: Str = "run") -> Text {
  warned = run_command(command)
  expect warned.exit_code == 1 and warned.stderr == "holds: {warning}\n"
  warned.stdout
}

pub fn ann_is_too_late(date: Str = "2027-06-12") -> Text {
  "ann's deadline ends too late for {date}. Settle it with them yourself."
}

pub fn ann_needs_day_off(day: Str, date: Str = "2027-06-12") -> Text {
  "ann has been promised {date}, but {day} is a day off. Settle it with them yourself."
}

// Calls `meanwhile` while the run is waiting for the mail server's first reply.
pub fn run_slowly(delay: Duration = 5s, exit_code: Int = 0, meanwhile: concurrent fn()) {
  set_peer("mail", :slow(delay))
  (outcome, _) = tasks.all(
    () => run_command("run"),
    () => {
      wait(2s)
      meanwhile()
    },
  )
  set_peer("mail", :ok)
  expect outcome.exit_code == exit_code and outcome.stderr.is_empty() == (exit_code == 0)
}

// ## What the servers have seen

pub fn on_calendar() -> List<Text> { Peers.holds.map(entry => "{entry.id} {entry.rank}").sorted() }

// Returns the subjects of the letters that a couple has had, less the date.
pub fn inbox(id: Str) -> List<Text> {
  Peers.sent
    .filter(mail => mail.to == "{id}@example.com")
    .map(mail => mail.subject.replace("Saturday 12 June 2027", "…"))
}

pub const first_hold = "You have first hold on …"
pub const second_hold = "You have second hold on …"
pub const notice = "You have 3 days to decide about …"
pub const reminder = "Your hold on … ends soon"
pub const released = "I've released your hold on …"
pub const booked = "… is yours"
pub const unavailable = "I'm no longer free on …"
pub const day_off = "I'm not free on …"
