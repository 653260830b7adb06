// holds: answers a wedding photographer's inquiries with first and second holds on dates.
import cli
import io
import system
import time
import zone
import ./calendar
import ./folder
import ./ledger { Ledger }
import ./problem { Problem }
import ./report

// Keeps first and second holds on wedding dates, for the sheets in the working folder.
data Options { command: Command }

type Command =
  | init    // create whichever files are missing
  | run     // bring the holds and the calendar up to date
  | status  // print each date's standing, and change nothing

Options is cli.Cli { command as "COMMAND" }

fn init() -> u8 {
  _lock = folder.lock()
  folder.set_up()
  Console.print("Ready. Add each inquiry to inquiries.csv, and then run `holds run`.")
  0
}

fn run() -> u8 {
  holds = calendar.from_env() catch e { fail Problem { message: "{e}" } }
  today = local_date()
  _lock = folder.lock()
  ledger = current_ledger(today)
  folder.save_ledger(ledger)

  var troubles = List<Text>()
  holds.sync(ledger.couples) catch e {
    troubles.push("The calendar is out of date: {e.operator_message()}")
  }

  print_report(ledger, today, troubles)
}

fn status() -> u8 {
  today = local_date()
  ledger = current_ledger(today)
  _ = folder.read_templates()
  print_report(ledger, today, [])
}

fn local_date() -> time.Date {
  local = zone.local(system.time_zone()) catch e { fail Problem { message: "{e}" } }
  local.to_local(Clock.now()).date
}

fn current_ledger(today: time.Date) -> Ledger {
  var ledger = folder.load_ledger()
  ledger.take_in(folder.read_sheets().parse(), today)
  ledger.advance()
  ledger
}

// Returns the exit code, which is 1 if anything needs the photographer's attention.
fn print_report(ledger: Ledger, today: time.Date, troubles: [Text]) -> u8 {
  Console.print(report.standings(ledger.couples, today).trim_end())
  for trouble in troubles { io.print_error("holds: {trouble}") }
  if troubles.is_empty() { 0 } else { 1 }
}

fn main() -> u8 {
  options = cli.read<Options>("holds") catch e { return cli.report(e) }
  match options.command {
    :init => init()
    :run => run()
    :status => status()
  } catch e {
    io.print_error("holds: {e.message}")
    2
  }
}
