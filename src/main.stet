// holds: answers a wedding photographer's inquiries with first and second holds on dates.
import cli
import io
import system
import zone
import ./calendar
import ./folder
import ./ledger { Ledger }
import ./letter
import ./mailer
import ./problem { Problem }
import ./report
import ./studio { Outcome, Studio, decide }

// There's one way to send a letter, and it saves the attempt first.
claim never uses mailer.Mailer.send except [Studio.send_letter]

// That's only called for a letter that has just been chosen.
claim never uses Studio.send_letter except [Studio.send_due_letters]

// A letter is only noted as sent or unsent by these two, whose claims say when.
claim never uses Ledger.drop_letter except [Studio.send_letter, Studio.settle_unconfirmed]
claim never uses Ledger.confirm_letter except [Studio.send_letter, Studio.settle_unconfirmed]

// Keeps first and second holds on wedding dates, for the sheets in the working folder.
data Options { command: Command }

type Command =
  | init             // create whichever files are missing
  | run(RunOptions)  // bring the holds up to date, and send the letters that are due
  | status           // print each date's standing, and change nothing

data RunOptions is cli.Cli {
  days: letter.Days = 3,  // how many days a new notice gives a couple to pay
}

Options is cli.Cli { command as "COMMAND" }

fn init() -> u8 {
  _lock = folder.lock()
  folder.set_up()
  Console.print("Ready. Add each inquiry to inquiries.csv, and then run `holds run`.")
  0
}

fn run(options: RunOptions) -> u8 {
  (holds, mail) = (calendar.from_env(), mailer.from_env()) catch e {
    fail Problem { message: "{e}" }
  }

  _lock = folder.lock()
  var (ledger, templates) = folder.open()
  var studio = Studio {
    calendar: holds,
    mailer: mail,
    templates,
    local: local_zone(),
    deadline_days: options.days,
  }

  outcome = studio.run(edit ledger)
  print_report(ledger, outcome, studio.local)
}

fn status() -> u8 {
  local = local_zone()
  now = Clock.now()
  var (ledger, templates) = folder.open()
  entries = decide(edit ledger, edit templates, now, local)
  print_report(ledger, Outcome { entries, troubles: [] }, local)
}

fn local_zone() -> zone.Zone {
  zone.local(system.time_zone()) catch e { fail Problem { message: "{e}" } }
}

// Returns the exit code, which is 1 if anything needs the photographer's attention.
fn print_report(ledger: Ledger, outcome: Outcome, local: zone.Zone) -> u8 {
  now = Clock.now()
  Console.print(report.standings(ledger, outcome.entries.days_off, now, local).trim_end())
  warnings = outcome.troubles + report.warnings(ledger.couples, outcome.entries.rows, now, local)
  for warning in warnings { io.print_error("holds: {warning}") }
  if warnings.is_empty() { 0 } else { 1 }
}

pub fn main() -> u8 {
  options = cli.read<Options>("holds") catch e { return cli.report(e) }
  match options.command {
    :init => init()
    :run(run_options) => run(run_options)
    :status => status()
  } catch e {
    io.print_error("holds: {e.message}")
    2
  }
}
