// holds: answers a wedding photographer's inquiries with first and second holds on dates.
import cli
import io
import system
import zone
import ./folder
import ./ledger { Ledger }
import ./problem { Problem }
import ./report

// Keeps first and second holds on wedding dates, for the sheets in the working folder.
data Options { command: Command }

type Command =
  | status  // print each date's standing, and change nothing

Options is cli.Cli { command as "COMMAND" }

fn status() -> u8 {
  local = zone.local(system.time_zone()) catch e { fail Problem { message: "{e}" } }
  today = local.to_local(Clock.now()).date
  var ledger = Ledger(folder.read_sheets().parse())
  ledger.advance(today)
  Console.print(report.standings(ledger.couples, today).trim_end())
  0
}

fn main() -> u8 {
  options = cli.read<Options>("holds") catch e { return cli.report(e) }
  match options.command {
    :status => status()
  } catch e {
    io.print_error("holds: {e.message}")
    2
  }
}
