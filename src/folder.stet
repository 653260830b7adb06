// The files in the working folder.
import io
import json
import time { Date }
import zone
import ./days_off { DaysOff }
import ./inquiry { Inquiry }
import ./ledger { Ledger }
import ./letter { Kind }
import ./problem { Problem }
import ./sheets { Sheets, check_deposits }
import ./templates { Templates }

const ledger_file: Path = "ledger.json"

// A sheet is irreplaceable if a run couldn't notice that an empty one had taken its place.
table Sheet | path: Path      | first_line: Str                               | is_irreplaceable: Bool {
  inquiries | "inquiries.csv" | "id,received,couple,email,date,status,pay_by" | false
  deposits  | "deposits.csv"  | "id,amount"                                   | true
  travel    | "travel.csv"    | "id,days_before,days_after"                   | true
  days_off  | "days_off.csv"  | "first,last,weekdays,reason"                  | false
}

// Waits for any other run in this folder, and keeps them out until the result is dropped.
pub fn lock() -> io.Lock {
  io.lock("./") catch e { fail file_problem(e) }
}

// Creates whichever files are missing, and never replaces one. It refuses, and creates nothing, if
// an empty file would hide the loss of the ledger or of an irreplaceable sheet.
pub fn set_up() {
  if has_lost_ledger() {
    fail Problem {
      message: "this folder has sheets and letters, but no ledger.json. Restore it. If nothing was ever sent for these inquiries, move letters/ aside while you run `holds init`",
    }
  }

  check_for_lost_sheets()

  {
    // This comes first, so that a folder that's half set up doesn't seem to have lost its ledger.
    create(ledger_file, ledger_text(Ledger()))
    for sheet in Sheet.all { create(sheet.path, "{sheet.first_line}\n") }
    io.make_folders("letters")
    for (name, text) in templates.starters { create("letters/{name}", text) }

    // An earlier try may have been killed before a file that it made had reached the disk.
    io.sync("letters")
    io.sync(".")
  } catch e {
    fail file_problem(e)
  }
}

// Letters may have been sent from any folder that has inquiries and templates, or links to them.
fn has_lost_ledger() -> Bool {
  is_missing(ledger_file, follow_links: false)
    and not is_missing(Sheet.inquiries.path, follow_links: false)
    and not is_missing("letters", follow_links: false)
}

// Fails if an irreplaceable sheet is missing, once the saved ledger has any couple in it.
fn check_for_lost_sheets() {
  var lost = List<Text>()
  for sheet in Sheet.all {
    if sheet.is_irreplaceable and is_missing(sheet.path) {
      lost.push(
        "{sheet.path.display()} is gone. Restore it. If you have to type it afresh, its first line is {sheet.first_line}"
      )
    }
  }

  if lost.is_empty() or is_missing(ledger_file) or load_ledger().couples.is_empty() { return }
  fail Problem { message: lost.join("\n") }
}

// A link that leads nowhere counts as missing, unless links aren't followed.
fn is_missing(path: Path, follow_links: Bool = true) -> Bool {
  (if follow_links { io.stat(path) is none } else { not io.exists(path) }) catch e {
    fail file_problem(e)
  }
}

fn create(path: Path, text: [u8]) {
  io.save_new(path, text) catch io.Error { reason: :exists, .. } {}
}

// Returns the ledger and the templates. Every template is checked now, so that a mistake shows
// before the day that its letter is due. That leaves out day_off, which `read_entries` adds.
pub fn open() -> (Ledger, Templates) {
  ledger = load_ledger()
  check_for_lost_sheets()  // This matters more than any template that was lost with them.
  var templates = Templates()
  for kind in Kind.all {
    if kind != :day_off { templates.add(kind, read_template(kind)) }
  }

  (ledger, templates)
}

// A missing ledger isn't taken for an empty one, since that would forget every promise.
fn load_ledger() -> Ledger {
  saved = read_if_there(() => io.read(ledger_file)) else fail Problem {
    message: "there's no ledger.json here. In a new folder, run `holds init`. If the ledger was lost, restore it",
  }

  json.decode_saved<Ledger>(saved) catch e {
    fail Problem { message: "ledger.json is damaged: {e}" }
  }
}

pub fn save_ledger(ledger: Ledger) {
  io.save(ledger_file, ledger_text(ledger)) catch e { fail file_problem(e) }
}

fn ledger_text(ledger: Ledger) -> Text { json.encode(ledger) + "\n" }

// What the photographer has entered: the sheets' text, and what that says.
pub data Entries { sheets: Sheets, days_off: List<DaysOff>, rows: List<Inquiry> }

// A folder needs the day_off template only while it has days off. The first may be entered during a
// run, so that template is read along with the sheets.
pub fn read_entries(
  edit templates: Templates,
  had_days_off: Bool,
  today: Date,
  local: zone.Zone,
) -> Entries {
  sheets = read_sheets()
  days_off = sheets.parse_days_off(had_days_off)
  rows = sheets.parse(days_off, local)
  if not days_off.is_empty() { templates.add(:day_off, read_template(:day_off)) }
  check_deposits(rows, today)
  Entries { sheets, days_off, rows }
}

pub fn read_sheets() -> Sheets {
  Sheets {
    inquiries: read(Sheet.inquiries.path),
    deposits: read(Sheet.deposits.path),
    travel: read(Sheet.travel.path),
    days_off: read_if_there(() => io.read_text(Sheet.days_off.path)),
  } catch problem {
    check_for_lost_sheets()  // One may have been lost since `open`, which matters more.
    fail problem
  }
}

fn read_template(kind: Kind) -> Text { read("letters/{kind.name}.txt") }

fn read(path: Path) -> Text {
  io.read_text(path) catch e { fail file_problem(e) }
}

// This doesn't ask `is_missing` first, since the file could go between the question and the read.
fn read_if_there<T>(attempt: fn() -> T fails io.Error) -> T? {
  attempt() catch e {
    if e.reason is not :missing { fail file_problem(e) }
    return none
  }
}

fn file_problem(e: io.Error) -> Problem { Problem { message: e.unquoted() } }
