// The files in the working folder.
import io
import ./problem { Problem }
import ./sheets { Sheets }

pub fn read_sheets() -> Sheets {
  Sheets {
    inquiries: read("inquiries.csv"),
    deposits: read("deposits.csv"),
    travel: read("travel.csv"),
  }
}

fn read(path: Path) -> Text {
  io.read_text(path) catch e { fail file_problem(e) }
}

fn file_problem(e: io.Error) -> Problem { Problem { message: e.unquoted() } }
