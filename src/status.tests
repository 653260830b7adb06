// Runs `status` on 2027-03-01, on ledgers that are written out as earlier versions saved them.
import time { Date }
import server/scenarios { CommandResult, remove_file, run_command, write_file }
import ./couple { Stage }
import ./inquiry { Interest }
import ./letter { Kind }
import ./main as program
import ./samples { march_1 }

with scenarios

// A couple in the ledger. They asked on that day of January 2026, and were answered on the 10th.
data Saved {
  names: Str,
  asked: Int,
  date: Str = "2090-06-17",
  last_day: Str? = none,
  interest: Interest = :asking,
  has_deposit: Bool = false,
  stage: Stage = :waiting,
  answer: Kind? = :second_hold,
  notice_day: Str? = none,
  later: List<Kind> = [],
}

fn sent_json(kind: Kind) -> Text {
  `{"kind":"KIND","at":"2026-01-10T12:00:00Z"}`.replace("KIND", kind.name)
}

fn Saved.json(self) -> Text {
  id = @names.lower_ascii()
  var answer = "", notice = "", deadline = ""
  if @answer is some(kind) { answer = sent_json(kind) }
  later = @later.map(kind => ",{sent_json(kind)}").join("")

  if @notice_day is some(day) {
    notice = `,{"kind":"notice","at":"DAYT12:00:00Z"}`.replace("DAY", day)
    deadline = `,"deadline":{"start":"DAYT12:00:00Z","days":3}`.replace("DAY", day)
  }

  """
    \{"inquiry":\{"id":"{id}","names":"{@names}","email":"{id}@example.com",
    "received":"2026-01-0{@asked}T10:00:00","date":"{@date}",
    "span":\{"first":"{@date}","last":"{@last_day else @date}"\},
    "interest":"{@interest.name}","has_deposit":{@has_deposit}\},"stage":"{@stage.name}",
    "sent":[{answer}{notice}{later}]{deadline}\}
    """
}

fn status(
  ledger: [Saved],
  inquiries: [Str],
  deposits: Str = "",
  travel: Str = "",
  days_off: Str? = none,
  has_day_off_template: Bool = true,
  columns: Str = "id,received,couple,email,date,status",
) -> CommandResult {
  var outcome: CommandResult? = none
  scenarios.run(program.main, autostart: false, settings: ["TZ=UTC"], () => {
    expect run_command("init").exit_code == 0
    write_file("ledger.json", `{"couples":[` + ledger.map(it => it.json()).join(",") + `]}`)
    write_file("inquiries.csv", "{columns}\n{inquiries.join("\n")}\n")
    write_file("deposits.csv", "id,amount\n{deposits}")
    write_file("travel.csv", "id,days_before,days_after\n{travel}")
    remove_file("days_off.csv")
    if days_off is some(rows) {
      write_file("days_off.csv", "first,last,weekdays,reason\n{rows}")
    }

    if days_off is none or not has_day_off_template { remove_file("letters/day_off.txt") }
    outcome = run_command("status")
  })

  outcome else panic("the scenario ran")
}

const ann = Saved {
  names: "Ann",
  asked: 5,
  stage: :first,
  answer: :first_hold,
  notice_day: "2026-02-03",
}

const ann_row = "ann,2026-01-05 10:00,Ann,ann@example.com,2090-06-17,"
const ready_bea = Saved { names: "Bea", asked: 6, interest: :ready }
const ready_bea_row = "bea,2026-01-06 10:00,Bea,bea@example.com,2090-06-17,ready"

test "an overdue deadline is dropped when its address changes" {
  rows = ["ann,2026-01-05 10:00,Ann,anne@example.com,2090-06-17,", ready_bea_row]
  expect status([ann, ready_bea], rows) == CommandResult {
    stdout: """
      Sat 2090-06-17  first hold   Ann (ann)  notice letter due
                      second hold  Bea (bea)  behind ann; ready to pay

      """,
  }
}

test "an overdue deadline stands when only its address's capitals change" {
  rows = ["ann,2026-01-05 10:00,Ann,Ann@Example.com,2090-06-17,", ready_bea_row]
  expect status([ann, ready_bea], rows) == CommandResult {
    stdout: """
      Sat 2090-06-17  first hold  Bea (bea)  first_hold letter due
                      released    Ann (ann)  deadline Fri 2026-02-06 12:00; released letter due

      """,
  }
}

// Ann holds Saturday and Bea holds Sunday, and both are overdue. Cat is behind Ann. Dee is ready,
// behind Cat, and needs both days.
fn overdue_weekend(has_cat_paid: Bool) -> CommandResult {
  interest: Interest = if has_cat_paid { :asking } else { :ready }
  status(
    [
      ann,
      Saved { ..ann, names: "Bea", asked: 4, date: "2090-06-18", notice_day: "2026-02-02" },
      Saved { names: "Cat", asked: 7, interest, has_deposit: has_cat_paid },
      Saved { names: "Dee", asked: 8, last_day: "2090-06-18", interest: :ready, answer: :waitlist },
    ],
    [
      ann_row,
      "bea,2026-01-04 10:00,Bea,bea@example.com,2090-06-18,",
      "cat,2026-01-07 10:00,Cat,cat@example.com,2090-06-17,{interest.name}",
      "dee,2026-01-08 10:00,Dee,dee@example.com,2090-06-17,ready",
    ],
    deposits: if has_cat_paid { "cat,500\n" } else { "" },
    travel: "dee,0,1\n",
  )
}

test "a hold isn't released for a couple whom another release's booking shuts out" {
  expect overdue_weekend(has_cat_paid: true) == CommandResult {
    stdout: """
      Sat 2090-06-17  booked       Cat (cat)  booked letter due
                      unavailable  Dee (dee)  away 2090-06-17 to 2090-06-18; unavailable letter due
                      released     Ann (ann)  deadline Fri 2026-02-06 12:00; released letter due
      Sun 2090-06-18  first hold   Bea (bea)  deadline_lifted letter due

      """,
  }
}

test "a hold is released for a ready couple who is still in line, even if its day stays empty" {
  expect overdue_weekend(has_cat_paid: false) == CommandResult {
    stdout: """
      Sat 2090-06-17  first hold   Cat (cat)  first_hold letter due
                      second hold  Dee (dee)  away 2090-06-17 to 2090-06-18; behind cat; ready to pay; second_hold letter due
                      released     Ann (ann)  deadline Fri 2026-02-06 12:00; released letter due
      Sun 2090-06-18  released     Bea (bea)  deadline Thu 2026-02-05 12:00; released letter due

      """,
  }
}

// Ann's hold lasted through the wedding day, and Bea had paid.
const past_ann = Saved { ..ann, date: "2026-06-13", notice_day: "2026-06-11" }
const past_ann_row = "ann,2026-01-05 10:00,Ann,ann@example.com,2026-06-13,"
const past_bea = Saved { names: "Bea", asked: 6, date: "2026-06-13", has_deposit: true }
const past_bea_row = "bea,2026-01-06 10:00,Bea,bea@example.com,2026-06-13,"

test "a refund is pointed out after the wedding day" {
  expect status([past_ann, past_bea], [past_ann_row, past_bea_row], "bea,500\n") == CommandResult {
    exit_code: 1,
    stdout: "No upcoming dates.\n",
    stderr: "holds: bea has paid, but can't have 2026-06-13. Refund them, and set their status to withdrawn.\n",
  }
}

test "withdrawn couples, old records and a wedding on the day of its inquiry get no warning" {
  rows: [Str] = [
    past_ann_row,
    "{past_bea_row}withdrawn",
    "cat,2025-01-05 10:00,Cat,cat@example.com,2025-06-14,",
    "dee,2026-03-01 10:00,Dee,dee@example.com,2025-06-21,withdrawn",
    "eve,2026-03-07 10:00,Eve,eve@example.com,2026-03-07,",
  ]
  bea = Saved { ..past_bea, interest: :withdrawn, stage: :withdrawn }
  expect status([past_ann, bea], rows, "bea,500\ncat,500\n")
    == CommandResult { stdout: "No upcoming dates.\n" }
}

test "an inquiry with a mistyped year is pointed out" {
  rows: [Str] = [
    "ann,2027-01-05 14:30,Ann,ann@example.com,2026-06-15,",
    "bea,2027-01-06 09:10,Bea,bea@example.com,2090-06-17,",
  ]
  expect status([], rows) == CommandResult {
    exit_code: 1,
    stdout: "Sat 2090-06-17  first hold  Bea (bea)  first_hold letter due\n",
    stderr: "holds: ann asks for 2026-06-15, which is before their inquiry came. Check the date.\n",
  }
}

// Days from today.
type Offset = Int where -2 <= it <= 2

data Row {
  received: Offset,
  date: Offset,
  is_late_at_night: Bool,
  interest: Interest,
  has_paid: Bool,
}

test "a row is pointed out just if it's not withdrawn and its date is before its inquiry" (
  drawn: [Row; 4],
) {
  var rows = List<Text>(), deposits = "", warnings = ""
  for id, row in drawn {
    received = Date.from_day_number(march_1.day_number() + row.received)
    date = Date.from_day_number(march_1.day_number() + row.date)
    hour = if row.is_late_at_night { "23:59" } else { "00:00" }
    rows.push("{id},{received} {hour},Couple {id},{id}@example.com,{date},{row.interest.name}")
    if row.has_paid { deposits.add("{id},500\n") }
    if row.interest != :withdrawn and row.date < row.received {
      warnings.add(
        "holds: {id} asks for {date}, which is before their inquiry came. Check the date.\n"
      )
    }
  }

  outcome = status([], [rows.join("\n")], deposits)
  expect outcome.stderr.lines().filter(line => not line.contains("Refund")) == warnings.lines()
  expect outcome.exit_code == if outcome.stderr.is_empty() { 0 } else { 1 }
}

test "a deadline that ends on the wedding day is pointed out" {
  ledger = [Saved { ..ann, notice_day: "2090-06-14" }, ready_bea]
  expect status(ledger, [ann_row, ready_bea_row]) == CommandResult {
    exit_code: 1,
    stdout: """
      Sat 2090-06-17  first hold   Ann (ann)  deadline Sat 2090-06-17 12:00
                      second hold  Bea (bea)  behind ann; ready to pay

      """,
    stderr: "holds: ann's deadline ends too late for 2090-06-17. Settle it with them yourself.\n",
  }
}

// ## Days off

// An inquiry that came on that day of January 2026.
fn asks(names: Str, asked: Int, date: Str = "2090-06-17", interest: Str = "") -> Text {
  id = names.lower_ascii()
  "{id},2026-01-0{asked} 10:00,{names},{id}@example.com,{date},{interest}"
}

test "a couple who needs a day off for their wedding or travel holds nobody up" {
  rows: [Str] = [
    asks("Ann", 1),
    asks("Bea", 2, "2090-06-18"),
    asks("Cat", 3, "2090-06-11"),
    asks("Dee", 4, "2090-06-11"),
  ]
  outcome = status([], rows, travel: "cat,0,2\n", days_off: "2090-06-12,2090-06-17,,Holiday\n")
  expect outcome == CommandResult {
    stdout: """
      Sun 2090-06-11  first hold   Dee (dee)  first_hold letter due
                      unavailable  Cat (cat)  away 2090-06-11 to 2090-06-13; day off 2090-06-12; day_off letter due
      Mon 2090-06-12  day off      Holiday    to 2090-06-17
      Sat 2090-06-17  unavailable  Ann (ann)  day off 2090-06-17; day_off letter due
      Sun 2090-06-18  first hold   Bea (bea)  first_hold letter due

      """,
  }
}

test "a booking that the couple was never told of gives way to a day off" {
  untold = Saved { names: "Ann", asked: 1, has_deposit: true, stage: :booked, answer: none }
  days_off = "2090-06-17,,,My sister's wedding\n"
  expect status([untold], [asks("Ann", 1)], "ann,500\n", days_off: days_off) == CommandResult {
    exit_code: 1,
    stdout: """
      Sat 2090-06-17  day off      My sister's wedding
                      unavailable  Ann (ann)            day off 2090-06-17; day_off letter due

      """,
    stderr: "holds: ann has paid, but can't have 2090-06-17. Refund them, and set their status to withdrawn.\n",
  }
}

test "an overdue hold isn't released for a couple whom a day off shuts out" {
  ledger = [
    Saved { ..ann, asked: 1, notice_day: "2026-01-10" },
    Saved { ..ready_bea, asked: 2, last_day: "2090-06-18" },
    Saved { names: "Cat", asked: 3, answer: :waitlist },
  ]
  rows: [Str] = [asks("Ann", 1), asks("Bea", 2, interest: "ready"), asks("Cat", 3)]
  outcome = status(ledger, rows, travel: "bea,0,1\n", days_off: "2090-06-18,,,Christening\n")
  expect outcome == CommandResult {
    stdout: """
      Sat 2090-06-17  first hold   Ann (ann)    deadline_lifted letter due
                      second hold  Cat (cat)    behind ann; second_hold letter due
                      unavailable  Bea (bea)    away 2090-06-17 to 2090-06-18; day off 2090-06-18; day_off letter due
      Sun 2090-06-18  day off      Christening

      """,
  }
}

test "couples who have been promised their dates keep them, and are pointed out" {
  ledger = [
    Saved { ..ann, asked: 1, last_day: "2090-06-18", notice_day: none },
    Saved { ..ready_bea, asked: 2, date: "2090-06-18" },
    Saved {
      names: "Cat",
      asked: 3,
      date: "2090-06-24",
      has_deposit: true,
      stage: :booked,
      answer: :first_hold,
    },
  ]
  rows: [Str] = [
    asks("Ann", 1),
    asks("Bea", 2, "2090-06-18", "ready"),
    asks("Cat", 3, "2090-06-24"),
  ]
  outcome = status(ledger, rows, "cat,500\n", "ann,0,1\n", "2090-06-18,2090-06-25,,Holiday\n")
  expect outcome == CommandResult {
    exit_code: 1,
    stdout: """
      Sat 2090-06-17  first hold   Ann (ann)  away 2090-06-17 to 2090-06-18; day off 2090-06-18
      Sun 2090-06-18  day off      Holiday    to 2090-06-25
                      unavailable  Bea (bea)  day off 2090-06-18; day_off letter due
      Sat 2090-06-24  booked       Cat (cat)  day off 2090-06-24; booked letter due

      """,
    stderr: """
      holds: ann has been promised 2090-06-17, but 2090-06-18 is a day off. Settle it with them yourself.
      holds: cat has been promised 2090-06-24, but 2090-06-24 is a day off. Settle it with them yourself.

      """,
  }
}

test "weekdays keep only those days of a range" {
  rows: [Str] = [asks("Ann", 1, "2090-06-10"), asks("Bea", 2), asks("Cat", 3, "2090-07-02")]
  days_off = """
    2090-06-01,2090-06-30,SUN mon,Teaching
    2020-08-01,2020-08-14,,Old holiday
    2090-06-01,2090-06-01,,Dentist
    """
  expect status([], rows, travel: "bea,0,2\n", days_off: days_off) == CommandResult {
    stdout: """
      Thu 2090-06-01  day off      Teaching   to 2090-06-30; Mon Sun only
                      day off      Dentist
      Sat 2090-06-10  first hold   Ann (ann)  first_hold letter due
      Sat 2090-06-17  unavailable  Bea (bea)  away 2090-06-17 to 2090-06-19; day off 2090-06-18; day_off letter due
      Sun 2090-07-02  first hold   Cat (cat)  first_hold letter due

      """,
  }
}

test "a booking's letter comes before a day off's, and neither follows the other" {
  paid = Saved { names: "Ann", asked: 1, has_deposit: true, stage: :booked, answer: :booked }
  ledger = [
    paid,
    Saved {
      ..paid,
      names: "Cat",
      asked: 3,
      date: "2090-06-25",
      interest: :withdrawn,
      stage: :withdrawn,
    },
    Saved { names: "Dee", asked: 4, date: "2090-06-25", answer: :unavailable },
  ]
  rows: [Str] = [
    asks("Ann", 1),
    asks("Bea", 2),
    asks("Cat", 3, "2090-06-25", "withdrawn"),
    asks("Dee", 4, "2090-06-25"),
  ]
  days_off = "2090-06-18,9999-12-31,Sun,Sundays\n"
  expect status(ledger, rows, "ann,500\ncat,500\n", "bea,0,1\n", days_off) == CommandResult {
    stdout: """
      Sat 2090-06-17  booked       Ann (ann)
                      unavailable  Bea (bea)  away 2090-06-17 to 2090-06-18; day off 2090-06-18; unavailable letter due
      Sun 2090-06-18  day off      Sundays    to 9999-12-31; Sun only
      Sun 2090-06-25  unavailable  Dee (dee)  day off 2090-06-25
                      withdrawn    Cat (cat)

      """,
  }
}

test "a row whose weekdays aren't in its range is a mistake" {
  expect status([], [asks("Ann", 1)], days_off: "2090-06-12,2090-06-17,Sun,Holiday\n")
    == CommandResult {
      exit_code: 2,
      stderr: "holds: days_off.csv: the row for 2090-06-12 covers no day\n",
    }
}

test "a row needs the day_off template, even if nobody is due that letter" {
  days_off = "2090-08-01,2090-08-14,,Holiday\n"
  expect status([], [asks("Ann", 1)], days_off: days_off, has_day_off_template: false)
    == CommandResult {
      exit_code: 2,
      stderr: "holds: letters/day_off.txt: no such file or folder\n",
    }
}

// ## A day to pay by

const with_pay_by = "id,received,couple,email,date,status,pay_by"

// Ann's and Cat's notices ran out on 13 January 2026.
const holder = Saved { ..ann, asked: 1, notice_day: "2026-01-10" }
const challenger = Saved { ..ready_bea, asked: 2 }

const two_challenges = [
  holder,
  challenger,
  Saved { ..holder, names: "Cat", asked: 3, date: "2090-06-24" },
  Saved { ..challenger, names: "Dee", asked: 4, date: "2090-06-24" },
]

fn ann_pays_by(day: Str) -> CommandResult {
  rows: [Str] = ["{asks("Ann", 1)},{day}", "{asks("Bea", 2)}ready,"]
  status([holder, challenger], rows, columns: with_pay_by)
}

test "a deadline ends on the agreed day, and no letter announces it" {
  expect ann_pays_by("2090-06-01") == CommandResult {
    stdout: """
      Sat 2090-06-17  first hold   Ann (ann)  deadline Thu 2090-06-01 23:59
                      second hold  Bea (bea)  behind ann; ready to pay

      """,
  }
}

test "a couple who has paid waits for the agreed day" {
  ledger = [holder, Saved { names: "Bea", asked: 2, has_deposit: true }]
  rows: [Str] = ["{asks("Ann", 1)},2090-06-01", "{asks("Bea", 2)},"]
  expect status(ledger, rows, "bea,500\n", columns: with_pay_by) == CommandResult {
    stdout: """
      Sat 2090-06-17  first hold   Ann (ann)  deadline Thu 2090-06-01 23:59
                      second hold  Bea (bea)  behind ann; has paid

      """,
  }
}

test "a hold is released after its agreed day, and a challenger's day counts for nothing" {
  rows: [Str] = [
    "{asks("Ann", 1)},2026-01-20",
    "{asks("Bea", 2)}ready,",
    "{asks("Cat", 3, "2090-06-24")},",
    "{asks("Dee", 4, "2090-06-24")}ready,2090-06-01",
  ]
  expect status(two_challenges, rows, columns: with_pay_by) == CommandResult {
    stdout: """
      Sat 2090-06-17  first hold  Bea (bea)  first_hold letter due
                      released    Ann (ann)  deadline Tue 2026-01-20 23:59; released letter due
      Sat 2090-06-24  first hold  Dee (dee)  first_hold letter due
                      released    Cat (cat)  deadline Tue 2026-01-13 12:00; released letter due

      """,
  }
}

test "an agreed deadline ends when nobody is ready, or the deposit comes" {
  var ledger = two_challenges
  ledger[1].interest = :asking
  rows: [Str] = [
    "{asks("Ann", 1)},2090-06-01",
    "{asks("Bea", 2)},",
    "{asks("Cat", 3, "2090-06-24")},2090-06-01",
    "{asks("Dee", 4, "2090-06-24")}ready,",
  ]
  expect status(ledger, rows, "cat,500\n", columns: with_pay_by) == CommandResult {
    stdout: """
      Sat 2090-06-17  first hold   Ann (ann)  deadline_lifted letter due
                      second hold  Bea (bea)  behind ann
      Sat 2090-06-24  booked       Cat (cat)  booked letter due
                      unavailable  Dee (dee)  unavailable letter due

      """,
  }
}

test "an agreed day is too late if it's the wedding day" {
  expect ann_pays_by("2090-06-16").exit_code == 0
  expect ann_pays_by("2090-06-17") == CommandResult {
    exit_code: 1,
    stdout: """
      Sat 2090-06-17  first hold   Ann (ann)  deadline Sat 2090-06-17 23:59
                      second hold  Bea (bea)  behind ann; ready to pay

      """,
    stderr: "holds: ann's deadline ends too late for 2090-06-17. Settle it with them yourself.\n",
  }
}

test "a day that's entered after a release changes nothing" {
  ledger = [
    Saved { ..holder, stage: :lapsed, later: [:released] },
    Saved { ..challenger, stage: :first, later: [:first_hold, :check_in] },
  ]
  rows: [Str] = ["{asks("Ann", 1)},2090-06-01", "{asks("Bea", 2)}ready,"]
  expect status(ledger, rows, columns: with_pay_by) == CommandResult {
    stdout: """
      Sat 2090-06-17  first hold  Bea (bea)
                      released    Ann (ann)  deadline Tue 2026-01-13 12:00

      """,
  }
}

test "a pay_by that isn't a date stops the command" {
  refused = ann_pays_by("Friday")
  expect refused.exit_code == 2 and refused.stdout == ""
  expect refused.stderr.starts_with("holds: inquiries.csv: pay_by: ")
}

test "a column headed Pay by is a mistake" {
  rows: [Str] = ["{asks("Ann", 1)},2090-06-01", "{asks("Bea", 2)}ready,"]
  expect status([holder, challenger], rows, columns: with_pay_by.replace("pay_by", "Pay by"))
    == CommandResult {
      exit_code: 2,
      stderr: "holds: inquiries.csv: the heading \"Pay by\" must be spelled pay_by\n",
    }
}

test "pay_by can have spaces around it, and a longer heading is ignored" {
  rows: [Str] = ["{asks("Ann", 1)},2090-06-01,yes", "{asks("Bea", 2)}ready,,yes"]
  columns = with_pay_by.replace("pay_by", " pay_by ,Pay by card")
  expect status([holder, challenger], rows, columns: columns) == CommandResult {
    stdout: """
      Sat 2090-06-17  first hold   Ann (ann)  deadline Thu 2090-06-01 23:59
                      second hold  Bea (bea)  behind ann; ready to pay

      """,
  }
}

// ## A couple who moves their date

const booked_ann = Saved {
  names: "Ann",
  asked: 1,
  has_deposit: true,
  stage: :booked,
  answer: :booked,
}

const moved_rows = """
  ann,2026-01-01 10:00,Ann,ann@example.com,2090-06-17,withdrawn,
  ann2,2026-01-02 10:00,Ann,Ann@Example.com,2090-06-24,,
  bea,2026-01-03 10:00,Bea,bea@example.com,2090-06-24,ready,
  """

fn left_behind(old_id: Str, new_id: Str) -> CommandResult {
  CommandResult {
    exit_code: 2,
    stderr: "holds: deposits.csv: {old_id} is withdrawn but has a deposit, while {new_id}, at the same address, has none. Move the deposit to {new_id}, or delete it if it no longer counts\n",
  }
}

test "a deposit that's left on a couple's withdrawn row is a mistake" {
  expect status([booked_ann], [moved_rows], "ann,500\n", columns: with_pay_by)
    == left_behind("ann", "ann2")
}

test "a withdrawn row keeps its deposit if the couple's other rows are past or withdrawn" {
  rows: [Str] = [
    moved_rows,
    "cat,2026-01-04 10:00,Cat,cat@example.com,2090-07-01,withdrawn,",
    "cat2,2026-01-05 10:00,Cat,cat@example.com,2026-06-13,,",
    "cat3,2026-01-06 10:00,Cat,cat@example.com,2090-07-08,withdrawn,",
  ]
  expect status([booked_ann], rows, "ann2,500\ncat,500\n", columns: with_pay_by) == CommandResult {
    stdout: """
      Sat 2090-06-17  withdrawn    Ann (ann)
      Sat 2090-06-24  booked       Ann (ann2)  booked letter due
                      unavailable  Bea (bea)   unavailable letter due
      Sat 2090-07-01  withdrawn    Cat (cat)
      Sat 2090-07-08  withdrawn    Cat (cat3)

      """,
  }
}

table Mailbox | address: Str {
  usual       | "zoë@example.com"
  in_capitals | "ZOË@Example.com"
  another     | "zoe@example.com"
}

data Request { mailbox: Mailbox, date: Offset, interest: Interest, has_paid: Bool }

test "the sheets are refused just if an upcoming, unpaid row's address has a withdrawn deposit" (
  drawn: [Request; 5],
) {
  var rows = List<Text>(), deposits = "", refusals = List<CommandResult>()
  for id, row in drawn {
    date = Date.from_day_number(march_1.day_number() + row.date)
    rows.push("{id},2026-01-01 10:00,Zoë,{row.mailbox.address},{date},{row.interest.name}")
    if row.has_paid { deposits.add("{id},500\n") }
    if row.has_paid or row.interest == :withdrawn or row.date < 0 { continue }

    for old_id, other in drawn {
      is_same = (other.mailbox == :another) == (row.mailbox == :another)
      if is_same and other.has_paid and other.interest == :withdrawn {
        refusals.push(left_behind("{old_id}", "{id}"))
      }
    }
  }

  outcome = status([], [rows.join("\n")], deposits)
  expect if refusals.is_empty() { outcome.exit_code < 2 } else { refusals.has(outcome) }
}

test "a couple who came back under a new id isn't warned about, and both ids are in the standings" {
  gone = Saved { names: "Ann", asked: 1, stage: :withdrawn, answer: :first_hold }
  row = "ann2,2026-01-01 10:00,Ann,ann@example.com,2090-06-17,,"
  expect status([gone], [row], columns: with_pay_by) == CommandResult {
    stdout: """
      Sat 2090-06-17  first hold  Ann (ann2)  first_hold letter due
                      withdrawn   Ann (ann)

      """,
  }
}
