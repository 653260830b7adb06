// Runs `status` on 2027-03-01, on ledgers that are written out as earlier versions saved them.
import time { Date }
import server/scenarios { CommandResult, remove_file, run_command, write_file }
import ./couple { Stage }
import ./inquiry { Interest }
import ./letter { Kind }
import ./main as program
import ./samples { march_1 }

with scenarios

// A couple in the ledger. They asked on that day of January 2026, and were answered on the 10th.
data Saved {
  names: Str,
  asked: Int,
  date: Str = "2090-06-17",
  last_day: Str? = none,
  interest: Interest = :asking,
  has_deposit: Bool = false,
  stage: Stage = :waiting,
  answer: Kind? = :second_hold,
  notice_day: Str? = none,
  later: List<Kind> = [],
  unconfirmed: Kind? = none,
}

fn sent_json(kind: Kind) -> Text {
  `{"kind":"KIND","at":"2026-01-10T12:00:00Z"}`.replace("KIND", kind.name)
}

fn Saved.json(self) -> Text {
  id = @names.lower_ascii()
  var answer = "", notice = "", deadline = "", attempt = ""
  if @answer is some(kind) { answer = sent_json(kind) }
  later = @later.map(kind => ",{sent_json(kind)}").join("")

  if @notice_day is some(day) {
    notice = `,{"kind":"notice","at":"DAYT12:00:00Z"}`.replace("DAY", day)
    deadline = `,"deadline":{"start":"DAYT12:00:00Z","days":3}`.replace("DAY", day)
  }

  if @unconfirmed is some(kind) {
    attempt =
      `,"unconfirmed":{"id":"1","kind":"KIND","at":"2026-01-10T12:00:00Z","days":3}`.replace(
        "KIND",
        kind.name,
      )
  }

  """
    \{"inquiry":\{"id":"{id}","names":"{@names}","email":"{id}@example.com",
    "received":"2026-01-0{@asked}T10:00:00","date":"{@date}",
    "span":\{"first":"{@date}","last":"{@last_day else @date}"\},
    "interest":"{@interest.name}","has_deposit":{@has_deposit}\},"stage":"{@stage.name}",
    "sent":[{answer}{notice}{later}]{attempt}{deadline}\}
    """
}

// A row of inquiries.csv. The couple asked on that day of January 2026, and their id and address
// come from their names, unless the row gives its own.
data Row {
  names: Text,
  asked: Int = 1,
  date: Text = "2090-06-17",
  status: Text = "",
  pay_by: Text = "",
  id: Text? = none,
  email: Text? = none,
  received: Text? = none,
}

fn Row.csv(self, has_pay_by: Bool) -> Text {
  id = @id else @names.lower_ascii()
  email = @email else "{@names.lower_ascii()}@example.com"
  received = @received else "2026-01-0{@asked} 10:00"
  cells = "{id},{received},{@names},{email},{@date},{@status}"
  if has_pay_by { "{cells},{@pay_by}" } else { cells }
}

// With no `pay_by_heading`, inquiries.csv lacks that column.
fn status(
  ledger: [Saved],
  inquiries: [Row],
  deposits: Str = "",
  travel: Str = "",
  days_off: Str? = none,
  has_day_off_template: Bool = true,
  pay_by_heading: Str? = none,
) -> CommandResult {
  var columns = "id,received,couple,email,date,status"
  if pay_by_heading is some(heading) { columns.add(",{heading}") }
  lines = inquiries.map(row => row.csv(has_pay_by: pay_by_heading is not none))

  var outcome: CommandResult? = none
  scenarios.run(program.main, autostart: false, settings: ["TZ=UTC"], () => {
    expect run_command("init").exit_code == 0
    write_file("ledger.json", `{"couples":[` + ledger.map(it => it.json()).join(",") + `]}`)
    write_file("inquiries.csv", "{columns}\n{lines.join("\n")}\n")
    write_file("deposits.csv", "id,amount\n{deposits}")
    write_file("travel.csv", "id,days_before,days_after\n{travel}")
    remove_file("days_off.csv")
    if days_off is some(rows) {
      write_file("days_off.csv", "first,last,weekdays,reason\n{rows}")
    }

    if days_off is none or not has_day_off_template { remove_file("letters/day_off.txt") }
    outcome = run_command("status")
  })

  outcome else panic("the scenario ran")
}

// Ann has first hold, and Bea is ready to pay. Ann's notice ran out on 13 January 2026.
const ann = Saved {
  names: "Ann",
  asked: 1,
  stage: :first,
  answer: :first_hold,
  notice_day: "2026-01-10",
}

const ann_row = Row { names: "Ann", asked: 1 }
const ready_bea = Saved { names: "Bea", asked: 2, interest: :ready }
const ready_bea_row = Row { names: "Bea", asked: 2, status: "ready" }

// ## The line

test "README.md's two couples clash on a travel day" {
  rows = [
    Row { names: "Ann & Al", id: "ann", email: "ann@example.com", received: "2027-01-05 14:30" },
    Row {
      names: "Bea & Bo",
      date: "2090-06-18",
      status: "ready",
      id: "bea",
      email: "bea@example.com",
      received: "2027-01-06 09:10",
    },
  ]
  expect status([], rows, travel: "ann,0,1\n", pay_by_heading: "pay_by") == CommandResult {
    stdout: """
      Sat 2090-06-17  first hold   Ann & Al (ann)  away 2090-06-17 to 2090-06-18; first_hold letter due
      Sun 2090-06-18  second hold  Bea & Bo (bea)  behind ann; ready to pay; second_hold letter due

      """,
  }
}

test "a day that nobody holds is kept for the earlier couple who is waiting for it" {
  rows = [
    ann_row,
    Row { names: "Bea", asked: 2 },
    Row { names: "Cat", asked: 3, date: "2090-06-18" },
  ]
  expect status([Saved { ..ann, notice_day: none }], rows, travel: "bea,0,1\n") == CommandResult {
    stdout: """
      Sat 2090-06-17  first hold    Ann (ann)  check_in letter due
                      second hold   Bea (bea)  away 2090-06-17 to 2090-06-18; behind ann; second_hold letter due
      Sun 2090-06-18  waiting list  Cat (cat)  behind bea; waitlist letter due

      """,
  }
}

const withdrawn_ann = Saved {
  names: "Ann",
  asked: 1,
  interest: :withdrawn,
  stage: :withdrawn,
  answer: :first_hold,
}

test "a tie goes by the ledger's order, and not the sheet's" {
  ledger = [
    withdrawn_ann,
    Saved { names: "Cat", asked: 2 },
    Saved { names: "Bea", asked: 2, answer: :waitlist },
  ]
  rows = [
    Row { ..ann_row, status: "withdrawn" },
    Row { names: "Bea", asked: 2 },
    Row { names: "Cat", asked: 2 },
  ]
  expect status(ledger, rows) == CommandResult {
    stdout: """
      Sat 2090-06-17  first hold   Cat (cat)  first_hold letter due
                      second hold  Bea (bea)  behind cat; second_hold letter due
                      withdrawn    Ann (ann)

      """,
  }
}

// ## Deadlines

test "an overdue deadline is dropped when its address changes" {
  rows = [Row { ..ann_row, email: "anne@example.com" }, ready_bea_row]
  expect status([ann, ready_bea], rows) == CommandResult {
    stdout: """
      Sat 2090-06-17  first hold   Ann (ann)  notice letter due
                      second hold  Bea (bea)  behind ann; ready to pay

      """,
  }
}

test "an overdue deadline stands when only its address's capitals change" {
  rows = [Row { ..ann_row, email: "Ann@Example.com" }, ready_bea_row]
  expect status([ann, ready_bea], rows) == CommandResult {
    stdout: """
      Sat 2090-06-17  first hold  Bea (bea)  first_hold letter due
                      released    Ann (ann)  deadline Tue 2026-01-13 12:00; released letter due

      """,
  }
}

// Ann holds Saturday and Bea holds Sunday, and both are overdue. Cat is behind Ann. Dee is ready,
// behind Cat, and needs both days.
fn overdue_weekend(has_cat_paid: Bool) -> CommandResult {
  interest: Interest = if has_cat_paid { :asking } else { :ready }
  status(
    [
      Saved { ..ann, asked: 5, notice_day: "2026-02-03" },
      Saved { ..ann, names: "Bea", asked: 4, date: "2090-06-18", notice_day: "2026-02-02" },
      Saved { names: "Cat", asked: 7, interest, has_deposit: has_cat_paid },
      Saved { names: "Dee", asked: 8, last_day: "2090-06-18", interest: :ready, answer: :waitlist },
    ],
    [
      Row { ..ann_row, asked: 5 },
      Row { names: "Bea", asked: 4, date: "2090-06-18" },
      Row { names: "Cat", asked: 7, status: interest.name },
      Row { names: "Dee", asked: 8, status: "ready" },
    ],
    deposits: if has_cat_paid { "cat,500\n" } else { "" },
    travel: "dee,0,1\n",
  )
}

test "a hold isn't released for a couple whom another release's booking shuts out" {
  expect overdue_weekend(has_cat_paid: true) == CommandResult {
    stdout: """
      Sat 2090-06-17  booked       Cat (cat)  booked letter due
                      unavailable  Dee (dee)  away 2090-06-17 to 2090-06-18; unavailable letter due
                      released     Ann (ann)  deadline Fri 2026-02-06 12:00; released letter due
      Sun 2090-06-18  first hold   Bea (bea)  deadline_lifted letter due

      """,
  }
}

test "a hold is released for a ready couple who is still in line, even if its day stays empty" {
  expect overdue_weekend(has_cat_paid: false) == CommandResult {
    stdout: """
      Sat 2090-06-17  first hold   Cat (cat)  first_hold letter due
                      second hold  Dee (dee)  away 2090-06-17 to 2090-06-18; behind cat; ready to pay; second_hold letter due
                      released     Ann (ann)  deadline Fri 2026-02-06 12:00; released letter due
      Sun 2090-06-18  released     Bea (bea)  deadline Thu 2026-02-05 12:00; released letter due

      """,
  }
}

test "an overdue hold isn't released for a couple whom a day off shuts out" {
  ledger = [
    ann,
    Saved { ..ready_bea, last_day: "2090-06-18" },
    Saved { names: "Cat", asked: 3, answer: :waitlist },
  ]
  rows = [ann_row, ready_bea_row, Row { names: "Cat", asked: 3 }]
  outcome = status(ledger, rows, travel: "bea,0,1\n", days_off: "2090-06-18,,,Christening\n")
  expect outcome == CommandResult {
    stdout: """
      Sat 2090-06-17  first hold   Ann (ann)    deadline_lifted letter due
                      second hold  Cat (cat)    behind ann; second_hold letter due
                      unavailable  Bea (bea)    away 2090-06-17 to 2090-06-18; day off 2090-06-18; day_off letter due
      Sun 2090-06-18  day off      Christening

      """,
  }
}

// ## Deadlines with a day to pay by

// Cat's notice ran out when Ann's did.
const two_challenges = [
  ann,
  ready_bea,
  Saved { ..ann, names: "Cat", asked: 3, date: "2090-06-24" },
  Saved { ..ready_bea, names: "Dee", asked: 4, date: "2090-06-24" },
]

fn ann_pays_by(day: Str) -> CommandResult {
  rows = [Row { ..ann_row, pay_by: day }, ready_bea_row]
  status([ann, ready_bea], rows, pay_by_heading: "pay_by")
}

test "a deadline ends on the agreed day, and no letter announces it" {
  expect ann_pays_by("2090-06-01") == CommandResult {
    stdout: """
      Sat 2090-06-17  first hold   Ann (ann)  deadline Thu 2090-06-01 23:59
                      second hold  Bea (bea)  behind ann; ready to pay

      """,
  }
}

test "a couple who has paid waits for the agreed day" {
  ledger = [ann, Saved { names: "Bea", asked: 2, has_deposit: true }]
  rows = [Row { ..ann_row, pay_by: "2090-06-01" }, Row { names: "Bea", asked: 2 }]
  expect status(ledger, rows, "bea,500\n", pay_by_heading: "pay_by") == CommandResult {
    stdout: """
      Sat 2090-06-17  first hold   Ann (ann)  deadline Thu 2090-06-01 23:59
                      second hold  Bea (bea)  behind ann; has paid

      """,
  }
}

test "a hold is released after its agreed day, and a challenger's day counts for nothing" {
  rows = [
    Row { ..ann_row, pay_by: "2026-01-20" },
    ready_bea_row,
    Row { names: "Cat", asked: 3, date: "2090-06-24" },
    Row { names: "Dee", asked: 4, date: "2090-06-24", status: "ready", pay_by: "2090-06-01" },
  ]
  expect status(two_challenges, rows, pay_by_heading: "pay_by") == CommandResult {
    stdout: """
      Sat 2090-06-17  first hold  Bea (bea)  first_hold letter due
                      released    Ann (ann)  deadline Tue 2026-01-20 23:59; released letter due
      Sat 2090-06-24  first hold  Dee (dee)  first_hold letter due
                      released    Cat (cat)  deadline Tue 2026-01-13 12:00; released letter due

      """,
  }
}

test "an agreed deadline ends when nobody is ready, or the deposit comes" {
  var ledger = two_challenges
  ledger[1].interest = :asking
  rows = [
    Row { ..ann_row, pay_by: "2090-06-01" },
    Row { names: "Bea", asked: 2 },
    Row { names: "Cat", asked: 3, date: "2090-06-24", pay_by: "2090-06-01" },
    Row { names: "Dee", asked: 4, date: "2090-06-24", status: "ready" },
  ]
  expect status(ledger, rows, "cat,500\n", pay_by_heading: "pay_by") == CommandResult {
    stdout: """
      Sat 2090-06-17  first hold   Ann (ann)  deadline_lifted letter due
                      second hold  Bea (bea)  behind ann
      Sat 2090-06-24  booked       Cat (cat)  booked letter due
                      unavailable  Dee (dee)  unavailable letter due

      """,
  }
}

test "a day that's entered after a release changes nothing" {
  ledger = [
    Saved { ..ann, stage: :lapsed, later: [:released] },
    Saved { ..ready_bea, stage: :first, later: [:first_hold, :check_in] },
  ]
  rows = [Row { ..ann_row, pay_by: "2090-06-01" }, ready_bea_row]
  expect status(ledger, rows, pay_by_heading: "pay_by") == CommandResult {
    stdout: """
      Sat 2090-06-17  first hold  Bea (bea)
                      released    Ann (ann)  deadline Tue 2026-01-13 12:00

      """,
  }
}

// ## Days off

test "a couple who needs a day off for their wedding or travel holds nobody up" {
  rows = [
    ann_row,
    Row { names: "Bea", asked: 2, date: "2090-06-18" },
    Row { names: "Cat", asked: 3, date: "2090-06-11" },
    Row { names: "Dee", asked: 4, date: "2090-06-11" },
  ]
  outcome = status([], rows, travel: "cat,0,2\n", days_off: "2090-06-12,2090-06-17,,Holiday\n")
  expect outcome == CommandResult {
    stdout: """
      Sun 2090-06-11  first hold   Dee (dee)  first_hold letter due
                      unavailable  Cat (cat)  away 2090-06-11 to 2090-06-13; day off 2090-06-12; day_off letter due
      Mon 2090-06-12  day off      Holiday    to 2090-06-17
      Sat 2090-06-17  unavailable  Ann (ann)  day off 2090-06-17; day_off letter due
      Sun 2090-06-18  first hold   Bea (bea)  first_hold letter due

      """,
  }
}

test "a booking that the couple was never told of gives way to a day off" {
  untold = Saved { names: "Ann", asked: 1, has_deposit: true, stage: :booked, answer: none }
  days_off = "2090-06-17,,,My sister's wedding\n"
  expect status([untold], [ann_row], "ann,500\n", days_off: days_off) == CommandResult {
    exit_code: 1,
    stdout: """
      Sat 2090-06-17  day off      My sister's wedding
                      unavailable  Ann (ann)            day off 2090-06-17; day_off letter due

      """,
    stderr: "holds: ann has paid, but can't have 2090-06-17. Refund them, and set their status to withdrawn.\n",
  }
}

test "weekdays keep only those days of a range" {
  rows = [
    Row { ..ann_row, date: "2090-06-10" },
    Row { names: "Bea", asked: 2 },
    Row { names: "Cat", asked: 3, date: "2090-07-02" },
  ]
  days_off = """
    2090-06-01,2090-06-30,SUN mon,Teaching
    2020-08-01,2020-08-14,,Old holiday
    2090-06-01,2090-06-01,,Dentist
    """
  expect status([], rows, travel: "bea,0,2\n", days_off: days_off) == CommandResult {
    stdout: """
      Thu 2090-06-01  day off      Teaching   to 2090-06-30; Mon Sun only
                      day off      Dentist
      Sat 2090-06-10  first hold   Ann (ann)  first_hold letter due
      Sat 2090-06-17  unavailable  Bea (bea)  away 2090-06-17 to 2090-06-19; day off 2090-06-18; day_off letter due
      Sun 2090-07-02  first hold   Cat (cat)  first_hold letter due

      """,
  }
}

test "a booking's letter comes before a day off's, and neither follows the other" {
  paid = Saved { names: "Ann", asked: 1, has_deposit: true, stage: :booked, answer: :booked }
  ledger = [
    paid,
    Saved {
      ..paid,
      names: "Cat",
      asked: 3,
      date: "2090-06-25",
      interest: :withdrawn,
      stage: :withdrawn,
    },
    Saved { names: "Dee", asked: 4, date: "2090-06-25", answer: :unavailable },
  ]
  rows = [
    ann_row,
    Row { names: "Bea", asked: 2 },
    Row { names: "Cat", asked: 3, date: "2090-06-25", status: "withdrawn" },
    Row { names: "Dee", asked: 4, date: "2090-06-25" },
  ]
  days_off = "2090-06-18,9999-12-31,Sun,Sundays\n"
  expect status(ledger, rows, "ann,500\ncat,500\n", "bea,0,1\n", days_off) == CommandResult {
    stdout: """
      Sat 2090-06-17  booked       Ann (ann)
                      unavailable  Bea (bea)  away 2090-06-17 to 2090-06-18; day off 2090-06-18; unavailable letter due
      Sun 2090-06-18  day off      Sundays    to 9999-12-31; Sun only
      Sun 2090-06-25  unavailable  Dee (dee)  day off 2090-06-25
                      withdrawn    Cat (cat)

      """,
  }
}

// ## Warnings

// Ann's hold lasted through the wedding day, and Bea had paid.
const past_ann = Saved { ..ann, date: "2026-06-13", notice_day: "2026-06-11" }
const past_ann_row = Row { ..ann_row, date: "2026-06-13" }
const past_bea = Saved { names: "Bea", asked: 6, date: "2026-06-13", has_deposit: true }
const past_bea_row = Row { names: "Bea", asked: 6, date: "2026-06-13" }

test "a refund is pointed out after the wedding day" {
  expect status([past_ann, past_bea], [past_ann_row, past_bea_row], "bea,500\n") == CommandResult {
    exit_code: 1,
    stdout: "No upcoming dates.\n",
    stderr: "holds: bea has paid, but can't have 2026-06-13. Refund them, and set their status to withdrawn.\n",
  }
}

test "withdrawn couples, old records and a wedding on the day of its inquiry get no warning" {
  rows = [
    past_ann_row,
    Row { ..past_bea_row, status: "withdrawn" },
    Row { names: "Cat", date: "2025-06-14", received: "2025-01-05 10:00" },
    Row { names: "Dee", date: "2025-06-21", status: "withdrawn", received: "2026-03-01 10:00" },
    Row { names: "Eve", date: "2026-03-07", received: "2026-03-07 10:00" },
  ]
  bea = Saved { ..past_bea, interest: :withdrawn, stage: :withdrawn }
  expect status([past_ann, bea], rows, "bea,500\ncat,500\n")
    == CommandResult { stdout: "No upcoming dates.\n" }
}

test "an inquiry with a mistyped year is pointed out" {
  rows = [
    Row { names: "Ann", date: "2026-06-15", received: "2027-01-05 14:30" },
    Row { names: "Bea", received: "2027-01-06 09:10" },
  ]
  expect status([], rows) == CommandResult {
    exit_code: 1,
    stdout: "Sat 2090-06-17  first hold  Bea (bea)  first_hold letter due\n",
    stderr: "holds: ann asks for 2026-06-15, which is before their inquiry came. Check the date.\n",
  }
}

// Days from today.
type Offset = Int where -2 <= it <= 2

data Dates {
  received: Offset,
  date: Offset,
  is_late_at_night: Bool,
  interest: Interest,
  has_paid: Bool,
}

test "a row is pointed out just if it's not withdrawn and its date is before its inquiry" (
  drawn: [Dates; 4],
) {
  var rows = List<Row>(), deposits = "", warnings = ""
  for id, row in drawn {
    received = Date.from_day_number(march_1.day_number() + row.received)
    date = Date.from_day_number(march_1.day_number() + row.date)
    hour = if row.is_late_at_night { "23:59" } else { "00:00" }
    rows.push(Row {
      names: "Couple {id}",
      date: "{date}",
      status: row.interest.name,
      id: "{id}",
      email: "{id}@example.com",
      received: "{received} {hour}",
    })

    if row.has_paid { deposits.add("{id},500\n") }
    if row.interest != :withdrawn and row.date < row.received {
      warnings.add(
        "holds: {id} asks for {date}, which is before their inquiry came. Check the date.\n"
      )
    }
  }

  outcome = status([], rows, deposits)
  expect outcome.stderr.lines().filter(line => not line.contains("Refund")) == warnings.lines()
  expect outcome.exit_code == if outcome.stderr.is_empty() { 0 } else { 1 }
}

test "a deadline that ends on the wedding day is pointed out" {
  ledger = [Saved { ..ann, notice_day: "2090-06-14" }, ready_bea]
  expect status(ledger, [ann_row, ready_bea_row]) == CommandResult {
    exit_code: 1,
    stdout: """
      Sat 2090-06-17  first hold   Ann (ann)  deadline Sat 2090-06-17 12:00
                      second hold  Bea (bea)  behind ann; ready to pay

      """,
    stderr: "holds: ann's deadline ends too late for 2090-06-17. Settle it with them yourself.\n",
  }
}

test "an agreed day is too late if it's the wedding day" {
  expect ann_pays_by("2090-06-16").exit_code == 0
  expect ann_pays_by("2090-06-17") == CommandResult {
    exit_code: 1,
    stdout: """
      Sat 2090-06-17  first hold   Ann (ann)  deadline Sat 2090-06-17 23:59
                      second hold  Bea (bea)  behind ann; ready to pay

      """,
    stderr: "holds: ann's deadline ends too late for 2090-06-17. Settle it with them yourself.\n",
  }
}

test "couples who have been promised their dates keep them, and are pointed out" {
  ledger = [
    Saved { ..ann, last_day: "2090-06-18", notice_day: none },
    Saved { ..ready_bea, date: "2090-06-18" },
    Saved {
      names: "Cat",
      asked: 3,
      date: "2090-06-24",
      has_deposit: true,
      stage: :booked,
      answer: :first_hold,
    },
  ]
  rows = [
    ann_row,
    Row { names: "Bea", asked: 2, date: "2090-06-18", status: "ready" },
    Row { names: "Cat", asked: 3, date: "2090-06-24" },
  ]
  outcome = status(ledger, rows, "cat,500\n", "ann,0,1\n", "2090-06-18,2090-06-25,,Holiday\n")
  expect outcome == CommandResult {
    exit_code: 1,
    stdout: """
      Sat 2090-06-17  first hold   Ann (ann)  away 2090-06-17 to 2090-06-18; day off 2090-06-18
      Sun 2090-06-18  day off      Holiday    to 2090-06-25
                      unavailable  Bea (bea)  day off 2090-06-18; day_off letter due
      Sat 2090-06-24  booked       Cat (cat)  day off 2090-06-24; booked letter due

      """,
    stderr: """
      holds: ann has been promised 2090-06-17, but 2090-06-18 is a day off. Settle it with them yourself.
      holds: cat has been promised 2090-06-24, but 2090-06-24 is a day off. Settle it with them yourself.

      """,
  }
}

test "a couple who came back under a new id isn't warned about, and both ids are in the standings" {
  gone = Saved { names: "Ann", asked: 1, stage: :withdrawn, answer: :first_hold }
  row = Row { ..ann_row, id: "ann2" }
  expect status([gone], [row], pay_by_heading: "pay_by") == CommandResult {
    stdout: """
      Sat 2090-06-17  first hold  Ann (ann2)  first_hold letter due
                      withdrawn   Ann (ann)

      """,
  }
}

test "an unconfirmed offer is pointed out after its row is gone, and holds back only its own date" {
  ledger = [Saved { ..withdrawn_ann, answer: none, unconfirmed: :first_hold }]
  rows = [Row { names: "Bea", asked: 2 }, Row { names: "Cat", asked: 3, date: "2090-06-24" }]
  expect status(ledger, rows) == CommandResult {
    exit_code: 1,
    stdout: """
      Sat 2090-06-17  first hold  Bea (bea)
                      withdrawn   Ann (ann)
      Sat 2090-06-24  first hold  Cat (cat)  first_hold letter due

      """,
    stderr: "holds: The first_hold letter to ann isn't confirmed. The next run will ask about it.\n",
  }
}

// ## Mistakes

test "a row whose weekdays aren't in its range is a mistake" {
  expect status([], [ann_row], days_off: "2090-06-12,2090-06-17,Sun,Holiday\n") == CommandResult {
    exit_code: 2,
    stderr: "holds: days_off.csv: the row for 2090-06-12 covers no day\n",
  }
}

test "a row needs the day_off template, even if nobody is due that letter" {
  days_off = "2090-08-01,2090-08-14,,Holiday\n"
  expect status([], [ann_row], days_off: days_off, has_day_off_template: false) == CommandResult {
    exit_code: 2,
    stderr: "holds: letters/day_off.txt: no such file or folder\n",
  }
}

test "a pay_by that isn't a date stops the command" {
  refused = ann_pays_by("Friday")
  expect refused.exit_code == 2 and refused.stdout == ""
  expect refused.stderr.starts_with("holds: inquiries.csv: pay_by: ")
}

test "a column headed Pay by is a mistake" {
  rows = [Row { ..ann_row, pay_by: "2090-06-01" }, ready_bea_row]
  expect status([ann, ready_bea], rows, pay_by_heading: "Pay by") == CommandResult {
    exit_code: 2,
    stderr: "holds: inquiries.csv: the heading \"Pay by\" must be spelled pay_by\n",
  }
}

test "pay_by can have spaces around it, and a longer heading is ignored" {
  rows = [Row { ..ann_row, pay_by: "2090-06-01,yes" }, Row { ..ready_bea_row, pay_by: ",yes" }]
  expect status([ann, ready_bea], rows, pay_by_heading: " pay_by ,Pay by card") == CommandResult {
    stdout: """
      Sat 2090-06-17  first hold   Ann (ann)  deadline Thu 2090-06-01 23:59
                      second hold  Bea (bea)  behind ann; ready to pay

      """,
  }
}

const booked_ann = Saved {
  names: "Ann",
  asked: 1,
  has_deposit: true,
  stage: :booked,
  answer: :booked,
}

test "travel that makes a booking clash with a promised hold is a mistake" {
  bea = Saved { names: "Bea", asked: 2, date: "2090-06-18", stage: :first, answer: :first_hold }
  rows = [ann_row, Row { names: "Bea", asked: 2, date: "2090-06-18" }]
  refused = status([booked_ann, bea], rows, "ann,500\n", "ann,0,1\n")
  expect refused.exit_code == 2 and refused.stdout == ""
  expect refused.stderr.contains("ann and bea have each been promised their date")
}

const moved_rows: List<Row> = [
  Row { ..ann_row, status: "withdrawn" },
  Row { names: "Ann", asked: 2, date: "2090-06-24", id: "ann2", email: "Ann@Example.com" },
  Row { names: "Bea", asked: 3, date: "2090-06-24", status: "ready" },
]

fn left_behind(old_id: Str, new_id: Str) -> CommandResult {
  CommandResult {
    exit_code: 2,
    stderr: "holds: deposits.csv: {old_id} is withdrawn but has a deposit, while {new_id}, at the same address, has none. Move the deposit to {new_id}, or delete it if it no longer counts\n",
  }
}

test "a deposit that's left on a couple's withdrawn row is a mistake" {
  expect status([booked_ann], moved_rows, "ann,500\n", pay_by_heading: "pay_by")
    == left_behind("ann", "ann2")
}

test "a withdrawn row keeps its deposit if the couple's other rows are past or withdrawn" {
  rows = moved_rows + [
    Row { names: "Cat", asked: 4, date: "2090-07-01", status: "withdrawn" },
    Row { names: "Cat", asked: 5, date: "2026-06-13", id: "cat2" },
    Row { names: "Cat", asked: 6, date: "2090-07-08", status: "withdrawn", id: "cat3" },
  ]
  expect status([booked_ann], rows, "ann2,500\ncat,500\n", pay_by_heading: "pay_by")
    == CommandResult {
      stdout: """
        Sat 2090-06-17  withdrawn    Ann (ann)
        Sat 2090-06-24  booked       Ann (ann2)  booked letter due
                        unavailable  Bea (bea)   unavailable letter due
        Sat 2090-07-01  withdrawn    Cat (cat)
        Sat 2090-07-08  withdrawn    Cat (cat3)

        """,
    }
}

table Mailbox | address: Str {
  usual       | "zoë@example.com"
  in_capitals | "ZOË@Example.com"
  another     | "zoe@example.com"
}

data Request { mailbox: Mailbox, date: Offset, interest: Interest, has_paid: Bool }

test "the sheets are refused just if an upcoming, unpaid row's address has a withdrawn deposit" (
  drawn: [Request; 5],
) {
  var rows = List<Row>(), deposits = "", refusals = List<CommandResult>()
  for id, row in drawn {
    date = Date.from_day_number(march_1.day_number() + row.date)
    rows.push(Row {
      names: "Zoë",
      date: "{date}",
      status: row.interest.name,
      id: "{id}",
      email: row.mailbox.address,
    })

    if row.has_paid { deposits.add("{id},500\n") }
    if row.has_paid or row.interest == :withdrawn or row.date < 0 { continue }

    for old_id, other in drawn {
      is_same = (other.mailbox == :another) == (row.mailbox == :another)
      if is_same and other.has_paid and other.interest == :withdrawn {
        refusals.push(left_behind("{old_id}", "{id}"))
      }
    }
  }

  outcome = status([], rows, deposits)
  expect if refusals.is_empty() { outcome.exit_code < 2 } else { refusals.has(outcome) }
}
