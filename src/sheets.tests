import ./samples { new_york }

const header = "id,received,couple,email,date,status\n"
const ann = "ann,2027-02-01 09:30,Ann & Al,ann@example.com,2027-06-12,\n"

fn sheets(inquiries: Str = ann, deposits: Str = "id\n", travel: Str = "") -> Sheets {
  Sheets { inquiries: header + inquiries, deposits, travel: "id,days_before,days_after\n" + travel }
}

fn refusal(given: Sheets) -> Text {
  _ = given.parse([], zone.Zone.new_utc()) catch e { return e.message }
  "accepted"
}

test "the sheets are joined by id, and other columns and blank rows are ignored" {
  bea = ` bea ,2027-02-02 10:00,"Bea, Bo",bea@example.com,2027-07-01,ready`
  found = sheets("{ann},,,,,\n{bea}", "amount,id\n500,bea\n250,bea\n", "bea,1,2\n")
    .parse([], zone.Zone.new_utc())
  expect found.map(
    it => "{it.names} {it.span.first} {it.span.last} {it.interest.name} {it.has_deposit}"
  ) == ["Ann & Al 2027-06-12 2027-06-12 asking false", "Bea, Bo 2027-06-30 2027-07-03 ready true"]
}

test "rows that don't fit together are refused" {
  expect refusal(sheets(ann + ann)) == "inquiries.csv: ann has two rows"
  expect refusal(sheets(deposits: "id\nAnn\n")) == "deposits.csv: inquiries.csv has no row for Ann"
  expect refusal(sheets(travel: "bea,1,1\n")) == "travel.csv: inquiries.csv has no row for bea"
  expect refusal(sheets(travel: "ann,1,1\nann,0,0\n")) == "travel.csv: ann has two rows"
  expect refusal(sheets(travel: "ann,9223372036854775807,0\n"))
    == "travel.csv: ann would travel outside the years 0 to 9999"
}

test "a sheet without its header isn't taken for an empty one" {
  expect refusal(sheets(deposits: each("", "ann\n")))
    == "deposits.csv: the first line must name the columns, including id"
}

test "a deposit with no id is refused" {
  expect refusal(sheets(deposits: "id,amount\n,500\n"))
    == "deposits.csv: id: must be made of letters, digits, - and _, on line 2"
}

test "a bad cell is refused with its line and column" {
  (good, bad, column) = each(
    ("ann,2027", "../x,2027", "id"),
    (" 09:30", "", "received"),
    ("Ann & Al", "\"Ann\nBcc: x\"", "couple"),
    ("@", " at ", "email"),
    ("06-12,", "06-31,", "date"),
    ("06-12,", "06-12,maybe", "status"),
  )
  message = refusal(sheets(ann.replace(good, bad)))
  expect message.starts_with("inquiries.csv: {column}: ") and message.contains("on line 2")
  expect refusal(sheets(travel: "ann,-1,0\n")).contains("can't be negative")
}

test "damaged sheets are read or refused, and never panic" (position: u16, byte: u8) {
  var bytes = copy ann.bytes
  bytes[Int(position) % bytes.size] = byte
  _ = refusal(sheets(bytes.utf8_lossy()))
}

// ## Days off

fn with_days_off(text: Str) -> Sheets { Sheets { ..sheets(), days_off: text } }

fn days_off_refusal(text: Str, columns: Str = "first,last,weekdays,reason\n") -> Text {
  _ = with_days_off("{columns}{text}").parse_days_off(had_days_off: false) catch e {
    return e.message
  }

  "accepted"
}

test "days off are read like the other sheets, with their weekdays in order" {
  found = with_days_off("""
    reason,first,pay,last,weekdays
    " Rome, again ", 2027-06-12 ,0, ,
    ,,,,
    ,2027-06-01,,9999-12-31, SUN  mon Sun
    ,2027-06-12,,2027-06-12,sat
    """)
    .parse_days_off(had_days_off: false)
  expect found.map(it => "{it.span.first} {it.span.last} {it.weekdays} {it.reason}") == [
    "2027-06-12 2027-06-12 [] Rome, again",
    "2027-06-01 9999-12-31 [1, 7] ",
    "2027-06-12 2027-06-12 [6] ",
  ]
}

test "a row that covers no day is refused" {
  expect days_off_refusal(each("2027-06-14,2027-06-13,,", "2027-06-14,2027-06-19,Sun,"))
    == "days_off.csv: the row for 2027-06-14 covers no day"
  expect days_off_refusal("9999-12-31,9999-12-31,Sat,").ends_with("covers no day")
  expect days_off_refusal("2027-06-14,2027-06-20,Sun,") == "accepted"
}

test "weekdays need a last, and have to be weekdays" {
  expect days_off_refusal("2027-06-12,,Sat,")
    == "days_off.csv: the row for 2027-06-12 has weekdays, so it needs a last"
  word = each("Sunday", "Mon-Fri", "7")
  expect days_off_refusal("2027-06-01,2027-06-30,Sat {word},")
    == "days_off.csv: the row for 2027-06-01 has {word} for a weekday. Write them as in Mon Tue"
}

test "a bad cell among the days off is refused with its line and column" {
  (row, column) = each(
    (",2027-06-12,,Rome", "first"),
    ("2027-06-12,2027-06-31,,Rome", "last"),
    ("2027-06-12,,,\"Rome\nParis\"", "reason"),
  )
  message = days_off_refusal(row)
  expect message.starts_with("days_off.csv: {column}: ") and message.contains("on line 2")
}

test "days off whose header is lost or misspelled aren't taken for fewer" {
  expect days_off_refusal(each("", "2027-06-12,2027-06-13,,Rome\n"), columns: "")
    == "days_off.csv: the first line must name the columns, including first"
  expect days_off_refusal("2027-06-12,2027-06-19,,", columns: "first,lats,weekdays,reason\n")
    .starts_with("days_off.csv: last: ")
}

test "damaged days off are read or refused, and never panic" (position: u16, byte: u8) {
  var bytes = copy "2027-06-12,9999-12-31,Sat sun,Rome\n".bytes
  bytes[Int(position) % bytes.size] = byte
  _ = days_off_refusal(bytes.utf8_lossy())
}

// ## A day to pay by

fn with_pay_by(cell: Str, heading: Str = "pay_by") -> Sheets {
  Sheets { ..sheets(), inquiries: "{header.trim()},{heading}\n{ann.trim()},{cell}\n" }
}

fn pay_by_in_utc(given: Sheets, time_zone: Str = "UTC0") -> Text? {
  local = zone.parse_posix(time_zone) else panic("that isn't a time zone")
  zone.format("%F %T", try given.parse([], local)[0].pay_by)
}

test "a pay_by can be blank, and a sheet can do without the column" {
  expect pay_by_in_utc(each(sheets(), with_pay_by(""), with_pay_by("  "))) is none
}

test "a pay_by is 23:59 in the photographer's time zone, as it is on that day" {
  expect pay_by_in_utc(with_pay_by(" 2027-03-13 ")) == "2027-03-13 23:59:00"
  expect pay_by_in_utc(with_pay_by("2027-03-13"), new_york) == "2027-03-14 04:59:00"
  expect pay_by_in_utc(with_pay_by("2027-03-14"), new_york) == "2027-03-15 03:59:00"
}

test "a 23:59 that the clocks skip or repeat is read as the later one" {
  nuuk = "<-02>2<-01>,M3.5.0/-1,M10.5.0/0"
  expect pay_by_in_utc(with_pay_by("2027-03-27"), nuuk) == "2027-03-28 01:59:00"
  expect pay_by_in_utc(with_pay_by("2027-10-30"), nuuk) == "2027-10-31 01:59:00"
}

test "a pay_by that isn't a date is refused with its line and column" {
  message = refusal(with_pay_by(each("Friday", "2027-02-30", "2027-03-05 17:00", "5/3/2027", "-")))
  expect message.starts_with("inquiries.csv: pay_by: ") and message.contains("on line 2")
}

// What may be typed around the words of a heading.
table Gap    | text: Str {
  nothing    | ""
  underscore | "_"
  space      | " "
  tab        | "\t"
  new_line   | "\n"
  hard_space | "\u{a0}"
  dash       | "–"
  number     | " (2)"
}

table Spelling | pay: Str | by_word: Str {
  small        | "pay"    | "by"
  capitals     | "PAY"    | "BY"
  mixed        | "Pay"    | "bY"
  dotted       | "p.a.y"  | "b.y"
}

test "however pay_by is headed, its day is read or the sheet is refused" (
  spelling: Spelling,
  gaps: [Gap; 3],
) {
  heading = "{gaps[0].text}{spelling.pay}{gaps[1].text}{spelling.by_word}{gaps[2].text}"
  given = with_pay_by("2027-03-13", "\"{heading}\"")
  is_right = spelling == :small
    and gaps[1] == :underscore
    and [gaps[0], gaps[2]].all(gap => gap is :nothing | :space | :tab)
  if is_right {
    expect pay_by_in_utc(given) == "2027-03-13 23:59:00"
  } else {
    message = "inquiries.csv: the heading \"{heading}\" must be spelled pay_by"
    expect refusal(given) == message
    expect refusal(with_pay_by(",2027-03-13", "pay_by,\"{heading}\"")) == message
  }
}

test "a heading with other letters, or in another sheet, is ignored" {
  expect pay_by_in_utc(with_pay_by("Friday", each("Pay", "Paid by", "Pay by é", "by_pay"))) is none
  expect refusal(sheets(deposits: "id,Pay by\nann,card\n")) == "accepted"
}
