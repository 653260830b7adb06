const header = "id,received,couple,email,date,status\n"
const ann = "ann,2027-02-01 09:30,Ann & Al,ann@example.com,2027-06-12,\n"

fn sheets(inquiries: Str = ann, deposits: Str = "id\n", travel: Str = "") -> Sheets {
  Sheets { inquiries: header + inquiries, deposits, travel: "id,days_before,days_after\n" + travel }
}

fn refusal(given: Sheets) -> Text {
  _ = given.parse() catch e { return e.message }
  "accepted"
}

test "the sheets are joined by id, and other columns and blank rows are ignored" {
  bea = ` bea ,2027-02-02 10:00,"Bea, Bo",bea@example.com,2027-07-01,ready`
  found = sheets("{ann},,,,,\n{bea}", "amount,id\n500,bea\n250,bea\n", "bea,1,2\n").parse()
  expect found.map(
    it => "{it.names} {it.span.first} {it.span.last} {it.interest.name} {it.has_deposit}"
  ) == ["Ann & Al 2027-06-12 2027-06-12 asking false", "Bea, Bo 2027-06-30 2027-07-03 ready true"]
}

test "rows that don't fit together are refused" {
  expect refusal(sheets(ann + ann)) == "inquiries.csv: ann has two rows"
  expect refusal(sheets(deposits: "id\nAnn\n")) == "deposits.csv: inquiries.csv has no row for Ann"
  expect refusal(sheets(travel: "bea,1,1\n")) == "travel.csv: inquiries.csv has no row for bea"
  expect refusal(sheets(travel: "ann,1,1\nann,0,0\n")) == "travel.csv: ann has two rows"
  expect refusal(sheets(travel: "ann,9223372036854775807,0\n"))
    == "travel.csv: ann would travel outside the years 0 to 9999"
}

test "a sheet without its header isn't taken for an empty one" {
  expect refusal(sheets(deposits: each("", "ann\n")))
    == "deposits.csv: the first line must name the columns, including id"
}

test "a deposit with no id is refused" {
  expect refusal(sheets(deposits: "id,amount\n,500\n"))
    == "deposits.csv: id: must be made of letters, digits, - and _, on line 2"
}

test "a bad cell is refused with its line and column" {
  (good, bad, column) = each(
    ("ann,2027", "../x,2027", "id"),
    (" 09:30", "", "received"),
    ("Ann & Al", "\"Ann\nBcc: x\"", "couple"),
    ("@", " at ", "email"),
    ("06-12,", "06-31,", "date"),
    ("06-12,", "06-12,maybe", "status"),
  )
  message = refusal(sheets(ann.replace(good, bad)))
  expect message.starts_with("inquiries.csv: {column}: ") and message.contains("on line 2")
  expect refusal(sheets(travel: "ann,-1,0\n")).contains("can't be negative")
}

test "damaged sheets are read or refused, and never panic" (position: u16, byte: u8) {
  var bytes = copy ann.bytes
  bytes[Int(position) % bytes.size] = byte
  _ = refusal(sheets(bytes.utf8_lossy()))
}
