import ./samples { june }

fn starter(kind: Kind) -> Text {
  (_, bytes) = starters.first_where(file => file.0 == "{kind.name}.txt") else panic("no starter")
  bytes.utf8_lossy()
}

fn refusal(kind: Kind, text: Str) -> Text {
  _ = parse(kind, text) catch e { return e.message }
  "accepted"
}

test "every kind of letter has a starter that names the couple and the date" {
  var templates = Templates()
  for kind in Kind.all { templates.add(kind, starter(kind)) }
  wording = templates.fill(each(Kind.all), blank => "<{blank.name}>")
  expect wording.body.starts_with("Dear <couple>,\n") and wording.subject.contains("<date>")
}

test "a file from Windows is read, and braces in a name stay as they are" {
  text = "\u{feff}Subject: For \{couple\}\r\n\r\nHello,\r\n\{couple\}!\r\n"
  var templates = Templates()
  templates.add(:booked, text)
  expect templates.fill(:booked, _ => `{date}`)
    == Wording { subject: `For {date}`, body: "Hello,\n\{date\}!\n" }
}

test "a mistake in a template is refused" {
  expect refusal(:booked, "Subject: Hi\n\nDear \{cuople\}")
    == `letters/booked.txt: this letter has no {cuople}`
  expect refusal(:booked, "Subject: Hi \{date\n\nHello")
    == `letters/booked.txt: a { is never closed`
  expect refusal(:booked, each("", "Hello\n\nthere", "Subject:\n\nHello", "Subject: Hi\n\n"))
    .contains("it needs a first line")
}

test "a notice has to give the time, and no other letter can" {
  expect refusal(:notice, "Subject: Hi\n\nHurry").contains("it has to say how long")
  expect refusal(:booked, "Subject: Hi\n\n\{days\}").contains(`this letter has no {days}`)
  expect refusal(:notice, "Subject: \{days\}\n\n\{deadline\}").contains(`has no {deadline}`)
}

test "any text is read or refused, and never panics" (text: Text) {
  _ = refusal(:booked, "Subject: {text}")
}

expect long_date(june(5)) == "Saturday 5 June 2027"
