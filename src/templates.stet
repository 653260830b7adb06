// Turns the photographer's templates into letters.
import time { Date }
import zone
import ./letter { Kind }
import ./problem { Problem }

// What `holds init` puts in letters/.
pub const starters: [(Str, [u8])] = embed "../letters/"

// What a template can ask for, by writing its name in braces.
pub type Blank = couple | date | days | deadline

// Only a reminder can name the deadline, since it isn't known until the notice has gone.
table may_have(kind: Kind, blank: Blank) -> Bool {
  _         | :couple or :date   => true
  :notice   | :days              => true
  :reminder | :deadline          => true
  _         | :days or :deadline => false
}

type Piece = words(Text) | blank(Blank)
type Template { subject: List<Piece>, body: List<Piece> }
pub type Templates { by_kind: Map<Kind, Template> }

pub data Wording { subject: Text, body: Text }

pub fn Templates.new() -> Templates { Templates { by_kind: Map() } }

pub fn Templates.add(edit self, kind: Kind, text: Str) { @by_kind[kind] = parse(kind, text) }

pub fn Templates.fill(self, kind: Kind, value: fn(Blank) -> Text) -> Wording {
  template = @by_kind.get(kind) else panic("every kind of letter that can be due has a template")
  Wording { subject: filled(template.subject, value), body: filled(template.body, value) }
}

fn filled(pieces: [Piece], value: fn(Blank) -> Text) -> Text {
  var text = ""
  for piece in pieces {
    match piece {
      :words(words) => text.add(words)
      :blank(blank) => text.add(value(blank))
    }
  }

  text
}

fn parse(kind: Kind, text: Str) -> Template {
  (first_line, rest) = text.trim_prefix("\u{feff}").cut('\n')
  subject = (first_line.strip_prefix("Subject:") else "").trim()
  body = (rest else "").trim().replace("\r\n", "\n")
  if subject.is_empty() or body.is_empty() {
    fail mistake(kind, "it needs a first line that starts with Subject:, and then the letter")
  }

  if kind == :notice and not text.contains(`{days}`) {
    fail mistake(kind, `it has to say how long the couple has, with {days}`)
  }

  Template { subject: pieces(kind, subject), body: pieces(kind, body + "\n") }
}

fn pieces(kind: Kind, text: Str) -> List<Piece> {
  var found = List<Piece>(), rest = text
  loop {
    (words, opened) = rest.cut('{')
    found.push(:words(words))
    (name, closed) = (opened else return found).cut('}')
    rest = closed else fail mistake(kind, "a \{ is never closed")
    blank = Blank.all.first_where(it => it.name == name and may_have(kind, it))
      else fail mistake(kind, "this letter has no \{{name}\}")
    found.push(:blank(blank))
  }
}

fn mistake(kind: Kind, reason: Str) -> Problem {
  Problem { message: "letters/{kind.name}.txt: {reason}" }
}

pub fn long_date(date: Date) -> Text { zone.format("%A %-d %B %Y", date.start_of_day()) }

pub fn long_time(moment: Moment, local: zone.Zone) -> Text {
  local.format("%A %-d %B %Y at %H:%M %Z", moment)
}
