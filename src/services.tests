// The other servers, as they behave on a good day. The rules that they can see are checked at every
// call.
import json
import server/scenarios { FakeResponse, PeerRequest, Peers }

pub data Entry is json.Json { id: Text, rank: Text, first_day: Text, last_day: Text }

pub data Mail { id: Text, to: Text, subject: Text, text: Text, at: Moment }

// A notice's subject is as in "You have 3 days to decide".
fn Mail.deadline(self) -> Moment? {
  if not @subject.contains("to decide") { return none }
  @at + 24h * (try @subject.trim_prefix("You have ").cut(' ').0.to_int())
}

pub shared type Services {
  pub holds: List<Entry> = [],
  pub sent: List<Mail> = [],
  pub queue: List<Mail> = [],
  pub is_queueing: Bool = false,
}

pub Services is Peers {
  fn respond(edit self, request: PeerRequest) -> FakeResponse {
    expect request.header("authorization") == "Bearer {request.peer}-token"
    match request.route {
      ["PUT", "holds"] => @replace_holds(request.body)
      ["POST", "messages"] => @take_mail(request)
      ["GET", "messages", id] => @receipt(id)
      else => FakeResponse { status: 404 }
    }
  }
}

fn Services.replace_holds(edit self, body: Str) -> FakeResponse {
  @holds = json.try_decode<List<Entry>>(body) else return FakeResponse { status: 400 }

  // The calendar never shows two couples as having the same day.
  exclusive = @holds.filter(entry => entry.rank != "second_hold")
  for at, entry in exclusive {
    for other in exclusive[..at] {
      expect other.last_day < entry.first_day or entry.last_day < other.first_day
    }
  }

  FakeResponse {}
}

// This server doesn't notice repeats, so any that the program makes are sent.
fn Services.take_mail(edit self, request: PeerRequest) -> FakeResponse {
  mail = Mail {
    id: request.text_at("id"),
    to: request.text_at("to"),
    subject: request.text_at("subject"),
    text: request.text_at("text"),
    at: request.at,
  }

  if mail.to.ends_with(".invalid") { return FakeResponse { status: 422 } }

  // No story has a reason to tell a couple the same thing twice.
  expect not (@sent + @queue).any(other => other.to == mail.to and other.subject == mail.subject)

  // Nobody loses a hold until the days that their notice gave have run.
  if mail.subject.contains("released") {
    expect @sent.any(it => it.to == mail.to and it.deadline() is some(end) and end <= mail.at)
  }

  if @is_queueing { @queue.push(mail) } else { @sent.push(mail) }
  @receipt(mail.id)
}

fn Services.receipt(self, id: Str) -> FakeResponse {
  is_queued = @queue.any(mail => mail.id == id)
  status = if @sent.any(mail => mail.id == id) {
    "sent"
  } else if is_queued {
    "queued"
  } else {
    "unsent"
  }

  FakeResponse { body: json.object().put("status", status).finish() }
}

pub fn Services.send_queued(edit self) {
  @sent.append(replace(edit @queue, []))
  @is_queueing = false
}
