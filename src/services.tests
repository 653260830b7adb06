// The other servers, as they behave on a good day. The rules that they can see are checked at every
// call.
import json
import server/scenarios { FakeResponse, PeerRequest, Peers }

pub data Entry { rank: Text, first_day: Text, last_day: Text, body: Text }

pub data Mail { id: Text, to: Text, subject: Text, text: Text }

pub shared type Services {
  pub holds: Map<Text, Entry> = Map(),
  pub sent: List<Mail> = [],
  pub queue: List<Mail> = [],
  pub is_queueing: Bool = false,
}

pub Services is Peers {
  fn respond(edit self, request: PeerRequest) -> FakeResponse {
    expect request.header("authorization") == "Bearer {request.peer}-token"
    match request.route {
      ["GET", "holds"] => FakeResponse { body: "[{@holds.map((_, it) => it.body).join(",")}]" }
      ["PUT", "holds", id] => @put_hold(id, request)
      ["DELETE", "holds", id] => FakeResponse {
        status: if @holds.swap_remove(id) is none { 404 } else { 204 },
      }
      ["POST", "messages"] => @take_mail(request)
      ["GET", "messages", id] => @receipt(id)
      else => FakeResponse { status: 404 }
    }
  }
}

fn Services.put_hold(edit self, id: Str, request: PeerRequest) -> FakeResponse {
  entry = Entry {
    rank: request.text_at("rank"),
    first_day: request.text_at("first_day"),
    last_day: request.text_at("last_day"),
    body: request.body,
  }

  // The calendar never shows two couples as having the same day.
  for other_id, other in @holds {
    if other_id != id and other.rank != "second_hold" and entry.rank != "second_hold" {
      expect other.last_day < entry.first_day or entry.last_day < other.first_day
    }
  }

  @holds[id] = entry
  FakeResponse {}
}

// This server doesn't notice repeats, so any that the program makes are sent.
fn Services.take_mail(edit self, request: PeerRequest) -> FakeResponse {
  mail = Mail {
    id: request.text_at("id"),
    to: request.text_at("to"),
    subject: request.text_at("subject"),
    text: request.text_at("text"),
  }

  if mail.to.ends_with(".invalid") { return FakeResponse { status: 422 } }

  // No story has a reason to tell a couple the same thing twice.
  expect not (@sent + @queue).any(other => other.to == mail.to and other.subject == mail.subject)

  if @is_queueing { @queue.push(mail) } else { @sent.push(mail) }
  @receipt(mail.id)
}

fn Services.receipt(self, id: Str) -> FakeResponse {
  is_queued = @queue.any(mail => mail.id == id)
  status = if @sent.any(mail => mail.id == id) {
    "sent"
  } else if is_queued {
    "queued"
  } else {
    "unsent"
  }

  FakeResponse { body: json.object().put("status", status).finish() }
}

pub fn Services.send_queued(edit self) {
  @sent.append(replace(edit @queue, []))
  @is_queueing = false
}
