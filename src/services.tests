// The other servers, as they behave on a good day. The rules that they can see are checked at every
// call.
import server/scenarios { FakeResponse, PeerRequest, Peers }

pub data Entry { rank: Text, first_day: Text, last_day: Text, body: Text }

pub shared type Services { pub holds: Map<Text, Entry> = Map() }

pub Services is Peers {
  fn respond(edit self, request: PeerRequest) -> FakeResponse {
    expect request.header("authorization") == "Bearer {request.peer}-token"
    match request.route {
      ["GET", "holds"] => FakeResponse { body: "[{@holds.map((_, it) => it.body).join(",")}]" }
      ["PUT", "holds", id] => @put_hold(id, request)
      ["DELETE", "holds", id] => FakeResponse {
        status: if @holds.swap_remove(id) is none { 404 } else { 204 },
      }
      else => FakeResponse { status: 404 }
    }
  }
}

fn Services.put_hold(edit self, id: Str, request: PeerRequest) -> FakeResponse {
  entry = Entry {
    rank: request.text_at("rank"),
    first_day: request.text_at("first_day"),
    last_day: request.text_at("last_day"),
    body: request.body,
  }

  // The calendar never shows two couples as having the same day.
  for other_id, other in @holds {
    if other_id != id and other.rank != "second_hold" and entry.rank != "second_hold" {
      expect other.last_day < entry.first_day or entry.last_day < other.first_day
    }
  }

  @holds[id] = entry
  FakeResponse {}
}
