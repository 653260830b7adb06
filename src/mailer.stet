// The mail server's HTTP API.
import json { Json }
import web

// The longest that a call may take to reach the mail server. Until then, its word that it hasn't
// sent a message proves nothing.
pub const longest_transit: Duration = 1h

pub type Mailer { api: web.Client }

pub fn from_env() -> Mailer {
  Mailer { api: web.from_env(url: "MAIL_URL", bearer: "MAIL_TOKEN") }
}

pub data Message { id: Text, to: Text, subject: Text, text: Text }
pub Message is Json

// `unsent` means that the server has no such message, or has given up on it.
pub type Status = sent | queued | unsent

data Receipt is Json { status: Status }

// This is tried just once, since the server may not notice a repeat.
pub fn Mailer.send(self, message: Message) -> Status {
  @api.post_json<Receipt>("/messages", json.encode(message)).status
}

// A 404 is a failure and not `unsent`, since a wrong address gives one for every message.
pub fn Mailer.look_up(self, id: Str) -> Status { @api.get_json<Receipt>("/messages/{id}").status }
