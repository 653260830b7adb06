// Keeps the HTTP calendar's holds the same as the ledger's.
import error
import json { Json }
import time { Date }
import web
import ./couple { Couple }
import ./line

pub type Calendar { api: web.Client }

pub fn from_env() -> Calendar {
  api = web.from_env(url: "CALENDAR_URL", bearer: "CALENDAR_TOKEN")
  Calendar { api: web.Client { ..api, retry: web.Retry { max_attempts: 3 } } }
}

pub type Rank = booked | first_hold | second_hold

pub data Hold { id: Text, rank: Rank, couple: Text, date: Date, first_day: Date, last_day: Date }
pub Hold is Json

table rank_of(standing: line.Standing) -> Rank? {
  :booked      => :booked
  :first_hold  => :first_hold
  :second_hold => :second_hold
  :waitlist or :unavailable or :lapsed or :withdrawn or :passed => none
}

fn hold_of(couples: [Couple], at: Size) -> Hold? {
  inquiry = couples[at].inquiry
  Hold {
    id: inquiry.id,
    rank: try rank_of(line.standing(couples, at)),
    couple: inquiry.names,
    date: inquiry.date,
    first_day: inquiry.span.first,
    last_day: inquiry.span.last,
  }
}

// Compares with what the calendar shows now, so that a call that was lost or an edit by hand is put
// right on the next run. Entries whose ids aren't in the ledger are left alone.
pub fn Calendar.sync(self, couples: [Couple]) {
  shown = Map.of(@api.get_json<List<Hold>>("/holds"), hold => (hold.id, hold))

  // Old holds are changed first, and the first failure ends the work, so that the calendar never
  // shows a new first hold beside the one that it replaces.
  var others = List<Hold>()
  for at, couple in couples {
    wanted = hold_of(couples, at)
    match (shown.get(couple.inquiry.id), wanted) {
      (some(old_hold), none) => @remove(old_hold.id)
      (some(old_hold), some(hold)) if old_hold == hold => {}
      (some(old_hold), some(hold)) if old_hold.rank != :second_hold => @put(hold)
      (_, some(hold)) => others.push(hold)
      (none, none) => {}
    }
  }

  for hold in others { @put(hold) }
}

fn Calendar.put(self, hold: Hold) {
  body = json.encode(hold)
  _ = @api.request("/holds/{hold.id}", web.Request { method: "PUT", body: :json(body) })
}

fn Calendar.remove(self, id: Str) {
  _ = @api.request("/holds/{id}", web.Request {
    method: "DELETE",
  }) catch error.Error { cause: :missing, .. } {
    return
  }
}
