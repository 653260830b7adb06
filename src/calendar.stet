// Keeps the HTTP calendar's holds the same as the ledger's.
import json { Json }
import time { Date }
import web
import ./couple { Couple }
import ./line

pub type Calendar { api: web.Client }

pub fn from_env() -> Calendar {
  api = web.from_env(url: "CALENDAR_URL", bearer: "CALENDAR_TOKEN")
  Calendar { api: web.Client { ..api, retry: web.Retry { max_attempts: 3 } } }
}

type Rank = booked | first_hold | second_hold

data Hold { id: Text, rank: Rank, couple: Text, date: Date, first_day: Date, last_day: Date }
Hold is Json

table rank_of(standing: line.Standing) -> Rank? {
  :booked      => :booked
  :first_hold  => :first_hold
  :second_hold => :second_hold
  :waitlist or :unavailable or :lapsed or :withdrawn or :passed => none
}

fn hold_of(couples: [Couple], at: Size) -> Hold? {
  inquiry = couples[at].inquiry
  Hold {
    id: inquiry.id,
    rank: try rank_of(line.standing(couples, at)),
    couple: inquiry.names,
    date: inquiry.date,
    first_day: inquiry.span.first,
    last_day: inquiry.span.last,
  }
}

// Replaces all the holds in one call. With a call for each hold, one that arrived late could put an
// old first hold beside the new one. This way, it only leaves the calendar stale until the next
// run.
pub fn Calendar.sync(self, couples: [Couple]) {
  body = json.encode(line.in_order(couples).filter_map(at => hold_of(couples, at)))
  _ = @api.request("/holds", web.Request { method: "PUT", body: :json(body) })
}
