// Plays generated seasons through the real main, starting on 2027-03-01 at 09:00 UTC, against
// servers that show every call to the judge.
import json
import time { Date }
import zone
import server/scenarios { FakeResponse, PeerRequest, Peers, move_clock, run_command, write_file }

import ./inquiry { Interest }
import ./judge { Client, Judge, Leave, Letter, Rank, Row }
import ./letter { Kind }
import ./machine { with_studio }
import ./samples { march_1 }
import ./services { Entry }

// ## The servers

// What the mail server does with a run's letters: its reply, and what it says if it's asked later.
table Post      | code: Int | status: Str {
  confirmed     | 200       | "sent"
  queued        | 200       | "queued"
  refused       | 422       | "unsent"
  sent_silently | 500       | "sent"
  lost          | 500       | "unsent"
}

data Mail { who: Int, status: Text }

shared type Servers {
  judge: Judge = Judge { now: march_1.start_of_day() + 9h },
  post: Post = :confirmed,
  days: Int = 3,
  mail: Map<Text, Mail> = Map(),
}

Servers is Peers {
  fn respond(edit self, request: PeerRequest) -> FakeResponse {
    @judge.now = request.at
    match request.route {
      ["PUT", "holds"] => @replace_holds(request.body)
      ["POST", "messages"] => @take_mail(request)
      ["GET", "messages", id] => @receipt(id)
      else => panic("the servers have no such route")
    }
  }
}

fn Servers.replace_holds(edit self, body: Str) -> FakeResponse {
  holds = json.try_decode<List<Entry>>(body) else panic("the holds can't be read")
  ranks: List<Rank?> = List.filled_by(@judge.clients.size, who => {
    Rank.from_name((try holds.first_where(entry => entry.id == "{who}")).rank)
  })

  @judge.see_calendar(ranks)
  FakeResponse {}
}

fn Servers.take_mail(edit self, request: PeerRequest) -> FakeResponse {
  who = request.text_at("to").cut('.').0.to_int() else panic("that's nobody's address")
  kind = Kind.from_name(request.text_at("subject")) else panic("that's no template's subject")
  days = request.text_at("text").cut(' ').0.to_int() else 0
  @judge.check_letter(who, kind)
  if kind == :notice { expect days == @days }

  row = @judge.clients[who].row
  expect request.text_at("to") == address(who, row)
  if @post != :refused {
    @judge.clients[who].in_doubt = Letter { kind, days, mailbox: row.mailbox, at: request.at }
  }

  id = request.text_at("id")
  @mail[id] = Mail { who, status: @post.status }
  if @post.code == 200 { @receipt(id) } else { FakeResponse { status: @post.code } }
}

fn Servers.receipt(edit self, id: Str) -> FakeResponse {
  mail = @mail.get(id) else panic("that letter was never posted")
  if mail.status == "sent" { @judge.see_confirmed(mail.who) }

  edit in_doubt = @judge.clients[mail.who].in_doubt
  if mail.status == "unsent" and in_doubt is some(letter) and @judge.now >= letter.at + 1h {
    in_doubt = none
  }

  FakeResponse { body: json.object().put("status", mail.status).finish() }
}

fn Servers.empty_queue(edit self, status: Str) {
  for _, edit mail in @mail {
    if mail.status == "queued" { mail.status = status }
  }
}

with scenarios
with Peers = Servers {}

// ## The photographer

type Few = Int where 0 <= it <= 3
type Who = Int where 0 <= it <= 5
type Travel = Int where 0 <= it <= 1
type Mailbox = Int where 0 <= it <= 2
type NoticeDays = Int where 1 <= it <= 5

table Pause  | length: Duration {
  minutes    | 20m
  hour       | 1h
  night      | 17h
  day        | 24h
  three_days | 72h
  week       | 168h
}

data Ask { day: Few, minute: Few, before: Travel, after: Travel, is_ready: Bool }

type Event =
  | inquire(Ask)
  | say(who: Who, interest: Interest)
  | pay(who: Who)
  | travel(who: Who, before: Travel, after: Travel)
  | readdress(who: Who, mailbox: Mailbox, is_in_capitals: Bool)
  | queue_is_sent
  | queue_is_dropped

// Each template's subject is its kind, and a notice's text is the days that it gives.
fn with_season(story: fn()) {
  with_studio(() => {
    for kind in Kind.all {
      text = if kind == :notice { `{days}` } else { "Hello" }
      write_file("letters/{kind.name}.txt", "Subject: {kind.name}\n\n{text}")
    }

    story()
  })
}

// The first wedding is `lead` days after the season starts.
fn Servers.apply(edit self, event: Event, lead: Int) {
  edit clients = @judge.clients
  match event {
    :inquire(ask) => clients.push(Client {
      row: Row {
        day: march_1.day_number() + lead + ask.day,
        minute: ask.minute,
        before: ask.before,
        after: ask.after,
        interest: if ask.is_ready { :ready } else { :asking },
      },
    })
    :say(who, interest) => {
      edit row = clients[who % clients.size].row
      if row.interest != :withdrawn { row.interest = interest }
    }
    :pay(who) => clients[who % clients.size].row.has_paid = true
    :travel(who, before, after) => {
      edit row = clients[who % clients.size].row
      (row.before, row.after) = (before, after)
    }
    :readdress(who, mailbox, is_in_capitals) => {
      edit row = clients[who % clients.size].row
      (row.mailbox, row.is_in_capitals) = (mailbox, is_in_capitals)
    }
    :queue_is_sent => @empty_queue("sent")
    :queue_is_dropped => @empty_queue("unsent")
  }
}

fn Servers.delete_old_rows(edit self) {
  today = time.date(@judge.now).day_number()
  for edit client in @judge.clients {
    client.row.is_deleted = client.row.day + client.row.after < today
  }
}

fn address(who: Int, row: Row) -> Text {
  "{who}.{row.mailbox}.{if row.is_in_capitals { "ZOË@Example" } else { "zoë@example" }}.com"
}

fn write_sheets(clients: [Client]) {
  var inquiries = "id,received,couple,email,date,status,pay_by\n"
  var deposits = "id\n", travel = "id,days_before,days_after\n"
  for who, client in clients {
    row = client.row
    if row.is_deleted { continue }
    inquiries.add("{who},2027-02-01 09:0{row.minute},Couple {who},{address(who, row)},")
    inquiries.add("{Date.from_day_number(row.day)},{row.interest.name},")
    if row.pay_by is some(day) { inquiries.add("{Date.from_day_number(day)}") }
    inquiries.add("\n")
    if row.has_paid { deposits.add("{who}\n") }
    travel.add("{who},{row.before},{row.after}\n")
  }

  write_file("inquiries.csv", inquiries)
  write_file("deposits.csv", deposits)
  write_file("travel.csv", travel)
}

fn write_days_off(leaves: [Leave]) {
  var text = "first,last,weekdays,reason\n"
  for leave in leaves {
    weekday = leave.only.map(day => zone.format("%a", Date.from_day_number(day).start_of_day()))
    text.add("{Date.from_day_number(leave.first)},{Date.from_day_number(leave.last)},")
    text.add("{weekday else ""},Holiday\n")
  }

  write_file("days_off.csv", text)
}

fn run_after(pause: Pause, post: Post = :confirmed, days: Int = 3) {
  // The program learns of a letter a moment after the judge does. These extra seconds keep a run
  // from falling between their two deadlines, and followups.tests has the exact limits.
  elapsed = pause.length + 20s
  move_clock(elapsed)
  write_sheets(Peers.judge.clients)
  write_days_off(Peers.judge.leaves)
  Peers.post = post
  Peers.days = days
  Peers.judge.now += elapsed

  outcome = run_command("run --days {days}")
  if Peers.judge.do_promises_clash() {
    expect outcome.exit_code == 2 and outcome.stderr.starts_with("holds: travel.csv")
  } else {
    expect outcome.exit_code == if outcome.stderr.is_empty() { 0 } else { 1 }
    if post != :refused { Peers.judge.check_everyone_is_answered() }

    warnings = outcome.stderr.lines().filter(line => not line.contains(" letter to "))
    expect warnings.join("\n") == Peers.judge.warnings().map(it => "holds: {it}").join("\n")
  }
}

// Something may happen, and then there's a run, in which the mail server may give trouble.
data Round { event: Event?, pause: Pause, trouble: Post?, days: NoticeDays }

test "no season breaks a rule" (crowd: [Ask; 4], rounds: [Round; 12]) {
  set_time_limit(120s)
  lead = each(2, 7, 16, 120)  // With the longest, every run comes before the weddings.
  with_season(() => {
    for ask in crowd { Peers.apply(:inquire(ask), lead) }
    for round in rounds {
      if round.event is some(event) { Peers.apply(event, lead) }
      run_after(round.pause, round.trouble else :confirmed, round.days)
    }

    Peers.empty_queue("sent")
    for _ in 0..3 { run_after(:three_days) }
    if not Peers.judge.do_promises_clash() {
      Peers.delete_old_rows()
      run_after(:hour)
    }
  })
}

// The couples' travel reaches from the day before the first wedding to the day after the last.
type Reach = Int where -1 <= it <= 4

type Plan = keep | take_days(first: Reach, extra: Travel) | take_weekday(Reach) | drop_oldest

fn Servers.follow(edit self, plan: Plan, lead: Int) {
  edit leaves = @judge.leaves
  start = march_1.day_number() + lead
  match plan {
    :keep => {}
    :take_days(first, extra) =>
      leaves.push(Leave { first: start + first, last: start + first + extra })
    :take_weekday(day) =>
      leaves.push(Leave { first: start - 30, last: start + 30, only: start + day })
    :drop_oldest => if not leaves.is_empty() { _ = leaves.remove(0) }
  }
}

test "no season with days off breaks a rule" (crowd: [Ask; 5], rounds: [(Round, Plan); 12]) {
  set_time_limit(120s)
  lead = each(2, 7, 120)
  with_season(() => {
    for ask in crowd { Peers.apply(:inquire(ask), lead) }
    for (round, plan) in rounds {
      if round.event is some(event) { Peers.apply(event, lead) }

      // With more than two rows, nearly everyone would be shut out for the rest of the season.
      Peers.follow(plan, lead)
      if Peers.judge.leaves.size > 2 { Peers.follow(:drop_oldest, lead) }
      run_after(round.pause, round.trouble else :confirmed, round.days)
    }

    Peers.empty_queue("sent")
    Peers.judge.leaves = []
    for _ in 0..2 { run_after(:three_days) }
  })
}

// Days from today.
type Grace = Int where -1 <= it <= 8

// With no `grace`, the day is blanked.
data Agreement { who: Who, grace: Grace? }

fn Servers.agree(edit self, agreement: Agreement) {
  today = time.date(@judge.now).day_number()
  edit clients = @judge.clients
  clients[agreement.who % clients.size].row.pay_by = agreement.grace.map(days => today + days)
}

test "no season with days to pay by breaks a rule" (
  crowd: [(Ask, Grace); 4],
  rounds: [(Round, Agreement?); 12],
) {
  set_time_limit(120s)
  lead = each(7, 120)
  with_season(() => {
    // They're all ready at first, and want one of two days, so that deadlines are common.
    for who, (ask, grace) in crowd {
      Peers.apply(:inquire(Ask { ..ask, day: ask.day % 2, is_ready: true }), lead)
      Peers.agree(Agreement { who, grace })
    }

    for (round, agreement) in rounds {
      if round.event is some(event) { Peers.apply(event, lead) }
      if agreement is some(it) { Peers.agree(it) }
      run_after(round.pause, round.trouble else :confirmed, round.days)
    }

    Peers.empty_queue("sent")
    for _ in 0..3 { run_after(:three_days) }
  })
}

// A season seldom changes an address just while a notice is on its way, so these do little else.
data Correction {
  mailbox: Mailbox,
  is_in_capitals: Bool,
  is_queue_sent: Bool,
  pause: Pause,
  post: Post,
}

test "no change to a challenged holder's address breaks a rule" (corrections: [Correction; 8]) {
  set_time_limit(120s)
  with_season(() => {
    for is_ready in [false, true] {
      Peers.apply(:inquire(Ask { day: 0, minute: 0, before: 0, after: 0, is_ready }), lead: 120)
    }

    for it in corrections {
      Peers.apply(:readdress(0, it.mailbox, it.is_in_capitals), lead: 120)
      if it.is_queue_sent { Peers.empty_queue("sent") }
      run_after(it.pause, it.post)
    }
  })
}

data Challenger { ask: Ask, has_paid: Bool }

test "no run that finds several holds overdue breaks a rule" (
  minutes: [Few; 4],
  challengers: [Challenger; 4],
) {
  set_time_limit(120s)
  with_season(() => {
    for day in 0..4 {
      holder = Ask { day, minute: minutes[day], before: 0, after: 0, is_ready: false }
      Peers.apply(:inquire(holder), lead: 120)
    }

    // The challengers come one at a time, so the deadlines may end in any order.
    run_after(:hour)
    for it in challengers {
      Peers.apply(:inquire(it.ask), lead: 120)
      newest = Peers.judge.clients.size - 1
      Peers.judge.clients[newest].row.has_paid = it.has_paid
      run_after(:hour)
    }

    for _ in 0..2 { run_after(:week) }
  })
}

test "a clash stops the runs only until one of the offers turns out never to have gone" {
  with_season(() => {
    ask = Ask { day: 0, minute: 0, before: 0, after: 0, is_ready: false }
    for (day, post) in [(0, Post.queued), (1, Post.confirmed)] {
      Peers.apply(:inquire(Ask { ..ask, day }), lead: 16)
      run_after(:hour, post)
    }

    Peers.apply(:travel(0, 0, 1), lead: 16)
    run_after(:hour)
    expect Peers.judge.do_promises_clash()

    Peers.empty_queue("unsent")
    run_after(:hour)
    expect Peers.judge.clients.map(client => client.rank) == [:second_hold, :first_hold]
  })
}
