#!/usr/bin/env python3
"""Runs the built program, $PROGRAM, against a real HTTP server on the loopback address: one short
story, a crowded season, and then days to pay by, days off and moved dates all through it. Set
INQUIRIES to try a larger one."""
import datetime
import http.server
import json
import os
import subprocess
import threading
import time

holds, sent = [], []


class Services(http.server.BaseHTTPRequestHandler):
    def read(self, path, token):
        assert (self.path, self.headers["authorization"]) == (path, f"Bearer {token}")
        return json.loads(self.rfile.read(int(self.headers["content-length"])))

    def reply(self, value):
        body = json.dumps(value).encode()
        self.send_response(200)
        self.send_header("content-length", str(len(body)))
        self.end_headers()
        self.wfile.write(body)

    def do_PUT(self):
        holds[:] = self.read("/calendar/holds", "calendar-token")
        self.reply({})

    def do_POST(self):
        sent.append(self.read("/mail/messages", "mail-token"))
        self.reply({"status": "sent"})

    def log_message(self, *_):
        pass


server = http.server.HTTPServer(("127.0.0.1", 0), Services)
threading.Thread(target=server.serve_forever, daemon=True).start()
url = f"http://127.0.0.1:{server.server_port}"
os.environ.update(
    CALENDAR_URL=f"{url}/calendar",
    CALENDAR_TOKEN="calendar-token",
    MAIL_URL=f"{url}/mail",
    MAIL_TOKEN="mail-token",
)


def command(*arguments, exit_code=0):
    done = subprocess.run(
        [os.environ["PROGRAM"], *arguments], capture_output=True, text=True, timeout=600
    )
    assert done.returncode == exit_code, done
    return done.stdout + done.stderr


def add_row(file, row):
    with open(file, "a", encoding="utf-8") as sheet:
        sheet.write(row + "\n")


def inquire(id, names, days_ahead, status=""):
    date = datetime.date.today() + datetime.timedelta(days_ahead)
    add_row("inquiries.csv", f"{id},2020-01-05 14:30,{names},{id}@example.com,{date},{status},")


assert "usage" in command("--help")
assert "no ledger.json" in command("status", exit_code=2)
command("init")

inquire("ann", "Ann & Zoë", 100)
inquire("bea", "Bea & Bo", 101, "ready")
add_row("travel.csv", "ann,0,1")
assert "deadline" in command("run")
assert [mail["to"] for mail in sent] == ["ann@example.com"] * 2 + ["bea@example.com"]
assert sent[0]["text"].startswith("Dear Ann & Zoë,")
assert [hold["rank"] for hold in holds] == ["first_hold", "second_hold"]

add_row("deposits.csv", "ann,500")
command("run")
assert [(hold["id"], hold["rank"]) for hold in holds] == [("ann", "booked")]
assert len(sent) == 5

# Five couples ask for each date, a week apart, and the third of them is ready to pay.
count = int(os.environ.get("INQUIRIES", 500))
for n in range(count):
    inquire(f"c{n}", f"Couple {n}", 110 + n // 5 * 7, "ready" if n % 5 == 2 else "")
for _ in range(2):
    started = time.monotonic()
    command("run")
    print(f"{count} inquiries: {time.monotonic() - started:.2f} s")
    assert len(sent) == 5 + count + count // 5
assert sum(hold["rank"] == "first_hold" for hold in holds) == count // 5

# Everyone is given a day to pay by. It moves just the holders' deadlines, and no letter goes.
pay_by = datetime.date.today() + datetime.timedelta(30)
with open("inquiries.csv", encoding="utf-8") as sheet:
    rows = sheet.read()
with open("inquiries.csv", "w", encoding="utf-8") as sheet:
    sheet.write(rows.replace(",\n", f",{pay_by}\n"))
sent.clear()
started = time.monotonic()
report = command("run")
print(f"and a pay_by for each: {time.monotonic() - started:.2f} s")
assert report.count("deadline") == report.count(f"{pay_by} 23:59") == count // 5
assert not sent

# Each of those dates becomes a day off, by its own row and by one that lasts as long as any can.
# The holders keep their dates, without their deadlines, and everyone else is shut out.
dates = [datetime.date.today() + datetime.timedelta(110 + n * 7) for n in range(count // 5)]
add_row("days_off.csv", f"{dates[0]},9999-12-31,{dates[0]:%a},Teaching")
for date in dates:
    add_row("days_off.csv", f"{date},,,Teaching")
sent.clear()
for _ in range(2):
    started = time.monotonic()
    report = command("run", exit_code=1)
    print(f"and {len(dates) + 1} rows of days off: {time.monotonic() - started:.2f} s")
    assert report.count("is a day off") == count // 5
    assert len(sent) == count
assert sum(mail["subject"].startswith("I'm not free") for mail in sent) == count - count // 5
assert [hold["rank"] for hold in holds] == ["booked"] + ["first_hold"] * (count // 5)
assert "Teaching" not in json.dumps([sent, holds])

# Half as many couples have paid for a row that's withdrawn, and one of them has a new row.
for n in range(count // 2):
    inquire(f"w{n}", f"Withdrawn {n}", 50, "withdrawn")
    add_row("deposits.csv", f"w{n},500")
add_row("inquiries.csv", f"moved,2020-01-05 14:30,Withdrawn 0,W0@example.com,{pay_by},,")
sent.clear()
assert "Move the deposit to moved" in command("run", exit_code=2)
assert not sent
with open("deposits.csv", encoding="utf-8") as sheet:
    rows = sheet.read()
with open("deposits.csv", "w", encoding="utf-8") as sheet:
    sheet.write(rows.replace("w0,", "moved,"))
started = time.monotonic()
command("run", exit_code=1)
print(f"and {count // 2} withdrawn rows: {time.monotonic() - started:.2f} s")
assert [mail["to"] for mail in sent] == ["W0@example.com"]

# A link to a sheet that's gone counts as a lost sheet.
os.remove("travel.csv")
os.symlink("trips.csv", "travel.csv")
for name in ["init", "run", "status"]:
    assert "travel.csv is gone. Restore it" in command(name, exit_code=2)
