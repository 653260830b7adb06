#!/usr/bin/env python3
"""Runs the built program, $PROGRAM, against real HTTP servers. Each story goes on in the folder that
the last one left. Set INQUIRIES to try a larger season."""
import datetime
import json
import os
import subprocess
import time

import servers
from servers import holds, sent

COUPLES = int(os.environ.get("INQUIRIES", 500))
DATES = COUPLES // 5


def command(*arguments, exit_code=0):
    done = subprocess.run(
        [os.environ["PROGRAM"], *arguments], capture_output=True, text=True, timeout=600
    )
    assert done.returncode == exit_code, done
    return done.stdout + done.stderr


def timed_run(title, exit_code=0):
    started = time.monotonic()
    report = command("run", exit_code=exit_code)
    print(f"{title}: {time.monotonic() - started:.2f} s")
    return report


def add_row(file, row):
    with open(file, "a", encoding="utf-8") as sheet:
        sheet.write(row + "\n")


def replace_in(file, old, new):
    with open(file, encoding="utf-8") as sheet:
        rows = sheet.read()
    with open(file, "w", encoding="utf-8") as sheet:
        sheet.write(rows.replace(old, new))


def in_days(count):
    return datetime.date.today() + datetime.timedelta(count)


def season_date(week):
    return in_days(110 + week * 7)


def inquire(id, names, date, status=""):
    add_row("inquiries.csv", f"{id},2020-01-05 14:30,{names},{id}@example.com,{date},{status},")


def first_booking():
    """In a new folder, Ann gets first hold, is challenged by Bea, and pays."""
    assert "usage" in command("--help")
    assert "no ledger.json" in command("status", exit_code=2)
    command("init")

    inquire("ann", "Ann & Zoë", in_days(100))
    inquire("bea", "Bea & Bo", in_days(101), "ready")
    add_row("travel.csv", "ann,0,1")
    assert "deadline" in command("run")
    assert [mail["to"] for mail in sent] == ["ann@example.com"] * 2 + ["bea@example.com"]
    assert sent[0]["text"].startswith("Dear Ann & Zoë,")
    assert [hold["rank"] for hold in holds] == ["first_hold", "second_hold"]

    add_row("deposits.csv", "ann,500")
    command("run")
    assert [(hold["id"], hold["rank"]) for hold in holds] == [("ann", "booked")]
    assert len(sent) == 5


def crowded_season():
    """Five couples ask for each date, a week apart, and the third of them is ready to pay."""
    for n in range(COUPLES):
        inquire(f"c{n}", f"Couple {n}", season_date(n // 5), "ready" if n % 5 == 2 else "")
    for _ in range(2):
        timed_run(f"{COUPLES} inquiries")
        assert len(sent) == COUPLES + DATES
    assert sum(hold["rank"] == "first_hold" for hold in holds) == DATES


def days_to_pay_by():
    """Everyone is given a day to pay by. It moves just the holders' deadlines, and no letter goes."""
    pay_by = in_days(30)
    replace_in("inquiries.csv", ",\n", f",{pay_by}\n")
    report = timed_run("and a pay_by for each")
    assert report.count("deadline") == report.count(f"{pay_by} 23:59") == DATES
    assert not sent


def days_off():
    """Each date becomes a day off, by its own row and by one that lasts as long as any can. The
    holders keep their dates, without their deadlines, and everyone else is shut out."""
    add_row("days_off.csv", f"{season_date(0)},9999-12-31,{season_date(0):%a},Teaching")
    for week in range(DATES):
        add_row("days_off.csv", f"{season_date(week)},,,Teaching")
    for _ in range(2):
        report = timed_run(f"and {DATES + 1} rows of days off", exit_code=1)
        assert report.count("is a day off") == DATES
        assert len(sent) == COUPLES
    assert sum(mail["subject"].startswith("I'm not free") for mail in sent) == COUPLES - DATES
    assert [hold["rank"] for hold in holds] == ["booked"] + ["first_hold"] * DATES
    assert "Teaching" not in json.dumps([sent, holds])


def withdrawn_deposits():
    """Half as many couples have paid for a row that's withdrawn, and one of them has a new row."""
    for n in range(COUPLES // 2):
        inquire(f"w{n}", f"Withdrawn {n}", in_days(50), "withdrawn")
        add_row("deposits.csv", f"w{n},500")
    add_row("inquiries.csv", f"moved,2020-01-05 14:30,Withdrawn 0,W0@example.com,{in_days(30)},,")
    assert "Move the deposit to moved" in command("run", exit_code=2)
    assert not sent

    replace_in("deposits.csv", "w0,", "moved,")
    timed_run(f"and {COUPLES // 2} withdrawn rows", exit_code=1)
    assert [mail["to"] for mail in sent] == ["W0@example.com"]


def broken_links():
    """A link to a sheet that's gone counts as a lost sheet, but still shows that there was one."""
    os.remove("travel.csv")
    os.symlink("trips.csv", "travel.csv")
    for name in ["init", "run", "status"]:
        assert "travel.csv is gone. Restore it" in command(name, exit_code=2)

    os.remove("ledger.json")
    os.remove("inquiries.csv")
    os.symlink("couples.csv", "inquiries.csv")
    assert "but no ledger.json. Restore it" in command("init", exit_code=2)


servers.start()
for story in [
    first_booking, crowded_season, days_to_pay_by, days_off, withdrawn_deposits, broken_links
]:
    sent.clear()
    story()
