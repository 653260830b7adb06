# Notes

## Rules that must always hold
The claims and README.md refer to these by number.
1. Two couples are never offered first hold on clashing dates. They clash if they need any of the same days, even one that's a travel day for both.
2. The earliest couple gets first refusal. Nobody gets a day that an earlier couple is waiting for, even if no one holds it yet.
3. A couple's deadline starts only once their notice is confirmed sent. They're released only once the full time has run from a confirmed notice to the address that they then have.
4. Each letter goes out at most once. A notice to a changed address is a new letter.
5. Reminders stop when a deposit arrives.
6. A letter is sent only while it's still true, however long the command hasn't run.
7. A hold is released only for a ready couple who, after that run, has their date or is still in line. So a couple whom a booking shuts out doesn't count, even if that booking comes of another release in the same run.
8. A couple who hasn't been promised their date is never offered it, or booked, while they need a day off. They need one if it falls on their wedding or their travel, even if it has passed.
9. A day off never takes away a hold or a booking that has been promised. Such a holder can still pay, or be challenged.
10. Nobody gets a notice, or is released, for a couple whom a day off shuts out.
11. A first holder is never released before 23:59 on their `pay_by`, even for a couple who has paid.
12. A `pay_by` alone never gives anyone a hold or a deadline, and never keeps a deadline from being lifted or dropped.
13. No reminder is handed to the mail server with less than an hour left.
14. With daily runs and working mail, an unchanged deadline of two days or more gets its reminder, unless the hold ends first with its wedding day (rule 6).
15. A mistake in any sheet or template stops the whole run, so nobody is written to or released.

## Other rules
The line:
- A tie in `received` goes to the couple who was entered first, however the sheet is sorted later.
- A date counts as promised once its letter may have gone out, until that letter is known not to have gone. So does a booked wedding that has taken place. An earlier inquiry that's entered after a promise waits behind it.
- A couple whom a booking or a day off shuts out is unavailable, and holds nobody up. Once nothing shuts them out, they're back in line by when they asked, behind any promise made meanwhile.
- A deposit from a waiting couple counts as being ready to pay. They're booked as soon as their turn comes.
- A first hold that nobody challenges lasts through the wedding day. A couple who is still waiting when their day ends leaves the line, even if they've paid.
- A hold that ended because the clock was wrongly past its wedding day is given back once the clock is right. If one of its days has been promised to someone else meanwhile, the command stops, as for any clash.

Deadlines:
- A holder gets a deadline if a ready couple is waiting on them, directly or behind other couples. Each couple who is promoted gets the full time.
- A deadline starts when a run learns that the notice was sent, which may be later than it went. Even if the clock is set back, that's no sooner than the notice was handed to the mail server.
- If nobody is ready any more, the deadline is lifted, even if it has passed, and the couple is told. A new challenge needs a new notice.
- When a holder's address changes, other than in capitals, their deadline is dropped, even if it has passed. If they're still challenged, they get a new notice, with its own reminder. If not, they're told that the deadline is lifted.
- A notice to an old address that's confirmed later starts no deadline, unless an earlier run has seen that address put back.
- Each run goes by the `pay_by` that the sheet then has. So blanking it puts back the notice's deadline, even if that has passed, and a day that's left there counts for a later notice too.
- If the clocks repeat or skip 23:59 on a `pay_by`, it's the later of the two moments that it could mean.
- A deposit that's entered before a run has released the hold keeps the date, even after the deadline.
- A release is final, whatever changes afterward. So is the withdrawal of a couple who was promised their date. To return, they need a new row.

Letters:
- A couple is told again whenever their standing changes, so they may get two letters of one kind, with another between them.
- An unavailable couple gets the unavailable letter if a booking shuts them out, and otherwise the day_off letter. They get no other while they stay unavailable.
- A first holder gets one check-in, after a week with no other letter. It waits while they need a day off.
- A reminder that's too late to go is reported as skipped once its deadline is over. One that a `pay_by` only puts off isn't.
- A letter that the mail server refuses is tried again on each run.
- Letters go out even while the calendar is down.

The sheets:
- Anything in `pay_by` but a date or a blank is a mistake, on any row. So is a misspelling of that heading, even beside the right one. Spaces and tabs around a heading are allowed.
- A row of days_off.csv is a mistake if it covers no day, has weekdays but no `last`, or has a reason of more than one line. A weekday is its first three letters, in any capitals, and may be repeated.
- letters/day_off.txt is only read while days_off.csv has a row, even one that has passed.
- A folder without days_off.csv has no days off, unless the last run that took in the sheets saw a row in it. Then that's a mistake.
- If the ledger is damaged, it may have couples in it, so `init` stops rather than create deposits.csv or travel.csv.
- Once a couple has been written to, their date can't change, and their names and their address can't both change in one run.
- A promised booking's deposit can't be removed unless the couple is withdrawn.
- A row can be deleted once a run has seen it withdrawn, or its days are over.

The standings:
- Each row of days_off.csv has a line until its `last` has passed. It's dated by its `first`, and comes before that date's couples, with ties in the sheet's order.
- A first holder, or a booked or unavailable couple, has a remark with the first day off that they need.
- A released couple's line shows the deadline that ended their hold, until they're withdrawn.

Warnings:
- A warning about a couple stops once their row is gone, unless it's about an unconfirmed letter.
- A couple who has given up their hold is pointed out while their row is upcoming and isn't withdrawn.
- A refund is pointed out for a paid couple who is unavailable or was released. After the wedding day, it's for one who was released, or who was written to but never given the date. It stops when they're withdrawn, or their deposit is deleted.
- A row that isn't withdrawn is pointed out if its date is before the day that it was received.
- A first holder's deadline is pointed out while it ends on or after their wedding day. The notice still gives the full time, but the hold ends with the wedding day.
- A couple who needs a day off is pointed out while the standings show them as first hold or booked.
