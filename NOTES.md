# Notes

## Open questions
None.

## Rules that must always hold
1. Two couples are never offered first hold on clashing dates, including travel days.
2. The earliest couple gets first refusal, and nobody jumps the line.
3. A couple's deadline starts only once their notice is confirmed sent. They're released only once the full time has run from a confirmed notice to the address that they then have.
4. Each letter goes out at most once. A notice to a changed address is a new letter.
5. Reminders stop when a deposit arrives.
6. A letter is sent only while it's still true, however long the command hasn't run.
7. A hold is released only for a ready couple who, after that run, has their date or is still in line.
8. A couple who hasn't been promised their date is never offered it, or booked, while they need a day off.
9. A day off never takes away a hold or a booking that has been promised.
10. Nobody gets a notice, or is released, for a couple whom a day off shuts out.
11. A first holder is never released before 23:59 on their `pay_by`, even for a couple who has paid.
12. A `pay_by` alone never gives anyone a hold or a deadline.
13. No reminder is handed to the mail server with less than an hour left.
14. With daily runs and working mail, an unchanged deadline of two days or more gets its reminder, unless the hold ends first with its wedding day (rule 6).
15. While the sheets have a mistake, nobody is written to or released.

## Other rules
The line:
- Couples clash if they need any of the same days, even if it's a travel day for both.
- A tie in `received` goes to the couple who was entered first. Sorting the sheet later doesn't change that.
- Nobody gets a day that an earlier couple is waiting for, even if no one holds it yet. Behind second hold is a waiting list, which isn't on the calendar.
- A hold is firm once its letter may have gone out. An earlier inquiry that's entered after that waits behind it. A booking is also firm once its wedding has taken place.
- A booking makes the couples who clash with it unavailable. If it's withdrawn, they're back in line, and are told so.
- A deposit from a waiting couple counts as being ready to pay. They're booked as soon as their turn comes.
- A first hold that nobody challenges lasts through the wedding day. A couple who is still waiting when their day ends leaves the line, even if they've paid.
- A hold that ended because the clock was wrongly past its wedding day is given back once the clock is right. If one of its days has been promised to someone else meanwhile, the command stops, as for any clash.

Days off:
- A couple needs a day off if one falls on their wedding or their travel, even if it has passed.
- Unless their hold or booking is firm, they're then unavailable, just as if a booking shut them out. They hold nobody up, and put no deadline on anyone. Once nothing shuts them out, they're back in line by when they asked, behind any promise made meanwhile, and are told so.
- They get the day_off letter, or the unavailable letter if a booking shuts them out too. After either, they get no other while they stay unavailable.
- A couple whose hold or booking is firm keeps it. An unconfirmed offer counts, until it's known not to have gone, and so does a booked wedding that has taken place with no letter.
- A first holder who needs a day off can still pay or be challenged. Their check-in waits until they no longer need one.
- In the standings, each row has a line until its `last` has passed. It's dated by its `first`, and comes before that date's couples, with ties in the sheet's order. A first holder, or a booked or unavailable couple, has a remark with the first day off that they need.
- Days off don't go on the calendar, and a reason never reaches a letter.

Deadlines:
- A holder gets a deadline if a ready couple is waiting on them, directly or behind other couples. Each couple who is promoted gets the full time.
- A deadline starts when a run learns that the notice was sent, which may be later than it went. If the clock has been set back since the notice was handed to the mail server, it starts no sooner than that.
- A couple whom a booking shuts out doesn't count as waiting, even if it's made in the same run, by another hold's release. It makes no difference whose deadline ended first, or which holder asked first.
- If nobody is ready any more, the deadline is lifted, even if it has passed, and the couple is told. A new challenge needs a new notice.
- When a run finds that a holder's address has changed, other than in capitals, their deadline is dropped, even if it has passed. If they're still challenged, they get a new notice, with the full time and its own reminder. If not, they're told that the deadline is lifted. No other letter goes again.
- A notice to an old address that's confirmed later starts no deadline, unless an earlier run has seen that address put back.
- A deposit that's entered before a run has released the hold keeps the date, even after the deadline. One that's entered later doesn't, and the photographer is asked to refund it.
- A release is final, even if their address then changes, or a later booking or day off shuts out the couple who was ready. So is the withdrawal of a couple who was promised their date. To return, they need a new row.

A day to pay by:
- A first holder's deadline ends at 23:59 on their `pay_by`, in the photographer's time zone, or when their notice said, whichever is later. If the clocks repeat or skip 23:59, it's the later of the two moments that it could mean.
- Each run goes by what the sheet then says. So blanking the day puts back the notice's deadline, even if that has passed, and a day that's left there counts for a later notice too.
- It does nothing for a couple who has no deadline, and doesn't keep a deadline from being lifted or dropped, or a hold from ending with its wedding day.
- No letter announces it, and a notice still gives its usual days.
- A day that's too soon to count doesn't move the reminder. A reminder that's only put off isn't reported as skipped.
- A released couple's standing shows the deadline that ended their hold, whatever is entered afterward.

Letters:
- There are two reminders: at most one for each notice, at the times that README.md gives, and one check-in after a week of first hold with no other letter. A reminder that's too late to go is reported as skipped once its deadline is over.
- A couple is told again whenever their standing changes, so they may get two letters of one kind, with another between them. Only a notice can follow another. A couple who withdraws gets none.
- A letter that the mail server refuses is tried again on each run. One that got no clear answer is only tried again if, an hour or more later, the server says that it's unsent.
- An unconfirmed letter holds back that couple's later ones.
- Letters still go out while the calendar is down. Each run replaces the calendar's holds, so an edit there doesn't last.

The sheets:
- A mistake in any sheet or template stops the whole run. letters/day_off.txt is only read while days_off.csv has a row, even one that has passed.
- inquiries.csv may lack the `pay_by` column. Anything in it but a date or a blank is a mistake, on any row. So is a heading such as `Pay by`, even beside `pay_by`. Spaces and tabs around a heading are allowed.
- A row of days_off.csv is a mistake if it covers no day, has weekdays but no `last`, or has a reason of more than one line. A weekday is its first three letters, in any capitals, and may be repeated.
- A folder without days_off.csv has no days off, unless the last run that took in the sheets saw a row in it. Then that's a mistake.
- If the ledger is damaged, it may have couples in it, so `init` stops rather than create deposits.csv or travel.csv.
- A couple's date can't change once they've been written to, and a firm booking's deposit can't be removed unless the couple is withdrawn.
- A row can be deleted once a run has seen it withdrawn, or its days are over.
- An id can't pass to another couple. So once a couple has been written to, their names and their address can't both change in one run.

Warnings:
- A warning about a couple stops once their row is gone, unless it's about an unconfirmed letter.
- A couple who has given up their hold is pointed out while their row is upcoming and isn't withdrawn.
- A refund is pointed out for a paid couple who is unavailable or was released. After the wedding day, it's for one who was released, or who was written to but never given the date. It stops when they're withdrawn, or their deposit or inquiry is deleted. An old record that was never written to gets none.
- A row that isn't withdrawn is pointed out if its date is before the day that it was received.
- A first holder's deadline is pointed out while it ends on or after their wedding day, in the photographer's time zone. The notice still gives the full time, but the hold ends with the wedding day.
- A couple who needs a day off is pointed out while the standings show them as first hold or booked.
