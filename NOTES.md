# Notes

## Open questions
- **Should an edit during a run undo that run's release?** It doesn't. If the sheets or the date change while a run is waiting for a server, it decides again, and for rule 7 that counts as a later run. So a deposit that's entered just then can shut out the couple whom a hold was released for. The alternative is to give the hold back if its letter hasn't gone.

## Rules that must always hold
1. Two couples are never offered first hold on clashing dates, including travel days.
2. The earliest couple gets first refusal, and nobody jumps the line.
3. A couple's deadline starts only once their notice is confirmed sent. They're released only once the full time has run from a confirmed notice to the address that they then have.
4. Each letter goes out at most once. A notice to a changed address is a new letter.
5. Reminders stop when a deposit arrives.
6. A letter is sent only while it's still true, however long the command hasn't run.
7. A hold is released only for a ready couple who, after that run, has their date or is still in line.

## Other rules
The line:
- Couples clash if they need any of the same days, even if it's a travel day for both.
- A tie in `received` goes to the couple who was entered first. Sorting the sheet later doesn't change that.
- Nobody gets a day that an earlier couple is waiting for, even if no one holds it yet. Behind second hold is a waiting list, which isn't on the calendar.
- A hold is firm once its letter may have gone out. An earlier inquiry that's entered after that waits behind it. A booking is also firm once its wedding has taken place.
- A booking makes the couples who clash with it unavailable. If it's withdrawn, they're back in line, and are told so.
- A deposit from a waiting couple counts as being ready to pay. They're booked as soon as their turn comes.
- A first hold that nobody challenges lasts through the wedding day. A couple who is still waiting when their day ends leaves the line, even if they've paid.
- A hold that ended because the clock was wrongly past its wedding day is given back once the clock is right. If one of its days has been promised to someone else meanwhile, the command stops, as for any clash.

Deadlines:
- A holder gets a deadline if a ready couple is waiting on them, directly or behind other couples. Each couple who is promoted gets the full time.
- A deadline starts when a run learns that the notice was sent, which may be later than it went. If the clock has been set back since the notice was handed to the mail server, it starts no sooner than that.
- A couple whom a booking shuts out doesn't count as waiting, even if it's made in the same run, by another hold's release. It makes no difference whose deadline ended first, or which holder asked first.
- If nobody is ready any more, the deadline is lifted, even if it has passed, and the couple is told. A new challenge needs a new notice.
- When a run finds that a holder's address has changed, other than in capitals, their deadline is dropped, even if it has passed. If they're still challenged, they get a new notice, with the full time and its own reminder. If not, they're told that the deadline is lifted. No other letter goes again.
- A notice to an old address that's confirmed later starts no deadline, unless an earlier run has seen that address put back.
- A deposit that's entered before a run has released the hold keeps the date, even after the deadline. One that's entered later doesn't, and the photographer is asked to refund it.
- A release is final, even if their address then changes, or a later run's booking shuts out the couple who was ready. So is the withdrawal of a couple who was promised their date. To return, they need a new row.

Letters:
- There are two reminders: one in the last third of a deadline, and one check-in after a week of first hold with no other letter.
- A couple is told again whenever their standing changes, so they may get two letters of one kind, with another between them. Only a notice can follow another. A couple who withdraws gets none.
- A letter that the mail server refuses is tried again on each run. One that got no clear answer is only tried again if, an hour or more later, the server says that it's unsent.
- An unconfirmed letter holds back that couple's later ones.
- Letters still go out while the calendar is down. Each run replaces the calendar's holds, so an edit there doesn't last.

The sheets:
- A mistake in any sheet or template stops the whole run.
- A couple's date can't change once they've been written to, and a firm booking's deposit can't be removed unless the couple is withdrawn.
- A row can be deleted once a run has seen it withdrawn, or its days are over.
- An id can't pass to another couple. So once a couple has been written to, their names and their address can't both change in one run.

Warnings:
- A refund is pointed out for a paid couple who is unavailable or was released. After the wedding day, it's for one who was released, or who was written to but never given the date. It stops when they're withdrawn, or their deposit or inquiry is deleted. An old record that was never written to gets none.
- A row that isn't withdrawn is pointed out if its date is before the day that it was received.
- A first holder's deadline is pointed out while it ends on or after their wedding day, in the photographer's time zone. The notice still gives the full time, but the hold ends with the wedding day.
