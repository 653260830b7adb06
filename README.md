# Wedding Date Holds
`holds` is a command for a wedding photographer who gets several inquiries for the same dates. You keep the inquiries and deposits in spreadsheets. It decides who holds each date, keeps your calendar up to date, and writes to the couples for you.

The earliest couple gets *first hold*, which means first refusal. The next gets *second hold*, and any others join a waiting list. When one of them is ready to pay, the first couple is sent a *notice*, which gives them a deadline for their deposit. If they pay, the date is *booked*. If they don't, their hold is *released*, and the next couple moves up. Each letter is sent only while it's still true.

## Try it
This example uses a stand-in calendar and mail server, which need Python 3 and deliver nothing. From the top of this project, build the program and set up a scratch folder:

    stet release -o out/holds
    project=$PWD
    PATH=$project/out:$PATH
    cd "$(mktemp -d)"
    holds init

Ann asks for a Saturday, and you'd need the Sunday to travel home. Then Bea asks for that Sunday, and is ready to pay.

    echo 'ann,2027-01-05 14:30,Ann & Al,ann@example.com,2090-06-17,,' >> inquiries.csv
    echo 'bea,2027-01-06 09:10,Bea & Bo,bea@example.com,2090-06-18,ready,' >> inquiries.csv
    echo 'ann,0,1' >> travel.csv
    holds status

`holds status` shows where everyone stands, and changes nothing:

    Sat 2090-06-17  first hold   Ann & Al (ann)  away 2090-06-17 to 2090-06-18; first_hold letter due
    Sun 2090-06-18  second hold  Bea & Bo (bea)  behind ann; ready to pay; second_hold letter due

`holds run` updates the calendar, and sends the letters:

    python3 "$project/test/servers.py" holds run

Your deadline will differ, since it's three days from the moment that you run this:

    Sent the first_hold letter to ann.
    Sent the notice letter to ann.
    Sent the second_hold letter to bea.
    Sat 2090-06-17  first hold   Ann & Al (ann)  away 2090-06-17 to 2090-06-18; deadline Mon 2027-01-11 12:00
    Sun 2090-06-18  second hold  Bea & Bo (bea)  behind ann; ready to pay

Ann pays in time:

    echo 'ann,500' >> deposits.csv
    python3 "$project/test/servers.py" holds run

So the date is hers, and Bea is told:

    Sent the booked letter to ann.
    Sent the unavailable letter to bea.
    Sat 2090-06-17  booked       Ann & Al (ann)  away 2090-06-17 to 2090-06-18
    Sun 2090-06-18  unavailable  Bea & Bo (bea)

## Using it
To start for real, run `holds init` in a new folder, and put your own words and name in letters/. Set `CALENDAR_URL`, `CALENDAR_TOKEN`, `MAIL_URL` and `MAIL_TOKEN` for [your servers](#the-servers). Don't use the stand-ins in that folder, since their letters would count as sent. Times are in the machine's zone, or in `TZ`.

### Every day
1. Enter any deposits in deposits.csv. Do this first, so that nobody who has paid is released.
2. Add each new inquiry to inquiries.csv, and any travel that it needs to travel.csv.
3. Set a couple's status to `ready` if they're ready to pay, or to `withdrawn` if they've dropped out.
4. Run `holds run` in that folder, and read any warnings. You can run it more often than daily.

A notice gives three days, or five with `holds run --days 5`.

The command exits with 0 if all is well. It exits with 1 if it carried on but has a warning for you on standard error, such as a deposit to refund or a letter that the mail server hasn't confirmed. It exits with 2 if it had to stop, as it does for a mistake in a file.

### The files
| File | What's in it |
|-|-|
| inquiries.csv | The columns are `id,received,couple,email,date,status,pay_by`. You choose the id. The status is blank, `ready` or `withdrawn`. `pay_by` is blank or a date, and the sheet can do without that column. |
| deposits.csv | It has a row with the `id` of each couple who has paid their deposit. |
| travel.csv | It has `id,days_before,days_after` for each wedding that needs travel days. |
| days_off.csv | It has `first,last,weekdays,reason` for the days that you aren't free. Both ends count, and a blank `last` means one day. `weekdays`, as in `Sun` or `Mon Tue`, keeps only those days of the range. The reason is only shown in the standings. |
| letters/ | There's a template for each kind of letter, with a `Subject:` line and then the text. Any can use `{couple}` and `{date}`. The notice has to use `{days}`, and the reminder can use `{deadline}`. |
| ledger.json | This is the program's own record of what has been promised and sent. Back it up, and don't edit it. |

The sheets may have other columns, which are ignored. But a heading in inquiries.csv whose letters alone spell "payby", in any capitals, is a mistake unless it's `pay_by`.

## Now and then
NOTES.md has the finer rules.

**A deadline is near.** The couple gets one reminder, which is due in the deadline's last third or its last 36 hours, whichever is longer. None goes in the first 16 hours, or with less than an hour left. So a three-day notice is followed up in hours 36 to 71, and a two-day one in hours 16 to 47. A one-day notice has only hours 16 to 23, which a daily run can miss.

**You give a couple longer.** Enter the day as their `pay_by`. Their deadline then ends at 23:59 on that day. If they haven't had their reminder, it's due in the last 36 hours, with the same two exceptions. No letter announces the day. A day that would cut short the time in their notice doesn't count, so check the deadline in the standings.

**You take a day off.** Enter it in days_off.csv. A couple who needs it for their wedding or travel is unavailable, and gets a letter that gives no reason. If they've already been promised their date, they keep it, and you're warned.

**A couple moves their date.** Withdraw their row, add one with a new id, and move their deposit and travel to that id. The command stops if a withdrawn row has a deposit while another row with the same address, ignoring capitals, isn't withdrawn, has no deposit, and is for today or later. Move the deposit, or delete it if it no longer counts.

**A file is lost.** Restore it from your latest backup, since an older ledger.json makes letters go out again. Without the ledger, `holds run` stops, and so does `holds init` in a folder that has inquiries.csv and letters/. Once the ledger has any couple in it, every command stops if deposits.csv or travel.csv is missing, and creates nothing. You can type that sheet afresh, with all its rows, below the first line that the message gives.

**Your folder is from an earlier version.** Run `holds init` to add days_off.csv and letters/day_off.txt, and put your own words and name in that letter. To add the `pay_by` column, give every row the extra cell.

## The servers
Each call has its server's token, as `Authorization: Bearer`.

| Call | Body | Reply |
|-|-|-|
| `PUT $CALENDAR_URL/holds` | All the holds, in place of the last list: `[{"id", "rank", "couple", "date", "first_day", "last_day"}]`. A rank is `first_hold`, `second_hold` or `booked` | Any 2xx |
| `POST $MAIL_URL/messages` | `{"id", "to", "subject", "text"}` | `{"status": "sent"}` or `"queued"`. A 4xx, or a 503 or 507 with Retry-After, has to mean that nothing was sent |
| `GET $MAIL_URL/messages/ID` | | The same, or `"unsent"` if it never had that message or has given up on it |

The mail server doesn't have to notice repeats. It does have to remember what it has sent, and to know of a message within an hour of the call, if it ever will. A letter is *unconfirmed* until the server has said that it was sent, or it's known not to have gone.

## Limits
What you enter:
- Any row in deposits.csv counts as a deposit, even if it's for 0.
- A first holder's deposit is ignored once a run has seen their wedding day pass.
- A deposit that's left on a withdrawn row isn't noticed if the couple's new row has a different address. Travel that's left there is never noticed.
- A `received` in the future isn't pointed out, and can cost a couple first hold.
- One couple on two rows counts as two couples.
- Ditto marks (`"`) can join rows, and hide a deposit.
- A row that's added to a header with no final newline joins the header, and isn't seen.
- A day under a heading such as `Paid by` or `Pay by date` doesn't count as a `pay_by`.
- Shortening a booking's travel frees those days, with no warning.
- Travel that makes two promises clash stops the run. Nothing is sent to anyone until the travel is shortened or one couple is withdrawn.
- `holds init` replaces a lost days_off.csv with an empty one, and the next run then has no days off. So restore it first, as the message says.

Deadlines:
- Blanking a `pay_by` after its reminder can release the couple before the time that the reminder gave.
- A deadline that outlasts the wedding of the couple who is ready to pay isn't pointed out.
- The clock is believed. A hold is released early, and for good, if the clock is ahead for a whole run, or was behind when the notice went. If it was ahead then, the deadline is that much longer.
- A release that's been saved stays, even if a sheet is edited during that run. So a `pay_by` that's entered just then is too late, and a deposit or a day off can shut out the couple whom the hold was released for.

Letters and servers:
- The program speaks only the two APIs above, so a real provider needs an adapter.
- The calendar is only written to. A day off that's entered there doesn't block a hold, and an edit to a hold there doesn't last.
- A queued letter isn't called back. So a queued reminder can still go after a deposit or a new `pay_by`, and a queued offer or notice can go after a day off is entered.
- A letter that the mail server never settles can't be settled by hand.
- A withdrawn couple's unconfirmed letter holds back the letters of couples who clash with them.
- Correcting an address doesn't repeat the couple's first answer.
- A notice may follow another, if the first was lifted and a new challenge came before the couple could be told.

Earlier versions:
- They refuse a ledger that this version has saved.
- They didn't record a change of address. If one of them took in the change, its notice is taken to have gone to the new address.

## What's proved, and what's tested
`stet prove` checks that some rules hold for every possible input. `stet test --scripts` tries the rest on many examples.

### Proved
The proofs cover what a run decides, from the sheets as it last read them. They don't cover a later edit, or a queued letter that goes after things have changed. They take the clock and the mail server at their word, and count each id as a different couple. The numbers are those of the rules in NOTES.md, and src/terms.stet has the exact meaning of the words.

1. **No day is offered to two couples at once,** even a travel day. It's offered again only when the couple who had it has been released, has seen their wedding day pass, or has withdrawn with no letter still on its way. Nothing else ends an offer, and only a withdrawal ends a booking that was announced or has taken place. After a couple's first letter, no edit changes their date, or their names and address together. Every run checks for an edit that would make two promises clash, and refuses it.
2. **Nobody jumps the line.** A couple isn't given a date while an earlier couple is waiting for one of its days. The earlier couple is passed over only for a day off, or for a booking that was there already or is for a still earlier couple. A tie goes to whoever was entered first. Nobody is left waiting for free days with no one ahead of them.
3. **A couple gets the full time in their notice.** The deadline starts only once the mail server says that the notice was sent, and only a `pay_by` moves it. It's dropped if the couple's address changes, other than in capitals, and lifted if no ready couple is waiting any more. Otherwise the hold is released when the deadline has run out with no deposit, and no sooner.
4. **A letter that's on record isn't chosen again.** A couple gets their offer, booking, release and check-in at most once each. Each notice has at most one reminder and one letter that lifts it, and no second notice comes during a deadline. No other letter comes twice in a row, and none comes while the last is unconfirmed. Each letter is recorded before it's sent. It's taken off the record, and so can be tried again, in just three cases: it's a reminder that ran out of time and is never handed over, the call certainly did nothing, or the mail server says an hour or more later that it's unsent.
5. **Reminders stop when a deposit arrives.** Once a run has read a couple's deposit, they aren't released, and no reminder, check-in or notice is chosen for them.
6. **Each letter fits where the couple stands,** and is addressed to them. None is chosen after they withdraw, or after their wedding day.
7. **A hold is released only for a ready couple who was waiting on it.** Afterward, that couple has their date or is still in line, and so is anyone they were waiting behind. They may still never get the date.
8. **A day off is never offered.** A couple who needs one gets no hold or booking, unless they were offered their date already or their wedding day has passed. No day off that's been read is missed among a couple's days.
9. **A day off takes away no promise.** An offer or a booking ends only as in 1 and 3.
10. **Nobody gets a notice, or is released, for a couple whom a day off shuts out.**
11. **Nobody is released before their `pay_by`,** even for a couple who has paid. A deadline ends then or when its notice said, whichever is later, but a hold still ends with its wedding day. A released couple's deadline stays on record unchanged, unless they're withdrawn.
12. **A `pay_by` alone gives nobody a hold or a deadline.**
13. **A reminder leaves at least an hour to act.** That holds when it's chosen, and by a second reading of the clock before it's handed to the mail server.
14. **Daily runs find the reminder due,** if the deadline is two days or more. It's chosen at any time in the 25 hours before the last hour, so long as the notice is the couple's latest letter, a ready couple is still waiting, the wedding day hasn't passed, and no letter is unconfirmed.
15. **A deposit isn't left behind when a couple moves their date.** Every run checks for that mistake, as described above, and no standing is decided from sheets that have it. This is the only part of rule 15 that's proved.

It's also proved that once every couple's row is deleted, only an unconfirmed letter can bring a warning about them.

### Only tested
- Each letter goes out at most once through crashes, power cuts, lost replies, sleep and two runs at once.
- Every letter that's due does go, including reminders and the notice to a changed address, and reminders don't go early.
- Each letter uses the right template, with the right names, date, `{days}` and `{deadline}`.
- The sheets are read correctly, including deposits, travel, days off, and a `pay_by` as 23:59 in your time zone.
- A mistake stops the command, and so does a lost ledger or sheet. Fair edits are accepted, and new rows join the ledger in their order.
- A run goes by the right sheets, date and time, and decides again if the sheets or the date change before a letter goes. A couple leaves the line when their wedding day ends.
- A deadline counts from the very moment that its notice is confirmed. The proof only shows that it starts no sooner than just before the notice was handed over.
- A reminder's second reading of the clock comes after the ledger is saved.
- The calendar, the standings and the warnings are right, and the reason for a day off reaches no letter or calendar.

The stories in src/stories/ and src/status.tests run the whole command on a simulated machine. So do the generated seasons in src/season.tests, in which addresses, days off and days to pay by change, and letters are refused, lost or left queued. A judge that uses none of the program's rules checks their calendars, their letters and most of their warnings.

test/run.py runs the built program on a large season. With 2,000 new inquiries, a run took from 10 to 30 seconds on different machines, and the next about a tenth of a second.
