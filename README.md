# Wedding Date Holds
`holds` answers a wedding photographer's inquiries with first and second holds on dates. The earliest couple gets first refusal. When a couple behind them is ready to pay, it gives the first a deadline, and then promotes whoever is next. It keeps the holds on an HTTP calendar, and sends each letter only while it's still true.

## Running it
Build it with `stet release -o out/holds`, and put out/ on your PATH. It works in the current folder:

    mkdir weddings && cd weddings
    holds init
    echo 'ann,2027-01-05 14:30,Ann & Al,ann@example.com,2030-06-15,,' >> inquiries.csv
    echo 'bea,2027-01-06 09:10,Bea & Bo,bea@example.com,2030-06-16,ready,' >> inquiries.csv
    echo 'ann,0,1' >> travel.csv
    holds status

That prints each date's standing, and changes nothing:

    Sat 2030-06-15  first hold   Ann & Al (ann)  away 2030-06-15 to 2030-06-16; first_hold letter due
    Sun 2030-06-16  second hold  Bea & Bo (bea)  behind ann; ready to pay; second_hold letter due

Put your own words and name in letters/, and set `CALENDAR_URL`, `CALENDAR_TOKEN`, `MAIL_URL` and `MAIL_TOKEN`. Then `holds run` updates the calendar, sends what's due and prints the standings. Run it daily or more often, and enter deposits first. A notice gives three days, or five with `holds run --days 5`. Times are in the machine's zone, or in `TZ`.

A notice has one reminder, which is due in the deadline's last third or its last 36 hours, whichever is longer. None goes in the first 16 hours, or with less than an hour left. So three days give hours 36 to 71, and two give 16 to 47. One day gives 16 to 23, which a daily run can miss.

It exits with 0 if all is well, with 1 if something needs your attention, and with 2 if it had to stop, as for a mistake in a file. `run` and `status` warn on standard error of such things as an unconfirmed letter, a deposit to refund, a date that's before its inquiry came, a promise that needs a day off, or a deadline that ends too late for the wedding, and still do everything else.

| File | What's in it |
|-|-|
| inquiries.csv | `id,received,couple,email,date,status,pay_by`. The status is blank, `ready` (to pay) or `withdrawn`. `pay_by` is blank or a date, and the sheet can do without that column |
| deposits.csv | A row with the `id` of each couple who has paid their deposit |
| travel.csv | `id,days_before,days_after`, for a wedding that needs travel days |
| days_off.csv | `first,last,weekdays,reason`, for the days that you aren't free. Both ends count, and a blank `last` means one day. `weekdays`, as in `Sun` or `Mon Tue`, keeps only those days of the range. The reason is only shown in the standings |
| letters/ | A template for each kind of letter: a `Subject:` line, and then the text. Any can use `{couple}` and `{date}`. The notice has to use `{days}`, and the reminder can use `{deadline}` |
| ledger.json | What has been promised and sent. Back it up and don't edit it. With an older one, letters go out again. If it's lost, `holds run` stops, and so does `holds init` in a folder that has inquiries.csv and letters/ |

The sheets may have other columns, which are ignored. But a heading in inquiries.csv whose letters alone spell "payby", in any capitals, is a mistake unless it's `pay_by`. NOTES.md has the finer rules.

Once the ledger has any couple in it, `init`, `run` and `status` all exit with 2 if deposits.csv or travel.csv is missing, and create nothing. Restore the sheet, or type it afresh, with all its rows, below the first line that the message gives.

A couple who needs a day off for their wedding or travel is unavailable, and gets the day_off letter, which gives no reason. If they've already been promised their date, they keep it, and you're warned. In a folder from an earlier version, `holds init` adds days_off.csv and letters/day_off.txt. Put your own words and name in that too.

If you agree to give a couple longer, enter the day as their `pay_by`. Their deadline then ends at 23:59 on that day, and their reminder, if they haven't had it, is due in its last 36 hours, with the same two exceptions. No letter announces it. A day that would cut short the time in their notice doesn't count, so check the deadline in the standings. To add the column to an older sheet, give every row the extra cell.

To move a couple to another date, withdraw their row, add one with a new id, and move their deposit and travel to that id. It's a mistake if a withdrawn row has a deposit while another row with the same address, ignoring capitals, isn't withdrawn, has no deposit, and is for today or later. Move the deposit, or delete it if it no longer counts. Any other withdrawn row can keep its deposit.

## The servers
Each call has its server's token, as `Authorization: Bearer`.

| Call | Body | Reply |
|-|-|-|
| `PUT $CALENDAR_URL/holds` | All the holds, in place of the last list: `[{"id", "rank", "couple", "date", "first_day", "last_day"}]`. A rank is `first_hold`, `second_hold` or `booked` | Any 2xx |
| `POST $MAIL_URL/messages` | `{"id", "to", "subject", "text"}` | `{"status": "sent"}` or `"queued"`. A 4xx, or a 503 or 507 with Retry-After, has to mean that nothing was sent |
| `GET $MAIL_URL/messages/ID` | | The same, or `"unsent"` if it never had that message or has given up on it |

The mail server doesn't have to notice repeats. It does have to remember what it has sent, and to know of a message within an hour of the call, if it ever will.

## Limits
- It speaks only these two APIs, so a real provider needs an adapter. The calendar is only written to, so a day off that's entered there doesn't block a hold. Enter it in days_off.csv.
- The clock is believed. A hold is released early, and for good, if the clock is ahead for a whole run, or was behind when the notice went. If it was ahead then, the deadline is that much longer.
- A release that's been saved stays, even if a sheet is edited during that run. So a `pay_by` that's entered just then is too late, and a deposit or a day off can shut out the couple whom the hold was released for.
- A queued letter isn't called back, so a reminder that the mail server has queued can still go after a deposit or a new `pay_by`, and an offer or a notice after a day off is entered.
- Travel that makes two promises clash stops the run. Nothing is sent to anyone until the travel is shortened or one couple is withdrawn.
- `holds init` replaces a lost days_off.csv with an empty one, and the next run then has no days off. So restore it first, as the message says.
- Other columns are ignored, so a day under a heading such as `Paid by` or `Pay by date` doesn't count.
- A deposit that's left on a withdrawn row isn't noticed if the couple's new row has a different address. Travel that's left there is never noticed.
- Any row in deposits.csv counts, even for 0.
- A notice may follow another, if the first was lifted and a new challenge came before the couple could be told.
- A withdrawn couple's unconfirmed letter holds back the letters of couples who clash with them.
- A row that's added to a header with no final newline joins the header, and isn't seen.
- Earlier versions refuse a ledger that this one has saved.
- Earlier versions didn't record a change of address. If one of them took in the change, its notice is taken to have gone to the new address.

## What's proved, and what's tested
The numbers are those of the rules in NOTES.md, and src/terms.stet defines the words that the claims use.

The proofs cover what a run decides, from the sheets as it last read them. They don't cover a later edit, even one during the same run, or a queued letter that goes after things have changed. They take the clock and the mail server at their word, and count each id as a different couple. These are proved:
1. **No clashing offers.** A day, including a travel day, is offered only if everyone else who may have been offered it is out of the way. They've been released, their wedding day has passed, or they've withdrawn with no letter still on its way. Nothing else ends an offer that may have gone out. Only a withdrawal ends a booking, once the couple may have been told of it or the wedding has taken place. Once a couple has been written to, no edit changes their date, or both their names and their address at once. An edit or a ledger that makes two promises clash is refused, by a check on every run.
2. **Nobody jumps the line.** A couple isn't given a date while an earlier couple is waiting for one of its days. The earlier couple is passed over only if they need a day off, or a booking shuts them out. That booking was there already, or is for a still earlier couple. A tie goes to whoever is first in the ledger. Nobody is left waiting for free days with no one ahead of them.
3. **A couple gets their notice's full time.** A deadline starts only once the mail server has said that the notice was sent. It has the days that the notice was written from, and only a `pay_by` moves it. It counts only for the address that the notice went to, so it's dropped if that changes, other than in capitals. A hold is released only if its deadline has run out with no deposit. An overdue hold isn't kept while a ready couple is waiting on it, and a deadline is lifted if nobody is.
4. **No letter that's in the ledger is chosen again.** A couple gets at most one each of first_hold, booked, released and check_in, and one reminder and one deadline_lifted for each notice. They get no notice while a deadline is running, and no other letter twice in a row, counting unavailable and day_off as one. They get nothing while a letter of theirs is unconfirmed. Each letter is saved in the ledger before it's sent. It's tried again only if the call was never made or certainly did nothing, or if the mail server says that it's unsent an hour or more later.
5. **Reminders stop when a deposit arrives.** Once a run has read a couple's deposit, they aren't released, and no reminder, check-in or notice is chosen for them. No reminder is chosen once its deadline has passed.
6. **Each letter that's chosen fits where the couple stands,** and is addressed to that couple. None is chosen for a couple who has withdrawn, or after their wedding day. A day_off letter isn't chosen if a booking shuts them out too, nor a check-in while they need a day off. What the letter then says is only tested.
7. **A hold is released only for a ready couple who was waiting on it.** After that decision, they have their date or are still in line. The same goes for any couple through whom they waited. A ready couple who is still in line may never get the date.
8. **A day off is never offered.** A couple who needs one isn't given a hold or a booking. If they'd been given an upcoming date but hadn't been offered it yet, they lose it. No first_hold letter is chosen for them, and a booked letter only if they'd had an offer already. The day off that's found for a couple is the first of their days that any row has off, and none is missed.
9. **A day off takes away no promise.** An offer or a booking ends only as in 1 and 3, whatever the days off are.
10. **Nobody gets a notice, or is released, for a couple whom a day off shuts out.** The ready couple needs no day off, and nor does any couple through whom they wait.
11. **Nobody is released before their `pay_by`,** even for a couple who has paid. A first holder's deadline ends on their `pay_by` or when their notice said, whichever is later. A released couple keeps the deadline that ended their hold, unless they're then set to withdrawn. A hold still ends with its wedding day, as in 1. Turning the sheet's date into 23:59 in your time zone is only tested.
12. **A `pay_by` alone gives no hold or deadline.** Only a confirmed notice starts a deadline. Whatever the `pay_by` is, a date is given only as in 2, and a hold is released only as in 3.
13. **A reminder leaves an hour.** None is chosen with less than an hour left, and none is handed to the mail server unless a second reading of the clock still leaves an hour. That this reading comes after the ledger is saved is only tested.
14. **Daily runs find the reminder due.** If a deadline is two days or more, its reminder is chosen at any time in the 25 hours before its last hour. That's for a challenged holder whose latest letter is the notice, while their wedding day hasn't passed and no letter is unconfirmed. That it then goes is only tested.
15. **A deposit isn't left behind.** The ledger refuses the sheets, and no couple's standing changes, if a row for today or later is neither withdrawn nor paid while a withdrawn row at its address has a deposit. That's a check on every run. That the command then stops, as for any other mistake, is only tested.

These are only tested:
- That each letter goes out at most once through crashes, power cuts, lost replies, sleep and two runs at once. That rests on saving the ledger and reading it back, on sending a letter by just one HTTP request, and on reading the mail server's reply.
- That a run goes by the right sheets, date and time of day, and decides again if the sheets or the date change before a letter goes.
- That a deadline counts from the very moment of the confirmation. It's proved to start no sooner than just before the notice was handed to the mail server.
- That a letter uses the right template, with the right names, date, `{days}` and `{deadline}`.
- That every letter that's due does go, including the notice to a changed address, and that reminders don't go early.
- That fair edits to the sheets are accepted, that new rows enter the ledger in their order, and that a couple leaves the line when their wedding day ends.
- That a lost ledger, deposits.csv, travel.csv or days_off.csv is noticed, and that the reason for a day off reaches no letter or calendar.
- Reading the sheets, including deposits, travel days, `pay_by`, and the dates and weekdays of days off.
- The calendar, the standings and the warnings. It's proved only that the ledger gives no warning once all its couples' rows are gone and no letter is unconfirmed.

Generated seasons run the whole command past wedding days, with deadlines of one to five days, addresses that change, days off and days to pay by that come and go, and letters that are refused, lost or left queued. A judge that uses none of the program's rules checks each calendar and letter, and the warnings of refunds, late deadlines and days off. With 2,000 new inquiries, a run took from 10 to 30 seconds on different machines, and the next about a tenth of a second.
