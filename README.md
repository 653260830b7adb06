# Wedding Date Holds
`holds` answers a wedding photographer's inquiries with first and second holds on dates. The earliest couple gets first refusal. When a couple behind them is ready to pay, it gives the first a deadline, and then promotes whoever is next. It keeps the holds on an HTTP calendar, and sends each letter only while it's still true.

## Running it
Build it with `stet release -o out/holds`, and put out/ on your PATH. It works in the current folder:

    mkdir weddings && cd weddings
    holds init
    echo 'ann,2027-01-05 14:30,Ann & Al,ann@example.com,2030-06-15,' >> inquiries.csv
    echo 'bea,2027-01-06 09:10,Bea & Bo,bea@example.com,2030-06-16,ready' >> inquiries.csv
    echo 'ann,0,1' >> travel.csv
    holds status

That prints each date's standing, and changes nothing:

    Sat 2030-06-15  first hold   Ann & Al (ann)  away 2030-06-15 to 2030-06-16; first_hold letter due
    Sun 2030-06-16  second hold  Bea & Bo (bea)  behind ann; ready to pay; second_hold letter due

Put your own words and name in letters/, and set `CALENDAR_URL`, `CALENDAR_TOKEN`, `MAIL_URL` and `MAIL_TOKEN`. Then `holds run` updates the calendar, sends what's due and prints the standings. Run it daily or more often, and enter deposits first. A notice gives three days, or five with `holds run --days 5`. Times are in the machine's zone, or in `TZ`.

It exits with 0 if all is well, with 1 if something needs your attention, such as an unconfirmed letter or a deposit to refund, and with 2 if it had to stop, as for a mistake in a file.

| File | What's in it |
|-|-|
| inquiries.csv | `id,received,couple,email,date,status`. The status is blank, `ready` (to pay) or `withdrawn` |
| deposits.csv | A row with the `id` of each couple who has paid their deposit |
| travel.csv | `id,days_before,days_after`, for a wedding that needs travel days |
| letters/ | A template for each kind of letter: a `Subject:` line, and then the text. Any can use `{couple}` and `{date}`. The notice has to use `{days}`, and the reminder can use `{deadline}` |
| ledger.json | What has been promised and sent. Back it up and don't edit it. With a lost or older one, letters go out again |

The sheets may have other columns, which are ignored. NOTES.md has the finer rules.

## The servers
Each call has its server's token, as `Authorization: Bearer`.

| Call | Body | Reply |
|-|-|-|
| `PUT $CALENDAR_URL/holds` | All the holds, in place of the last list: `[{"id", "rank", "couple", "date", "first_day", "last_day"}]`. A rank is `first_hold`, `second_hold` or `booked` | Any 2xx |
| `POST $MAIL_URL/messages` | `{"id", "to", "subject", "text"}` | `{"status": "sent"}` or `"queued"`. A 4xx, or a 503 or 507 with Retry-After, has to mean that nothing was sent |
| `GET $MAIL_URL/messages/ID` | | The same, or `"unsent"` if it never had that message or has given up on it |

The mail server doesn't have to notice repeats. It does have to remember what it has sent, and to know of a message within an hour of the call, if it ever will.

## What's proved, and what's tested
Proved:
- The ledger never has two couples with a first hold or a booking on the same day, including travel days. When the sheets are edited or the ledger is read, that's checked on every call, and a clash is refused.
- The letter that's chosen for a couple is an offer of first hold only if they have it, and have no confirmed offer already. It's a reminder only if they have first hold and no deposit, and never one of a deadline that has passed. None is chosen while they have an unconfirmed letter, once they've withdrawn, or after their wedding day.
- A couple isn't promoted ahead of an earlier one who is in line for one of the same days. Working out who is in line is only tested.
- A letter is noted as sent only when the mail server says so, and every deadline starts at the time noted for a notice. The step that releases holds never does so before their deadline.
- Each attempt to send is saved before the mail server is called, and makes just one call.

Only tested: that each letter goes out at most once through crashes, power cuts, lost replies and two runs at once; that the letter that's chosen is the one that's sent, and that every letter and promotion that's due does happen; who gets a deadline, and when it's lifted; and the sheets, templates, calendar and report. With 2,000 new inquiries, a run took 7 seconds, and the next under a tenth of a second.
