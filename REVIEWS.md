# Reviews

## 2027-01-08, at ffbfda0
I found one small bug. No hold, deadline or letter broke a rule, apart from the gaps listed for the owner below.

I ran the built program against a stand-in calendar and mail server, and let time pass by moving back the times in ledger.json. The clock itself wasn't changed. I tried:
- `pay_by` entered, shortened and blanked, before and after a reminder, with a new address, with two holders in one couple's way, in the years 0 and 9999, and where the clocks change at midnight.
- Sheets with odd line endings, quotes, columns, names and times. Files that were lost, cut short, linked or edited during a run, an older ledger, one couple entered twice, and a folder inside another.
- Some 35 kinds of reply from the mail server, redirects, dropped connections and no reply at all. No letter went again unless it had been refused.
- Three runs at once, killed at random, 60 times over. None of the 244 letters went twice.
- 2,000 inquiries with travel, spread out and all on one date. The first run took 12 to 13 s, and the next about 0.1 s.

### Bug
**1. A warning about a withdrawn couple goes on after their row is gone, so every run exits with 1.**
- Input: start with `ann,2027-01-01 10:00,Ann,ann@example.com,2030-06-15,,` and `holds run`. Set her status to `withdrawn`, and run. She comes back, so blank it, and run, which rightly warns that she needs a new id. Now change her row's id to `ann2`, or delete the row, and run again.
- Right answer: no warning, and exit 0. NOTES.md says that a row can be deleted once a run has seen it withdrawn, and nothing in the sheets is left to put right.
- What it did: each `run` and `status` exits with 1, and says `ann has given up their hold. Set their status back to withdrawn, and add a row with a new id.` There's no such row, and after the change of id she already has first hold as `ann2`. Typing the old row back in, as withdrawn, ended it.

### For the owner to decide
I saw each of these. They look deliberate, or could fairly be wanted, but can hurt a couple. The worst come first.
1. **Should `holds init` refuse to replace a lost travel.csv or deposits.csv?** It puts in an empty one without a word, and the run's message before it is only "no such file or folder". After that, a couple was offered first hold on another's travel day, and a holder whose deposit no run had yet seen was released. Both runs exited with 0. README.md gives this limit only for days_off.csv.
2. **Should a column such as `Pay_By` or `pay by` be a mistake?** It's ignored, so a holder with nine days still agreed counts as released once the notice's days are up, with no warning.
3. **Should a couple keep the time that their reminder gave them?** One was told that a deposit by 23:59 that day would keep the date. Their `pay_by` was then blanked, and the next run released them that morning. Deleting the cell by accident does the same.
4. **Should a hold wait to be released until its challenger can use it?** Bea needed Ann's Saturday and Cat's Sunday. Ann had 20 days by her `pay_by`, but Cat was released after three. Ann then paid, so Bea was shut out, and Sunday stayed empty.
5. **Should a release be undone if its letter hasn't gone?** A holder's `pay_by` was entered while the run waited for the calendar. The run read the sheets again, but still sent the released letter, and exited with 0. A deposit entered at that moment gets only the refund warning.
6. **Should a row that has joined the header be a mistake?** That happens when it's added to a header with no final newline. A deposit went unseen, and its holder counted as released. A first inquiry went unanswered, with "No upcoming dates." Neither gave a warning.
7. **Should a deposit with a blank amount count?** `ann,` booked the date and told the next couple that it was gone. Removing the row then stops every run, until it's put back or Ann is withdrawn.
8. **Should any stuck letter to a withdrawn couple hold back the others' letters?** A queued waitlist letter did. The holder got no reminder and was released, and neither they nor the next couple was told. The warning names only the stuck letter.
9. **Should there be a warning when a deadline outlasts the challenger's wedding?** A couple who had paid for the 18th, with two days' travel after it, was left waiting on a deadline of the 19th. Only the holder's own wedding day is checked.
10. **Should two rows with the same names, address and date be pointed out?** With the second marked ready, the couple was told that another couple was ready to pay, was released, and was then offered the date again.
11. **Should a `pay_by` that's too soon to count be pointed out?** This goes with the first open question in NOTES.md. Only the deadline in the standings shows that the day was ignored. As for the second question, a couple who'd had their reminder got none before their agreed day, so the last date that they had in writing was the old one.
12. **Can the mail server call back a queued letter?** A queued reminder went after the couple had paid, as README.md says it can.

Smaller things: once a released couple is set to withdrawn, as the refund warning asks, the standings no longer show the deadline that ended their hold. A check-in that's only held back by a day off is reported as skipped and out of date, and is sent later. A run in a second, empty folder clears the calendar. A sheet or ledger that's a link to somewhere outside the folder stops the run. A mail server that never answers costs 10 s for each couple with a letter due, on every run.

## 2027-01-08, at 408301b
This is a second look at the same code, where the review above didn't look. I found one new bug, which the usual daily run brings out. The bug above is still open.

I ran the built program against stand-in servers. Time passed by moving back the dates and times in the ledger and the sheets, so the clock itself still hasn't been changed. Nor did I try a working https server. I tried:
- A run at the same time each day, with notices of 1, 2, 3 and 5 days, and a mail server that queues every letter.
- Wedding days that pass, late deposits, a postponed wedding, a reused id, and days off and travel that are entered late.
- 13 kinds of reply from the calendar, a reused connection that's cut during a letter, odd URLs, tokens and time zones, and `--days` from -1 to the largest integer.
- Odd templates, odd rows in days_off.csv and deposits.csv, a full standard output, and saves of the ledger that fail at 100 different sizes. No letter was lost or repeated.
- 160 random seasons of 50 steps, with rows that are sorted, deleted and redated. No holds clashed, a second run changed no standing, `status` gave the same standings as `run`, and a refused edit left the ledger alone.
- 2,000 couples whose travel joins them in one chain. The first run took 42 s, and the next 10 s. With 300, they took 3 s and 0.1 s.

### Bug
**1. With a daily run, the reminder goes out at the very minute that the deadline ends.**
- Input: Ann has first hold, and Bea is `ready` for the same date. Start `holds run` at the same time each day, as cron would, with the usual three days. README.md says to run it "daily or more often". To replay that quickly, start a run as each minute begins, and move the ledger's times back by 23 h 59 min between runs.
- Right answer: a reminder that Ann can still act on, or else none. SPEC.md sends a follow-up only while it's still true, and skips obsolete reminders.
- What it did: the run two days after the notice sent nothing. The next began at 09:36:00, and sent her `Your first hold on Sunday 18 April 2027 ends on Friday 8 January 2027 at 09:36 UTC. If your deposit reaches me before then, the date is yours.` That was on the 8th, so the time in the letter had already come, and the ledger gave her one second more. It was her only reminder, and the next run released her. Every run exited with 0.
- It happened in all five tries with 1, 2 or 3 days, whether the mail server answered at once or in half a second. With 5 days, the reminder came a day ahead.

### For the owner to decide
I saw each of these, and none is in the list above. The worst come first.
1. **Should a deposit on a withdrawn row be pointed out?** A booked couple moved their date as the program says to, by withdrawing the row and adding a new id. Their deposit stayed with the old id, so they got a notice, and then the letter that says "The deadline has passed without a deposit". Every run exited with 0. A deposit that's entered after a withdrawal gets no refund warning either.
2. **Should a first holder's deposit count if it's entered just after their wedding?** Ann had two days' travel home, and her deposit was entered the day after the wedding. If a run had already been made that day, she stayed `passed`, with no booking and no warning, and Bea was offered one of her travel days. If not, Ann was booked and Bea was unavailable.
3. **Should a run say when a booking's travel gets shorter?** With Ann's row deleted from travel.csv, the next run offered her travel day to Bea, with no warning. Travel that's entered after such an offer stops every run, as README.md says, and `status` too. Other deadlines go on meanwhile, so a couple on another date was released with no reminder.
4. **Should a `received` in the future be pointed out?** `2027-12-28`, typed for last December, put the earliest couple for a 2028 wedding in second place, with no warning. Correcting it didn't give them first hold back.
5. **Should letters that confirm a date wait while it's a day off?** Entering the day off told Bea "I'm not free", and in the same run told Ann "You still have first hold", since her deadline was lifted. Ann's deposit then got the booked letter. The photographer is warned, but only after the first of those letters has gone.
6. **Should a refund warning outlast the wedding day if the couple's letter was refused?** Bea had paid for a booked date, and the mail server refused her letter. Once the day passed, she counted as an old record, so the warning stopped with her deposit still in the sheet.
7. **Should there be a way to settle a letter by hand?** After a 502, the mail server answered 404 about that letter, where README.md asks for `unsent`. The holder got no notice, though a couple was ready. Withdrawing her held back the next couple's offer. Runs still exited with 1 after her row was deleted and the date had passed.
8. **Should a couple be told their standing again when a mistyped address is corrected?** Nothing went to the right address, as NOTES.md says, so neither the first nor the second holder had an answer to their inquiry.

Smaller things: a reminder on the wedding day said that the hold ended the day after, though it ends with the wedding day. A couple was offered first hold for tomorrow, though their three days' travel had already begun. `holds init` replaces a lost template without a word, and the next letter was signed "Your photographer". A ditto mark (`"`) in a notes column, on two rows of deposits.csv, is read as one quoted cell, and hides the second deposit.
