# Reviews

## 2027-01-08, at ffbfda0
I found one small bug. No hold, deadline or letter broke a rule, apart from the gaps listed for the owner below.

I ran the built program against a stand-in calendar and mail server, and let time pass by moving back the times in ledger.json. The clock itself wasn't changed. I tried:
- `pay_by` entered, shortened and blanked, before and after a reminder, with a new address, with two holders in one couple's way, in the years 0 and 9999, and where the clocks change at midnight.
- Sheets with odd line endings, quotes, columns, names and times. Files that were lost, cut short, linked or edited during a run, an older ledger, one couple entered twice, and a folder inside another.
- Some 35 kinds of reply from the mail server, redirects, dropped connections and no reply at all. No letter went again unless it had been refused.
- Three runs at once, killed at random, 60 times over. None of the 244 letters went twice.
- 2,000 inquiries with travel, spread out and all on one date. The first run took 12 to 13 s, and the next about 0.1 s.

### Bug
**1. A warning about a withdrawn couple goes on after their row is gone, so every run exits with 1.**
- Input: start with `ann,2027-01-01 10:00,Ann,ann@example.com,2030-06-15,,` and `holds run`. Set her status to `withdrawn`, and run. She comes back, so blank it, and run, which rightly warns that she needs a new id. Now change her row's id to `ann2`, or delete the row, and run again.
- Right answer: no warning, and exit 0. NOTES.md says that a row can be deleted once a run has seen it withdrawn, and nothing in the sheets is left to put right.
- What it did: each `run` and `status` exits with 1, and says `ann has given up their hold. Set their status back to withdrawn, and add a row with a new id.` There's no such row, and after the change of id she already has first hold as `ann2`. Typing the old row back in, as withdrawn, ended it.

### For the owner to decide
I saw each of these. They look deliberate, or could fairly be wanted, but can hurt a couple. The worst come first.
1. **Should `holds init` refuse to replace a lost travel.csv or deposits.csv?** It puts in an empty one without a word, and the run's message before it is only "no such file or folder". After that, a couple was offered first hold on another's travel day, and a holder whose deposit no run had yet seen was released. Both runs exited with 0. README.md gives this limit only for days_off.csv.
2. **Should a column such as `Pay_By` or `pay by` be a mistake?** It's ignored, so a holder with nine days still agreed counts as released once the notice's days are up, with no warning.
3. **Should a couple keep the time that their reminder gave them?** One was told that a deposit by 23:59 that day would keep the date. Their `pay_by` was then blanked, and the next run released them that morning. Deleting the cell by accident does the same.
4. **Should a hold wait to be released until its challenger can use it?** Bea needed Ann's Saturday and Cat's Sunday. Ann had 20 days by her `pay_by`, but Cat was released after three. Ann then paid, so Bea was shut out, and Sunday stayed empty.
5. **Should a release be undone if its letter hasn't gone?** A holder's `pay_by` was entered while the run waited for the calendar. The run read the sheets again, but still sent the released letter, and exited with 0. A deposit entered at that moment gets only the refund warning.
6. **Should a row that has joined the header be a mistake?** That happens when it's added to a header with no final newline. A deposit went unseen, and its holder counted as released. A first inquiry went unanswered, with "No upcoming dates." Neither gave a warning.
7. **Should a deposit with a blank amount count?** `ann,` booked the date and told the next couple that it was gone. Removing the row then stops every run, until it's put back or Ann is withdrawn.
8. **Should any stuck letter to a withdrawn couple hold back the others' letters?** A queued waitlist letter did. The holder got no reminder and was released, and neither they nor the next couple was told. The warning names only the stuck letter.
9. **Should there be a warning when a deadline outlasts the challenger's wedding?** A couple who had paid for the 18th, with two days' travel after it, was left waiting on a deadline of the 19th. Only the holder's own wedding day is checked.
10. **Should two rows with the same names, address and date be pointed out?** With the second marked ready, the couple was told that another couple was ready to pay, was released, and was then offered the date again.
11. **Should a `pay_by` that's too soon to count be pointed out?** This goes with the first open question in NOTES.md. Only the deadline in the standings shows that the day was ignored. As for the second question, a couple who'd had their reminder got none before their agreed day, so the last date that they had in writing was the old one.
12. **Can the mail server call back a queued letter?** A queued reminder went after the couple had paid, as README.md says it can.

Smaller things: once a released couple is set to withdrawn, as the refund warning asks, the standings no longer show the deadline that ended their hold. A check-in that's only held back by a day off is reported as skipped and out of date, and is sent later. A run in a second, empty folder clears the calendar. A sheet or ledger that's a link to somewhere outside the folder stops the run. A mail server that never answers costs 10 s for each couple with a letter due, on every run.
