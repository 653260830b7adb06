# Notes

## Open questions
- **Which calendar and mail server?** SPEC.md names none, so the command speaks a small JSON API to each. A real provider will need an adapter.
- **How long is a deadline?** Three days, unless the photographer chooses otherwise.

## Rules that must always hold
1. Two couples are never offered first hold on clashing dates, including travel days.
2. The earliest couple gets first refusal, and nobody jumps the line.
3. A couple's deadline starts only once their notice is confirmed sent, and they keep their hold until it has run out.
4. Each letter goes out at most once.
5. Reminders stop when a deposit arrives.
6. A letter is sent only while it's still true, however long the command hasn't run.
