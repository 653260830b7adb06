Subject: Still thinking about {date}?

Dear {couple},

You still have first hold on {date}, and a deposit makes it yours. If you have any questions, or your plans have changed, do let me know.

Warm wishes,
Your photographer
