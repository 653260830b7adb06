Subject: Your hold on {date} ends soon

Dear {couple},

Your first hold on {date} ends on {deadline}. If your deposit reaches me before then, the date is yours.

Warm wishes,
Your photographer
