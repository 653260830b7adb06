Subject: {date} is yours

Dear {couple},

Thank you for your deposit. {date} is booked, and I can't wait to photograph your wedding.

Warm wishes,
Your photographer
