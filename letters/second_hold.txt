Subject: You have second hold on {date}

Dear {couple},

Another couple has first refusal on {date}, or on a day that I'd need for travel, so you have second hold. Once I know that you're ready to pay, I give them a deadline, and if they step aside the date comes to you.

Warm wishes,
Your photographer
