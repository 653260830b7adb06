Subject: I've released your hold on {date}

Dear {couple},

The deadline has passed without a deposit, so I've released your hold on {date}. Thank you for thinking of me, and I hope that you have a wonderful day.

Warm wishes,
Your photographer
