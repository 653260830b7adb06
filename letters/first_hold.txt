Subject: You have first hold on {date}

Dear {couple},

I'm delighted to say that you have first hold on {date}. A deposit makes the date yours. If another couple is ready to pay before then, I'll write and give you time to decide.

Warm wishes,
Your photographer
