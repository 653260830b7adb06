Subject: You have {days} to decide about {date}

Dear {couple},

Another couple is ready to pay, and is waiting on your decision about {date}. You still have first refusal: if your deposit reaches me within {days} of this letter, the date is yours. After that I'll release your hold.

Warm wishes,
Your photographer
