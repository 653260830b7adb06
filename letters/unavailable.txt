Subject: I'm no longer free on {date}

Dear {couple},

I'm sorry to say that I'm booked for another wedding on {date}, or too close to it to make the journey. If that changes, I'll let you know.

Warm wishes,
Your photographer
