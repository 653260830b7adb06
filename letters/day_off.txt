Subject: I'm not free on {date}

Dear {couple},

I'm sorry to say that I'm not free to photograph your wedding on {date}. If that changes, I'll let you know.

Warm wishes,
Your photographer
