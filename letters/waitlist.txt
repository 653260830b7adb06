Subject: You're on the waiting list for {date}

Dear {couple},

Other couples asked earlier about {date}, or about a day that I'd need for travel, so you're on my waiting list. I'll write as soon as you move up.

Warm wishes,
Your photographer
