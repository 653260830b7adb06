Subject: There's no longer a deadline for {date}

Dear {couple},

Nobody is now waiting to pay, so the deadline that I gave you no longer applies. You still have first hold on {date}.

Warm wishes,
Your photographer
