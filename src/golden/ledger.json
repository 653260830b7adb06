{"couples":[
{"inquiry":{"id":"c0","names":"C0","email":"c0@example.com","received":"2020-01-01T09:00:00","date":"2027-06-17","span":{"first":"2027-06-16","last":"2027-06-18"},"interest":"asking","has_deposit":false},"stage":"lapsed","sent":[{"kind":"first_hold","at":"2026-12-01T05:14:33.409362Z"},{"kind":"check_in","at":"2026-12-10T05:14:33.453294Z"},{"kind":"notice","at":"2026-12-12T05:14:33.465424Z"},{"kind":"released","at":"2026-12-16T05:14:33.502496Z"}],"deadline":{"start":"2026-12-12T05:14:33.465424Z","days":3}},
{"inquiry":{"id":"c1","names":"C1","email":"c1@example.com","received":"2020-01-01T09:03:00","date":"2027-06-16","span":{"first":"2027-06-16","last":"2027-06-16"},"interest":"asking","has_deposit":false},"stage":"first","sent":[{"kind":"second_hold","at":"2026-12-01T05:14:33.412316Z"},{"kind":"first_hold","at":"2026-12-16T05:14:33.503696Z"},{"kind":"check_in","at":"2026-12-27T05:14:33.537722Z"}]},
{"inquiry":{"id":"c2","names":"C2","email":"c2@example.com","received":"2020-01-01T09:03:00","date":"2027-06-18","span":{"first":"2027-06-18","last":"2027-06-18"},"interest":"asking","has_deposit":false},"stage":"waiting","sent":[{"kind":"waitlist","at":"2026-12-01T05:14:33.413737Z"},{"kind":"second_hold","at":"2026-12-16T05:14:33.505342Z"}],"unconfirmed":{"id":"dbb4d271-9c67-46a7-9a2b-24bb9115c226","kind":"unavailable","at":"2027-01-06T05:14:33.565194Z","days":3}},
{"inquiry":{"id":"c3","names":"C3","email":"c3@example.com","received":"2020-01-01T09:00:00","date":"2027-06-18","span":{"first":"2027-06-18","last":"2027-06-18"},"interest":"ready","has_deposit":true},"stage":"booked","sent":[{"kind":"second_hold","at":"2026-12-01T05:14:33.415848Z"},{"kind":"first_hold","at":"2026-12-16T05:14:33.507134Z"},{"kind":"notice","at":"2026-12-16T05:14:33.508795Z"},{"kind":"reminder","at":"2026-12-18T05:14:33.519452Z"},{"kind":"deadline_lifted","at":"2026-12-27T05:14:33.539569Z"},{"kind":"booked","at":"2027-01-08T05:14:33.574050Z"}]},
{"inquiry":{"id":"c4","names":"C4","email":"c4@example.com","received":"2020-01-01T09:02:00","date":"2027-07-19","span":{"first":"2027-07-18","last":"2027-07-19"},"interest":"asking","has_deposit":false},"stage":"first","sent":[{"kind":"first_hold","at":"2027-01-08T05:14:33.575691Z"}]}]}
