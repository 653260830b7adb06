import ./inquiry { Span }
import ./ledger { Ledger }
import ./samples { asks, june }

test "each upcoming date lists its couples, with the holder first" {
  var ledger = Ledger()
  ledger.take_in(
    [
      asks("eve", 19, has_deposit: true),
      asks("fay", 19),
      asks("bea", 12, minute: 2, interest: :ready),
      asks("ann", 12, minute: 1, after: 1),
      asks("cat", 13, minute: 3),
      asks("old", 1),
    ],
    june(2),
  )
  now = june(2).start_of_day()
  utc = zone.Zone.new_utc()
  ledger.advance(now)
  expect standings(ledger, [], now, utc) == """
    Sat 2027-06-12  first hold   ANN (ann)  away 2027-06-12 to 2027-06-13; first_hold letter due
                    second hold  BEA (bea)  behind ann; ready to pay; second_hold letter due
    Sun 2027-06-13  second hold  CAT (cat)  behind ann; second_hold letter due
    Sat 2027-06-19  booked       EVE (eve)  booked letter due
                    unavailable  FAY (fay)  unavailable letter due

    """
  expect standings(ledger, [], june(20).start_of_day(), utc) == "No upcoming dates.\n"
}

test "days off come before their first date's couples, until their last day has passed" {
  var ledger = Ledger()
  ledger.take_in([asks("ann", 12), asks("bea", 5)], june(2))
  ledger.advance(june(2).start_of_day())
  days_off = [
    DaysOff {
      span: Span { first: june(12), last: june(22) },
      weekdays: [1, 2],
      reason: "Teaching",
    },
    DaysOff { span: Span { first: june(20), last: june(20) } },
    DaysOff { span: Span { first: june(12), last: june(13) }, weekdays: [7] },
    DaysOff { span: Span { first: june(1), last: june(2) }, reason: "Rome" },
    DaysOff { span: Span { first: june(1), last: june(1) }, reason: "Dentist" },
  ]
  utc = zone.Zone.new_utc()
  expect standings(ledger, days_off, june(2).start_of_day(), utc) == """
    Tue 2027-06-01  day off     Rome       to 2027-06-02
    Sat 2027-06-05  first hold  BEA (bea)  first_hold letter due
    Sat 2027-06-12  day off     Teaching   to 2027-06-22; Mon Tue only
                    day off                to 2027-06-13; Sun only
                    first hold  ANN (ann)  first_hold letter due
    Sun 2027-06-20  day off

    """
  expect standings(ledger, days_off, june(22).start_of_day(), utc)
    == "Sat 2027-06-12  day off  Teaching  to 2027-06-22; Mon Tue only\n"
  expect standings(ledger, days_off, june(23).start_of_day(), utc) == "No upcoming dates.\n"
}
