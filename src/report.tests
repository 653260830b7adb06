import ./ledger { Ledger }
import ./samples { asks, june }

test "each upcoming date lists its couples, with the holder first" {
  var ledger = Ledger()
  ledger.take_in(
    [
      asks("eve", 19, has_deposit: true),
      asks("fay", 19),
      asks("bea", 12, minute: 2, interest: :ready),
      asks("ann", 12, minute: 1, after: 1),
      asks("cat", 13, minute: 3),
      asks("old", 1),
    ],
    june(2),
  )
  now = june(2).start_of_day()
  utc = zone.Zone.new_utc()
  ledger.advance(now)
  expect standings(ledger, now, utc) == """
    Sat 2027-06-12  first hold   ANN (ann)  away 2027-06-12 to 2027-06-13; first_hold letter due
                    second hold  BEA (bea)  behind ann; ready to pay; second_hold letter due
    Sun 2027-06-13  second hold  CAT (cat)  behind ann; second_hold letter due
    Sat 2027-06-19  booked       EVE (eve)  booked letter due
                    unavailable  FAY (fay)  unavailable letter due

    """
  expect standings(ledger, june(20).start_of_day(), utc) == "No upcoming dates.\n"
}
