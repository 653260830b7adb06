import ./samples { june }

type Day = Int where 1 <= it <= 30

data Drawn { one: Day, other: Day, weekdays: List<Weekday> }

fn between(one: Day, other: Day) -> Span {
  Span { first: june(min(one, other)), last: june(max(one, other)) }
}

test "the first day off is the one that a walk through the month finds" (
  drawn: List<Drawn>,
  one: Day,
  other: Day,
) {
  rows = drawn.map(it => DaysOff { span: between(it.one, it.other), weekdays: it.weekdays })
  var expected: Date? = none
  for day in reverse min(one, other)..=max(one, other) {
    weekday = day % 7 + 1  // 7 June 2027 is a Monday.
    is_off = drawn.any(it => {
      min(it.one, it.other) <= day <= max(it.one, it.other)
        and (it.weekdays.is_empty() or it.weekdays.has(weekday))
    })

    if is_off { expected = june(day) }
  }

  expect first_day_off(rows, between(one, other)) == expected
}
