// What each step of `take_in` and `advance` may change, and the lemmas that join those steps.
part of ledger

// What's true of each couple once `take_in` has dealt with their row, or with its absence.
spec fn is_taken_in(was: Couple, couple: Couple, rows: [Inquiry], today: Date) -> Bool {
  couple.inquiry.id == was.inquiry.id
    and is_same_wedding(was, couple)
    and has_fair_stage(couple, today)
    and is_up_to_date(couple, rows, today)
    and is_deadline_as_told(was, couple)
    and is_offer_kept(was, couple, rows, today)
    and (was.stage != :booked
      or couple.inquiry.date >= today
      or couple.stage == :booked
      or couple.inquiry.interest == :withdrawn)
    and (was.stage is not :lapsed | :withdrawn or not has_date(couple))
}

// Whether the only changes are to waiting couples and first holders whose weddings have passed.
spec fn only_passes(before: [Couple], couples: [Couple], today: Date) -> Bool {
  before.size == couples.size and every at, was in before {
    couples[at] == was
      or (was.stage is :waiting | :first
        and (was.inquiry.date < today or was.inquiry.span.last < today)
        and couples[at] == Couple { ..was, stage: :passed })
  }
}

spec fn is_bookable(couples: [Couple], at: Int, now: Moment) -> Bool {
  payer = couples.get(at) else return false
  payer.stage == :waiting
    and payer.inquiry.has_deposit
    and not needs_day_off(payer)
    and not has_someone_ahead(couples, at)
    and every other in couples {
      if has_date(other) and share_a_day(other, payer) {
        other.stage == :first and is_overdue(other, now)
      }
    }
}

spec fn after_giving_way(couple: Couple, payer: Couple, now: Moment) -> Couple {
  is_due = couple.stage == :first and is_overdue(couple, now) and share_a_day(couple, payer)
  if is_due { Couple { ..couple, stage: :lapsed } } else { couple }
}

spec fn books_one(before: [Couple], couples: [Couple], payer: Int, now: Moment) -> Bool {
  0 <= payer < before.size and before.size == couples.size and every at, was in before {
    couples[at]
      == if at == payer {
        Couple { ..was, stage: :booked }
      } else {
        after_giving_way(was, before[payer], now)
      }
  }
}

// Whether the only changes are new bookings, and the release of overdue holds on their days.
spec fn only_books(before: [Couple], couples: [Couple], now: Moment) -> Bool {
  before.size == couples.size and every at, was in before {
    couples[at] == Couple { ..was, stage: couples[at].stage }
      and (couples[at].stage == was.stage
        or (was.stage == :waiting
          and was.inquiry.has_deposit
          and not needs_day_off(was)
          and couples[at].stage == :booked)
        or (was.stage == :first
          and is_overdue(was, now)
          and couples[at].stage == :lapsed
          and is_newly_booked_over(before, couples, was)))
  }
}

spec fn is_newly_booked_over(before: [Couple], couples: [Couple], holder: Couple) -> Bool {
  before.size == couples.size and any at, was in before {
    was.stage == :waiting and couples[at].stage == :booked and share_a_day(was, holder)
  }
}

spec fn no_payer_is_next(couples: [Couple]) -> Bool {
  every at, couple in couples {
    if couple.stage == :waiting and couple.inquiry.has_deposit and not needs_day_off(couple) {
      is_day_taken(couples, couple) or has_someone_ahead(couples, at)
    }
  }
}

spec fn only_promotes(before: [Couple], couples: [Couple]) -> Bool {
  before.size == couples.size and every at, was in before {
    couples[at] == Couple { ..was, stage: couples[at].stage }
      and (couples[at].stage == was.stage
        or (was.stage == :waiting and not needs_day_off(was) and couples[at].stage == :first))
  }
}

spec fn after_release(couples: [Couple], couple: Couple, now: Moment) -> Couple {
  is_due = couple.stage == :first and is_overdue(couple, now) and is_pressed(couples, couple)
  if is_due { Couple { ..couple, stage: :lapsed } } else { couple }
}

spec fn after_lifting(couples: [Couple], couple: Couple) -> Couple {
  is_needless = couple.stage == :first and not is_pressed(couples, couple)
  if is_needless { Couple { ..couple, deadline: none } } else { couple }
}

spec fn only_releases(before: [Couple], couples: [Couple], now: Moment) -> Bool {
  before.size == couples.size and every at, was in before {
    couples[at] == was
      or (was.stage == :first
        and is_overdue(was, now)
        and couples[at] == Couple { ..was, stage: :lapsed })
  }
}

spec fn only_lifts(before: [Couple], couples: [Couple]) -> Bool {
  before.size == couples.size and every at, was in before {
    couples[at] == was or (was.stage == :first and couples[at] == Couple { ..was, deadline: none })
  }
}

proof fn booking_is_fair(
  start: [Couple],
  before: [Couple],
  couples: [Couple],
  payer: Int,
  now: Moment,
) {
  require only_books(start, before, now) and nobody_jumped(start, before)
  require is_bookable(before, payer, now) and books_one(before, couples, payer, now)
  claim nobody_jumped(start, couples)
  claim every at in 0..before.size {
    if asked_before(before, at, payer) and not is_bookable(before, at, now) {
      not is_bookable(couples, at, now)
    }
  }

  prove every at in 0..start.size {
    if is_fairly_shut_out(start, before, at) { is_fairly_shut_out(start, couples, at) }
  }

  prove every at in 0..start.size {
    if before[at].stage == :waiting and not in_line(before, before[at]) {
      is_fairly_shut_out(start, before, at)
    }
  }

  prove every at in 0..start.size {
    if asked_before(before, at, payer) and in_line(before, before[at]) {
      in_line(couples, couples[at])
    }
  }

  prove every at in 0..start.size {
    if asked_before(before, at, payer) and has_someone_ahead(before, at) {
      has_someone_ahead(couples, at)
    }
  }
}

proof fn two_rounds_are_fair(
  start: [Couple],
  booked: [Couple],
  released: [Couple],
  end: [Couple],
  now: Moment,
) {
  require every couple in start { couple.stage != :waiting or couple.deadline is none }
  require only_books(start, booked, now) and nobody_jumped(start, booked)
  require only_releases(booked, released, now)
  require only_promotes(released, end) and nobody_jumped(released, end)
  require has_no_clash(end)
  claim nobody_jumped(start, end)

  prove every at in 0..start.size {
    if is_fairly_shut_out(start, booked, at) { is_fairly_shut_out(start, end, at) }
  }

  prove every at in 0..start.size {
    if start[at].stage == :waiting
        and released[at].stage == :waiting
        and is_fairly_shut_out(released, end, at) {
      is_fairly_shut_out(start, end, at)
    }
  }
}

proof fn lifting_keeps_the_line(start: [Couple], before: [Couple], couples: [Couple]) {
  require only_lifts(before, couples)
  require nobody_jumped(start, before) and nobody_waits_in_vain(before)
  claim nobody_jumped(start, couples)
  claim nobody_waits_in_vain(couples)
}

// Whether the inquiries are the same, nobody has joined the line, and no booking has gone.
spec fn line_only_shrinks(before: [Couple], couples: [Couple]) -> Bool {
  before.size == couples.size and every at, was in before {
    couples[at].inquiry == was.inquiry
      and (couples[at].stage != :waiting or was.stage == :waiting)
      and (was.stage != :booked or couples[at].stage == :booked)
  }
}

proof fn pressure_only_eases(before: [Couple], couples: [Couple]) {
  require line_only_shrinks(before, couples)
  claim every at in 0..before.size {
    if is_pressed(couples, couples[at]) { is_pressed(before, before[at]) }
  }

  prove every at in 0..before.size {
    if is_pressing(couples, at) { is_pressing(before, at) }
  } by {
    was_pressing(before, couples, at)
  }
}

proof fn was_pressing(before: [Couple], couples: [Couple], at: Int) {
  require line_only_shrinks(before, couples) and is_pressing(couples, at)
  decreases count_later(couples, at)
  claim is_pressing(before, at)

  prove every other in 0..couples.size {
    if asked_before(couples, at, other) and is_pressing(couples, other) {
      is_pressing(before, other)
    }
  } by {
    was_pressing(before, couples, other)
  }
}

// Whether the bookings are the same, and everyone who was waiting still is, or has first hold.
spec fn shuts_nobody_out(before: [Couple], couples: [Couple]) -> Bool {
  before.size == couples.size and every at, was in before {
    couples[at].inquiry == was.inquiry
      and (couples[at].stage == :booked) == (was.stage == :booked)
      and (was.stage != :waiting or couples[at].stage is :waiting | :first)
  }
}

proof fn releases_are_wanted(start: [Couple], booked: [Couple], end: [Couple], now: Moment) {
  require only_books(start, booked, now) and shuts_nobody_out(booked, end)
  require has_no_clash(booked)
  claim every at, was in start {
    if is_newly_booked_over(start, booked, was) or is_pressed(booked, booked[at]) {
      is_pressed(start, was) and is_hold_wanted(start, end, was)
    }
  }

  pressure_only_eases(start, booked)
  prove every at, was in start {
    if was.stage == :waiting and booked[at].stage == :booked {
      is_pressing(start, at) and stands_to_gain(start, end, at)
    }
  }

  prove every at in 0..start.size {
    if is_pressing(booked, at) { stands_to_gain(start, end, at) }
  } by {
    challenger_stays(start, booked, end, at)
  }
}

proof fn challenger_stays(start: [Couple], booked: [Couple], end: [Couple], at: Int) {
  require line_only_shrinks(start, booked) and shuts_nobody_out(booked, end)
  require is_pressing(booked, at)
  decreases count_later(booked, at)
  claim stands_to_gain(start, end, at)

  prove every other in 0..booked.size {
    if asked_before(booked, at, other) and is_pressing(booked, other) {
      stands_to_gain(start, end, other)
    }
  } by {
    challenger_stays(start, booked, end, other)
  }
}
