// What each step of `take_in` and `advance` may change, and the lemmas that join those steps.
part of ledger

spec fn is_taken_in(was: Couple, couple: Couple, rows: [Inquiry], today: Date) -> Bool {
  couple.inquiry.id == was.inquiry.id
    and is_same_wedding(was, couple)
    and has_fair_stage(couple, today)
    and is_up_to_date(couple, rows, today)
}

spec fn only_promotes(before: [Couple], couples: [Couple]) -> Bool {
  before.size == couples.size and every at, was in before {
    couples[at] == Couple { ..was, stage: couples[at].stage }
      and (couples[at].stage == was.stage or (was.stage == :waiting and has_date(couples[at])))
  }
}

spec fn after_release(couples: [Couple], couple: Couple, now: Moment) -> Couple {
  is_due = couple.stage == :first and is_overdue(couple, now) and is_pressed(couples, couple)
  if is_due { Couple { ..couple, stage: :lapsed } } else { couple }
}

spec fn after_lifting(couples: [Couple], couple: Couple) -> Couple {
  is_needless = couple.stage == :first and not is_pressed(couples, couple)
  if is_needless { Couple { ..couple, deadline: none } } else { couple }
}

spec fn only_releases(before: [Couple], couples: [Couple], now: Moment) -> Bool {
  before.size == couples.size and every at, was in before {
    couples[at] == was
      or (was.stage == :first
        and is_overdue(was, now)
        and couples[at] == Couple { ..was, stage: :lapsed })
  }
}

spec fn only_lifts(before: [Couple], couples: [Couple]) -> Bool {
  before.size == couples.size and every at, was in before {
    couples[at] == was or (was.stage == :first and couples[at] == Couple { ..was, deadline: none })
  }
}

proof fn two_rounds_are_fair(
  start: [Couple],
  promoted: [Couple],
  released: [Couple],
  end: [Couple],
  now: Moment,
) {
  require every couple in start { couple.stage != :waiting or couple.deadline is none }
  require only_promotes(start, promoted) and nobody_jumped(start, promoted)
  require only_releases(promoted, released, now)
  require only_promotes(released, end) and nobody_jumped(released, end)
  require has_no_clash(end)
  claim nobody_jumped(start, end)

  prove every at in 0..start.size {
    if is_fairly_shut_out(start, promoted, at) { is_fairly_shut_out(start, end, at) }
  }

  prove every at in 0..start.size {
    if start[at].stage == :waiting
        and released[at].stage == :waiting
        and is_fairly_shut_out(released, end, at) {
      is_fairly_shut_out(start, end, at)
    }
  }
}

proof fn lifting_keeps_the_line(start: [Couple], before: [Couple], couples: [Couple]) {
  require only_lifts(before, couples)
  require nobody_jumped(start, before) and nobody_waits_in_vain(before)
  claim nobody_jumped(start, couples)
  claim nobody_waits_in_vain(couples)
}

// Whether the inquiries are the same, nobody has joined the line, and no booking has gone.
spec fn line_only_shrinks(before: [Couple], couples: [Couple]) -> Bool {
  before.size == couples.size and every at, was in before {
    couples[at].inquiry == was.inquiry
      and (couples[at].stage != :waiting or was.stage == :waiting)
      and (was.stage != :booked or couples[at].stage == :booked)
  }
}

proof fn pressure_only_eases(before: [Couple], couples: [Couple]) {
  require line_only_shrinks(before, couples)
  claim every at in 0..before.size {
    if is_pressed(couples, couples[at]) { is_pressed(before, before[at]) }
  }

  prove every at in 0..before.size {
    if is_pressing(couples, at) { is_pressing(before, at) }
  } by {
    was_pressing(before, couples, at)
  }
}

proof fn was_pressing(before: [Couple], couples: [Couple], at: Int) {
  require line_only_shrinks(before, couples) and is_pressing(couples, at)
  decreases count_later(couples, at)
  claim is_pressing(before, at)

  prove every other in 0..couples.size {
    if asked_before(couples, at, other) and is_pressing(couples, other) {
      is_pressing(before, other)
    }
  } by {
    was_pressing(before, couples, other)
  }
}
