// What each step of `Ledger.advance` may change, and the lemmas that join those steps.
part of ledger

spec fn only_promotes(before: [Couple], couples: [Couple]) -> Bool {
  before.size == couples.size and every at, was in before {
    couples[at] == Couple { ..was, stage: couples[at].stage }
      and (couples[at].stage == was.stage or (was.stage == :waiting and has_date(couples[at])))
  }
}

spec fn only_releases(before: [Couple], couples: [Couple], now: Moment) -> Bool {
  before.size == couples.size and every at, was in before {
    couples[at] == was
      or (was.stage == :first
        and is_overdue(was, now)
        and couples[at] == Couple { ..was, stage: :lapsed })
  }
}

spec fn only_lifts(before: [Couple], couples: [Couple]) -> Bool {
  before.size == couples.size and every at, was in before {
    couples[at] == was or (was.stage == :first and couples[at] == Couple { ..was, deadline: none })
  }
}

proof fn two_rounds_are_fair(
  start: [Couple],
  promoted: [Couple],
  released: [Couple],
  end: [Couple],
  now: Moment,
) {
  require every couple in start { couple.stage != :waiting or couple.deadline is none }
  require only_promotes(start, promoted) and nobody_jumped(start, promoted)
  require only_releases(promoted, released, now)
  require only_promotes(released, end) and nobody_jumped(released, end)
  require has_no_clash(end)
  claim nobody_jumped(start, end)

  prove every at in 0..start.size {
    if is_fairly_shut_out(start, promoted, at) { is_fairly_shut_out(start, end, at) }
  }

  prove every at in 0..start.size {
    if start[at].stage == :waiting
        and released[at].stage == :waiting
        and is_fairly_shut_out(released, end, at) {
      is_fairly_shut_out(start, end, at)
    }
  }
}

proof fn lifting_keeps_the_line(start: [Couple], before: [Couple], couples: [Couple]) {
  require only_lifts(before, couples)
  require nobody_jumped(start, before) and nobody_waits_in_vain(before)
  claim nobody_jumped(start, couples)
  claim nobody_waits_in_vain(couples)
}
