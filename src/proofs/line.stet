// Why the search in `is_challenged` finds a ready couple just when one is waiting on the holder.
part of line

// Each couple that has been reached is in line and isn't ready, but would pass on the pressure of
// one who is.
spec fn reached_wait_on(couples: [Couple], holder: Int, is_reached: [Bool]) -> Bool {
  0 <= holder < couples.size and is_reached.size == couples.size and every at, couple in couples {
    if is_reached[at] {
      in_line(couples, couple)
        and not would_pay(couple)
        and (is_pressed(couples, couples[holder]) or not is_pressing(couples, at))
    }
  }
}

// Of the first `count` couples, each who waits directly on `blocker` has been reached.
spec fn is_followed_up(
  couples: [Couple],
  holder: Int,
  is_reached: [Bool],
  blocker: Int,
  count: Int,
) -> Bool {
  0 <= blocker < couples.size and is_reached.size == couples.size and every at, couple in couples {
    if at < count
        and share_a_day(couple, couples[blocker])
        and (blocker == holder or asked_before(couples, blocker, at))
        and in_line(couples, couple) {
      is_reached[at]
    }
  }
}

proof fn search_misses_nobody(couples: [Couple], holder: Int, is_reached: [Bool], at: Int) {
  require reached_wait_on(couples, holder, is_reached)
  require every it in 0..couples.size {
    if is_reached[it] {
      is_followed_up(couples, holder, is_reached, it, couples.size)
    }
  }

  require 0 <= at < couples.size and is_reached[at]
  decreases count_later(couples, at)
  claim not is_pressing(couples, at)

  prove every other in 0..couples.size {
    if asked_before(couples, at, other) and is_reached[other] { not is_pressing(couples, other) }
  } by {
    search_misses_nobody(couples, holder, is_reached, other)
  }
}

// However long the chain of couples through whom a holder is pressed, it ends at one who could pay.
pub proof fn pressure_has_a_source(couples: [Couple]) {
  claim every holder in couples {
    if is_pressed(couples, holder) { has_real_challenger(couples) }
  }

  prove every at in 0..couples.size {
    if is_pressing(couples, at) { has_real_challenger(couples) }
  } by {
    chain_ends(couples, at)
  }
}

proof fn chain_ends(couples: [Couple], at: Int) {
  require is_pressing(couples, at)
  decreases count_later(couples, at)
  claim has_real_challenger(couples)

  prove every other in 0..couples.size {
    if asked_before(couples, at, other) and is_pressing(couples, other) {
      has_real_challenger(couples)
    }
  } by {
    chain_ends(couples, other)
  }
}
