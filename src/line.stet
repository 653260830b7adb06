// Works out who is waiting behind whom. Nothing here changes anything.
part proofs/line

import ./couple { Couple }
import ./terms {
  asked_before, count_later, has_date, has_real_challenger, has_someone_ahead, in_line, is_pressed,
  is_pressing, share_a_day, would_pay,
}

// The order matters, since `report.standings` lists each date's couples in it.
pub table Standing | label: Str {
  booked           | "booked"
  first_hold       | "first hold"
  second_hold      | "second hold"
  waitlist         | "waiting list"
  unavailable      | "unavailable"
  lapsed           | "released"
  withdrawn        | "withdrawn"
  passed           | "passed"
}

// The earlier inquiry is ahead. In a tie, it's the one that reached the ledger first.
pub fn is_ahead(couples: [Couple], one: Size, other: Size) -> Bool {
  claim result == asked_before(couples, one, other)

  a = couples[one].inquiry.received
  b = couples[other].inquiry.received
  (a.date, a.time, one) < (b.date, b.time, other)
}

// Returns the couples' positions, with the earliest inquiry first.
pub fn in_order(couples: [Couple]) -> List<Size> {
  claim every at in result { at < couples.size }
  claim every at in 0..couples.size {
    any each in result { each == at }
  }

  claim every j in 0..result.size {
    every i in 0..j { asked_before(couples, result[i], result[j]) }
  }

  List.filled_by(couples.size, at => Size(at)).sorted_by(at => {
    received = couples[at].inquiry.received
    (received.date, received.time)
  })
}

// A couple who needs a day off, or one that's booked, is out of the line, and holds nobody up.
pub fn is_in_line(couples: [Couple], couple: Couple) -> Bool {
  claim result == in_line(couples, couple)

  couple.stage == :waiting and not couple.needs_day_off() and not needs_booked_day(couples, couple)
}

pub fn needs_booked_day(couples: [Couple], couple: Couple) -> Bool {
  couples.any(other => other.stage == :booked and other.clashes(couple))
}

// Returns the position of an earlier couple who is in line for one of the same days.
pub fn find_ahead(couples: [Couple], at: Size) -> Size? {
  claim (result is not none) == has_someone_ahead(couples, at)

  for other in 0..couples.size {
    if couples[other].clashes(couples[at])
        and is_ahead(couples, other, at)
        and is_in_line(couples, couples[other]) {
      return other
    }
  }

  none
}

// Returns the position of a couple who holds one of these days, other than this couple.
pub fn find_holder(couples: [Couple], at: Size) -> Size? {
  require at < couples.size
  claim (result is not none) == any other, rival in couples {
    other != at and has_date(rival) and share_a_day(rival, couples[at])
  }

  for other in 0..couples.size {
    if other != at and couples[other].holds() and couples[other].clashes(couples[at]) {
      return other
    }
  }

  none
}

// Whether someone who is ready to pay is waiting on this holder, either directly or behind other
// couples who are. Without the second, a couple who never decides could hold them up for good.
pub fn is_challenged(couples: [Couple], holder: Size) -> Bool {
  require holder < couples.size
  claim result == is_pressed(couples, couples[holder])

  var is_reached = List.filled(couples.size, false), to_visit: List<Size> = [holder]
  while to_visit.pop() is some(blocker) {
    // This is why a ready couple that the search finds is really waiting on the holder.
    invariant reached_wait_on(couples, holder, is_reached)
    invariant every it in to_visit { it < couples.size and (it == holder or is_reached[it]) }
    invariant every it in 0..couples.size {
      if it == holder or is_reached[it] {
        to_visit.has(it) or is_followed_up(couples, holder, is_reached, it, couples.size)
      }
    }

    for at, couple in couples {
      invariant is_followed_up(couples, holder, is_reached, blocker, at)
      invariant every it in 0..couples.size {
        if it != blocker and (it == holder or is_reached[it]) {
          to_visit.has(it) or is_followed_up(couples, holder, is_reached, it, couples.size)
        }
      }

      is_behind = not is_reached[at]
        and couple.clashes(couples[blocker])
        and (blocker == holder or is_ahead(couples, blocker, at))
        and is_in_line(couples, couple)
      if not is_behind { continue }
      if couple.is_ready() { return true }
      is_reached[at] = true
      to_visit.push(at)
    }
  }

  prove every at in 0..couples.size {
    if is_reached[at] { not is_pressing(couples, at) }
  } by {
    search_misses_nobody(couples, holder, is_reached, at)
  }

  false
}

pub fn standing(couples: [Couple], at: Size) -> Standing {
  match couples[at].stage {
    :booked => :booked
    :first => :first_hold
    :waiting if not is_in_line(couples, couples[at]) => :unavailable
    :waiting => if find_ahead(couples, at) is none { :second_hold } else { :waitlist }
    :lapsed => :lapsed
    :withdrawn => :withdrawn
    :passed => :passed
  }
}
