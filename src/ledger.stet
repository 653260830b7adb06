// Who holds which days. Only this module can change that.
import time { Date }
import ./couple { Couple }
import ./inquiry { Inquiry }
import ./line

pub type Ledger { pub readonly couples: List<Couple> = [] }

pub fn Ledger.new(inquiries: [Inquiry]) -> Ledger {
  Ledger {
    couples: inquiries.map(inquiry => Couple {
      inquiry,
      stage: if inquiry.interest == :withdrawn { :withdrawn } else { :waiting },
    }),
  }
}

// Ends the holds that are over, and gives the free days to whoever is next.
pub fn Ledger.advance(edit self, today: Date) {
  for edit couple in @couples {
    if couple.stage is :waiting | :first and couple.is_over(today) { couple.stage = :passed }
  }

  @promote()
}

// Goes in the order of the line, since a booking can clear the way for those behind it.
fn Ledger.promote(edit self) {
  for at in line.in_order(@couples) { @promote_if_next(at) }
}

fn Ledger.promote_if_next(edit self, at: Size) {
  if @couples[at].stage == :waiting
      and line.find_holder(@couples, at) is none
      and line.find_ahead(@couples, at) is none {
    @couples[at].stage = if @couples[at].inquiry.has_deposit { :booked } else { :first }
  }
}
