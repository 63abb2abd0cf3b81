// Settling corrections: the first statement that hasn't been issued takes up the difference that
// they made to the months before it.
import ./adjustment { Adjustment, billed_cents, billed_credit }
import ./balance { Cents }
import ./calendar { Day, month_of }
import ./statement { Records, Statement, charges_between, credit_between }
import ./yard { Log }

// The credit that these statements' months would leave by this log, if they began with `credit`.
spec fn credit_after(log: Log, months: [Statement], credit: Int) -> Int {
  month = months.last() else return credit
  earned = credit_between(log, month.first, month.last)
  brought_forward = credit_after(log, months[..months.size - 1], credit)
  min(earned, max(0, brought_forward + earned - charges_between(log, month.first, month.last)))
}

// What they would cost in all.
spec fn cost_of(log: Log, months: [Statement], credit: Int) -> Int {
  month = months.last() else return 0
  earlier = months[..months.size - 1]
  usable = credit_after(log, earlier, credit) + credit_between(log, month.first, month.last)
  cost_of(log, earlier, credit) + max(0, charges_between(log, month.first, month.last) - usable)
}

spec fn adjustments_on(issued: [Statement]) -> [Adjustment] {
  issued.flat_map(bill => bill.adjustments)
}

// The credit that the first of these months brought forward, as it has been billed.
spec fn opening_credit(issued: [Statement]) -> Int {
  first = issued.first() else return 0
  billed_credit(first, adjustments_on(issued))
}

// What has been billed for these months, with these adjustments too, is what the log says they
// cost. So no difference is left out, or billed or refunded twice.
spec fn is_settled(log: Log, issued: [Statement], adjustments: [Adjustment]) -> Bool {
  issued.sum(bill => billed_cents(bill, adjustments_on(issued))) + adjustments.sum(it => it.net())
    == cost_of(log, issued, opening_credit(issued))
}

// The adjustments, oldest first, and the credit that the last billed month now carries.
data Reworked { adjustments: List<Adjustment>, credit: Cents }

// Works months out again as reissuing them would. `issued` has their statements in order, through
// the last that was issued, so it also has every adjustment that has been billed for them.
fn rework(records: Records, issued: [Statement]) -> Reworked {
  require not issued.is_empty()
  claim is_settled(records.yard.log, issued, result.adjustments)
  claim result.credit == credit_after(records.yard.log, issued, opening_credit(issued))

  earlier = issued.flat_map(bill => bill.adjustments)
  var adjustments = List<Adjustment>()
  var credit: Cents = adjustment.billed_totals(issued[0], earlier).credit_brought_forward_cents
  for at, bill in issued {
    invariant credit == credit_after(records.yard.log, issued[..at], opening_credit(issued))
    invariant issued[..at].sum(it => billed_cents(it, earlier)) + adjustments.sum(it => it.net())
      == cost_of(records.yard.log, issued[..at], opening_credit(issued))

    now = Statement(records, bill.first, bill.last, credit)
    if adjustment.between(bill, earlier, now) is some(it) { adjustments.push(it) }
    credit = now.balance.credit_carried_forward_cents
  }

  Reworked { adjustments, credit }
}

// As `statement.for_month`, once corrections have changed a billed day. `issued` has the statements
// from that day's until `since`, and `records` has to cover their months too.
pub fn for_month(records: Records, issued: [Statement], since: Day, last: Day) -> Statement {
  require not issued.is_empty(), since <= last
  spec log = records.yard.log
  spec carried = credit_after(log, issued, opening_credit(issued))
  claim result.last == last
  claim every day: Day {
    (result.first <= day) == (since <= day and month_of(last) <= month_of(day))
  }

  claim every id: Text {
    every day: Day {
      is_wanted = since <= day <= last and month_of(day) == month_of(last)
      result.times_listed(id, day) == if is_wanted { records.times_on_clock(id, day) } else { 0 }
    }
  }

  claim result.explains(records)
  claim result.adds_up(log, statement.credit_left(log, since, carried, last))

  // The first month settles the whole difference, and no later one has any of it.
  claim if result.first == since {
    is_settled(log, issued, result.adjustments)
  } else {
    result.adjustments.is_empty()
  }

  Reworked { adjustments, credit } = rework(records, issued)
  var bill = statement.for_month(records, since, credit, last)
  if bill.first == since {
    bill.balance = bill.balance.adjusted_by(adjustments.sum(it => it.cents()))
    bill.adjustments = adjustments
  }

  bill
}
