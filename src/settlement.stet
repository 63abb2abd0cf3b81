// Settling corrections: the first statement that hasn't been issued takes up the difference that
// they made to the months before it.
import ./adjustment { Adjustment }
import ./balance { Cents }
import ./calendar { Day }
import ./statement { Records, Statement }

// The adjustments, oldest first, and the credit that the last billed month now carries.
data Reworked { adjustments: List<Adjustment>, credit: Cents }

// Works months out again as reissuing them would. `issued` has their statements in order, through
// the last that was issued, so it also has every adjustment that has been billed for them.
fn rework(records: Records, issued: [Statement]) -> Reworked {
  require not issued.is_empty()

  earlier = issued.flat_map(bill => bill.adjustments)
  var adjustments = List<Adjustment>()
  var credit: Cents = adjustment.billed_totals(issued[0], earlier).credit_brought_forward_cents
  for bill in issued {
    now = Statement(records, bill.first, bill.last, credit)
    if adjustment.between(bill, earlier, now) is some(it) { adjustments.push(it) }
    credit = now.balance.credit_carried_forward_cents
  }

  Reworked { adjustments, credit }
}

// As `statement.for_month`, once corrections have changed a billed day. `issued` has the statements
// from that day's until `since`, and `records` has to cover their months too.
pub fn for_month(records: Records, issued: [Statement], since: Day, last: Day) -> Statement {
  require not issued.is_empty(), since <= last

  Reworked { adjustments, credit } = rework(records, issued)
  var bill = statement.for_month(records, since, credit, last)
  if bill.first == since {
    bill.balance = bill.balance.adjusted_by(adjustments.sum(it => it.cents()))
    bill.adjustments = adjustments
  }

  bill
}
