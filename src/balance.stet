// The bottom line of a statement, in cents.

pub type Cents = Int where it >= 0

pub data Balance {
  charges_cents: Cents,
  credit_brought_forward_cents: Cents,
  credit_earned_cents: Cents,
  credit_used_cents: Cents,
  credit_expired_cents: Cents = 0,  // None expired on the statements that were saved without this.
  credit_carried_forward_cents: Cents,
  adjustments_cents: Int = 0,  // to earlier months
  due_cents: Cents,
  refund_cents: Cents = 0,
}

// Sets credit against the charges, as far as they go, starting with what was brought forward.
// What's left of that expires, and what's left of the month's own is kept for the next.
pub fn settle(charges: Cents, brought_forward: Cents, earned: Cents) -> Balance {
  claim (result.charges_cents, result.credit_brought_forward_cents, result.credit_earned_cents)
    == (charges, brought_forward, earned)
  claim 0 <= result.due_cents == charges - result.credit_used_cents
  claim result.adjustments_cents == 0 and result.refund_cents == 0

  // Each cent of credit goes one way, and nobody pays while they have some left or lose any.
  claim result.credit_used_cents + result.credit_expired_cents + result.credit_carried_forward_cents
    == brought_forward + earned
  claim result.due_cents == 0
    or (result.credit_carried_forward_cents == 0 and result.credit_expired_cents == 0)

  // No credit lasts a third month, and none expires in its first, or while newer credit is used.
  claim result.credit_carried_forward_cents <= earned
  claim result.credit_expired_cents == 0 or result.credit_carried_forward_cents == earned

  old_used = min(brought_forward, charges)
  new_used = min(earned, charges - old_used)
  Balance {
    charges_cents: charges,
    credit_brought_forward_cents: brought_forward,
    credit_earned_cents: earned,
    credit_used_cents: old_used + new_used,
    credit_expired_cents: brought_forward - old_used,
    credit_carried_forward_cents: earned - new_used,
    due_cents: charges - old_used - new_used,
  }
}

// Adds the adjustments to what the month itself costs. Credit is never set against them, and what
// they take below zero is refunded.
pub fn Balance.adjusted_by(self, cents: Int) -> Balance {
  claim result.due_cents - result.refund_cents == @charges_cents - @credit_used_cents + cents
  claim result.due_cents == 0 or result.refund_cents == 0
  claim result == Balance {
    ..self,
    adjustments_cents: cents,
    due_cents: result.due_cents,
    refund_cents: result.refund_cents,
  }

  net = @charges_cents - @credit_used_cents + cents
  Balance { ..self, adjustments_cents: cents, due_cents: max(0, net), refund_cents: max(0, -net) }
}

expect settle(500, 100, 150).due_cents == 250
expect settle(100, 100, 150) is Balance { due_cents: 0, credit_carried_forward_cents: 150, .. }

expect settle(30, 100, 150)
  is Balance { credit_expired_cents: 70, credit_carried_forward_cents: 150, .. }

expect settle(500, 100, 150).adjusted_by(-300) is Balance { due_cents: 0, refund_cents: 50, .. }
expect settle(0, 100, 150).adjusted_by(70) is Balance { due_cents: 70, credit_used_cents: 0, .. }
