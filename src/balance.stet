// The bottom line of a statement, in cents.

pub type Cents = Int where it >= 0

pub data Balance {
  charges_cents: Cents,
  credit_brought_forward_cents: Cents,
  credit_earned_cents: Cents,
  credit_used_cents: Cents,
  credit_carried_forward_cents: Cents,
  due_cents: Cents,
}

// Sets credit against the charges, as far as they go, and keeps the rest for the next month.
pub fn settle(charges: Cents, brought_forward: Cents, earned: Cents) -> Balance {
  claim (result.charges_cents, result.credit_brought_forward_cents, result.credit_earned_cents)
    == (charges, brought_forward, earned)
  claim 0 <= result.due_cents == charges - result.credit_used_cents

  // No credit is lost or used twice, and nobody pays while they have some left.
  claim result.credit_used_cents + result.credit_carried_forward_cents == brought_forward + earned
  claim result.due_cents == 0 or result.credit_carried_forward_cents == 0

  credit = brought_forward + earned
  used = min(credit, charges)
  Balance {
    charges_cents: charges,
    credit_brought_forward_cents: brought_forward,
    credit_earned_cents: earned,
    credit_used_cents: used,
    credit_carried_forward_cents: credit - used,
    due_cents: charges - used,
  }
}

expect settle(500, 100, 150).due_cents == 250
expect settle(100, 100, 150) is Balance { due_cents: 0, credit_carried_forward_cents: 150, .. }
