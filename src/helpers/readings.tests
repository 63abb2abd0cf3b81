// Turns the server's replies into short values, which scenes compare with what they expect.
import json
import server/scenarios { Reply }
import ./model
import ./steps { Cast }

// The status and the error's code, as in "409 taken".
pub fn refusal(reply: Reply) -> Text { "{reply.status()} {reply.text_at("error")}" }

pub fn is_overfull(reply: Reply) -> Bool {
  reply.status() == 409 and reply.contains("has room for")
}

// Describes a car's orders, as in "8 dock".
pub fn orders_of(cast: Cast, car: Str) -> List<Text> {
  cast.read(car).orders.map(it => "{it.date.day} {it.siding}")
}

// Describes a car's days after the one on which it arrived.
pub fn days_of(cast: Cast, car: Str) -> List<Text> {
  days = json.decode<model.Clock>(cast.buyer.get(car).body).days
  days[1..].map(line => "{line.date.day} {line.status} {line.reason}")
}

// A statement's charges, its credit from brought forward to carried forward, and what's due.
pub fn totals(reply: Reply, at: Str = "") -> List<Int> {
  credits = ["brought_forward", "earned", "used", "expired", "carried_forward"]
  names = ["charges"] + credits.map(name => "credit_{name}") + ["due"]
  names.map(name => reply.int_at("{at}{name}_cents"))
}

// A statement's adjustments in all, what's due and the refund.
pub fn bottom_line(reply: Reply, at: Str = "") -> List<Int> {
  ["adjustments", "due", "refund"][..].map(name => reply.int_at("{at}{name}_cents"))
}

// Describes a statement's adjustments. Each has a line for its month, with its charges, its credit
// from brought forward to carried forward and its cents, and then one for each car and day.
pub fn adjustments_on(cast: Cast, month: Str) -> List<Text> {
  var lines = List<Text>()
  for it in json.decode<List<model.Adjustment>>(cast.statement(month).json_at("adjustments")) {
    lines.push(
      "{it.month}: {it.charges_cents}, {it.credit_brought_forward_cents} {it.credit_earned_cents} "
        + "{it.credit_used_cents} {it.credit_expired_cents} {it.credit_carried_forward_cents}, {it.cents}"
    )
    for car in it.cars {
      lines.push("{car.car}: {car.credit_cents}")
      lines.append(car.days.map(day => "{day.date.day} {day.status} {day.reason} {day.cents}"))
    }
  }

  lines
}
