// What a customer owes for a span of days, with every day of every car accounted for.
import ./balance { Balance, Cents }
import ./bunching { Bunches, Credit }
import ./calendar { Day }
import ./customer { RateCents }
import ./siding { Siding }
import ./timesheet { Line, Status, Timesheet }
import ./visit { Visit }
import ./yard { Log, Yard }

pub data Entry {
  id: Text,
  car: Text,
  daily_rate_cents: RateCents,
  lines: List<Line>,
  credits: List<Credit>,
}

pub fn Entry.days_that_are(self, status: Status) -> Int {
  @lines.count(line => line.status == status)
}

pub fn Entry.charges_cents(self) -> Int { @days_that_are(:charged) * @daily_rate_cents }

pub fn Entry.credit_cents(self) -> Int { @credits.sum(credit => credit.days * @daily_rate_cents) }

pub data Statement { first: Day, last: Day, entries: List<Entry>, balance: Balance }

// What statements are worked out from: the cars to account for, and all others that were there with
// them since they arrived. Each has its id in `ids`.
pub type Records {
  pub readonly ids: List<Text>,
  pub readonly visits: List<Visit>,
  pub readonly yard: Yard,
} where ids.size == visits.size
  claim identical(@visits, @yard.log.visits)

pub fn Records.new(
  sidings: Map<Text, Siding>,
  take ids: List<Text>,
  take visits: List<Visit>,
  first: Day,
  last: Day,
) -> Records {
  claim result.ids == ids and identical(result.yard.log, Log { sidings, visits })

  yard = Yard(sidings, visits, first, last)
  Records { ids, visits, yard }
}

pub fn Statement.new(records: Records, first: Day, last: Day, brought_forward: Cents) -> Statement {
  claim result.entries.size == records.visits.count(stay => stay.is_on_clock_between(first, last))
  claim result.balance.charges_cents == result.entries.sum(entry => {
    entry.lines.count(line => line.status is :charged) * entry.daily_rate_cents
  })

  claim 0 <= result.balance.due_cents <= result.balance.charges_cents

  bunches = Bunches(records.visits, records.yard, first, last)
  var entries = List<Entry>()
  for at, stay in records.visits {
    if not stay.is_on_clock_between(first, last) { continue }
    entries.push(Entry {
      id: records.ids[at],
      car: stay.car,
      daily_rate_cents: stay.terms.daily_rate_cents,
      lines: Timesheet(stay, records.yard, first, last).lines,
      credits: bunches.credits_for(stay),
    })
  }

  entries.sort_by(entry => entry.id[..])
  charges = entries.sum(entry => entry.charges_cents())
  earned = entries.sum(entry => entry.credit_cents())
  Statement { first, last, entries, balance: balance.settle(charges, brought_forward, earned) }
}

// The statement for the month that `last` is in, through that day. It goes through each month since
// `since`, when the customer had `credit`, to find how much is brought forward.
pub fn for_month(records: Records, since: Day, credit: Cents, last: Day) -> Statement {
  var first = since, brought_forward = credit
  loop {
    bill = Statement(records, first, min(calendar.end_of_month(first), last), brought_forward)
    if bill.last == last { return bill }
    first = bill.last + 1
    brought_forward = bill.balance.credit_carried_forward_cents
  }
}
