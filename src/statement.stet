// What a customer owes for a span of days, with every day of every car accounted for.
import ./adjustment { Adjustment }
import ./balance { Balance, Cents }
import ./bunching { Bunches, Credit }
import ./calendar { Day, month_of }
import ./customer { RateCents }
import ./siding { Siding }
import ./stay { Stay }
import ./timesheet { Line, Status, Timesheet }
import ./yard { Log, Yard }

pub data Entry {
  id: Text,
  car: Text,
  daily_rate_cents: RateCents,
  lines: List<Line>,
  credits: List<Credit>,
}

pub fn Entry.days_that_are(self, status: Status) -> Int {
  @lines.count(line => line.status == status)
}

spec fn Entry.shown_charges(self) -> Int {
  @lines.count(line => line.status is :charged) * @daily_rate_cents
}

spec fn Entry.shown_credit(self) -> Int { @credits.sum(credit => credit.days) * @daily_rate_cents }

pub fn Entry.charges_cents(self) -> Int {
  claim result == @shown_charges()

  @days_that_are(:charged) * @daily_rate_cents
}

pub fn Entry.credit_cents(self) -> Int {
  claim result == @shown_credit()

  @credits.sum(credit => credit.days) * @daily_rate_cents
}

pub data Statement {
  first: Day,
  last: Day,
  entries: List<Entry>,
  balance: Balance,
  adjustments: List<Adjustment> = [],
  // How many corrections the customer had when this was issued. They're settled while it stands.
  corrections_settled: Int = 0,
}

pub spec fn Statement.adjusted_credit(self, last: Int) -> Int {
  @adjustments.sum(it => if it.last == last { it.totals.credit_carried_forward_cents } else { 0 })
}

// By how much its adjustments change the credit that the month before it carried.
pub fn Statement.change_in_credit_brought_forward(self) -> Int {
  claim result == @adjusted_credit(@first - 1)

  @adjustments.sum(it => if it.last + 1 == @first {
    it.totals.credit_carried_forward_cents
  } else {
    0
  })
}

// What statements are worked out from: the cars to account for, and all others that were there with
// them since they arrived. Each has its id in `ids`.
pub type Records {
  pub readonly ids: List<Text>,
  pub readonly stays: List<Stay>,
  pub readonly yard: Yard,
} where ids.size == stays.size
  claim identical(@stays, @yard.log.stays)

pub fn Records.new(
  sidings: Map<Text, Siding>,
  take ids: List<Text>,
  take stays: List<Stay>,
  first: Day,
  last: Day,
) -> Records {
  claim result.ids == ids and identical(result.yard.log, Log { sidings, stays })

  yard = Yard(sidings, stays, first, last)
  Records { ids, stays, yard }
}

// How many lines a statement has for one day of the stay with this id.
pub spec fn Statement.times_listed(self, id: Str, day: Day) -> Int {
  @entries.sum(entry => entry.times_listed(id, day))
}

spec fn Entry.times_listed(self, id: Str, day: Day) -> Int {
  if @id == id { @lines.count(line => line.day == day) } else { 0 }
}

// How many stays have this id, and have this day among those from their arrival through their
// release. Ids are the keys of a table, so it's 1 or 0.
pub spec fn Records.times_on_clock(self, id: Str, day: Day) -> Int {
  range_list(0, @stays.size).count(at => is_on_clock(@ids, @stays, at, id, day))
}

spec fn is_on_clock(ids: [Text], stays: [Stay], at: Int, id: Str, day: Day) -> Bool {
  ids.get(at) is some(its)
    and its == id
    and stays.get(at) is some(stay)
    and stay.arrived <= day <= (stay.released else day)
}

spec fn is_entry_of(entry: Entry, stay: Stay, log: Log) -> Bool {
  entry.car == stay.car
    and entry.daily_rate_cents == stay.terms.daily_rate_cents
    and every line in entry.lines { timesheet.is_right(line, stay, log) }
}

// Each entry has the number, the rate, the days and the credits of the stay that has its id.
pub spec fn Statement.explains(self, records: Records) -> Bool {
  every entry in @entries { explains_one(entry, records, @first, @last) }
}

spec fn explains_one(entry: Entry, records: Records, first: Day, last: Day) -> Bool {
  any at, stay in records.stays {
    records.ids[at] == entry.id
      and is_entry_of(entry, stay, records.yard.log)
      and entry.credits.sum(credit => credit.days)
        == bunching.days_earned(stay, records.yard.log, first, last)
  }
}

spec fn car_charges(stay: Stay, log: Log, first: Int, last: Int) -> Int {
  days = timesheet.charged_days(stay, log, last + 1) - timesheet.charged_days(stay, log, first)
  days * stay.terms.daily_rate_cents
}

spec fn car_credit(stay: Stay, log: Log, first: Int, last: Int) -> Int {
  bunching.days_earned(stay, log, first, last) * stay.terms.daily_rate_cents
}

pub spec fn charges_between(log: Log, first: Int, last: Int) -> Int {
  log.stays.sum(stay => car_charges(stay, log, first, last))
}

pub spec fn credit_between(log: Log, first: Int, last: Int) -> Int {
  log.stays.sum(stay => car_credit(stay, log, first, last))
}

// The bottom line is the log's charges, less all of the credit, or as much of it as they can take.
// Only the month's own credit is carried out of it. The adjustments are added after that.
pub spec fn Statement.adds_up(self, log: Log, brought_forward: Int) -> Bool {
  (charges, earned) = (charges_between(log, @first, @last), credit_between(log, @first, @last))
  cost = max(0, charges - brought_forward - earned)
  adjusted = @adjustments.sum(it => it.net())
  @balance.charges_cents == charges
    and @balance.credit_brought_forward_cents == brought_forward
    and @balance.credit_earned_cents == earned
    and @balance.credit_used_cents == min(charges, brought_forward + earned)
    and @balance.credit_expired_cents == max(0, brought_forward - charges)
    and @balance.credit_carried_forward_cents
      == min(earned, max(0, brought_forward + earned - charges))
    and @balance.adjustments_cents == adjusted
    and @balance.due_cents == max(0, cost + adjusted)
    and @balance.refund_cents == max(0, -(cost + adjusted))
}

pub fn Statement.new(records: Records, first: Day, last: Day, brought_forward: Cents) -> Statement {
  require first <= last
  claim (result.first, result.last) == (first, last) and result.adjustments.is_empty()
  claim result.entries.size == records.stays.count(stay => stay.is_on_clock_between(first, last))
  claim every id: Text {
    every day: Day {
      result.times_listed(id, day)
        == if first <= day <= last { records.times_on_clock(id, day) } else { 0 }
    }
  }

  claim result.explains(records)
  claim result.adds_up(records.yard.log, brought_forward)

  // The totals are also those of the lines and credits that the customer is shown.
  claim result.balance.charges_cents == result.entries.sum(entry => entry.shown_charges())
  claim result.balance.credit_earned_cents == result.entries.sum(entry => entry.shown_credit())
  claim 0 <= result.balance.due_cents <= result.balance.charges_cents

  spec log = records.yard.log
  bunches = Bunches(records.stays, records.yard, first, last)
  var entries = List<Entry>()
  for at, stay in records.stays {
    invariant every id: Text {
      every day: Day {
        entries.sum(entry => entry.times_listed(id, day))
          == if first <= day <= last {
            range_list(0, at).count(i => is_on_clock(records.ids, records.stays, i, id, day))
          } else {
            0
          }
      }
    }

    invariant every entry in entries { explains_one(entry, records, first, last) }
    invariant entries.sum(entry => entry.shown_charges())
      == records.stays[..at].sum(it => car_charges(it, log, first, last))
    invariant entries.sum(entry => entry.shown_credit())
      == records.stays[..at].sum(it => car_credit(it, log, first, last))

    if not stay.is_on_clock_between(first, last) {
      prove car_charges(stay, log, first, last) == 0 and car_credit(stay, log, first, last) == 0
      continue
    }

    entries.push(entry_for(records.ids[at], stay, records.yard, bunches, first, last))
  }

  prove identical(records.stays[..records.stays.size], log.stays)
  prove entries.sum(entry => entry.shown_charges()) == charges_between(log, first, last)
  prove entries.sum(entry => entry.shown_credit()) == credit_between(log, first, last)
  entries.sort_by(entry => entry.id[..])
  prove entries.sum(entry => entry.shown_charges()) == charges_between(log, first, last)
  prove entries.sum(entry => entry.shown_credit()) == credit_between(log, first, last)
  charges = entries.sum(entry => entry.charges_cents())
  earned = entries.sum(entry => entry.credit_cents())
  prove charges == entries.sum(entry => entry.shown_charges())
  prove earned == entries.sum(entry => entry.shown_credit())
  Statement { first, last, entries, balance: balance.settle(charges, brought_forward, earned) }
}

fn entry_for(id: Str, stay: Stay, yard: Yard, bunches: Bunches, first: Day, last: Day) -> Entry {
  proved require first <= last, bunches.are_of(yard.log, first, last), yard.log.stays.has(stay)
  claim result.id == id and is_entry_of(result, stay, yard.log)
  claim every day: Day {
    is_wanted = first <= day <= last and stay.arrived <= day <= (stay.released else day)
    result.lines.count(line => line.day == day) == Int(is_wanted)
  }

  claim result.credits.sum(credit => credit.days)
    == bunching.days_earned(stay, yard.log, first, last)
  claim result.shown_charges() == car_charges(stay, yard.log, first, last)
  claim result.shown_credit() == car_credit(stay, yard.log, first, last)

  proof bunching.credits_are_earned(bunches, stay, yard, first, last)
  Entry {
    id,
    car: stay.car,
    daily_rate_cents: stay.terms.daily_rate_cents,
    lines: Timesheet(stay, yard, first, last).lines,
    credits: bunches.credits_for(stay, yard),
  }
}

// The credit that's left when the month of `last` begins, if there was `credit` on `since`. Each
// month between uses what it can, and passes on no more than it earned.
pub spec fn credit_left(log: Log, since: Day, credit: Int, last: Day) -> Int {
  decreases max(0, last - since)

  end = calendar.end_of_month(since)
  if last <= end { return credit }
  earned = credit_between(log, since, end)
  left = credit + earned - charges_between(log, since, end)
  credit_left(log, end + 1, min(earned, max(0, left)), last)
}

// The statement for the month that `last` is in, through that day. It goes through each month since
// `since`, when the customer had `credit`, to find how much is brought forward.
pub fn for_month(records: Records, since: Day, credit: Cents, last: Day) -> Statement {
  require since <= last
  claim result.last == last and result.adjustments.is_empty()
  claim every day: Day {
    (result.first <= day) == (since <= day and month_of(last) <= month_of(day))
  }

  // A day is on its own month's statement, once, and on no other month's.
  claim every id: Text {
    every day: Day {
      is_wanted = since <= day <= last and month_of(day) == month_of(last)
      result.times_listed(id, day) == if is_wanted { records.times_on_clock(id, day) } else { 0 }
    }
  }

  claim result.explains(records)
  claim result.adds_up(records.yard.log, credit_left(records.yard.log, since, credit, last))

  var first = since, brought_forward = credit
  loop {
    invariant since <= first <= last
    invariant every day: Day {
      first <= day or day < since or month_of(day) < month_of(first)
    }

    invariant credit_left(records.yard.log, first, brought_forward, last)
      == credit_left(records.yard.log, since, credit, last)
    decreases last - first

    bill = Statement(records, first, min(calendar.end_of_month(first), last), brought_forward)
    if bill.last == last { return bill }
    first = bill.last + 1
    brought_forward = bill.balance.credit_carried_forward_cents
  }
}

// Wherever one statement ends and the next begins, nothing is charged or earned on both or neither.
pub proof fn nothing_counts_twice(log: Log, first: Day, end: Day, last: Day) {
  require first <= end < last
  claim charges_between(log, first, end) + charges_between(log, end + 1, last)
    == charges_between(log, first, last)
  claim credit_between(log, first, end) + credit_between(log, end + 1, last)
    == credit_between(log, first, last)
}
