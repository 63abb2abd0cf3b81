// What a customer owes for a span of days, with every day of every car accounted for.
import ./calendar { Day }
import ./customer { RateCents }
import ./timesheet { Line, Status, Timesheet }
import ./visit { Visit }
import ./yard { Yard }

pub data Entry { id: Text, car: Text, daily_rate_cents: RateCents, lines: List<Line> }

pub fn Entry.days_that_are(self, status: Status) -> Int {
  @lines.count(line => line.status == status)
}

pub fn Entry.charges_cents(self) -> Int { @days_that_are(:charged) * @daily_rate_cents }

pub data Statement { first: Day, last: Day, entries: List<Entry>, charges_cents: Int }

// What statements are worked out from. `visits` has an id for each, in `ids`.
pub data Records { ids: List<Text>, visits: List<Visit>, yard: Yard } where ids.size == visits.size

pub fn Statement.new(records: Records, first: Day, last: Day) -> Statement {
  var entries = List<Entry>()
  for at, stay in records.visits {
    if not stay.is_on_clock_between(first, last) { continue }
    entries.push(Entry {
      id: records.ids[at],
      car: stay.car,
      daily_rate_cents: stay.terms.daily_rate_cents,
      lines: Timesheet(stay, records.yard, first, last).lines,
    })
  }

  entries.sort_by(entry => entry.id[..])
  charges_cents = entries.sum(entry => entry.charges_cents())
  Statement { first, last, entries, charges_cents }
}
