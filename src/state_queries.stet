// Reading the tables. A query that takes a `Reader` is about that reader's customer.
part of state

// Looks inside a row that was found under the reader's customer.
pub fn open<T>(reader: Reader, row: Private<T>) -> read T {
  from row

  row.read(reader) else panic("a row is kept under its owner's code")
}

pub fn State.customer(self, reader: Reader) -> Customer? {
  open(reader, try @customers.get(reader.owner))
}

pub fn State.stay(self, reader: Reader, id: Str) -> Stay? {
  open(reader, try @stays.get((reader.owner, id)))
}

pub fn State.statement(self, reader: Reader, last: Day) -> Statement? {
  open(reader, try @statements.get((reader.owner, last)))
}

fn State.correction(self, reader: Reader, number: Int) -> Correction? {
  open(reader, try @corrections.get((reader.owner, number)))
}

// This is also the number that the customer's next correction gets.
pub fn State.correction_count(self, code: Str) -> Int { @corrections.count_under(code) }

fn State.last_billed_day(self, reader: Reader) -> Day? {
  claim if result is some(latest) { @statements.row((reader.owner, latest)) is not none }
  claim every last: Day {
    if @statements.row((reader.owner, last)) is not none {
      result is some(latest) and last <= latest
    }
  }

  (try @statements.all().under(reader.owner).reversed().limit(1).keys().first()).1
}

// The first day that no issued statement covers.
pub fn State.first_open_day(self, reader: Reader) -> Day {
  claim every day: Day {
    if @is_billed(reader, day) { day < result }
  }

  if @last_billed_day(reader) is some(day) { return day + 1 }
  (@customer(reader) else panic("the reader's customer exists")).opened
}

// The first day of the last three issued months, or of the account if it has had no more.
pub fn State.first_correctable_day(self, reader: Reader) -> Day {
  claim every day: Day {
    if @is_too_old(reader, day) { day < result }
  }

  latest = @statements.all().under(reader.owner).reversed().limit(4).keys()
  if latest.get(3) is some((_, day)) { return day + 1 }
  (@customer(reader) else panic("the reader's customer exists")).opened
}

// The issued statements, oldest first, from the earliest whose events have been changed by a
// correction that none of them settled.
pub fn State.statements_to_rework(self, reader: Reader) -> List<Statement> {
  code = reader.owner
  last = @last_billed_day(reader) else return []
  settled = @statements.read((code, last), row => open(reader, row).corrections_settled)
    else panic("that key was just found")
  unsettled = @corrections.all().under(code).from((code, settled)).values()
  first = unsettled.filter_map(row => open(reader, row).first_change()).min() else return []
  @statements.all().under(code).from((code, first)).values().map(row => open(reader, row))
}

// What the last issued statement carried forward.
pub fn State.unused_credit(self, reader: Reader) -> Cents {
  last = @last_billed_day(reader) else return 0
  @statements.read(
    (reader.owner, last),
    row => open(reader, row).balance.credit_carried_forward_cents,
  ) else panic("that key was just found")
}

// Each stay's id is at the same position.
pub data StaysWithIds { ids: List<Text> = [], stays: List<Stay> = [] }

pub fn StaysWithIds.append(edit self, take other: StaysWithIds) {
  @ids.append(take other.ids)
  @stays.append(take other.stays)
}

// The cars that were there on any of the days from `first` through `last`, and on none after
// `gone_by`.
pub fn State.stays_between(
  self,
  reader: Reader,
  first: Day,
  last: Day,
  gone_by: Day = calendar.last_day,
) -> StaysWithIds {
  code = reader.owner
  var found = StaysWithIds {}
  for row in @stays
      .all_by(it => it.customer_last_day)
      .from((code, first))
      .through((code, gone_by)) {
    stored = row.value()
    stay = open(reader, stored)
    if stay.arrived > last { continue }
    found.ids.push(row.key().1)
    found.stays.push(stay)
  }

  found
}

// The cars that were on one of the customer's sidings during any of these periods, once each. The
// index groups stays by their length, to within a factor of two, which says how long before a
// period they can have been delivered. So the only others that are read had left shortly before
// one.
pub fn State.stays_on_sidings(self, reader: Reader, periods: [Period]) -> List<Stay> {
  (code, in_order) = (reader.owner, periods.sorted_by(period => period.first))
  var stays = List<Stay>()
  for width in 0..=(calendar.last_day - calendar.first_day).bit_width() {
    var unread: Int = calendar.first_day
    for period in in_order {
      earliest = max(unread, period.first - (1 << width) + 1)
      rows = @stays.all_by(it => it.customer_length_delivered)
      for row in rows.from((code, width, earliest)).through((code, width, period.last)) {
        stays.push(open(reader, row.value()))
      }

      unread = max(unread, period.last + 1)
    }
  }

  stays
}
