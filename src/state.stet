// The stored data, and the rules that every change to it has to pass.
part state_claims

import server/private_rows { Private, Reader }
import server/saved_state { Tx }
import server/store
import ./balance { Cents }
import ./calendar { Day, Period, date_of }
import ./correction { Correction }
import ./customer { Customer }
import ./siding { Siding }
import ./statement { Statement }
import ./stay { Stay, agree_but_for_new_orders, agree_on, first_change, opens_no_gap }
import ./track

// A row's owner is the code of the customer that it's about, which also begins its key.
pub type State {
  pub customers: store.Table<Text, Private<Customer>> = store.Table(),
  // The code of the customer that each user works for, by the user's id. Staff have none.
  pub employers: store.Table<Text, Text> = store.Table(),
  pub stays: store.Table<(Text, Text), Private<Stay>, store.InMemory, StayIndexes> = store.Table(),
  // Those that have been issued, by customer and last day.
  pub statements: store.Table<(Text, Day), Private<Statement>> = store.Table(),
  // Each customer's are numbered from 0, in the order that they were made.
  pub corrections: store.Table<(Text, Int), Private<Correction>> = store.Table(),
}

// Earlier releases saved the table under this name.
pub State is store.Tables { stays as "visits" }

pub data StayIndexes {
  car_arrived: store.Index<(Text, Day)>,
  car_last_day: store.Index<(Text, Day)>,
  customer_arrived: store.Index<(Text, Day)>,
  customer_released: store.Index<(Text, Day)>,
  customer_last_day: store.Index<(Text, Day)>,
  siding_last_day: store.Index<(Text, Text, Day)>,  // by customer first
  siding_awaited: store.Index<(Text, Text)>,  // where each undelivered car is bound, by customer
  // The middle part is the bit width of how long the car stood on its siding.
  customer_length_delivered: store.Index<(Text, Int, Int)>,
}

pub StayIndexes is store.Indexes<(Text, Text), Private<Stay>> {
  fn add_keys(edit self, key: (Text, Text), row: Private<Stay>) {
    stay = row.read_for_index(@car_arrived)
    @car_arrived.add((stay.car, stay.arrived))
    @car_last_day.add((stay.car, stay.last_day()))
    @customer_arrived.add((key.0, stay.arrived))
    if stay.released is some(day) { @customer_released.add((key.0, day)) }
    @customer_last_day.add((key.0, stay.last_day()))
    if stay.siding() is some(name) { @siding_last_day.add((key.0, name, stay.last_day())) }
    if stay.delivered is some(day) {
      @customer_length_delivered.add((key.0, (stay.last_day() - day).bit_width(), day))
    } else if stay.orders.last() is some(order) {
      @siding_awaited.add((key.0, order.siding))
    }
  }
}

pub const database = saved_state.Database<State>.new()

// The ranks of the railroad's staff, as server/members keeps them.
pub const clerk_rank = 1
pub const manager_rank = 2

const max_cars = 10_000           // on one statement
pub const max_daily_orders = 100  // of one car, unless staff give them

pub State is saved_state.Stored {
  keeps_members = true

  // A rule with a message is one that a request can break, and gets 409. The others would only be
  // broken by a bug in a route.
  fn rules(before: State, after: State, edit tx: Tx) {
    // Billed days stay as they were, but for a manager's correction, and statements are only added
    // or removed at the end.
    claim if is_let_through(before, after, tx) {
      every reader: Reader {
        (every id: Text { keeps_billed_events(before, after, reader, id, tx.role) })
          and (every name: Text { keeps_billed_sizes(before, after, reader, name) })
          and every last: Day { keeps_statement(before, after, reader, last, tx.role) }
      }
    }

    // A correction says what happened, and never changes.
    claim if is_let_through(before, after, tx) {
      every reader: Reader, number: Int { keeps_correction(before, after, reader, number, tx.role) }
    }

    // Only staff can rewrite the yard's log.
    claim if is_let_through(before, after, tx) and tx.role < clerk_rank {
      every reader: Reader, id: Text {
        is_at_most_own_order(before, after, reader, id, tx.user_id, tx.now)
      }
    }

    // Nothing opens a gap between a car's release and its missed pickups.
    claim if is_let_through(before, after, tx) {
      every reader: Reader, id: Text {
        opens_no_gap(before.stored_stay(reader, id), after.stored_stay(reader, id))
      }
    }

    // A siding that had room for its cars on some day still does.
    claim if is_let_through(before, after, tx) and after.has_whole_index() {
      every reader: Reader, name: Text, day: Day {
        if before.fits(reader, name, day) { after.fits(reader, name, day) }
      }
    }

    // A new table won't compile until it's listed here.
    State { customers, employers, stays: _, statements: _, corrections: _ } = after

    tx.guard_rule(
      "only a manager can change a customer or its users",
      tx.role >= manager_rank
        or (customers.all_changes(before.customers, (_, _, _) => false)
          and employers.all_changes(before.employers, (_, _, _) => false)),
    )

    guard_corrections(before, after, edit tx)
    guard_statements(before, after, edit tx)
    guard_customers(before, after, edit tx)
    guard_stays(before, after, edit tx)
    guard_moves(before, after, edit tx)
  }
}

fn guard_corrections(before: State, after: State, edit tx: Tx) {
  claim is_same_change(old tx, tx)
  claim if is_let_through(before, after, tx) {
    every reader: Reader {
      every number: Int { keeps_correction(before, after, reader, number, tx.role) }
    }
  }

  keys = changed_keys(before.corrections, after.corrections)
  for at, (code, number) in keys {
    invariant if tx.broken_rule is none {
      every key in keys[..at] {
        keeps_correction(before, after, private_rows.read_as(key.0), key.1, tx.role)
      }
    }

    guard_correction(before, after, private_rows.read_as(code), number, edit tx)
  }
}

fn guard_statements(before: State, after: State, edit tx: Tx) {
  claim is_same_change(old tx, tx)
  claim if is_let_through(before, after, tx) {
    every reader: Reader {
      every last: Day { keeps_statement(before, after, reader, last, tx.role) }
    }
  }

  keys = changed_keys(before.statements, after.statements)
  for at, (code, last) in keys {
    invariant if tx.broken_rule is none {
      every key in keys[..at] {
        keeps_statement(before, after, private_rows.read_as(key.0), key.1, tx.role)
      }
    }

    guard_statement(before, after, private_rows.read_as(code), last, edit tx)
  }
}

fn guard_customers(before: State, after: State, edit tx: Tx) {
  claim is_same_change(old tx, tx)
  claim if is_let_through(before, after, tx) {
    every reader: Reader {
      every name: Text { is_fair_resizing(before, after, reader, name) }
    }
  }

  codes = changed_keys(before.customers, after.customers)
  for at, code in codes {
    invariant if tx.broken_rule is none {
      every done in codes[..at] {
        every name: Text {
          is_fair_resizing(before, after, private_rows.read_as(done), name)
        }
      }
    }

    guard_customer(before, after, private_rows.read_as(code), edit tx)
  }
}

fn guard_stays(before: State, after: State, edit tx: Tx) {
  claim is_same_change(old tx, tx)
  claim if is_let_through(before, after, tx) {
    every reader: Reader {
      every id: Text { is_fair_stay_edit(before, after, reader, id, old tx) }
    }
  }

  keys = changed_keys(before.stays, after.stays)
  for at, (code, id) in keys {
    invariant if tx.broken_rule is none {
      every key in keys[..at] {
        is_fair_stay_edit(before, after, private_rows.read_as(key.0), key.1, old tx)
      }
    }

    guard_stay(before, after, private_rows.read_as(code), id, edit tx)
  }
}

fn guard_correction(before: State, after: State, reader: Reader, number: Int, edit tx: Tx) {
  claim is_same_change(old tx, tx)
  claim if tx.broken_rule is none { keeps_correction(before, after, reader, number, tx.role) }

  (none, some(record)) = (before.correction(reader, number), after.correction(reader, number))
    else return tx.guard_rule("a correction is never edited or removed", false)

  tx.guard_rule("only staff can make a correction", tx.role >= clerk_rank)
  tx.guard_rule(
    "a correction is its customer's next, and shows its stays as they were and as they are",
    number == before.correction_count(reader.owner) and record.changes.all(change => {
      change.before == before.stay(reader, change.id)
        and change.after == after.stay(reader, change.id)
    }),
  )
}

fn guard_statement(before: State, after: State, reader: Reader, last: Day, edit tx: Tx) {
  claim is_same_change(old tx, tx)
  claim if tx.broken_rule is none { keeps_statement(before, after, reader, last, tx.role) }

  is_in_order = match (before.statement(reader, last), after.statement(reader, last)) {
    (none, some(bill)) => {
      bill.last == last
        and last == calendar.end_of_month(bill.first)
        and bill.first == before.first_open_day(reader)
        and bill.corrections_settled == before.correction_count(reader.owner)
        and bill.balance.credit_brought_forward_cents
          == before.unused_credit(reader) + bill.change_in_credit_brought_forward()
    }
    (some(_), none) => after.first_open_day(reader) <= last
    else => false
  }

  tx.guard_rule("only a manager can issue or withdraw a statement", tx.role >= manager_rank)
  tx.guard_rule("each statement follows on from the one before, and is never edited", is_in_order)
  tx.guard_rule(
    "a statement is only issued once its month is over",
    not after.statements.has((reader.owner, last))
      or (after.customer(reader) is some(account) and last < account.today(tx.now)),
  )
}

fn guard_unbilled(state: State, reader: Reader, changed_from: Day, edit tx: Tx) {
  tx.guard_rule(
    "nothing changes on a day that has been billed",
    changed_from >= state.first_open_day(reader),
    message: "That would change a month whose statement has been issued.",
  )
}

fn guard_customer(before: State, after: State, reader: Reader, edit tx: Tx) {
  claim is_same_change(old tx, tx)
  claim if tx.broken_rule is none {
    every name: Text { is_fair_resizing(before, after, reader, name) }
  }

  account = after.customer(reader) else return tx.guard_rule("a customer is never removed", false)
  former = before.customer(reader)

  // Either change would alter days that have been billed, or leave some off every statement.
  tx.guard_rule(
    "a customer keeps its opening day and its sidings",
    former is none
      or (former is some(it)
        and it.opened == account.opened
        and it.sidings.all((name, _) => account.sidings.has(name))),
  )

  for name, sizes in account.sidings {
    old_sizes = former?.sidings.get(name) else Siding()
    if siding.first_change(old_sizes, sizes) is some(day) {
      guard_unbilled(after, reader, day, edit tx)
      guard_room(after, reader, name, day, edit tx)
    }
  }
}

fn guard_stay(before: State, after: State, reader: Reader, id: Str, edit tx: Tx) {
  claim is_same_change(old tx, tx)
  claim if tx.broken_rule is none { is_fair_stay_edit(before, after, reader, id, old tx) }

  account = after.customer(reader) else return tx.guard_rule("a car has a customer", false)
  (former, new) = (before.stay(reader, id), after.stay(reader, id))
  tx.guard_rule(
    "nothing opens a gap between a car's release and its missed pickups",
    new?.has_no_new_gap(former) else true,
  )

  changed_from = first_change(former, new) else return

  is_own_order = after.employers.get(tx.user_id) == reader.owner
    and (former, new) is (some(earlier), some(later))
    and later.only_adds_orders(earlier, account.today(tx.now))
  tx.guard_rule(
    "a customer can only order its own cars, as of today",
    tx.role >= clerk_rank or is_own_order,
  )

  is_on_record = is_corrected(before, after, reader, id)
  if is_on_record and tx.role >= manager_rank {
    tx.guard_rule(
      "a correction reaches only the last three issued months",
      changed_from >= after.first_correctable_day(reader),
    )
  } else {
    guard_unbilled(after, reader, changed_from, edit tx)
  }

  stay = new else return
  tx.guard_rule(
    "a customer can't send a car from an empty spot to a siding that has none to spare",
    tx.role >= clerk_rank
      or not (former is some(it) and after.is_stalling(reader, it, stay, account.today(tx.now))),
  )

  tx.guard_rule(
    "a customer can't take a car past 100 orders in a day",
    tx.role >= clerk_rank or stay.order_count_on(account.today(tx.now)) <= max_daily_orders,
  )

  tx.guard_rule(
    "a car arrives less than 365 days after it's shipped",
    stay.is_plausibly_shipped(former),
  )

  tx.guard_rule(
    "a car is in one place at a time",
    after.stays_overlapping(stay) == 1,
    message: "That car is already logged for some of those days.",
  )

  if is_on_record {
    tx.guard_rule(
      "a correction leaves no statement with over 10,000 cars",
      after.has_space_in_new_months(reader.owner, former, stay, account.today(tx.now)),
      message: "A month would have more than 10,000 cars.",
    )
  } else {
    tx.guard_rule(
      "a statement has at most 10,000 cars",
      former is not none or after.stays_since_month_of(stay.arrived, reader.owner) <= max_cars,
      message: "The customer already has 10,000 cars in that month or later.",
    )
  }
}

// Whether the change adds a correction that lists this stay.
fn is_corrected(before: State, after: State, reader: Reader, id: Str) -> Bool {
  claim if result { is_on_new_record(before, after, reader, id) }

  number = before.correction_count(reader.owner)
  not before.corrections.has((reader.owner, number))
    and after.correction(reader, number) is some(record)
    and record.changes.any(change => change.id == id)
}

// A correction can change 50 of one siding's cars, so each siding is counted just once, from the
// earliest day that changed.
fn guard_moves(before: State, after: State, edit tx: Tx) {
  claim is_same_change(old tx, tx)
  claim if is_let_through(before, after, tx) {
    every reader: Reader {
      every id: Text { moves_into_room(before, after, reader, id) }
    }
  }

  earliest = first_moves(before, after)
  for key, first in earliest {
    invariant if tx.broken_rule is none and after.has_whole_index() {
      every done, from in earliest {
        _rest.has(done) or every day: Day {
          day < from or after.fits(private_rows.read_as(done.0), done.1, day)
        }
      }
    }

    guard_room(after, private_rows.read_as(key.0), key.1, first, edit tx)
  }
}

// The earliest of `first_move`'s days, by customer and siding.
fn first_moves(before: State, after: State) -> Map<(Text, Text), Day> {
  claim if after.stays.has_same_origin(before.stays) {
    every reader: Reader {
      every id: Text { covers_move(result, before, after, reader, id) }
    }
  }

  var earliest = Map<(Text, Text), Day>()
  keys = changed_keys(before.stays, after.stays)
  for at, (code, id) in keys {
    invariant every key in keys[..at] {
      covers_move(earliest, before, after, private_rows.read_as(key.0), key.1)
    }

    (name, day) = first_move(before, after, private_rows.read_as(code), id) else continue
    edit first = earliest.get_or_insert((code, name), day)
    first = min(first, day)
  }

  earliest
}

// The siding that an edit may have put this car on, and the first day that it may have.
fn first_move(before: State, after: State, reader: Reader, id: Str) -> (Text, Day)? {
  claim every name: Text, day: Day {
    if after.stands(reader, id, name, day) and not before.stands(reader, id, name, day) {
      result is some((siding, first)) and siding == name and first <= day
    }
  }

  (former, new) = (before.stay(reader, id), after.stay(reader, id))
  change = first_change(former, new)
  prove every name: Text, day: Day {
    if not (change is some(first) and first <= day) and after.stands(reader, id, name, day) {
      before.stands(reader, id, name, day)
    }
  } by {
    track.stands_alike(new, former, name, day)
  }

  prove every name: Text, day: Day {
    if after.stands(reader, id, name, day) { new is some(it) and it.siding() == name }
  }

  (try (try new).siding(), try change)
}

fn guard_room(state: State, reader: Reader, name: Str, first: Day, edit tx: Tx) {
  claim is_same_change(old tx, tx)
  claim if tx.broken_rule is none and state.has_whole_index() {
    every day: Day { day < first or state.fits(reader, name, day) }
  }

  tx.guard_rule(
    "a siding never holds more cars than it has room for",
    state.has_room_from(reader, name, first),
    message: "The siding would hold more cars than it has room for.",
  )
}

fn State.has_room_from(self, reader: Reader, name: Str, first: Day) -> Bool {
  claim if result and @has_whole_index() {
    every day: Day { day < first or @fits(reader, name, day) }
  }

  ids = @ids_on_siding(reader, name, first)
  stays = ids.map(id => @stay(reader, id) else panic("that key was just found"))
  account = @customer(reader) else panic("the reader's customer exists")
  sizes = account.sidings.get(name) else panic("a car is only ordered onto a siding that exists")
  if not track.has_room_from(name, sizes, stays, first) { return false }

  prove every day: Day {
    if day >= first and @has_whole_index() { @fits(reader, name, day) }
  } by {
    prove every id: Text {
      if @stands(reader, id, name, day) { ids.has(id) }
    } by {
      if @stored_stay(reader, id) is some(stay) { track.standing_is_here(stay, name, day) }
    }

    found_cars_fit(self, reader, name, day, ids, stays)
  }

  true
}

// Whether an edit that has been made took a car from a siding with an empty spot to one that hasn't
// a spot for each car that's now bound for it.
pub fn State.is_stalling(self, reader: Reader, former: Stay, new: Stay, today: Day) -> Bool {
  (some(from), some(to)) = (former.bound_for(today), new.bound_for(today)) else return false
  from != to
    and @empty_spots(reader, from, today) > 0
    and @empty_spots(reader, to, today) < @cars_waiting_for(reader.owner, to)
}

fn State.cars_waiting_for(self, code: Str, name: Str) -> Int {
  @stays.all_with_key(it => it.siding_awaited, (code, name)).count()
}

fn State.empty_spots(self, reader: Reader, name: Str, day: Day) -> Int {
  ids = @ids_on_siding(reader, name, day)
  stays = ids.map(id => @stay(reader, id) else panic("that key was just found"))
  account = @customer(reader) else panic("the reader's customer exists")
  sizes = account.sidings.get(name) else panic("a car is only ordered onto a siding that exists")
  track.empty_spots(name, sizes, stays, day)
}

// The cars that were delivered to a siding, and were there on `first` or later.
fn State.ids_on_siding(self, reader: Reader, name: Str, first: Day) -> List<Text> {
  code = reader.owner
  rows = @stays.all_by(it => it.siding_last_day).under((code, name)).from((code, name, first))
  rows.keys().map(key => key.1)
}

// The cars that were on one of the customer's sidings during any of these periods, once each. The
// index groups stays by their length, to within a factor of two, which says how long before a
// period they can have been delivered. So the only others that are read had left shortly before
// one.
pub fn State.stays_on_sidings(self, reader: Reader, periods: [Period]) -> List<Stay> {
  (code, in_order) = (reader.owner, periods.sorted_by(period => period.first))
  var stays = List<Stay>()
  for width in 0..=(calendar.last_day - calendar.first_day).bit_width() {
    var unread: Int = calendar.first_day
    for period in in_order {
      earliest = max(unread, period.first - (1 << width) + 1)
      rows = @stays.all_by(it => it.customer_length_delivered)
      for row in rows.from((code, width, earliest)).through((code, width, period.last)) {
        stays.push(open(reader, row.value()))
      }

      unread = max(unread, period.last + 1)
    }
  }

  stays
}

// Looks inside a row that was found under the reader's customer.
pub fn open<T>(reader: Reader, row: Private<T>) -> read T {
  from row

  row.read(reader) else panic("a row is kept under its owner's code")
}

pub fn State.customer(self, reader: Reader) -> Customer? {
  open(reader, try @customers.get(reader.owner))
}

pub fn State.stay(self, reader: Reader, id: Str) -> Stay? {
  open(reader, try @stays.get((reader.owner, id)))
}

pub fn State.statement(self, reader: Reader, last: Day) -> Statement? {
  open(reader, try @statements.get((reader.owner, last)))
}

fn State.correction(self, reader: Reader, number: Int) -> Correction? {
  open(reader, try @corrections.get((reader.owner, number)))
}

// This is also the number that the customer's next correction gets.
pub fn State.correction_count(self, code: Str) -> Int { @corrections.count_under(code) }

fn State.last_billed_day(self, reader: Reader) -> Day? {
  claim if result is some(latest) { @statements.row((reader.owner, latest)) is not none }
  claim every last: Day {
    if @statements.row((reader.owner, last)) is not none {
      result is some(latest) and last <= latest
    }
  }

  (try @statements.all().under(reader.owner).reversed().limit(1).keys().first()).1
}

// The first day that no issued statement covers.
pub fn State.first_open_day(self, reader: Reader) -> Day {
  claim every day: Day {
    if @is_billed(reader, day) { day < result }
  }

  if @last_billed_day(reader) is some(day) { return day + 1 }
  (@customer(reader) else panic("the reader's customer exists")).opened
}

// The first day of the last three issued months, or of the account if it has had no more.
pub fn State.first_correctable_day(self, reader: Reader) -> Day {
  claim every day: Day {
    if @is_too_old(reader, day) { day < result }
  }

  latest = @statements.all().under(reader.owner).reversed().limit(4).keys()
  if latest.get(3) is some((_, day)) { return day + 1 }
  (@customer(reader) else panic("the reader's customer exists")).opened
}

// The issued statements, oldest first, from the earliest whose events have been changed by a
// correction that none of them settled.
pub fn State.statements_to_rework(self, reader: Reader) -> List<Statement> {
  code = reader.owner
  last = @last_billed_day(reader) else return []
  settled = @statements.read((code, last), row => open(reader, row).corrections_settled)
    else panic("that key was just found")
  unsettled = @corrections.all().under(code).from((code, settled)).values()
  first = unsettled.filter_map(row => open(reader, row).first_change()).min() else return []
  @statements.all().under(code).from((code, first)).values().map(row => open(reader, row))
}

// What the last issued statement carried forward.
pub fn State.unused_credit(self, reader: Reader) -> Cents {
  last = @last_billed_day(reader) else return 0
  @statements.read(
    (reader.owner, last),
    row => open(reader, row).balance.credit_carried_forward_cents,
  ) else panic("that key was just found")
}

fn changed_keys<K: store.SavedKey, V: Copy + Owned + Equal, By: store.Indexes<K, V>>(
  before: store.Table<K, V, store.InMemory, By>,
  after: store.Table<K, V, store.InMemory, By>,
) -> List<K> {
  claim if after.has_same_origin(before) {
    every key: K { result.has(key) or before.row(key) == after.row(key) }
  }

  var keys = List<K>()
  _ = after.all_changes(before, (key, _, _) => {
    keys.push(key)
    true
  })

  // A proof can't follow a closure that edits something, but it can follow this one.
  if not after.all_changes(before, (key, _, _) => keys.has(key)) { panic("every key was listed") }
  keys
}

// Counts the same car's stays, with any customer, that share a day with this one.
fn State.stays_overlapping(self, stay: Stay) -> Int {
  begun = @stays.all_by(it => it.car_arrived).under(stay.car).through((stay.car, stay.last_day()))
  ended = @stays.all_by(it => it.car_last_day).under(stay.car).before((stay.car, stay.arrived))
  begun.count() - ended.count()
}

fn State.stays_since_month_of(self, day: Day, code: Str) -> Int {
  first = calendar.start_of_month(day)
  @stays.all_by(it => it.customer_last_day).under(code).from((code, first)).count()
}

// Whether each statement that an edit puts a stay on is still within the limit. Later months than
// today's have only the cars that haven't been released, and today's has all of those.
fn State.has_space_in_new_months(self, code: Str, former: Stay?, stay: Stay, today: Day) -> Bool {
  months =
    date_of(stay.arrived).year_month().through(date_of(stay.released else today).year_month())
  months.all(month => {
    (first, last) = (month.first_day().day_number(), month.last_day().day_number())
    (former is some(it) and it.is_on_clock_between(first, last))
      or @stays_on_clock_between(code, first, last) <= max_cars
  })
}

fn State.stays_on_clock_between(self, code: Str, first: Day, last: Day) -> Int {
  begun = @stays.all_by(it => it.customer_arrived).under(code).through((code, last))
  ended = @stays.all_by(it => it.customer_released).under(code).before((code, first))
  begun.count() - ended.count()
}
