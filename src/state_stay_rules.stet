// The rules about adding, editing or removing a stay.
part of state

const max_cars = 10_000           // on one statement
pub const max_daily_orders = 100  // of one car, unless staff give them

fn guard_stays(before: State, after: State, edit tx: Tx) {
  claim is_same_change(old tx, tx)
  claim if is_let_through(before, after, tx) {
    every reader: Reader {
      every id: Text { is_fair_stay_edit(before, after, reader, id, old tx) }
    }
  }

  keys = changed_keys(before.stays, after.stays)
  for at, (code, id) in keys {
    invariant if tx.broken_rule is none {
      every key in keys[..at] {
        is_fair_stay_edit(before, after, private_rows.read_as(key.0), key.1, old tx)
      }
    }

    guard_stay(before, after, private_rows.read_as(code), id, edit tx)
  }
}

// Decides which rules apply, by who changed the stay and how. Finding today loads a time zone, so
// it's only done for the two kinds of change that need it: a customer's order, and a correction.
fn guard_stay(before: State, after: State, reader: Reader, id: Str, edit tx: Tx) {
  claim is_same_change(old tx, tx)
  claim if tx.broken_rule is none { is_fair_stay_edit(before, after, reader, id, old tx) }

  account = after.customer(reader) else return tx.guard_rule("a car has a customer", false)
  (former, new) = (before.stay(reader, id), after.stay(reader, id))
  tx.guard_rule(
    "nothing opens a gap between a car's release and its missed pickups",
    new?.has_no_new_gap(former) else true,
  )

  // A stay that's saved again just as it was has no other rule to pass.
  if first_change(former, new) is some(changed_from) {
    if tx.role < clerk_rank {
      guard_own_order(after, reader, former, new, account.today(tx.now), edit tx)
    }

    is_on_record = is_corrected(before, after, reader, id)
    if is_on_record and tx.role >= manager_rank {
      guard_correctable(after, reader, changed_from, edit tx)
    } else {
      guard_unbilled(after, reader, changed_from, edit tx)
    }

    // The rest are about the stay that's left, so they don't apply to a removal.
    if new is some(stay) {
      guard_possible(after, former, stay, edit tx)
      if is_on_record {
        guard_cars_after_correction(after, reader, former, stay, account.today(tx.now), edit tx)
      } else if former is none {
        guard_cars_after_arrival(after, reader, stay, edit tx)
      }
    }
  }
}

// All that a customer's user may do to a stay is order the car.
fn guard_own_order(
  after: State,
  reader: Reader,
  former: Stay?,
  new: Stay?,
  today: Day,
  edit tx: Tx,
) {
  claim is_same_change(old tx, tx)
  claim if tx.broken_rule is none {
    after.employers.row(tx.user_id) == reader.owner and agree_but_for_new_orders(new, former, today)
  }

  tx.guard_rule(
    "a customer can only order its own cars, as of today",
    after.employers.get(tx.user_id) == reader.owner
      and (former, new) is (some(earlier), some(later))
      and later.only_adds_orders(earlier, today),
  )

  if (former, new) is (some(earlier), some(later)) {
    // In `after`, this car is already among those that are bound for its new siding.
    is_stalling = after.gives_up_spot_for(reader, earlier, later, today) is some(name)
      and after.spare_spots(reader, name, today) < 0
    tx.guard_rule(
      "a customer can't send a car from an empty spot to a siding that has none to spare",
      not is_stalling,
    )

    tx.guard_rule(
      "a customer can't take a car past 100 orders in a day",
      later.order_count_on(today) <= max_daily_orders,
    )
  }
}

// Whether the change adds a correction that lists this stay.
fn is_corrected(before: State, after: State, reader: Reader, id: Str) -> Bool {
  claim if result { is_on_new_record(before, after, reader, id) }

  number = before.correction_count(reader.owner)
  not before.corrections.has((reader.owner, number))
    and after.correction(reader, number) is some(record)
    and record.changes.any(change => change.id == id)
}

fn guard_correctable(state: State, reader: Reader, changed_from: Day, edit tx: Tx) {
  tx.guard_rule(
    "a correction reaches only the last three issued months",
    changed_from >= state.first_correctable_day(reader),
  )
}

// The stay is one that could have happened.
fn guard_possible(after: State, former: Stay?, stay: Stay, edit tx: Tx) {
  claim is_same_change(old tx, tx)

  tx.guard_rule(
    "a car arrives less than 365 days after it's shipped",
    stay.is_plausibly_shipped(former),
  )

  tx.guard_rule(
    "a car is in one place at a time",
    after.stays_overlapping(stay) == 1,
    message: "That car is already logged for some of those days.",
  )
}

// Counts the same car's stays, with any customer, that share a day with this one.
fn State.stays_overlapping(self, stay: Stay) -> Int {
  begun = @stays.all_by(it => it.car_arrived).under(stay.car).through((stay.car, stay.last_day()))
  ended = @stays.all_by(it => it.car_last_day).under(stay.car).before((stay.car, stay.arrived))
  begun.count() - ended.count()
}

// The cars are counted in two ways. One that has just arrived hasn't been released, so it goes on
// every statement from its month on, and one count of all those months' cars covers each of them.
fn guard_cars_after_arrival(after: State, reader: Reader, stay: Stay, edit tx: Tx) {
  claim is_same_change(old tx, tx)

  tx.guard_rule(
    "a statement has at most 10,000 cars",
    after.stays_since_month_of(stay.arrived, reader.owner) <= max_cars,
    message: "The customer already has 10,000 cars in that month or later.",
  )
}

fn State.stays_since_month_of(self, day: Day, code: Str) -> Int {
  first = calendar.start_of_month(day)
  @stays.all_by(it => it.customer_last_day).under(code).from((code, first)).count()
}

// A correction may add a stay that ended months ago. Counting every car since then would keep a
// busy customer's log from being mended, so here each month that gains the stay is counted by
// itself.
fn guard_cars_after_correction(
  after: State,
  reader: Reader,
  former: Stay?,
  stay: Stay,
  today: Day,
  edit tx: Tx,
) {
  claim is_same_change(old tx, tx)

  tx.guard_rule(
    "a correction leaves no statement with over 10,000 cars",
    after.has_space_in_new_months(reader.owner, former, stay, today),
    message: "A month would have more than 10,000 cars.",
  )
}

// Whether each statement that an edit puts a stay on is still within the limit. Later months than
// today's have only the cars that haven't been released, and today's has all of those.
fn State.has_space_in_new_months(self, code: Str, former: Stay?, stay: Stay, today: Day) -> Bool {
  months =
    date_of(stay.arrived).year_month().through(date_of(stay.released else today).year_month())
  months.all(month => {
    (first, last) = (month.first_day().day_number(), month.last_day().day_number())
    (former is some(it) and it.is_on_clock_between(first, last))
      or @stays_on_clock_between(code, first, last) <= max_cars
  })
}

fn State.stays_on_clock_between(self, code: Str, first: Day, last: Day) -> Int {
  begun = @stays.all_by(it => it.customer_arrived).under(code).through((code, last))
  ended = @stays.all_by(it => it.customer_released).under(code).before((code, first))
  begun.count() - ended.count()
}
