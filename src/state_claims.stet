// The terms of the claims on `State.rules`, which say what is true of any change that it lets
// through.
part of state

spec fn State.stored_stay(self, reader: Reader, id: Str) -> Stay? {
  (try @stays.row((reader.owner, id))).read(reader)
}

spec fn State.stored_customer(self, reader: Reader) -> Customer? {
  (try @customers.row(reader.owner)).read(reader)
}

spec fn State.capacity_on(self, reader: Reader, name: Str, day: Day) -> Int {
  account = @stored_customer(reader) else return 0
  sizes = account.sidings.get(name) else return 0
  sizes.capacity_on(day)
}

// The customer has been issued a statement that ends on this day or a later one.
spec fn State.is_billed(self, reader: Reader, day: Day) -> Bool {
  any last: Day {
    day <= last and @statements.row((reader.owner, last)) is not none
  }
}

// The same, and three more statements have been issued since that one.
spec fn State.is_too_old(self, reader: Reader, day: Day) -> Bool {
  opaque

  any own: Day, second: Day, third: Day, fourth: Day {
    day <= own < second < third < fourth
      and @statements.row((reader.owner, own)) is not none
      and @statements.row((reader.owner, second)) is not none
      and @statements.row((reader.owner, third)) is not none
      and @statements.row((reader.owner, fourth)) is not none
  }
}

spec fn State.stored_correction(self, reader: Reader, number: Int) -> Correction? {
  (try @corrections.row((reader.owner, number))).read(reader)
}

// The change adds a correction that this customer can read, and that lists this stay.
spec fn is_on_new_record(before: State, after: State, reader: Reader, id: Str) -> Bool {
  opaque

  any number: Int {
    before.corrections.row((reader.owner, number)) is none
      and after.stored_correction(reader, number) is some(record)
      and record.changes.any(change => change.id == id)
  }
}

// Staff may add a correction that shows its stays before and after, and otherwise it's left alone.
spec fn keeps_correction(
  before: State,
  after: State,
  reader: Reader,
  number: Int,
  role: Int,
) -> Bool {
  match (before.stored_correction(reader, number), after.stored_correction(reader, number)) {
    (none, some(record)) => role >= clerk_rank and every change in record.changes {
      change.before == before.stored_stay(reader, change.id)
        and change.after == after.stored_stay(reader, change.id)
    }
    (former, new) => former == new
  }
}

spec fn keeps_billed_events(
  before: State,
  after: State,
  reader: Reader,
  id: Str,
  role: Int,
) -> Bool {
  opaque

  every day: Day {
    if after.is_billed(reader, day) {
      agree_on(before.stored_stay(reader, id), after.stored_stay(reader, id), day)
        or (role >= manager_rank
          and is_on_new_record(before, after, reader, id)
          and not after.is_too_old(reader, day))
    }
  }
}

spec fn keeps_billed_sizes(before: State, after: State, reader: Reader, name: Str) -> Bool {
  opaque

  every day: Day {
    if after.is_billed(reader, day) {
      before.capacity_on(reader, name, day) == after.capacity_on(reader, name, day)
    }
  }
}

spec fn State.stored_statement(self, reader: Reader, last: Day) -> Statement? {
  (try @statements.row((reader.owner, last))).read(reader)
}

// The statement starts on the day after the latest one that was issued, with the credit that it
// left, as adjusted. The first starts when the account opened, with none.
spec fn State.is_followed_by(self, reader: Reader, bill: Statement) -> Bool {
  opaque

  credit = bill.balance.credit_brought_forward_cents - bill.adjusted_credit(bill.first - 1)
  not @is_billed(reader, bill.first)
    and if Day.of(bill.first - 1) is some(eve) and @stored_statement(reader, eve) is some(latest) {
      credit == latest.balance.credit_carried_forward_cents
    } else {
      credit == 0
        and @stored_customer(reader)?.opened == bill.first
        and not @is_billed(reader, calendar.first_day)
    }
}

// A manager may add the next statement or remove the last one, and otherwise it's left as it was.
spec fn keeps_statement(before: State, after: State, reader: Reader, last: Day, role: Int) -> Bool {
  match (before.stored_statement(reader, last), after.stored_statement(reader, last)) {
    (none, some(bill)) =>
      role >= manager_rank and bill.last == last and before.is_followed_by(reader, bill)
    (some(_), none) => role >= manager_rank and not after.is_billed(reader, last)
    (former, new) => former == new
  }
}

// Testing a rule doesn't change who is asking or when, or mend a rule that was already broken.
spec fn is_same_change(earlier: Tx, later: Tx) -> Bool {
  later.role == earlier.role
    and later.user_id == earlier.user_id
    and later.now == earlier.now
    and (later.broken_rule is not none or earlier.broken_rule is none)
}

// The two states are the start and the end of one change, as they are when the store runs the
// rules, and that change has broken none of them.
spec fn is_let_through(before: State, after: State, tx: Tx) -> Bool {
  after.customers.has_same_origin(before.customers)
    and after.stays.has_same_origin(before.stays)
    and after.statements.has_same_origin(before.statements)
    and after.corrections.has_same_origin(before.corrections)
    and tx.broken_rule is none
}

spec fn State.stands(self, reader: Reader, id: Str, name: Str, day: Day) -> Bool {
  track.is_standing(@stored_stay(reader, id), name, day)
}

spec fn State.all_stand(self, reader: Reader, ids: [Text], name: Str, day: Day) -> Bool {
  ids.all_distinct(id => id) and every id in ids { @stands(reader, id, name, day) }
}

// A search of the index leaves out none of a siding's cars. The prover can't follow that search, so
// the claims about room take this as given, and scenes/busy_yard.tests tests it.
spec fn State.has_whole_index(self) -> Bool {
  opaque

  every reader: Reader, name: Text, first: Day {
    if @ids_on_siding(reader, name, first) returns ids {
      every id: Text {
        if @stored_stay(reader, id) is some(stay)
            and stay.siding() == name
            and first <= stay.last_day() {
          ids.has(id)
        }
      }
    }
  }
}

// However many different cars stood on the siding at the end of that day, it had room for them.
spec fn State.fits(self, reader: Reader, name: Str, day: Day) -> Bool {
  opaque

  every ids: List<Text> {
    if @all_stand(reader, ids, name, day) { ids.size <= @capacity_on(reader, name, day) }
  }
}

// Wherever this car stands now and didn't before, the cars fit.
spec fn moves_into_room(before: State, after: State, reader: Reader, id: Str) -> Bool {
  opaque

  every name: Text {
    every day: Day {
      if after.has_whole_index()
          and after.stands(reader, id, name, day)
          and not before.stands(reader, id, name, day) {
        after.fits(reader, name, day)
      }
    }
  }
}

// Wherever this car stands now and didn't before, its siding is listed from that day or earlier.
spec fn covers_move(
  earliest: Map<(Text, Text), Day>,
  before: State,
  after: State,
  reader: Reader,
  id: Str,
) -> Bool {
  every name: Text, day: Day {
    if after.stands(reader, id, name, day) and not before.stands(reader, id, name, day) {
      earliest.get((reader.owner, name)) is some(first) and first <= day
    }
  }
}

// Wherever this siding's size has changed, the cars fit.
spec fn resizes_around_cars(before: State, after: State, reader: Reader, name: Str) -> Bool {
  opaque

  every day: Day {
    before.capacity_on(reader, name, day) == after.capacity_on(reader, name, day)
      or not after.has_whole_index()
      or after.fits(reader, name, day)
  }
}

proof fn found_cars_fit(
  state: State,
  reader: Reader,
  name: Str,
  day: Day,
  found: [Text],
  stays: [Stay],
) {
  require found.size == stays.size
  require every at, id in found { state.stored_stay(reader, id) == stays[at] }
  require every id: Text {
    if state.stands(reader, id, name, day) { found.has(id) }
  }

  require track.cars_on(name, stays, day) <= state.capacity_on(reader, name, day)
  claim state.fits(reader, name, day)

  track.standing_is_counted(name, stays, day)
  standing = found.filter(id => state.stands(reader, id, name, day))
  prove standing.size == stays.count(stay => track.is_standing(stay, name, day))
  prove every ids: List<Text> {
    if state.all_stand(reader, ids, name, day) { ids.size <= standing.size }
  } by {
    pigeonhole(ids, id => id, standing)
  }
}

// The stay is as it was, or its own customer's user has only added orders for today.
spec fn is_at_most_own_order(
  before: State,
  after: State,
  reader: Reader,
  id: Str,
  user_id: Str,
  now: Moment,
) -> Bool {
  opaque

  (former, new) = (before.stored_stay(reader, id), after.stored_stay(reader, id))
  (every day: Day { agree_on(former, new, day) })
    or (after.employers.row(user_id) == reader.owner
      and after.stored_customer(reader) is some(account)
      and if account.today(now) returns today { agree_but_for_new_orders(new, former, today) })
}

// All that `guard_stay` shows about one stay.
spec fn is_fair_stay_edit(before: State, after: State, reader: Reader, id: Str, tx: Tx) -> Bool {
  keeps_billed_events(before, after, reader, id, tx.role)
    and opens_no_gap(before.stored_stay(reader, id), after.stored_stay(reader, id))
    and (tx.role >= clerk_rank
      or is_at_most_own_order(before, after, reader, id, tx.user_id, tx.now))
}

// All that `guard_customer` shows about one siding.
spec fn is_fair_resizing(before: State, after: State, reader: Reader, name: Str) -> Bool {
  keeps_billed_sizes(before, after, reader, name)
    and resizes_around_cars(before, after, reader, name)
}
