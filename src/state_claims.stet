// The terms of the claims on `State.rules`, which say what is true of any change that it lets
// through.
part of state

spec fn State.stored_visit(self, reader: Reader, id: Str) -> Visit? {
  (try @visits.row((reader.owner, id))).read(reader)
}

spec fn State.stored_customer(self, reader: Reader) -> Customer? {
  (try @customers.row(reader.owner)).read(reader)
}

spec fn State.capacity_on(self, reader: Reader, name: Str, day: Day) -> Int {
  account = @stored_customer(reader) else return 0
  sizes = account.sidings.get(name) else return 0
  sizes.capacity_on(day)
}

// The customer has been issued a statement that ends on this day or a later one.
spec fn State.is_billed(self, reader: Reader, day: Day) -> Bool {
  any last: Day {
    day <= last and @statements.row((reader.owner, last)) is not none
  }
}

spec fn keeps_billed_events(before: State, after: State, reader: Reader, id: Str) -> Bool {
  opaque

  every day: Day {
    if after.is_billed(reader, day) {
      visit.agree_on(before.stored_visit(reader, id), after.stored_visit(reader, id), day)
    }
  }
}

spec fn keeps_billed_sizes(before: State, after: State, reader: Reader, name: Str) -> Bool {
  opaque

  every day: Day {
    if after.is_billed(reader, day) {
      before.capacity_on(reader, name, day) == after.capacity_on(reader, name, day)
    }
  }
}

// A statement may be added or removed by a manager, and is otherwise left as it was.
spec fn keeps_statement(before: State, after: State, reader: Reader, last: Day, role: Int) -> Bool {
  (former, new) =
    (before.statements.row((reader.owner, last)), after.statements.row((reader.owner, last)))
  former == new or (role >= manager_rank and (former is none or new is none))
}

// Testing a rule doesn't change who is asking or when, or mend a rule that was already broken.
spec fn is_same_change(earlier: Tx, later: Tx) -> Bool {
  later.role == earlier.role
    and later.user_id == earlier.user_id
    and later.now == earlier.now
    and (later.broken_rule is not none or earlier.broken_rule is none)
}

// The two states are the start and the end of one change, as they are when the store runs the
// rules, and that change has broken none of them.
spec fn is_let_through(before: State, after: State, tx: Tx) -> Bool {
  after.customers.has_same_origin(before.customers)
    and after.visits.has_same_origin(before.visits)
    and after.statements.has_same_origin(before.statements)
    and tx.broken_rule is none
}
