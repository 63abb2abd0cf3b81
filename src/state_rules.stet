// The rules that every change to the tables has to pass. Those about stays, and about room on the
// sidings, go on in parts of their own.
part of state

pub State is saved_state.Stored {
  keeps_members = true

  // A rule with a message is one that a request can break, and gets 409. The others would only be
  // broken by a bug in a route.
  fn rules(before: State, after: State, edit tx: Tx) {
    // Billed days stay as they were, but for a manager's correction, and statements are only added
    // or removed at the end.
    claim if is_let_through(before, after, tx) {
      every reader: Reader {
        (every id: Text { keeps_billed_events(before, after, reader, id, tx.role) })
          and (every name: Text { keeps_billed_sizes(before, after, reader, name) })
          and every last: Day { keeps_statement(before, after, reader, last, tx.role) }
      }
    }

    // A correction says what happened, and never changes.
    claim if is_let_through(before, after, tx) {
      every reader: Reader, number: Int { keeps_correction(before, after, reader, number, tx.role) }
    }

    // Only staff can rewrite the yard's log.
    claim if is_let_through(before, after, tx) and tx.role < clerk_rank {
      every reader: Reader, id: Text {
        is_at_most_own_order(before, after, reader, id, tx.user_id, tx.now)
      }
    }

    // Nothing opens a gap between a car's release and its missed pickups.
    claim if is_let_through(before, after, tx) {
      every reader: Reader, id: Text {
        opens_no_gap(before.stored_stay(reader, id), after.stored_stay(reader, id))
      }
    }

    // A siding that had room for its cars on some day still does.
    claim if is_let_through(before, after, tx) and after.has_whole_index() {
      every reader: Reader, name: Text, day: Day {
        if before.fits(reader, name, day) { after.fits(reader, name, day) }
      }
    }

    // A new table won't compile until it's listed here.
    State { customers, employers, stays: _, statements: _, corrections: _ } = after

    tx.guard_rule(
      "only a manager can change a customer or its users",
      tx.role >= manager_rank
        or (customers.all_changes(before.customers, (_, _, _) => false)
          and employers.all_changes(before.employers, (_, _, _) => false)),
    )

    guard_corrections(before, after, edit tx)
    guard_statements(before, after, edit tx)
    guard_customers(before, after, edit tx)
    guard_stays(before, after, edit tx)
    guard_moves(before, after, edit tx)
  }
}

fn changed_keys<K: store.SavedKey, V: Copy + Owned + Equal, By: store.Indexes<K, V>>(
  before: store.Table<K, V, store.InMemory, By>,
  after: store.Table<K, V, store.InMemory, By>,
) -> List<K> {
  claim if after.has_same_origin(before) {
    every key: K { result.has(key) or before.row(key) == after.row(key) }
  }

  var keys = List<K>()
  _ = after.all_changes(before, (key, _, _) => {
    keys.push(key)
    true
  })

  // A proof can't follow a closure that edits something, but it can follow this one.
  if not after.all_changes(before, (key, _, _) => keys.has(key)) { panic("every key was listed") }
  keys
}

fn guard_corrections(before: State, after: State, edit tx: Tx) {
  claim is_same_change(old tx, tx)
  claim if is_let_through(before, after, tx) {
    every reader: Reader {
      every number: Int { keeps_correction(before, after, reader, number, tx.role) }
    }
  }

  keys = changed_keys(before.corrections, after.corrections)
  for at, (code, number) in keys {
    invariant if tx.broken_rule is none {
      every key in keys[..at] {
        keeps_correction(before, after, private_rows.read_as(key.0), key.1, tx.role)
      }
    }

    guard_correction(before, after, private_rows.read_as(code), number, edit tx)
  }
}

fn guard_correction(before: State, after: State, reader: Reader, number: Int, edit tx: Tx) {
  claim is_same_change(old tx, tx)
  claim if tx.broken_rule is none { keeps_correction(before, after, reader, number, tx.role) }

  (none, some(record)) = (before.correction(reader, number), after.correction(reader, number))
    else return tx.guard_rule("a correction is never edited or removed", false)

  tx.guard_rule("only staff can make a correction", tx.role >= clerk_rank)
  tx.guard_rule(
    "a correction is its customer's next, and shows its stays as they were and as they are",
    number == before.correction_count(reader.owner) and record.changes.all(change => {
      change.before == before.stay(reader, change.id)
        and change.after == after.stay(reader, change.id)
    }),
  )
}

fn guard_statements(before: State, after: State, edit tx: Tx) {
  claim is_same_change(old tx, tx)
  claim if is_let_through(before, after, tx) {
    every reader: Reader {
      every last: Day { keeps_statement(before, after, reader, last, tx.role) }
    }
  }

  keys = changed_keys(before.statements, after.statements)
  for at, (code, last) in keys {
    invariant if tx.broken_rule is none {
      every key in keys[..at] {
        keeps_statement(before, after, private_rows.read_as(key.0), key.1, tx.role)
      }
    }

    guard_statement(before, after, private_rows.read_as(code), last, edit tx)
  }
}

fn guard_statement(before: State, after: State, reader: Reader, last: Day, edit tx: Tx) {
  claim is_same_change(old tx, tx)
  claim if tx.broken_rule is none { keeps_statement(before, after, reader, last, tx.role) }

  is_in_order = match (before.statement(reader, last), after.statement(reader, last)) {
    (none, some(bill)) => {
      bill.last == last
        and last == calendar.end_of_month(bill.first)
        and bill.first == before.first_open_day(reader)
        and bill.corrections_settled == before.correction_count(reader.owner)
        and bill.balance.credit_brought_forward_cents
          == before.unused_credit(reader) + bill.change_in_credit_brought_forward()
    }
    (some(_), none) => after.first_open_day(reader) <= last
    else => false
  }

  tx.guard_rule("only a manager can issue or withdraw a statement", tx.role >= manager_rank)
  tx.guard_rule("each statement follows on from the one before, and is never edited", is_in_order)
  tx.guard_rule(
    "a statement is only issued once its month is over",
    not after.statements.has((reader.owner, last))
      or (after.customer(reader) is some(account) and last < account.today(tx.now)),
  )
}

fn guard_customers(before: State, after: State, edit tx: Tx) {
  claim is_same_change(old tx, tx)
  claim if is_let_through(before, after, tx) {
    every reader: Reader {
      every name: Text { is_fair_resizing(before, after, reader, name) }
    }
  }

  codes = changed_keys(before.customers, after.customers)
  for at, code in codes {
    invariant if tx.broken_rule is none {
      every done in codes[..at] {
        every name: Text {
          is_fair_resizing(before, after, private_rows.read_as(done), name)
        }
      }
    }

    guard_customer(before, after, private_rows.read_as(code), edit tx)
  }
}

fn guard_customer(before: State, after: State, reader: Reader, edit tx: Tx) {
  claim is_same_change(old tx, tx)
  claim if tx.broken_rule is none {
    every name: Text { is_fair_resizing(before, after, reader, name) }
  }

  account = after.customer(reader) else return tx.guard_rule("a customer is never removed", false)
  former = before.customer(reader)

  // Either change would alter days that have been billed, or leave some off every statement.
  tx.guard_rule(
    "a customer keeps its opening day and its sidings",
    former is none
      or (former is some(it)
        and it.opened == account.opened
        and it.sidings.all((name, _) => account.sidings.has(name))),
  )

  for name, sizes in account.sidings {
    old_sizes = former?.sidings.get(name) else Siding()
    if siding.first_change(old_sizes, sizes) is some(day) {
      guard_unbilled(after, reader, day, edit tx)
      guard_room(after, reader, name, day, edit tx)
    }
  }
}

fn guard_unbilled(state: State, reader: Reader, changed_from: Day, edit tx: Tx) {
  tx.guard_rule(
    "nothing changes on a day that has been billed",
    changed_from >= state.first_open_day(reader),
    message: "That would change a month whose statement has been issued.",
  )
}
