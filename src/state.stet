// The stored data, and the rules that every change to it has to pass.
import server/private_rows { Private, Reader }
import server/saved_state { Tx }
import server/store
import ./calendar { Day }
import ./customer { Customer }
import ./visit { Visit }

// A row's owner is the code of the customer that it's about, which also begins its key.
pub type State {
  pub customers: store.Table<Text, Private<Customer>> = store.Table(),
  // The code of the customer that each user works for, by the user's id. Staff have none.
  pub employers: store.Table<Text, Text> = store.Table(),
  pub visits: store.Table<(Text, Text), Private<Visit>, store.InMemory, VisitIndexes> =
    store.Table(),
}

pub State is store.Tables

pub data VisitIndexes {
  car_arrived: store.Index<(Text, Day)>,
  car_last_day: store.Index<(Text, Day)>,
}

pub VisitIndexes is store.Indexes<(Text, Text), Private<Visit>> {
  fn add_keys(edit self, _key: (Text, Text), row: Private<Visit>) {
    stay = row.read_for_index(@car_arrived)
    @car_arrived.add((stay.car, stay.arrived))
    @car_last_day.add((stay.car, stay.last_day()))
  }
}

pub const database = saved_state.Database<State>.new()

// The ranks of the railroad's staff, as server/members keeps them.
pub const clerk_rank = 1
pub const manager_rank = 2

pub State is saved_state.Stored {
  keeps_members = true

  // A rule with a message is one that a request can break, and gets 409. The others would only be
  // broken by a bug in a route.
  fn rules(before: State, after: State, edit tx: Tx) {
    State { customers, employers, visits } = after  // A new table won't compile until it's here.

    tx.guard_rule(
      "only a manager can change a customer or its users",
      tx.role >= manager_rank
        or (customers.all_changes(before.customers, (_, _, _) => false)
          and employers.all_changes(before.employers, (_, _, _) => false)),
    )

    for (code, id) in changed_visits(before, after) {
      reader = private_rows.read_as(code)
      new = visits.get((code, id)).map(row => open(reader, row))
      former = before.visits.get((code, id)).map(row => open(reader, row))
      account = open(reader, customers.get(code) else panic("a car's customer exists"))

      is_own_order = employers.get(tx.user_id) == code
        and (former, new) is (some(earlier), some(later))
        and later.is_only_reordered(earlier, account.today(tx.now))
      tx.guard_rule(
        "a customer can only order its own cars, as of today",
        tx.role >= clerk_rank or is_own_order,
      )

      tx.guard_rule(
        "a car is in one place at a time",
        new is not some(stay) or after.stays_overlapping(stay) == 1,
        message: "That car is already logged for some of those days.",
      )
    }
  }
}

// Looks inside a row that was found under the reader's customer.
pub fn open<T>(reader: Reader, row: Private<T>) -> read T {
  from row

  row.read(reader) else panic("a row is kept under its owner's code")
}

fn changed_visits(before: State, after: State) -> List<(Text, Text)> {
  var keys = List<(Text, Text)>()
  _ = after.visits.all_changes(before.visits, (key, _, _) => {
    keys.push(key)
    true
  })

  keys
}

// Counts the same car's stays, with any customer, that share a day with this one.
fn State.stays_overlapping(self, stay: Visit) -> Int {
  begun = @visits.all_by(it => it.car_arrived).under(stay.car).through((stay.car, stay.last_day()))
  ended = @visits.all_by(it => it.car_last_day).under(stay.car).before((stay.car, stay.arrived))
  begun.count() - ended.count()
}
