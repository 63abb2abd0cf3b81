// The stored data, and the rules that every change to it has to pass.
import server/private_rows { Private }
import server/saved_state { Tx }
import server/store
import ./customer { Customer }

// A row's owner is the code of the customer that it's about, which also begins its key.
pub type State {
  pub customers: store.Table<Text, Private<Customer>> = store.Table(),
  // The code of the customer that each user works for, by the user's id. Staff have none.
  pub employers: store.Table<Text, Text> = store.Table(),
}

pub State is store.Tables

pub const database = saved_state.Database<State>.new()

// The ranks of the railroad's staff, as server/members keeps them.
pub const clerk_rank = 1
pub const manager_rank = 2

pub State is saved_state.Stored {
  keeps_members = true

  fn rules(before: State, after: State, edit tx: Tx) {
    State { customers, employers } = after  // A new table won't compile until it's listed here.

    tx.guard_rule(
      "only a manager can change a customer or its users",
      tx.role >= manager_rank
        or (customers.all_changes(before.customers, (_, _, _) => false)
          and employers.all_changes(before.employers, (_, _, _) => false)),
    )
  }
}
