// The stored tables. The parts have their queries, and the rules that every change has to pass.
part state_queries, state_rules, state_stay_rules, state_room_rules, state_claims

import server/private_rows { Private, Reader }
import server/saved_state { Tx }
import server/store
import ./balance { Cents }
import ./calendar { Day, Period, date_of }
import ./correction { Correction }
import ./customer { Customer }
import ./siding { Siding }
import ./statement { Statement }
import ./stay { Stay, agree_but_for_new_orders, agree_on, first_change, opens_no_gap }
import ./track

// A row's owner is the code of the customer that it's about, which also begins its key.
pub type State {
  pub customers: store.Table<Text, Private<Customer>> = store.Table(),
  // The code of the customer that each user works for, by the user's id. Staff have none.
  pub employers: store.Table<Text, Text> = store.Table(),
  pub stays: store.Table<(Text, Text), Private<Stay>, store.InMemory, StayIndexes> = store.Table(),
  // Those that have been issued, by customer and last day.
  pub statements: store.Table<(Text, Day), Private<Statement>> = store.Table(),
  // Each customer's are numbered from 0, in the order that they were made.
  pub corrections: store.Table<(Text, Int), Private<Correction>> = store.Table(),
}

// Earlier releases saved the table under this name.
pub State is store.Tables { stays as "visits" }

pub data StayIndexes {
  car_arrived: store.Index<(Text, Day)>,
  car_last_day: store.Index<(Text, Day)>,
  customer_arrived: store.Index<(Text, Day)>,
  customer_released: store.Index<(Text, Day)>,
  customer_last_day: store.Index<(Text, Day)>,
  siding_last_day: store.Index<(Text, Text, Day)>,  // by customer first
  siding_awaited: store.Index<(Text, Text)>,  // where each undelivered car is bound, by customer
  // The middle part is the bit width of how long the car stood on its siding.
  customer_length_delivered: store.Index<(Text, Int, Int)>,
}

pub StayIndexes is store.Indexes<(Text, Text), Private<Stay>> {
  fn add_keys(edit self, key: (Text, Text), row: Private<Stay>) {
    stay = row.read_for_index(@car_arrived)
    @car_arrived.add((stay.car, stay.arrived))
    @car_last_day.add((stay.car, stay.last_day()))
    @customer_arrived.add((key.0, stay.arrived))
    if stay.released is some(day) { @customer_released.add((key.0, day)) }
    @customer_last_day.add((key.0, stay.last_day()))
    if stay.siding() is some(name) { @siding_last_day.add((key.0, name, stay.last_day())) }
    if stay.delivered is some(day) {
      @customer_length_delivered.add((key.0, (stay.last_day() - day).bit_width(), day))
    } else if stay.orders.last() is some(order) {
      @siding_awaited.add((key.0, order.siding))
    }
  }
}

pub const database = saved_state.Database<State>.new()

// The ranks of the railroad's staff, as server/members keeps them.
pub const clerk_rank = 1
pub const manager_rank = 2
