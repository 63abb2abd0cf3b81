// One car's stay with one customer, as the yard logged it.
import error
import server/store
import ./calendar { Day }
import ./customer { Terms }

pub type Visit {
  pub readonly car: Text,
  pub readonly terms: Terms,  // as they were when the arrival was logged
  pub readonly shipped: Day,
  pub readonly arrived: Day,
}
  claim @shipped <= @arrived

pub Visit is store.Row
pub Visit is Equal

pub fn Visit.new(car: Str, terms: Terms, shipped: Day, arrived: Day) -> Visit {
  check_in_order(shipped, arrived)
  Visit { car, terms, shipped, arrived }
}

fn check_in_order(earlier: Day, later: Day) {
  if later < earlier {
    fail error.conflict("that date is before the car's previous event", code: "out_of_order")
  }
}

// The last day on which the car was here. Until it's released, that's the end of the calendar.
pub fn Visit.last_day(self) -> Day { calendar.last_day }
