// How a car's log and its days are shown, in the replies of several routes.
import json { Json }
import time { Date }
import ./calendar { date_of }
import ./stay { Stay }
import ./timesheet { Line, Reason, Status }

data OrderReply { date: Date, siding: Text }

// What has been logged about a car.
pub data CarReply {
  id: Text,
  car: Text,
  free_days: Int,
  daily_rate_cents: Int,
  shipped: Date,
  arrived: Date,
  orders: List<OrderReply>,
  delivered: Date?,
  released: Date?,
  missed_pickups: List<Date>,
}

pub CarReply is Json { writes_null = true }

pub fn car_reply(id: Str, stay: Stay) -> CarReply {
  CarReply {
    id,
    car: stay.car,
    free_days: stay.terms.free_days,
    daily_rate_cents: stay.terms.daily_rate_cents,
    shipped: date_of(stay.shipped),
    arrived: date_of(stay.arrived),
    orders: stay.orders.map(order => OrderReply { date: date_of(order.day), siding: order.siding }),
    delivered: stay.delivered.map(date_of),
    released: stay.released.map(date_of),
    missed_pickups: stay.missed_pickups.map(date_of),
  }
}

pub data DayReply is Json {
  date: Date,
  status: Status,
  reason: Reason,
  cents: Int,
  explanation: Text?,  // for a day that's charged
}

pub fn day_reply(line: Line, daily_rate_cents: Int) -> DayReply {
  DayReply {
    date: date_of(line.day),
    status: line.status,
    reason: line.reason,
    cents: line.cents_at(daily_rate_cents),
    explanation: line.explanation(),
  }
}
