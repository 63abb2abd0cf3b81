// Builds a correction's body. A field that's none is left out of it, so a scene makes a malformed
// change by editing a good one.
import format { Flat }
import json { Json }
import ./model

pub data Order { date: Text, siding: Text }

pub fn Order.new(date: Str, siding: Str) -> Order { Order { date, siding } }

pub data CarLog is Json {
  shipped: Text? = none,
  arrived: Text? = none,
  orders: List<Order>? = none,
  delivered: Text? = none,
  released: Text? = none,
  missed_pickups: List<Text>? = none,
}

pub data Change {
  id: Text? = none,
  car: Text? = none,
  remove: Bool? = none,
  was: CarLog? = none,
  log: Flat<CarLog> = Flat(CarLog {}),
}

pub fn replacement(id: Str, log: CarLog, was: CarLog? = none) -> Change {
  Change { id, was, log: Flat(log) }
}

pub fn addition(number: Str, log: CarLog) -> Change { Change { car: number, log: Flat(log) } }

pub fn removal(id: Str, was: CarLog? = none) -> Change { Change { id, remove: true, was } }

pub fn log_of(car: model.Car) -> CarLog {
  json.try_decode<CarLog>(json.encode(car)) else panic("a car has all of a log's fields")
}

data Correction is Json { reason: Text, cars: List<Change> }

pub fn correction_body(changes: [Change], reason: Str = "Released by fax on the 7th") -> Text {
  json.encode(Correction { reason, cars: changes })
}
