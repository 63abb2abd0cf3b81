// The routes that log what happens to a car.
import error
import json { Json }
import time { Date }
import server/http { Created, Reply, Request, Response, SignedIn }
import server/private_rows { Private }
import server/verbs { Verbs }
import ./access { Clerk }
import ./calendar { date_of }
import ./car_number
import ./state { database }
import ./visit { Visit }

pub fn add_routes(edit router: http.Router<Text>) {
  router.write("POST /customers/:code/cars", log_arrival)
  router.read("GET /customers/:code/cars/:id", show_car)
}

// What has been logged about a car.
pub data CarReply is Json {
  id: Text,
  car: Text,
  free_days: Int,
  daily_rate_cents: Int,
  shipped: Date,
  arrived: Date,
}

pub fn reply_for(id: Str, stay: Visit) -> CarReply {
  CarReply {
    id,
    car: stay.car,
    free_days: stay.terms.free_days,
    daily_rate_cents: stay.terms.daily_rate_cents,
    shipped: date_of(stay.shipped),
    arrived: date_of(stay.arrived),
  }
}

data Arrival is Json { car: Text, shipped: Date, date: Date? }

fn log_arrival(clerk: Clerk, request: Request, code: Str, arrival: Arrival) -> Response {
  car = error.check_field("car", car_number.normalize(arrival.car), "must be like UTLX 12345")
  database.write(request, clerk.caller, (state, tx) => {
    account = access.viewer_for(state, clerk.caller, code).customer(state)
    day = account.day_to_log(arrival.date, tx.now)
    stay = Visit(car, account.terms, arrival.shipped.day_number(), day)
    id = tx.new_id()
    state.visits.insert((code, id), Private(code, stay))
    Created(reply_for(id, stay)).respond()
  })
}

fn show_car(caller: SignedIn<Text>, request: Request, code: Str, id: Str) -> CarReply {
  database.read(
    request,
    state => reply_for(id, access.viewer_for(state, caller, code).visit(state, id)),
  )
}
