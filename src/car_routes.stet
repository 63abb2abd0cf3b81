// The routes that log what happens to a car, and take back what was logged by mistake.
import error
import json { Json }
import time { Date }
import server/http { Created, Reply, Request, Response, SignedIn }
import server/private_rows { Private }
import server/verbs { Verbs }
import ./access { Clerk, Viewer }
import ./car_number
import ./customer { Code, Customer }
import ./replies { car_reply }
import ./state { State, database }
import ./stay { Stay, first_change }

pub fn add_routes(edit router: http.Router<Text>) {
  router.write("POST /customers/:code/cars", log_arrival)
  router.write("POST /customers/:code/cars/:id/orders", order_car)
  router.write("POST /customers/:code/cars/:id/delivery", log_delivery)
  router.write("POST /customers/:code/cars/:id/release", log_release)
  router.write("POST /customers/:code/cars/:id/missed-pickups", log_missed_pickup)

  router.write("DELETE /customers/:code/cars/:id", undo_arrival)
  router.write("DELETE /customers/:code/cars/:id/orders/:date", undo_order)
  router.write("DELETE /customers/:code/cars/:id/delivery", undo_delivery)
  router.write("DELETE /customers/:code/cars/:id/release", undo_release)
  router.write("DELETE /customers/:code/cars/:id/missed-pickups/:date", undo_missed_pickup)
}

data Arrival is Json { car: Text, shipped: Date, date: Date? }

fn log_arrival(clerk: Clerk, request: Request, code: Str, arrival: Arrival) -> Response {
  car = car_number.checked(arrival.car)
  database.write(request, clerk.caller, (state, tx) => {
    account = access.viewer_for(state, clerk.caller, code).customer(state)
    day = account.day_to_log(arrival.date, tx.now)
    stay = Stay(car, account.terms, arrival.shipped.day_number(), day)
    stay.check_shipping(none)
    id = tx.new_id()
    state.stays.insert((code, id), Private(code, stay))
    Created(car_reply(id, stay)).respond()
  })
}

// Saves an edited stay, and responds with it. `State.rules` then checks it against the other cars.
fn save_stay(edit state: State, viewer: Viewer, id: Str, take stay: Stay) -> Response {
  response = http.json_of(200, car_reply(id, stay))
  state.stays.put((viewer.code(), id), Private(viewer.code(), stay))
  response
}

// Reads, edits and saves a stay, for a route that needn't compare it with what it was.
fn edit_stay(
  edit state: State,
  viewer: Viewer,
  id: Str,
  change: fn(edit Stay, Customer) fails error.Error,
) -> Response {
  var stay = viewer.stay(state, id)
  change(edit stay, viewer.customer(state))
  save_stay(edit state, viewer, id, stay)
}

data NewOrder is Json { siding: Code, date: Date? }

// A full siding can be ordered onto. The car then waits outside it.
fn order_car(
  caller: SignedIn<Text>,
  request: Request,
  code: Str,
  id: Str,
  new: NewOrder,
) -> Response {
  database.write(request, caller, (state, tx) => {
    viewer = access.viewer_for(state, caller, code)
    (former, account) = (viewer.stay(state, id), viewer.customer(state))
    (day, today) = (account.day_to_log(new.date, tx.now), account.today(tx.now))
    viewer.permit_order_on(day, today)
    account.check_open(new.siding, day)

    var stay = copy former
    stay.order(day, new.siding)
    viewer.permit_redirect(state, former, stay, today)
    viewer.permit_order_count(stay, today)
    save_stay(edit state, viewer, id, stay)
  })
}

// A car that came and went before later ones were logged would seem to be in their way. So its
// release can be logged together with its delivery.
data Delivery is Json { date: Date?, released: Date? }

fn log_delivery(clerk: Clerk, request: Request, code: Str, id: Str, event: Delivery) -> Response {
  database.write(request, clerk.caller, (state, tx) => {
    viewer = access.viewer_for(state, clerk.caller, code)
    edit_stay(edit state, viewer, id, (stay, account) => {
      stay.deliver(account.day_to_log(event.date, tx.now))
      if event.released is some(date) { stay.release(account.day_to_log(date, tx.now)) }
    })
  })
}

data Dated is Json { date: Date? }

fn log_release(clerk: Clerk, request: Request, code: Str, id: Str, event: Dated) -> Response {
  database.write(request, clerk.caller, (state, tx) => {
    viewer = access.viewer_for(state, clerk.caller, code)
    edit_stay(
      edit state,
      viewer,
      id,
      (stay, account) => stay.release(account.day_to_log(event.date, tx.now)),
    )
  })
}

fn log_missed_pickup(clerk: Clerk, request: Request, code: Str, id: Str, event: Dated) -> Response {
  database.write(request, clerk.caller, (state, tx) => {
    viewer = access.viewer_for(state, clerk.caller, code)
    former = viewer.stay(state, id)
    var stay = copy former
    stay.miss_pickup(viewer.customer(state).day_to_log(event.date, tx.now))
    if first_change(former, stay) is some(day) and day < viewer.first_open_day(state) {
      fail error.conflict(
        "that would add a day that has been billed, so a manager's correction is needed",
        code: "billed",
      )
    }

    save_stay(edit state, viewer, id, stay)
  })
}

// Removes the whole stay, as when it was logged for the wrong customer.
fn undo_arrival(clerk: Clerk, request: Request, code: Str, id: Str) -> Response {
  database.write(request, clerk.caller, (state, _) => {
    _ = access.viewer_for(state, clerk.caller, code).stay(state, id)
    state.stays.remove((code, id))
    http.empty(204)
  })
}

fn undo_order(clerk: Clerk, request: Request, code: Str, id: Str, date: Date) -> Response {
  database.write(request, clerk.caller, (state, _) => {
    viewer = access.viewer_for(state, clerk.caller, code)
    edit_stay(edit state, viewer, id, (stay, _) => stay.undo_order(date.day_number()))
  })
}

fn undo_delivery(clerk: Clerk, request: Request, code: Str, id: Str) -> Response {
  database.write(request, clerk.caller, (state, _) => {
    viewer = access.viewer_for(state, clerk.caller, code)
    edit_stay(edit state, viewer, id, (stay, _) => stay.undo_delivery())
  })
}

fn undo_release(clerk: Clerk, request: Request, code: Str, id: Str) -> Response {
  database.write(request, clerk.caller, (state, _) => {
    viewer = access.viewer_for(state, clerk.caller, code)
    edit_stay(edit state, viewer, id, (stay, _) => stay.undo_release())
  })
}

fn undo_missed_pickup(clerk: Clerk, request: Request, code: Str, id: Str, date: Date) -> Response {
  database.write(request, clerk.caller, (state, _) => {
    viewer = access.viewer_for(state, clerk.caller, code)
    edit_stay(edit state, viewer, id, (stay, _) => stay.undo_missed_pickup(date.day_number()))
  })
}
