// Sends the model's steps to the server, and compares the two.
import json
import time { Date }
import server/scenarios { Reply }
import ./model { Car, Log, Siding }
import ./model_log { Books, Step }
import ./steps { Cast, order }

fn dated(date: Date) -> json.Writer { json.object().put("date", "{date}") }

fn send(acme: Cast, step: Step) -> Reply {
  match step {
    :arrive(car, shipped, date) => acme.clerk.post(
      "{acme.path}/cars",
      dated(date).put("car", car).put("shipped", "{shipped}").finish(),
    )
    :change(id, what, siding, date) => {
      car = "{acme.path}/cars/{id}"
      match what {
        :order => acme.clerk.post("{car}/orders", dated(date).put("siding", siding).finish())
        :deliver => acme.clerk.post("{car}/delivery", dated(date).finish())
        :release => acme.clerk.post("{car}/release", dated(date).finish())
        :miss_pickup => acme.clerk.post("{car}/missed-pickups", dated(date).finish())
        :undo_order => acme.clerk.delete("{car}/orders/{date}")
        :undo_delivery => acme.clerk.delete("{car}/delivery")
        :undo_release => acme.clerk.delete("{car}/release")
        :undo_missed_pickup => acme.clerk.delete("{car}/missed-pickups/{date}")
      }
    }
    :own_order(id, siding) => order(acme.buyer, "{acme.path}/cars/{id}", siding)
    :remove(id) => acme.clerk.delete("{acme.path}/cars/{id}")
    :resize(siding, capacity, date) =>
      acme.boss.put("{acme.path}/sidings/{siding}", dated(date).put("capacity", capacity).finish())
    :set_terms(free_days, rate) => acme.boss.put(
      "{acme.path}/terms",
      json.object().put("free_days", free_days).put("daily_rate_cents", rate).finish(),
    )
    :issue(month) => acme.try_issue("{month}")
    :withdraw(month) => acme.try_withdraw("{month}")
  }
}

// Returns whether the step was accepted, which it has to be exactly if the model accepts it.
pub fn take_step(acme: Cast, edit books: Books, step: Step, today: Date) -> Bool {
  reply = send(acme, step)
  books = books.after(step, today) else {
    expect [404, 409].has(reply.status())
    return false
  }

  expect [200, 201, 204].has(reply.status())
  if step is :arrive(..) {
    books.log.items[books.log.items.size - 1].id = reply.text_at("id")
  }

  if step is :change(..) | :own_order(..) {
    expect books.log.items.has(json.decode<Car>(reply.body))
  }

  true
}

pub fn check_log(acme: Cast, books: Books) {
  cars = acme.buyer.get("{acme.path}/cars?all=true&limit=200").json_at("items")
  sidings = acme.buyer.get(acme.path).json_at("sidings")
  expect books.log
    == Log { items: json.decode<List<Car>>(cars), sidings: json.decode<List<Siding>>(sidings) }
}

// Finds each car by its number, and reads its stays two at a time.
pub fn check_finding(acme: Cast, log: Log, today: Date) {
  for number, its_stays in log.items.group_by(car => car.car) {
    stays = its_stays.sorted_by(car => car.arrived).reversed()
    var from = ""
    for at, expected in stays.chunks(2).list() {
      page = acme.buyer.get("/cars/{number.percent_encode()}?limit=2&from={from}")
      expect json.decode<List<Car>>(page.json_at("items")) == expected
      expect json.decode<List<model.Clock>>(page.json_at("items"))
        == expected.map(car => log.clock(car, today, today))
      expect page.int_at("total") == stays.size
      expect page.json_at("on_hand") == "{stays.any(car => car.released is none)}"

      is_last = 2 * (at + 1) >= stays.size
      expect (page.json_at("next") == "null") == is_last
      if not is_last { from = page.text_at("next") }
    }
  }
}
