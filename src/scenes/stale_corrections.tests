// A correction that gives `was`, the log as its sender read it.
import tasks
import server/scenarios
import ../helpers/changes { CarLog, Change, Order, addition, log_of, removal, replacement }
import ../helpers/readings { orders_of, refusal }
import ../helpers/steps { id_of, order, set_today, set_up }
import ../main { with_server }

with scenarios

test "a correction that says what the log was doesn't drop an order that came meanwhile" {
  with_server(() => {
    set_today("2027-01-08")
    plant = set_up("plant", opened: "2026-11-01", rate: 7_500, shed: 1)
    cars = ["UP 1", "UTLX 42"].map(number => plant.arrive(number, "10-01", "2027-01-05"))
    expect order(plant.buyer, cars[1], "dock").status() == 200
    logs = cars.map(car => plant.read(car))
    mended = logs.map(log => CarLog { ..log_of(log), shipped: "2026-12-30" })

    was = CarLog { shipped: "2026-10-01", arrived: "2027-01-05" }
    for stale in [
      replacement(logs[1].id, CarLog { ..was, shipped: "2026-12-30" }, was),
      removal(logs[1].id, was),
    ] {
      // It's refused for that before any new log is judged.
      for arrived in ["2027-01-05", "2027-01-09"] {
        first = replacement(logs[0].id, CarLog { ..mended[0], arrived })
        refused = plant.correct(plant.clerk, [first, stale])
        expect refusal(refused) == "409 changed" and refused.text_at("message").contains("UTLX 42")
      }
    }

    expect cars.map(car => plant.read(car)) == logs
    expect plant.corrections().int_at("items.size") == 0
    current = [
      replacement(logs[0].id, mended[0]),
      replacement(logs[1].id, mended[1], was: log_of(logs[1])),
    ]
    expect plant.correct(plant.clerk, current).status() == 201
    expect orders_of(plant, cars[1]) == ["8 dock"]
    for car in cars {
      expect plant.buyer.get(car).text_at("shipped") == "2026-12-30"
    }
  })
}

test "`was` may list missed pickups in any order, and gets 404 once its stay is removed" {
  with_server(() => {
    set_today("2027-01-08")
    plant = set_up("plant", opened: "2026-11-01", rate: 7_500, shed: 1)
    days: [Str; 3] = ["11-02", "11-02", "11-04"]
    car = plant.pass_through("UP 1", days)
    plant.log(car, [("missed-pickups", "11-05")])
    was = CarLog {
      ..plant.passing_log(days),
      missed_pickups: ["2026-11-05", "2026-11-04", "2026-11-05"],
    }

    for status in [201, 404] {
      expect plant.correct(plant.clerk, [removal(id_of(car), was)]).status() == status
    }

    expect plant.corrections().int_at("items.size") == 1
  })
}

test "a stale `was` is refused after a malformed change, but before an unknown stay" {
  with_server(() => {
    set_today("2027-01-08")
    plant = set_up("plant", opened: "2026-11-01", rate: 7_500, shed: 1)
    car = plant.arrive("UP 1", "10-01", "2027-01-05")
    was = log_of(plant.read(car))
    expect order(plant.buyer, car, "dock").status() == 200

    stale = removal(id_of(car), was)
    expect plant.correct(plant.clerk, [stale, addition("boxcar", was)]).status() == 400
    expect refusal(plant.correct(plant.clerk, [removal("none"), stale])) == "409 changed"
  })
}

// Logs that differ in each way that logs can, most of them from the one before by a single event.
fn differing_logs() -> List<CarLog> {
  (dock, shed) = (Order("2027-01-03", "dock"), Order("2027-01-03", "shed"))
  arrived = CarLog { shipped: "2026-12-01", arrived: "2027-01-02" }
  delivered = CarLog { ..arrived, orders: [dock], delivered: "2027-01-04" }
  released = CarLog { ..delivered, released: "2027-01-06" }
  [
    CarLog { ..arrived, orders: [dock] },
    CarLog { ..arrived, orders: [shed] },
    CarLog { ..arrived, orders: [Order("2027-01-04", "dock")] },
    CarLog { ..arrived, orders: [dock, dock] },
    CarLog { ..arrived, orders: [dock, shed, dock] },
    CarLog { ..arrived, orders: [shed, dock, dock] },
    arrived,
    CarLog { ..arrived, shipped: "2026-12-02" },
    CarLog { ..arrived, arrived: "2027-01-03" },
    delivered,
    CarLog { ..delivered, delivered: "2027-01-05" },
    released,
    CarLog { ..released, released: "2027-01-07" },
    CarLog { ..released, missed_pickups: ["2027-01-06"] },
    CarLog { ..released, missed_pickups: ["2027-01-06", "2027-01-07"] },
  ]
}

test "a correction with `was` is accepted just when that's the stay's log, however they differ" {
  with_server(() => {
    set_today("2027-01-08")
    plant = set_up("plant", opened: "2026-11-01", rate: 7_500, shed: 1)
    logs = differing_logs()
    now = logs[each(0..logs.size)]
    id = plant.correct(plant.clerk, [addition("UP 1", now)]).text_at("cars.0.after.id")
    car = "{plant.path}/cars/{id}"
    change =
      each(removal(id), replacement(id, CarLog { shipped: "2026-12-30", arrived: "2027-01-05" }))

    // The last two are no stay's log, and are neither filled in nor judged.
    others = logs.filter(log => log != now) + [
      CarLog { ..logs[logs.size - 1], missed_pickups: ["2027-01-07"] },
      CarLog { shipped: "9999-01-01", arrived: "0026-01-01" },
    ]
    untouched = plant.read(car)
    for was in others {
      expect refusal(plant.correct(plant.clerk, [Change { ..change, was }])) == "409 changed"
      expect plant.read(car) == untouched
    }

    expect plant.correct(plant.clerk, [Change { ..change, was: now }]).status() == 201
    expect plant.corrections().int_at("items.size") == 2
  })
}

test "an order that races with a correction that has `was` is never lost" {
  with_server(() => {
    set_today("2027-01-08")
    plant = set_up("plant", opened: "2026-11-01", rate: 7_500, shed: 1)
    car = plant.arrive("UP 1", "10-01", "2027-01-05")
    was = log_of(plant.read(car))
    change = replacement(id_of(car), CarLog { ..was, shipped: "2026-12-30" }, was)
    statuses = simulate(only: [], () => tasks.map_index(2, i => {
      reply = if i == 0 {
        order(plant.buyer, car, "dock")
      } else {
        plant.correct(plant.clerk, [change])
      }

      reply.status()
    }))

    expect statuses[0] == 200 and orders_of(plant, car) == ["8 dock"]
    expect (statuses[1], plant.read(car).shipped.month) is (201, 12) | (409, 10)
  })
}

// This body is written out, since `Change` leaves out what a car's reply shows as null.
test "a log and its `was` may have nulls and empty lists, as a car's reply does" {
  with_server(() => {
    acme = set_up("acme", opened: "2027-01-01", rate: 10_000)
    car = acme.arrive("UP 1", "02-01", "02-02")
    body = """
      \{"reason":"A typo","cars":[\{"id":"{id_of(car)}",
        "was":\{"shipped":"2027-02-01","arrived":"2027-02-02",
          "orders":[],"delivered":null,"released":null,"missed_pickups":[]},
        "shipped":"2027-02-01","arrived":"2027-02-03",
        "orders":[],"delivered":null,"released":null,"missed_pickups":[]}]}
      """
    expect acme.clerk.post("{acme.path}/corrections", body).status() == 201
    expect acme.buyer.get(car).text_at("arrived") == "2027-02-03"
  })
}
