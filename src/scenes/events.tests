// Logging a car's events, and taking them back.
import tasks
import server/scenarios
import ../helpers/changes { CarLog, addition, replacement }
import ../helpers/readings { days_of, is_overfull, refusal }
import ../helpers/steps { id_of, set_today, set_up }
import ../main { with_server }

with scenarios

test "an arrival keeps the terms that it was logged under" {
  with_server(() => {
    acme = set_up("acme", opened: "2027-01-01", rate: 10_000)
    car = acme.arrive("utlx0042", "01-28", "02-01")
    _ = acme.boss.put("{acme.path}/terms", `{"free_days":0,"daily_rate_cents":5}`)
    shown = acme.buyer.get(car)
    expect shown.text_at("car") == "UTLX 42" and shown.int_at("daily_rate_cents") == 10_000
    expect refusal(acme.try_arrival("UP 1", "02-02", "02-01")) == "409 out_of_order"
    expect acme.try_arrival("boxcar", "02-01", "02-01").status() == 400
  })
}

test "a car can't be shipped 365 days or more before it arrived" {
  with_server(() => {
    set_today("2027-01-08")
    plant = set_up("plant", opened: "2026-11-01", rate: 7_500, shed: 1)
    for shipped in ["0026-11-01", "2025-11-03"] {
      expect refusal(plant.try_arrival("UP 1", shipped, "11-03")) == "400 shipped_too_early"
      forgotten = addition("UP 1", CarLog { shipped, arrived: "2026-11-03" })
      expect refusal(plant.correct(plant.clerk, [forgotten])) == "400 shipped_too_early"
    }

    id = id_of(plant.arrive("UP 1", "2025-11-04", "11-03"))
    for (shipped, arrived) in [("2025-11-04", "2026-11-04"), ("2025-11-03", "2026-11-03")] {
      change = replacement(id, CarLog { shipped, arrived })
      expect refusal(plant.correct(plant.clerk, [change])) == "400 shipped_too_early"
    }
  })
}

test "a car can't be logged twice, however it's spelled and whoever it's for" {
  with_server(() => {
    acme = set_up("acme", opened: "2027-01-01", rate: 10_000)
    bolt = set_up("bolt", opened: "2027-01-01", rate: 10_000)
    _ = acme.arrive("UP 7", "01-28", "02-01")
    again = each(acme, bolt).try_arrival("up007", "01-01", each("01-20", "02-01", "02-09"))
    expect again.status() == 409 and again.contains("already logged")
  })
}

test "a car is ordered, delivered and released, in that order and once each" {
  with_server(() => {
    acme = set_up("acme", opened: "2027-01-01", rate: 10_000)
    car = acme.arrive("UP 1", "02-01", "02-05")
    expect refusal(acme.try_log(car, "delivery", "02-06")) == "409 not_ordered"
    expect refusal(acme.try_log(car, "release", "02-06")) == "409 not_delivered"
    for (event, too_early, date) in [
      ("orders", "02-04", "02-06"),
      ("delivery", "02-05", "02-07"),
      ("release", "02-06", "02-09"),
    ] {
      expect refusal(acme.try_log(car, event, too_early)) == "409 out_of_order"
      expect refusal(acme.try_log(car, event, "03-02")) == "400 future_date"
      acme.log(car, [(event, date)])
    }

    expect refusal(acme.try_log(car, "orders", "02-10")) == "409 already_delivered"
    expect refusal(acme.try_log(car, "delivery", "02-10")) == "409 already_delivered"
    expect refusal(acme.try_log(car, "release", "02-10")) == "409 already_released"
    expect acme.buyer.get(car).text_at("released") == "2027-02-09"

    // It can come back once it has left.
    expect acme.try_arrival("UP 1", "02-09", "02-09").status() == 409
    expect acme.try_arrival("UP 1", "02-09", "02-10").status() == 201
  })
}

test "a siding is never overfilled, even by an event that's logged late" {
  with_server(() => {
    acme = set_up("acme", opened: "2027-01-01", rate: 10_000)
    cars = ["UP 1", "UP 2", "UP 3"].map(number => acme.arrive(number, "02-01", "02-02"))
    for car in cars { acme.log(car, [("orders", "02-02")]) }
    acme.log(cars[0], [("delivery", "02-10")])
    expect is_overfull(acme.try_log(cars[1], "delivery", "02-11"))
    expect is_overfull(acme.try_log(cars[1], "delivery", "02-05"))
    expect is_overfull(acme.boss.put("{acme.path}/sidings/dock", `{"capacity":0}`))

    late = `{"date":"2027-02-05","released":"2027-02-10"}`
    expect is_overfull(acme.clerk.post("{cars[1]}/delivery", late.replace("-10", "-11")))
    expect acme.clerk.post("{cars[1]}/delivery", late).status() == 200

    // A spot is free again on the day of the release.
    acme.log(cars[0], [("release", "02-12")])
    expect is_overfull(acme.try_log(cars[2], "delivery", "02-11"))
    acme.log(cars[2], [("delivery", "02-12")])
  })
}

test "a car that the railroad failed to pick up keeps its spot" {
  with_server(() => {
    acme = set_up("acme", opened: "2027-01-01", rate: 10_000)
    (left, next) = (acme.arrive("UP 1", "02-01", "02-02"), acme.arrive("UP 2", "02-01", "02-02"))
    acme.log(left, [("orders", "02-02"), ("delivery", "02-03")])
    expect refusal(acme.try_log(left, "missed-pickups", "02-04")) == "409 not_released"
    acme.log(left, [("release", "02-05"), ("missed-pickups", "02-07"), ("missed-pickups", "02-06")])
    expect refusal(acme.try_log(left, "missed-pickups", "02-04")) == "409 out_of_order"
    expect acme.buyer.get(left).json_at("missed_pickups")
      == `["2027-02-05","2027-02-06","2027-02-07"]`
    expect acme.try_arrival("UP 1", "02-07", "02-07").status() == 409

    acme.log(next, [("orders", "02-02")])
    expect is_overfull(acme.try_log(next, "delivery", "02-07"))
    acme.log(next, [("delivery", "02-08")])
    expect is_overfull(acme.try_log(left, "missed-pickups", "02-08"))
  })
}

test "a clerk takes back mistakes, from the latest to the earliest" {
  with_server(() => {
    acme = set_up("acme", opened: "2027-01-01", rate: 10_000)
    car = acme.arrive("UP 1", "02-01", "02-02")
    untouched = acme.clerk.get(car).body
    acme.log(car, [("orders", "02-03"), ("delivery", "02-04"), ("release", "02-05")])
    acme.log(car, [("missed-pickups", "02-07")])

    events = ["missed-pickups/2027-02-05", "release", "delivery", "orders/2027-02-03"]
    for at, event in events {
      for earlier in events[at + 1..] {
        expect refusal(acme.clerk.delete("{car}/{earlier}")) == "409 not_latest"
      }

      expect acme.buyer.delete("{car}/{event}").status() == 403
      expect acme.clerk.delete("{car}/{event}").status() == 200
      expect acme.clerk.delete("{car}/{event}").status() == 404
    }

    expect acme.clerk.get(car).body == untouched
    expect acme.clerk.delete(car).status() == 204
    expect acme.try_arrival("UP 1", "02-01", "02-03").status() == 201
  })
}

test "taking back a missed pickup leaves the earlier days that it filled in" {
  with_server(() => {
    set_today("2027-01-08")
    plant = set_up("plant", opened: "2026-11-01", rate: 7_500)
    a = plant.pass_through("UP 1", ["11-02", "11-02", "11-04"])
    b = plant.arrive("UP 2", "10-01", "11-02")
    plant.log(b, [("orders", "11-11"), ("delivery", "11-11"), ("release", "11-11")])
    plant.log(a, [("missed-pickups", "11-10")])
    expect plant.statement("2026-11").int_at("due_cents") == 0

    expect plant.clerk.delete("{a}/missed-pickups/2026-11-07").status() == 200
    expect plant.buyer.get(a).json_at("missed_pickups")
      == `["2026-11-04","2026-11-05","2026-11-06"]`
    expect days_of(plant, b).filter(day => day.contains("charged"))
      == ["8 charged not_ordered", "9 charged not_ordered", "10 charged not_ordered"]
    expect plant.statement("2026-11").int_at("due_cents") == 22_500
  })
}

test "a release can't be taken back once its spot is refilled, or the car has come again" {
  with_server(() => {
    acme = set_up("acme", opened: "2027-01-01", rate: 10_000)
    (first, next) = (acme.arrive("UP 1", "02-01", "02-02"), acme.arrive("UP 2", "02-01", "02-02"))
    acme.log(first, [("orders", "02-02"), ("delivery", "02-03"), ("release", "02-05")])
    acme.log(next, [("orders", "02-02"), ("delivery", "02-09")])
    expect is_overfull(acme.clerk.delete("{first}/release"))

    _ = acme.clerk.delete(next)
    _ = acme.arrive("UP 1", "02-20", "02-22")
    expect acme.clerk.delete("{first}/release").contains("already logged")
  })
}

test "when two clerks deliver to the last spot at once, only one succeeds" {
  with_server(() => {
    acme = set_up("acme", opened: "2027-01-01", rate: 10_000)
    cars = ["UP 1", "UP 2"].map(number => acme.arrive(number, "02-01", "02-02"))
    for car in cars { acme.log(car, [("orders", "02-02")]) }
    statuses = simulate(only: [], () => {
      tasks.map_index(2, i => acme.try_log(cars[i], "delivery", "02-03").status())
    })

    expect statuses.sorted() == [200, 409]
  })
}
