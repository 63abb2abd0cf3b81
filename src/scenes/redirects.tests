// When a customer may send a waiting car to another siding.
import tasks
import server/scenarios
import ../helpers/readings { days_of, refusal }
import ../helpers/steps { Cast, order, set_today, set_up }
import ../main { with_server }

with scenarios

// Dock and shed have one spot each. Returns the paths of the car that's on shed, and of one that
// was ordered onto dock yesterday.
fn fill_shed(acme: Cast) -> (Text, Text) {
  acme.resize("shed", 1, "01-01")
  on_shed = acme.place("UP 1", "shed")
  waiting = acme.arrive("UP 2", "02-01", "02-27")
  acme.log(waiting, [("orders", "02-28")])
  (on_shed, waiting)
}

test "a customer can't redirect a car from an empty spot to a full siding, though a clerk can" {
  with_server(() => {
    acme = set_up("acme", opened: "2027-01-01", rate: 10_000)
    (_, car) = fill_shed(acme)
    expect refusal(order(acme.buyer, car, "shed")) == "409 no_room"
    expect acme.buyer.get(car).json_at("orders") == `[{"date":"2027-02-28","siding":"dock"}]`

    expect order(acme.clerk, car, "shed").status() == 200
    expect order(acme.buyer, car, "dock").status() == 200
    expect order(acme.buyer, acme.arrive("UP 3", "02-01", "02-27"), "shed").status() == 200
  })
}

test "a spot that's released today is empty, unless today's pickup is logged as missed" {
  with_server(() => {
    acme = set_up("acme", opened: "2027-01-01", rate: 10_000)
    (on_shed, car) = fill_shed(acme)
    acme.log(on_shed, [("release", "03-01")])
    if each(false, true) {
      acme.log(on_shed, [("missed-pickups", "03-01")])
      expect refusal(order(acme.buyer, car, "shed")) == "409 no_room"
    } else {
      expect order(acme.buyer, car, "shed").status() == 200
    }
  })
}

test "a customer can redirect a car from one full siding to another" {
  with_server(() => {
    acme = set_up("acme", opened: "2027-01-01", rate: 10_000)
    (_, car) = fill_shed(acme)
    _ = acme.place("UP 3", "dock")
    expect order(acme.buyer, car, "shed").status() == 200
  })
}

test "a redirect from a full siding counts for its whole day" {
  with_server(() => {
    set_today("2027-01-08")
    plant = set_up("plant", opened: "2026-11-01", rate: 7_500, shed: 1)
    plant.log(plant.send_for("UP 1", "2027-01-03"), [("delivery", "2027-01-03")])
    car = plant.send_for("UP 2", "2027-01-04")
    expect days_of(plant, car).last() == "8 charged siding_full"
    expect plant.statement("2027-01").int_at("due_cents") == 37_500

    expect order(plant.buyer, car, "shed").status() == 200
    expect days_of(plant, car).last() == "8 excused railroad_delay"
    expect plant.statement("2027-01").int_at("due_cents") == 30_000
  })
}

test "an order that's wrong for another reason too is refused for that one" {
  with_server(() => {
    acme = set_up("acme", opened: "2027-01-01", rate: 10_000)
    (_, car) = fill_shed(acme)
    _ = acme.boss.put("{acme.path}/sidings/pier", `{"capacity":0}`)
    expect refusal(order(acme.buyer, car, "pier")) == "409 no_siding"
    expect refusal(acme.buyer.post("{car}/orders", `{"siding":"shed","date":"2027-02-28"}`))
      == "403 backdated"
    acme.log(car, [("delivery", "02-28"), ("release", "02-28")])
    expect refusal(order(acme.buyer, car, "shed")) == "409 already_delivered"
  })
}

test "a redirect that races with its car's delivery doesn't stop it" {
  with_server(() => {
    acme = set_up("acme", opened: "2027-01-01", rate: 10_000)
    (_, car) = fill_shed(acme)
    statuses = simulate(only: [], () => tasks.map_index(2, i => {
      reply = if i == 0 {
        order(acme.buyer, car, "shed")
      } else {
        acme.try_log(car, "delivery", "03-01")
      }

      reply.status()
    }))

    expect statuses == [409, 200]
  })
}

test "a customer can't stall cars behind those that already wait for a siding's empty spot" {
  with_server(() => {
    set_today("2027-01-08")
    plant = set_up("plant", opened: "2026-11-01", rate: 7_500, shed: 1)
    cars = List.filled_by(10, at => plant.arrive("UP {at + 1}", "10-01", "2027-01-04"))
    for at, car in cars {
      plant.order_on(car, if at < 5 { "dock" } else { "shed" }, "2027-01-07")
    }

    for car in cars[..5] {
      expect refusal(order(plant.buyer, car, "shed")) == "409 no_room"
      expect order(plant.buyer, car, "dock").status() == 200
    }

    for at in [0, 5] { plant.log(cars[at], [("delivery", "2027-01-08")]) }
    expect plant.statement("2027-01").int_at("due_cents") == 60_000
  })
}

// Shed has two empty spots, and one car waits for them. Returns the two that wait for dock's.
fn set_up_spare_spot() -> (Cast, List<Text>) {
  set_today("2027-01-08")
  plant = set_up("plant", opened: "2026-11-01", rate: 7_500, shed: 2)
  plant.order_on(plant.arrive("UP 3", "10-01", "2027-01-07"), "shed", "2027-01-07")
  (plant, ["UP 1", "UP 2"].map(number => plant.send_for(number, "2027-01-07")))
}

test "a customer can redirect only as many cars as a siding has spots to spare" {
  with_server(() => {
    (plant, cars) = set_up_spare_spot()
    expect order(plant.buyer, cars[0], "shed").status() == 200
    expect refusal(order(plant.buyer, cars[1], "shed")) == "409 no_room"
    expect order(plant.clerk, cars[1], "shed").status() == 200
  })
}

test "when two cars are redirected to the last spare spot at once, only one gets it" {
  with_server(() => {
    (plant, cars) = set_up_spare_spot()
    statuses = simulate(only: [], () => {
      tasks.map_index(2, i => order(plant.buyer, cars[i], "shed").status())
    })

    expect statuses.sorted() == [200, 409]
  })
}
