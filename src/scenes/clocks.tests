// A car's clock: the reason for each of its days, and the free time that it has left.
import server/scenarios { wait }
import ../helpers/readings { days_of }
import ../helpers/steps { order, set_today, set_up }
import ../main { with_server }

with scenarios

test "free time runs down outside a full siding, by the customer's own midnight" {
  with_server(() => {
    acme = set_up("acme", opened: "2027-01-01", rate: 10_000)
    acme.log(acme.arrive("UP 1", "02-01", "02-02"), [("orders", "02-02"), ("delivery", "02-02")])
    car = acme.arrive("UP 2", "02-20", "03-01")
    acme.log(car, [("orders", "03-01")])
    expect acme.buyer.get(car).text_at("release_by") == "2027-03-03"

    wait(20h)  // It's already the 2nd in UTC.
    expect acme.buyer.get(car).int_at("free_days_left") == 2
    wait(1h)
    expect acme.buyer.get(car).int_at("free_days_left") == 1
    wait(24h)
    expect acme.buyer.get(car).text_at("release_by") == "2027-03-03"
    wait(24h)
    shown = acme.buyer.get(car)
    expect shown.int_at("free_days_left") == 0 and shown.json_at("release_by") == "null"
    expect shown.int_at("days.size") == 4 and shown.int_at("days.3.cents") == 10_000
    expect shown.text_at("days.3.reason") == "siding_full"
  })
}

test "a car that's released by its `release_by` costs nothing, and a day later costs a day" {
  with_server(() => {
    acme = set_up("acme", opened: "2027-01-01", rate: 10_000)
    car = acme.arrive("UP 1", "02-01", "02-25")
    (delivered, deadline) = each(("02-27", 1), ("02-28", 2), ("03-01", 3))
    acme.log(car, [("orders", "02-25"), ("delivery", delivered)])
    expect acme.buyer.get(car).text_at("release_by") == "2027-03-0{deadline}"

    days_late = each(0, 1)
    wait(24h * (deadline + days_late - 1))
    expect acme.clerk.post("{car}/release", "\{}").status() == 200
    expect acme.statement("2027-03").int_at("due_cents") == days_late * 10_000
  })
}

test "the list has the cars that haven't been released, unless all are asked for" {
  with_server(() => {
    acme = set_up("acme", opened: "2027-01-01", rate: 10_000)
    expect acme.buyer.get("{acme.path}/cars").int_at("items.size") == 0
    gone = acme.arrive("UP 1", "02-01", "02-02")
    acme.log(gone, [("orders", "02-02"), ("delivery", "02-02"), ("release", "02-03")])
    _ = acme.arrive("UP 2", "02-01", "02-28")
    _ = acme.arrive("UP 3", "02-01", "02-10")

    first = acme.buyer.get("{acme.path}/cars?limit=1")
    expect first.text_at("items.0.car") == "UP 2" and first.int_at("items.0.free_days_left") == 1
    second = acme.buyer.get("{acme.path}/cars?from={first.text_at("next")}")
    expect second.int_at("items.size") == 1 and second.text_at("items.0.days.0.status") == "charged"

    all = acme.buyer.get("{acme.path}/cars?all=true")
    expect all.int_at("items.size") == 3 and all.int_at("items.0.free_days_left") == 1
  })
}

test "a spot is in use on the day of its release, and blocked if that day's pickup is missed" {
  with_server(() => {
    plant = set_up("plant", opened: "2026-10-01", rate: 7_500)
    (a, b) = (plant.send_for("UP 1", "11-02"), plant.send_for("UP 2", "11-02"))
    plant.log(a, [("delivery", "11-02"), ("release", "11-05")])
    plant.log(b, [("delivery", "11-08"), ("release", "11-09")])
    expect days_of(plant, b) == [
      "3 free siding_full",
      "4 free siding_full",
      "5 charged siding_full",
      "6 excused railroad_delay",
      "7 excused railroad_delay",
      "8 excused delivered",
      "9 charged held",
    ]

    plant.log(a, [("missed-pickups", "11-06")])
    expect days_of(plant, b)[2..5]
      == ["5 excused missed_pickup", "6 excused missed_pickup", "7 excused railroad_delay"]
  })
}

test "a siding that had a spot to spare still has room on the day of a release" {
  with_server(() => {
    plant = set_up("plant", opened: "2026-10-01", rate: 7_500, dock: 2)
    (a, b) = (plant.send_for("UP 1", "11-02"), plant.send_for("UP 2", "11-02"))
    plant.log(a, [("delivery", "11-02"), ("release", "11-05")])
    plant.log(b, [("delivery", "11-06")])
    expect days_of(plant, b)[..3] == [3, 4, 5].map(day => "{day} excused railroad_delay")[..]
  })
}

test "a car whose siding closes waits free until it's redirected, wherever its clock is shown" {
  with_server(() => {
    set_today("2027-01-08")
    plant = set_up("plant", opened: "2026-11-01", rate: 7_500, shed: 1)
    on_shed = plant.arrive("UP 1", "10-01", "2027-01-03")
    plant.order_on(on_shed, "shed", "2027-01-03")
    plant.log(on_shed, [("delivery", "2027-01-03")])
    car = plant.send_for("UP 2", "2027-01-04")
    plant.resize("dock", 0, "2027-01-06")
    expect days_of(plant, car) == [
      "5 excused railroad_delay",
      "6 excused siding_closed",
      "7 excused siding_closed",
      "8 excused siding_closed",
    ]

    expect order(plant.buyer, car, "shed").status() == 200
    places: List<(Text, Text)> = [
      (car, ""),
      ("{plant.path}/cars", "items.1."),
      ("/cars/UP2", "items.0."),
    ]
    for (path, at) in places {
      shown = plant.buyer.get(path)
      today = "{at}days.{shown.int_at("{at}days.size") - 1}"
      expect ["date", "status", "reason"].map(field => shown.text_at("{today}.{field}"))
        == ["2027-01-08", "free", "siding_full"]
      expect shown.int_at("{at}free_days_left") == 1
      expect shown.text_at("{at}release_by") == "2027-01-09"
    }
  })
}
