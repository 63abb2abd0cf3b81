import ./helpers/samples { car, dock }
import ./siding { Siding }

// Describes each car's credits from `first` through day 20.
fn credits(stays: [Stay], capacity: u8 = 9, first: Day = 0) -> List<Text> {
  yard = Yard(dock(capacity), stays, 0, 20)
  bunches = Bunches(stays, yard, first, 20)
  stays.map(stay => {
    bunches.credits_for(stay, yard).map(it => "{it.days} {it.cause.name} on {it.day}").join(", ")
  })
}

test "cars that arrive together earn a day for each earlier day's shipments" {
  stays = [7, 1, 2, 2].map(shipped => car(9, shipped: shipped)) + [car(10, shipped: 8)]
  expect credits(stays)
    == ["2 bunched_arrival on 9", "", "1 bunched_arrival on 9", "1 bunched_arrival on 9", ""]
  expect credits(stays, first: 10).all(text => text == "")
}

test "cars that the railroad sat on and then delivered together earn credits" {
  stays = [car(4, 4, 7, shipped: 1), car(5, 5, 7, shipped: 2), car(7, 7, 7, shipped: 3)]
  expect credits(stays) == ["", "1 bunched_delivery on 7", "2 bunched_delivery on 7"]
}

test "a shipment that overtook an earlier one earns a credit, though it was ordered first" {
  expect credits([car(4, 4, 8, shipped: 2), car(5, 5, 8, shipped: 1)])
    == ["1 bunched_delivery on 8", ""]
}

test "a bunch of the customer's own making earns nothing" {
  ordered_together = [car(4, 6, 8, shipped: 1), car(5, 6, 8, shipped: 2)]
  expect credits(ordered_together) == ["", ""]

  kept_out = [car(4, 4, 8, shipped: 1), car(5, 5, 8, shipped: 2), car(0, 0, 0, 8), car(0, 0, 0, 8)]
  expect credits(kept_out, capacity: 2) == ["", "", "", ""]

  overtaken = [car(4, 4, 8, shipped: 2), car(5, 5, 8, shipped: 1)] + kept_out[2..]
  expect credits(overtaken, capacity: 2) == ["", "", "", ""]
}

test "a car that's bunched twice gets the larger credit, and not both" {
  twice = [car(5, 5, 8, shipped: 2), car(5, 6, 8, shipped: 3)]
  expect credits(twice) == ["", "1 bunched_arrival on 5"]
  expect credits(twice + [car(4, 4, 8, shipped: 1)])[1]
    == "1 bunched_arrival on 5, 1 bunched_delivery on 8"
}

test "redirecting a car and sending it back on the same day earns nothing" {
  var toggled = car(5, 6, shipped: 2)
  toggled.order(7, "shed")
  toggled.order(7, "dock")
  toggled.deliver(8)
  expect credits([car(4, 6, 8, shipped: 1), toggled]) == ["", ""]
}

test "cars that were ordered together earn nothing by being redirected on a later day" {
  var toggled = car(5, 5, shipped: 2)
  toggled.order(6, "shed")
  toggled.order(7, "dock")
  toggled.deliver(9)
  expect credits([car(4, 5, 9, shipped: 1), toggled]) == ["", ""]
}

type Few = Int where 0 <= it <= 3

// Each is a number of days after the event before it.
data Trip { shipped: Few, in_transit: Few, before_order: Few, before_redirects: List<Few> }

// The car is delivered on day 15, so it's redirected only until then.
fn Trip.logged(self) -> Stay {
  arrived = @shipped + @in_transit
  var day = arrived + @before_order, stay = car(arrived, day, shipped: @shipped)
  for at, days in @before_redirects {
    day = min(day + days, 15)
    stay.order(day, if at % 2 == 0 { "shed" } else { "dock" })
  }

  stay.deliver(15)
  stay
}

// Each car's days of credit, where there's room for all of them on either siding.
fn days_of_credit(stays: [Stay]) -> List<Int> {
  var sidings = dock(1_000)
  sidings.get_or_insert("shed", Siding()).resize(0, 1_000)
  yard = Yard(sidings, stays, 0, 20)
  bunches = Bunches(stays, yard, 0, 20)
  stays.map(stay => bunches.credits_for(stay, yard).sum(credit => credit.days))
}

test "however cars are redirected, none of them earns more for it" (trips: List<Trip>) {
  left_alone = days_of_credit(trips.map(trip => Trip { ..trip, before_redirects: [] }.logged()))
  redirected = days_of_credit(trips.map(trip => trip.logged()))
  for at, days in redirected { expect days <= left_alone[at] }
}

// Each car's day of shipping, and its days in transit.
type Shipments = List<(Few, Few)> where it.size <= 8

// The cars are ordered one a day. All come on the day of the last order, or some days later.
test "whichever came first, a car that's held up in a bunch earns every earlier shipping day" (
  shipments: Shipments,
  delay: Few,
) {
  stays = List.filled_by(shipments.size, at => {
    (shipped, in_transit) = shipments[at]
    car(shipped + in_transit, 7 + at, 6 + shipments.size + delay, shipped: shipped)
  })

  shipping_days = Set.of(stays.map(stay => stay.shipped))
  expect days_of_credit(stays) == stays.map(stay => shipping_days.count(day => day < stay.shipped))
}
