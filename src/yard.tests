import ./helpers/samples { car, dock }

// A car that's kept for years brings every car since then into the yard. There are more sidings
// here than a customer may have, so that a pass over the cars for each would run out of time.
test "a yard's work grows with its sidings plus its cars, and not with their product" {
  var sidings = dock(1)
  for number in 1..50_000 { sidings["s{number}"] = sidings["dock"] }
  yard = Yard(sidings, List.filled(200_000, car(0, 0, 0, 1)) + [car(0, 0, 1)], 0, 2)
  expect yard.room_on("dock", 2) is :full and yard.room_on("s1", 2) is :open
}
