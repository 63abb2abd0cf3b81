import ./helpers/samples { car, dock }
import ./siding { Siding }

// Describes the first car's days from `first` through `last`.
fn days(
  stays: [Stay],
  last: Day,
  sidings: Map<Text, Siding> = dock(1),
  first: Day = 0,
) -> List<Text> {
  sheet = Timesheet(stays[0], Yard(sidings, stays, 0, last), first, last)
  sheet.lines.map(line => "{line.day} {line.status.name} {line.reason.name}")
}

test "a held car uses its free days, and is then charged through the day of its release" {
  expect days([car(1, 1, 2, 6)], 9) == [
    "1 excused arrived",
    "2 excused delivered",
    "3 free held",
    "4 free held",
    "5 charged held",
    "6 charged held",
  ]
  expect days([car(1, 1, 1, 1)], 9) == ["1 excused arrived"]
}

test "the clock runs until the car is ordered, and stands while the railroad delays" {
  expect days([car(1, 3, 5)], 7) == [
    "1 excused arrived",
    "2 free not_ordered",
    "3 excused railroad_delay",
    "4 excused railroad_delay",
    "5 excused delivered",
    "6 free held",
    "7 charged held",
  ]
}

test "the clock runs outside a full siding, until the car that's in the way is released" {
  expect days([car(1, 1), car(0, 0, 0, 5, left: 6)], 7) == [
    "1 excused arrived",
    "2 free siding_full",
    "3 free siding_full",
    "4 charged siding_full",
    "5 excused missed_pickup",
    "6 excused missed_pickup",
    "7 excused railroad_delay",
  ]
}

test "a missed pickup excuses a car that wasn't ordered, unless there was room elsewhere" {
  stays = [car(1), car(0, 0, 0, 1, left: 2)]
  expect days(stays, 3, first: 2) == ["2 excused missed_pickup", "3 free not_ordered"]
  expect days(stays, 2, dock(2), first: 2) == ["2 free not_ordered"]

  var sidings = dock(1)
  sidings.get_or_insert("shed", Siding()).resize(0, 1)
  expect days(stays, 2, sidings, first: 2) == ["2 free not_ordered"]
}

test "each car that stood there or was released that day takes one spot, and no more" {
  other = each(car(0, 0, 2, 2), car(0, 0, 0, 2), car(0, 0, 2))
  expect days([car(1, 1), other], 2, first: 2) == ["2 free siding_full"]
  expect days([car(1, 1), other], 2, dock(2), first: 2) == ["2 excused railroad_delay"]
  expect days([car(1, 1), other, car(0, 0, 0, 2)], 2, dock(2), first: 2) == ["2 free siding_full"]

  left = each(car(0, 0, 0, 2, left: 2), car(0, 0, 2, 2, left: 2), car(0, 0, 0, 1, left: 2))
  expect days([car(1, 1), left], 2, dock(2), first: 2) == ["2 excused railroad_delay"]
  expect days([car(1, 1), left, other], 2, dock(2), first: 2) == ["2 excused missed_pickup"]
}

test "a spot that was released that day isn't room for a car that wasn't ordered" {
  stays = [car(1), car(0, 0, 0, 1, left: 3), car(0, 0, 0, 2)]
  expect days(stays, 3, dock(2), first: 2) == ["2 excused missed_pickup", "3 free not_ordered"]
}

test "a siding that closes on the day of a release is closed that day" {
  var sidings = dock(1)
  sidings["dock"].resize(2, 0)
  expect days([car(1, 1), car(0, 0, 0, 2)], 2, sidings, first: 2) == ["2 excused siding_closed"]
}

test "a car is excused while it has no siding to go to" {
  expect days([each(car(1), car(1, 1))], 2, dock(0), first: 2) == ["2 excused siding_closed"]
  expect days([car(1)], 2, Map(), first: 2) == ["2 excused siding_closed"]
}

test "a redirected car is judged by the siding that it was ordered onto that day" {
  var sidings = dock(1), stay = car(1, 1)
  sidings.get_or_insert("shed", Siding()).resize(0, 1)
  stay.order(3, "shed")
  expect days([stay, car(0, 0, 0)], 3, sidings, first: 2)
    == ["2 free siding_full", "3 excused railroad_delay"]
}

test "a stay that's cut in two has the same days" {
  stays = [car(1, 3, 5, 9)]
  cut = each(0..12)
  expect days(stays, cut) + days(stays, 12, first: cut + 1) == days(stays, 12)
}

type Few = Int where 0 <= it <= 3

// For each car, the days from the release before its own, and whether it's delivered on the morning
// after its spot was released, and not that evening.
type Queue = List<(Few, Bool)> where it.size <= 12

// The cars all arrive on day 1, and take the spots in turn. Returns each one's charged days.
fn charged_in_turn(spots: u8, queue: [(Few, Bool)]) -> List<Int> {
  var stays = List<Stay>(), released = 2
  for at, (gap, is_next_morning) in queue {
    freed = stays.get(at - spots)?.released
    released = max(released + gap, (freed else 1) + 1)
    stays.push(car(1, 1, freed.map(day => day + Int(is_next_morning)) else 1, released))
  }

  yard = Yard(dock(spots), stays, 1, released)
  stays.map(stay => Timesheet(stay, yard, 1, released).lines.count(it => it.status is :charged))
}

test "each car costs the same, whether spots are refilled that evening or the next morning" (
  more_spots: Few,
  queue: Queue,
) {
  spots = u8(1 + more_spots)
  expect charged_in_turn(spots, queue)
    == charged_in_turn(spots, queue.map(((gap, _)) => (gap, false)))
}
