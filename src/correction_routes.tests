// These are about stays that only an earlier release could save, so no scene can set one up.
import ./calendar { Day }
import ./helpers/samples

// The stay after a correction that sends its log back with this edit.
fn corrected(former: Stay, change: fn(edit CarLog)) -> Stay {
  var log = CarLog {
    shipped: date_of(former.shipped),
    arrived: date_of(former.arrived),
    orders: former.orders.map(it => SentOrder { date: date_of(it.day), siding: it.siding }),
    delivered: former.delivered.map(date_of),
    released: former.released.map(date_of),
    missed_pickups: former.missed_pickups.map(date_of),
  }

  change(edit log)
  account = Customer { name: "Acme", time_zone: "UTC", opened: 0, terms: former.terms }
  log.to_stay(former.car, former.terms, former, account, Moment.epoch() + 24h * 100)
}

test "a saved gap stays just while the car's release and missed pickups are left as they are" {
  former = samples.saved_with(samples.car(1, 1, 1, 5), [7, 8])
  expect corrected(former, log => log.delivered = date_of(2)).missed_pickups == [7, 8]
  expect corrected(former, log => log.missed_pickups.push(date_of(7))) == former
  expect corrected(former, log => log.released = date_of(6)).missed_pickups == [6, 7, 8]
  expect corrected(former, log => log.missed_pickups = [date_of(8)]).missed_pickups == [5, 6, 7, 8]
  expect corrected(former, log => log.missed_pickups = []).missed_pickups.is_empty()

  var logged = copy former
  logged.miss_pickup(each(5..=8))
  expect logged.missed_pickups == [5, 6, 7, 8]
}

test "a stay that was saved with a mistyped year can be corrected if it keeps both dates, or mends them" {
  former = samples.car(5, 6, 6, shipped: -1_000)
  expect corrected(former, log => log.released = date_of(9)).released == 9
  expect corrected(former, log => log.shipped = date_of(0)).shipped == 0
  expect corrected(former, log => log.shipped = date_of(-999)) fails error.Error { status: 400, .. }
  expect corrected(former, log => log.arrived = date_of(4)) fails error.Error { status: 400, .. }
}
