// Logging a stay's events in their order, and taking them back.
part of stay

fn check_in_order(earlier: Day, later: Day) {
  if later < earlier {
    fail error.conflict("that date is before the car's previous event", code: "out_of_order")
  }
}

fn Stay.check_waiting(self) {
  if @delivered is not none {
    fail error.conflict("the car has been delivered", code: "already_delivered")
  }
}

fn Stay.checked_release(self) -> Day {
  @released else fail error.conflict("the car hasn't been released", code: "not_released")
}

fn check_is_latest(is_latest: Bool) {
  if not is_latest {
    fail error.conflict("take back the later events first", code: "not_latest")
  }
}

// Orders the car onto a siding, or redirects it to another.
pub fn Stay.order(edit self, day: Day, siding: Str) {
  claim if succeeds { @destination_on(day) == siding }
  claim if succeeds { @orders == old @orders + [Order { day, siding }] }

  @check_waiting()
  check_in_order(@orders.last()?.day else @arrived, day)
  @orders.push(Order { day, siding })
}

// Puts the car on the siding that it was last ordered onto.
pub fn Stay.deliver(edit self, day: Day) {
  @check_waiting()
  order =
    @orders.last() else fail error.conflict("the car hasn't been ordered", code: "not_ordered")
  check_in_order(order.day, day)
  @delivered = day
}

pub fn Stay.release(edit self, day: Day) {
  delivered =
    @delivered else fail error.conflict("the car hasn't been delivered", code: "not_delivered")
  if @released is not none {
    fail error.conflict("the car has been released", code: "already_released")
  }

  check_in_order(delivered, day)
  @released = day
}

fn days_from(first: Day, last: Day) -> List<Day> {
  require first <= last
  claim every day: Day { result.has(day) == (first <= day <= last) }

  List.filled_by(last + 1 - first, offset => Day(first + offset))
}

// Records that the railroad hadn't taken the car away by the end of `day`, and so hadn't on any
// day from its release through its latest missed pickup.
pub fn Stay.miss_pickup(edit self, day: Day) {
  claim if succeeds { @is_left_through(max(day, (old self).last_day())) }

  released = @checked_release()
  check_in_order(released, day)
  @missed_pickups = days_from(released, max(day, @last_day()))
}

spec fn Stay.is_left_through(self, last: Day) -> Bool {
  @released is some(released)
    and every day: Day { @missed_pickups.has(day) == (released <= day <= last) }
}

// A mistake is taken back from the latest event to the earliest. Each of these fails with 404 if
// there's no such event.
pub fn Stay.undo_order(edit self, day: Day) {
  if not @orders.any(order => order.day == day) { fail error.not_found() }
  check_is_latest(@delivered is none and @orders.last()?.day == day)
  _ = @orders.pop()
}

// Logging an order and taking it back leaves the log as it was, and so the charges too. This is
// here for its claim, and nothing calls it.
pub fn order_can_be_taken_back(stay: Stay, day: Day, siding: Str) -> Bool {
  claim result

  var edited = copy stay
  edited.order(day, siding) catch _ { return edited == stay }
  edited.undo_order(day) catch _ { return false }
  edited == stay
}

pub fn Stay.undo_delivery(edit self) {
  if @delivered is none { fail error.not_found() }
  check_is_latest(@released is none)
  @delivered = none
}

pub fn Stay.undo_release(edit self) {
  if @released is none { fail error.not_found() }
  check_is_latest(@missed_pickups.is_empty())
  @released = none
}

// The car was gone by the end of `day` after all, and so on each later day too.
pub fn Stay.undo_missed_pickup(edit self, day: Day) {
  @missed_pickups.truncate(error.found(@missed_pickups.find(day)))
}
