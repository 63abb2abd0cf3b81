// The rules about room on the sidings, and the counts of cars that they go by.
part of state

// A correction can change 50 of one siding's cars, so each siding is counted just once, from the
// earliest day that changed.
fn guard_moves(before: State, after: State, edit tx: Tx) {
  claim is_same_change(old tx, tx)
  claim if is_let_through(before, after, tx) {
    every reader: Reader {
      every id: Text { moves_into_room(before, after, reader, id) }
    }
  }

  earliest = first_moves(before, after)
  for key, first in earliest {
    invariant if tx.broken_rule is none and after.has_whole_index() {
      every done, from in earliest {
        _rest.has(done) or every day: Day {
          day < from or after.fits(private_rows.read_as(done.0), done.1, day)
        }
      }
    }

    guard_room(after, private_rows.read_as(key.0), key.1, first, edit tx)
  }
}

// The earliest of `first_move`'s days, by customer and siding.
fn first_moves(before: State, after: State) -> Map<(Text, Text), Day> {
  claim if after.stays.has_same_origin(before.stays) {
    every reader: Reader {
      every id: Text { covers_move(result, before, after, reader, id) }
    }
  }

  var earliest = Map<(Text, Text), Day>()
  keys = changed_keys(before.stays, after.stays)
  for at, (code, id) in keys {
    invariant every key in keys[..at] {
      covers_move(earliest, before, after, private_rows.read_as(key.0), key.1)
    }

    (name, day) = first_move(before, after, private_rows.read_as(code), id) else continue
    edit first = earliest.get_or_insert((code, name), day)
    first = min(first, day)
  }

  earliest
}

// The siding that an edit may have put this car on, and the first day that it may have.
fn first_move(before: State, after: State, reader: Reader, id: Str) -> (Text, Day)? {
  claim every name: Text, day: Day {
    if after.stands(reader, id, name, day) and not before.stands(reader, id, name, day) {
      result is some((siding, first)) and siding == name and first <= day
    }
  }

  (former, new) = (before.stay(reader, id), after.stay(reader, id))
  change = first_change(former, new)
  prove every name: Text, day: Day {
    if not (change is some(first) and first <= day) and after.stands(reader, id, name, day) {
      before.stands(reader, id, name, day)
    }
  } by {
    track.stands_alike(new, former, name, day)
  }

  prove every name: Text, day: Day {
    if after.stands(reader, id, name, day) { new is some(it) and it.siding() == name }
  }

  (try (try new).siding(), try change)
}

fn guard_room(state: State, reader: Reader, name: Str, first: Day, edit tx: Tx) {
  claim is_same_change(old tx, tx)
  claim if tx.broken_rule is none and state.has_whole_index() {
    every day: Day { day < first or state.fits(reader, name, day) }
  }

  tx.guard_rule(
    "a siding never holds more cars than it has room for",
    state.has_room_from(reader, name, first),
    message: "The siding would hold more cars than it has room for.",
  )
}

fn State.has_room_from(self, reader: Reader, name: Str, first: Day) -> Bool {
  claim if result and @has_whole_index() {
    every day: Day { day < first or @fits(reader, name, day) }
  }

  (sizes, ids, stays) = @siding_from(reader, name, first)
  if not track.has_room_from(name, sizes, stays, first) { return false }

  prove every day: Day {
    if day >= first and @has_whole_index() { @fits(reader, name, day) }
  } by {
    prove every id: Text {
      if @stands(reader, id, name, day) { ids.has(id) }
    } by {
      if @stored_stay(reader, id) is some(stay) { track.standing_is_here(stay, name, day) }
    }

    found_cars_fit(self, reader, name, day, ids, stays)
  }

  true
}

// The siding that an edit sends a car to, if it takes the car away from one with an empty spot.
pub fn State.gives_up_spot_for(self, reader: Reader, former: Stay, new: Stay, today: Day) -> Text? {
  (from, to) = (try former.bound_for(today), try new.bound_for(today))
  if from != to and @empty_spots(reader, from, today) > 0 { to } else { none }
}

// A siding's empty spots, less the undelivered cars that are bound for it. That may be negative.
pub fn State.spare_spots(self, reader: Reader, name: Str, today: Day) -> Int {
  waiting = @stays.all_with_key(it => it.siding_awaited, (reader.owner, name)).count()
  @empty_spots(reader, name, today) - waiting
}

fn State.empty_spots(self, reader: Reader, name: Str, day: Day) -> Int {
  (sizes, _, stays) = @siding_from(reader, name, day)
  track.empty_spots(name, sizes, stays, day)
}

// A siding's sizes, and the ids and stays of the cars that were on it on `first` or later.
inline fn State.siding_from(
  self,
  reader: Reader,
  name: Str,
  first: Day,
) -> (Siding, List<Text>, List<Stay>) {
  ids = @ids_on_siding(reader, name, first)
  stays = ids.map(id => @stay(reader, id) else panic("that key was just found"))
  account = @customer(reader) else panic("the reader's customer exists")
  sizes = account.sidings.get(name) else panic("a car is only ordered onto a siding that exists")
  (sizes, ids, stays)
}

// The cars that were delivered to a siding, and were there on `first` or later.
fn State.ids_on_siding(self, reader: Reader, name: Str, first: Day) -> List<Text> {
  code = reader.owner
  rows = @stays.all_by(it => it.siding_last_day).under((code, name)).from((code, name, first))
  rows.keys().map(key => key.1)
}
