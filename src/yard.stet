// The room on all of a customer's sidings, over some span of days.
import ./calendar { Day }
import ./siding { Siding }
import ./track { Room, Track }
import ./visit { Visit }

pub type Yard { tracks: Map<Text, Track>, first: Day, best_rooms: List<Room> }

// Whether one of the sidings had this kind of room at the end of a day.
pub spec fn has_room(sidings: Map<Text, Siding>, visits: [Visit], day: Day, room: Room) -> Bool {
  any name, sizes in sidings { track.logged_room(name, sizes, visits, day) == room }
}

pub spec fn best_logged_room(sidings: Map<Text, Siding>, visits: [Visit], day: Day) -> Room {
  if has_room(sidings, visits, day, :open) { return :open }
  if has_room(sidings, visits, day, :blocked) { return :blocked }
  if has_room(sidings, visits, day, :full) { :full } else { :closed }
}

// `visits` has to have every car that was there on any of the days from `first` through `last`.
pub fn Yard.new(sidings: Map<Text, Siding>, visits: [Visit], first: Day, last: Day) -> Yard {
  claim every name, sizes in sidings {
    every day: Day {
      result.room_on(name, day) == track.logged_room(name, sizes, visits, day)
    }
  }

  claim every day in first..last + 1 {
    result.best_room_on(day) == best_logged_room(sidings, visits, day)
  }

  var tracks = Map<Text, Track>(), best_rooms = List<Room>()
  for name, sizes in sidings {
    invariant every other, each in tracks {
      sidings.get(other) is some(its) and is_track_of(each, other, its, visits)
    }

    invariant every other, _ in sidings { _rest.has(other) or tracks.has(other) }

    tracks[name] = Track(name, sizes, visits)
  }

  for day in first..last + 1 {
    invariant best_rooms.size == day - first
    invariant every other in first..day {
      best_rooms[other - first] == best_logged_room(sidings, visits, other)
    }

    best = best_of(tracks, day)
    prove every name, sizes in sidings {
      tracks[name].room_on(day) == track.logged_room(name, sizes, visits, day)
    }

    prove every name, sizes in sidings {
      Int(best) <= Int(track.logged_room(name, sizes, visits, day))
    }

    prove best is :closed or has_room(sidings, visits, day, best)
    prove best == best_logged_room(sidings, visits, day)
    best_rooms.push(best)
  }

  Yard { tracks, first, best_rooms }
}

spec fn is_track_of(it: Track, name: Str, siding: Siding, visits: [Visit]) -> Bool {
  every day: Day {
    it.room_on(day) == track.logged_room(name, siding, visits, day)
  }
}

fn best_of(tracks: Map<Text, Track>, day: Day) -> Room {
  claim every _, each in tracks { Int(result) <= Int(each.room_on(day)) }
  claim result is :closed or any _, each in tracks { each.room_on(day) == result }

  var best = Room.closed
  for _, each in tracks {
    room = each.room_on(day)
    if Int(room) < Int(best) { best = room }
  }

  best
}

pub fn Yard.room_on(self, name: Str, day: Day) -> Room {
  (@tracks.get(name) else panic("a car is only ordered onto a siding that exists")).room_on(day)
}

// What a car that wasn't ordered would have found at the best of the sidings.
pub fn Yard.best_room_on(self, day: Day) -> Room {
  @best_rooms.get(day - @first) else panic("a yard is only asked about its own days")
}
