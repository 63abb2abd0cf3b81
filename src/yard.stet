// The room on all of a customer's sidings, over some span of days.
import ./calendar { Day }
import ./siding { Siding }
import ./track { Room, Track }
import ./visit { Visit }

pub type Yard { tracks: Map<Text, Track>, first: Day, best_rooms: List<Room> }

// `visits` has to have every car that was there on any of the days from `first` through `last`.
pub fn Yard.new(sidings: Map<Text, Siding>, visits: [Visit], first: Day, last: Day) -> Yard {
  claim every name, sizes in sidings {
    every day: Day {
      (result.room_on(name, day) is :full) == track.is_full(name, sizes, visits, day)
    }
  }

  var tracks = Map<Text, Track>(), best_rooms = List<Room>()
  for name, sizes in sidings { tracks[name] = Track(name, sizes, visits) }
  for day in first..last + 1 {
    best_rooms.push(
      tracks.map((_, each) => each.room_on(day)).min_by(room => Int(room)) else :closed
    )
  }

  Yard { tracks, first, best_rooms }
}

pub fn Yard.room_on(self, name: Str, day: Day) -> Room {
  (@tracks.get(name) else panic("a car is only ordered onto a siding that exists")).room_on(day)
}

// What a car that wasn't ordered would have found at the best of the sidings.
pub fn Yard.best_room_on(self, day: Day) -> Room {
  @best_rooms.get(day - @first) else panic("a yard is only asked about its own days")
}
