// The room on all of a customer's sidings, over some span of days.
import ./calendar { Day }
import ./siding { Siding }
import ./stay { Stay }
import ./track { Room, Track }

// What was logged for a customer. The claims about charges are stated in terms of this.
pub spec data Log { sidings: Map<Text, Siding>, stays: List<Stay> }

pub spec fn Log.room_on(self, name: Str, day: Day) -> Room {
  sizes = @sidings.get(name) else return :closed
  track.logged_room(name, sizes, @stays, day)
}

// Whether one of the sidings had this kind of room on a day.
pub spec fn Log.has_room(self, day: Day, room: Room) -> Bool {
  any name, sizes in @sidings { track.logged_room(name, sizes, @stays, day) == room }
}

pub spec fn Log.best_room_on(self, day: Day) -> Room {
  if @has_room(day, :open) { return :open }
  if @has_room(day, :blocked) { return :blocked }
  if @has_room(day, :full) { :full } else { :closed }
}

pub type Yard {
  pub readonly log: ProofOnly<Log>,
  tracks: Map<Text, Track>,
  first: Day,
  best_rooms: List<Room>,
}
  claim every name, each in @tracks {
    @log.sidings.get(name) is some(sizes) and each.is_of(name, sizes, @log.stays)
  }

  claim every day: Day {
    if @best_rooms.get(day - @first) is some(room) { room == @log.best_room_on(day) }
  }

// `stays` has to have every car that was there on any of the days from `first` through `last`.
pub fn Yard.new(sidings: Map<Text, Siding>, stays: [Stay], first: Day, last: Day) -> Yard {
  claim identical(result.log, Log { sidings, stays })

  // It can be asked about each of those sidings and days.
  claim every name, _ in sidings { result.tracks.has(name) }
  claim result.first == first and result.best_rooms.size == max(0, last + 1 - first)

  tracks = track.tracks_of(sidings, stays)
  var best_rooms = List<Room>()
  for day in first..last + 1 {
    invariant best_rooms.size == day - first

    best_rooms.push(best_of(tracks, day))
  }

  Yard { log: proof_only(Log { sidings, stays }), tracks, first, best_rooms }
}

fn best_of(tracks: Map<Text, Track>, day: Day) -> Room {
  claim every _, each in tracks { Int(result) <= Int(each.room_on(day)) }
  claim result is :closed or any _, each in tracks { each.room_on(day) == result }

  var best = Room.closed
  for _, each in tracks {
    room = each.room_on(day)
    if Int(room) < Int(best) { best = room }
  }

  best
}

pub fn Yard.room_on(self, name: Str, day: Day) -> Room {
  claim result == @log.room_on(name, day)

  (@tracks.get(name) else panic("a car is only ordered onto a siding that exists")).room_on(day)
}

// What a car that wasn't ordered would have found at the best of the sidings.
pub fn Yard.best_room_on(self, day: Day) -> Room {
  claim result == @log.best_room_on(day)

  @best_rooms.get(day - @first) else panic("a yard is only asked about its own days")
}
