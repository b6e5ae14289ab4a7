// Where a booked seat is now, since its session may have moved.
import ./bookings { Seat }
import ./conference { Session, name_key }

// The keys of the sessions' names are kept, as they're too slow to work out again for every seat.
pub type Timetable { pub readonly sessions: List<Session>, name_keys: List<Text> }
  claim @name_keys.size == @sessions.size
  claim every at, session in @sessions { @name_keys[at] == name_key(session.name) }

pub fn Timetable.new(take sessions: List<Session>) -> Timetable {
  name_keys = sessions.map(session => name_key(session.name))
  Timetable { sessions, name_keys }
}

// The seat at the time that its session has now. It's unchanged if it has no session to follow.
pub fn Timetable.follow(self, seat: Seat) -> Seat {
  key = name_key(seat.session)
  var when = seat.when, most_minutes = 0
  for at, session in @sessions {
    if @name_keys[at] != key { continue }
    if session.when == seat.when { return seat }
    minutes = session.when.shared_minutes(seat.when)
    if minutes > most_minutes { (when, most_minutes) = (session.when, minutes) }
  }

  Seat { ..seat, when }
}
