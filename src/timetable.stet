// Where a booked seat is now, since its session may have moved.
import ./bookings { Seat }
import ./conference { Session, name_key }
import ./period { Period }

// The keys of the sessions' names are kept, as they're too slow to work out again for every seat.
pub type Timetable { pub readonly sessions: List<Session>, name_keys: List<Text> }
  claim @name_keys.size == @sessions.size
  claim every at, session in @sessions { @name_keys[at] == name_key(session.name) }

pub fn Timetable.new(take sessions: List<Session>) -> Timetable {
  claim result.sessions == old sessions

  name_keys = sessions.map(session => name_key(session.name))
  Timetable { sessions, name_keys }
}

spec fn has_name_of(seat: Seat, session: Session) -> Bool {
  name_key(session.name) == name_key(seat.session)
}

// No session has the seat's name and time, but one of its name shares a minute with it.
spec fn has_moved(seat: Seat, sessions: [Session]) -> Bool {
  (every session in sessions {
    not (has_name_of(seat, session) and session.when == seat.when)
  })
    and any session in sessions {
      has_name_of(seat, session) and session.when.overlaps(seat.when)
    }
}

// Of the sessions with the seat's name, it's the first that shares the most minutes with it.
spec fn is_closest(at: Int, seat: Seat, sessions: [Session]) -> Bool {
  0 <= at < sessions.size
    and has_name_of(seat, sessions[at])
    and every other_at, other in sessions {
      most = sessions[at].when.shared_minutes(seat.when)
      minutes = other.when.shared_minutes(seat.when)
      if has_name_of(seat, other) { minutes < most or (minutes == most and at <= other_at) }
    }
}

pub spec fn is_current_time(when: Period, seat: Seat, sessions: [Session]) -> Bool {
  if not has_moved(seat, sessions) { return when == seat.when }
  any at, session in sessions { session.when == when and is_closest(at, seat, sessions) }
}

// The seat at the time that its session has now. It's unchanged if it has no session to follow.
pub fn Timetable.follow(self, seat: Seat) -> Seat {
  claim result.session == seat.session and result.booth == seat.booth
  claim every when: Period {
    is_current_time(when, seat, @sessions) == (when == result.when)
  }

  claim (result.when != seat.when) == has_moved(seat, @sessions)

  // Nobody's seat is taken to another day, or to hours that they weren't booked for at all.
  claim result.when.date == seat.when.date and result.when.overlaps(seat.when)

  key = name_key(seat.session)
  var when = seat.when, most_minutes = 0
  spec var closest = 0
  for at, session in @sessions {
    invariant every other in @sessions[..at] {
      if has_name_of(seat, other) {
        other.when != seat.when and other.when.shared_minutes(seat.when) <= most_minutes
      }
    }

    invariant if most_minutes == 0 {
      when == seat.when
    } else {
      is_closest(closest, seat, @sessions[..at])
        and when == @sessions[closest].when
        and most_minutes == when.shared_minutes(seat.when)
    }

    if @name_keys[at] != key { continue }
    if session.when == seat.when { return seat }
    minutes = session.when.shared_minutes(seat.when)
    if minutes > most_minutes {
      (when, most_minutes) = (session.when, minutes)
      spec closest = at
    }
  }

  Seat { ..seat, when }
}
