// What the bookings commit the agency to, now that the conference may have changed: where each
// booked seat is, who has withdrawn, and which days are still owed.
import time
import ./bookings { Booking, Bookings, Seat }
import ./conference { Conference, Interpreter, Session, name_key }
import ./period { Period }
import ./plan { Plan }

// A run makes one of these, and it's how the bookings reach the search, the fees and the report.
// The private fields hold what's too slow to work out again for every seat or every day.
pub type Commitments {
  pub readonly sessions: List<Session>,
  pub readonly booked: Bookings,
  pub readonly is_replan: Bool,  // Bookings were given, though there may be none in the file.
  name_keys: List<Text>,
  has_team: List<Bool>,
  held_by_date: Map<time.Date, Map<Size, Booking>>,
}
  claim @name_keys.size == @sessions.size and @has_team.size == @sessions.size
  claim every at, session in @sessions { @name_keys[at] == name_key(session.name) }
  claim every at, session in @sessions {
    @has_team[at] == @booked.has_seat_in(session.name, session.when)
  }

// `given` is none when the conference is planned afresh.
pub fn Commitments.new(conference: Conference, take given: Bookings?) -> Commitments {
  claim result.sessions == conference.sessions and result.is_replan == (old given is not none)
  claim identical(result.booked, (old given) else Bookings.empty())

  is_replan = given is not none
  booked = given else Bookings.empty()
  sessions = conference.sessions
  seats = booked.entries.flat_map(entry => entry.seats)
  taken = Set.of(seats.map(seat => (name_key(seat.session), seat.when)))
  name_keys = sessions.map(session => name_key(session.name))
  has_team = sessions.map(session => taken.has((name_key(session.name), session.when)))
  held_by_date = index_by_date(booked, conference.interpreters)
  Commitments { sessions, booked, is_replan, name_keys, has_team, held_by_date }
}

fn index_by_date(
  booked: Bookings,
  interpreters: [Interpreter],
) -> Map<time.Date, Map<Size, Booking>> {
  var by_date = Map<time.Date, Map<Size, Booking>>()
  for at, person in interpreters {
    for entry in booked.held_by(person) { by_date.get_or_insert(entry.date, Map())[at] = entry }
  }

  by_date
}

// That date's bookings, even those that have lapsed, by their holder's position in the conference's
// interpreters. It leaves out the people who have left.
pub fn Commitments.held_on(self, date: time.Date) -> Map<Size, Booking> {
  @held_by_date.get(date) else Map<Size, Booking>()
}

pub spec fn Commitments.is_for(self, plan: Plan) -> Bool {
  @sessions == plan.sessions.map(staffed => staffed.session)
}

spec fn has_name_of(seat: Seat, session: Session) -> Bool {
  name_key(session.name) == name_key(seat.session)
}

// The session has the seat's name, and no team of its own.
spec fn is_open_to(seat: Seat, session: Session, booked: Bookings) -> Bool {
  has_name_of(seat, session) and not booked.has_seat_in(session.name, session.when)
}

// No session has the seat's name and time, but one that's open to it shares a minute with it.
spec fn has_moved(seat: Seat, sessions: [Session], booked: Bookings) -> Bool {
  (every session in sessions {
    not (has_name_of(seat, session) and session.when == seat.when)
  })
    and any session in sessions {
      is_open_to(seat, session, booked) and session.when.overlaps(seat.when)
    }
}

// Of the sessions that are open to the seat, it's the first that shares the most minutes with it.
spec fn is_closest(at: Int, seat: Seat, sessions: [Session], booked: Bookings) -> Bool {
  0 <= at < sessions.size
    and is_open_to(seat, sessions[at], booked)
    and every other_at, other in sessions {
      most = sessions[at].when.shared_minutes(seat.when)
      minutes = other.when.shared_minutes(seat.when)
      if is_open_to(seat, other, booked) { minutes < most or (minutes == most and at <= other_at) }
    }
}

pub spec fn is_current_time(
  when: Period,
  seat: Seat,
  sessions: [Session],
  booked: Bookings,
) -> Bool {
  if not has_moved(seat, sessions, booked) { return when == seat.when }
  any at, session in sessions {
    session.when == when and is_closest(at, seat, sessions, booked)
  }
}

// The seat at the time that its session has now. It's unchanged if it has no session to follow.
pub fn Commitments.follow(self, seat: Seat) -> Seat {
  claim result.session == seat.session and result.booth == seat.booth
  claim every when: Period {
    is_current_time(when, seat, @sessions, @booked) == (when == result.when)
  }

  claim (result.when != seat.when) == has_moved(seat, @sessions, @booked)

  // Nobody's seat is taken to another day, or to hours that they weren't booked for at all.
  claim result.when.date == seat.when.date and result.when.overlaps(seat.when)

  key = name_key(seat.session)
  var when = seat.when, most_minutes = 0
  spec var closest = 0
  for at, session in @sessions {
    invariant every other in @sessions[..at] {
      if has_name_of(seat, other) { other.when != seat.when }
    }

    invariant every other in @sessions[..at] {
      if is_open_to(seat, other, @booked) { other.when.shared_minutes(seat.when) <= most_minutes }
    }

    invariant if most_minutes == 0 {
      when == seat.when
    } else {
      is_closest(closest, seat, @sessions[..at], @booked)
        and when == @sessions[closest].when
        and most_minutes == when.shared_minutes(seat.when)
    }

    if @name_keys[at] != key { continue }
    if session.when == seat.when { return seat }
    if @has_team[at] { continue }
    minutes = session.when.shared_minutes(seat.when)
    if minutes > most_minutes {
      (when, most_minutes) = (session.when, minutes)
      spec closest = at
    }
  }

  Seat { ..seat, when }
}

// They're away during some of the seat's booked time, and during some of the time that it has now.
pub spec fn misses_both_times(person: Interpreter, seat: Seat, commitments: Commitments) -> Bool {
  opaque
  (any absence in person.away { absence.overlaps(seat.when) }) and every when: Period {
    if is_current_time(when, seat, commitments.sessions, commitments.booked) {
      any absence in person.away { absence.overlaps(when) }
    }
  }
}

// They've left, or can make neither of the seat's times. `listed` is the seat's holder among the
// conference's interpreters, and none if they're no longer there.
pub fn Commitments.has_withdrawn(self, listed: read Interpreter?, seat: Seat) -> Bool {
  claim result == if listed is some(person) { misses_both_times(person, seat, self) } else { true }

  holder = listed else return true
  now = @follow(seat)
  prove is_current_time(now.when, seat, @sessions, @booked)
  prove if misses_both_times(holder, seat, self) {
    any absence in holder.away { absence.overlaps(now.when) }
  } by {
    unfold misses_both_times(holder, seat, self)
  }

  holder.is_away(seat.when) and holder.is_away(now.when)
}

// It's this person's day, and they haven't withdrawn from every one of its seats, if it has any.
pub spec fn is_owed(entry: Booking, person: Interpreter, commitments: Commitments) -> Bool {
  name_key(entry.interpreter) == name_key(person.name)
    and not (entry.seats.size > 0
      and every seat in entry.seats { misses_both_times(person, seat, commitments) })
}

pub fn Commitments.has_lapsed(self, entry: Booking, holder: Interpreter) -> Bool {
  not entry.seats.is_empty() and entry.seats.all(seat => @has_withdrawn(holder, seat))
}

// The person's booked days that haven't lapsed.
pub fn Commitments.owed_to(self, person: Interpreter) -> List<Booking> {
  claim every entry in result { @booked.entries.has(entry) and is_owed(entry, person, self) }
  claim every entry in @booked.entries {
    if is_owed(entry, person, self) { result.has(entry) }
  }

  @booked.held_by(person).filter(entry => not @has_lapsed(entry, person))
}
