// How a plan differs from what was booked.
import ./bookings { Bookings, Seat, SeatKey }
import ./conference { Interpreter, Name, has_distinct_names, name_key }
import ./plan { Plan }

// A person in a seat.
pub data Place { interpreter: Name, seat: Seat }

fn Place.key(self) -> (Text, SeatKey) { (name_key(@interpreter), @seat.key()) }

pub type ChangeKind = withdrawn | released | added
pub data Change { kind: ChangeKind, place: Place }

// That person sits in that booth, in the session with that name and time.
spec fn is_kept(place: Place, plan: Plan) -> Bool {
  any staffed in plan.sessions {
    name_key(staffed.session.name) == name_key(place.seat.session)
      and staffed.session.when == place.seat.when
      and any team in staffed.teams {
        name_key(team.language.code) == name_key(place.seat.booth.code)
          and any member in team.members { name_key(member.name) == name_key(place.interpreter) }
      }
  }
}

spec fn was_booked(place: Place, booked: Bookings) -> Bool {
  any entry in booked.entries {
    name_key(entry.interpreter) == name_key(place.interpreter)
      and any seat in entry.seats { seat.key() == place.seat.key() }
  }
}

// They're no longer among the interpreters, or are away during any of the seat.
spec fn has_withdrawn(place: Place, interpreters: [Interpreter]) -> Bool {
  every person in interpreters {
    if name_key(person.name) == name_key(place.interpreter) {
      any absence in person.away { absence.overlaps(place.seat.when) }
    }
  }
}

// The lost seats in the order of the bookings, and then the added ones in the order of the plan.
pub fn find(plan: Plan, interpreters: [Interpreter], booked: Bookings) -> List<Change> {
  // Every booked seat is kept or listed as lost.
  claim every entry in booked.entries {
    every seat in entry.seats {
      place = Place { interpreter: entry.interpreter, seat }
      is_kept(place, plan)
        or any change in result { change.place == place and change.kind != :added }
    }
  }

  // Nobody is seated without a booking unless that's listed.
  claim every staffed in plan.sessions {
    every team in staffed.teams {
      every member in team.members {
        place = Place { interpreter: member.name, seat: Seat.of(staffed.session, team.language) }
        was_booked(place, booked) or result.has(Change { kind: :added, place })
      }
    }
  }

  // Nothing else is listed.
  claim every change in result {
    is_kept(change.place, plan) == (change.kind is :added)
      and was_booked(change.place, booked) == (change.kind is not :added)
  }

  claim if has_distinct_names(interpreters) {
    every change in result {
      if change.kind is not :added {
        (change.kind is :withdrawn) == has_withdrawn(change.place, interpreters)
      }
    }
  }

  (before, after) = (booked_places(booked), planned_places(plan))
  people = Map.of(interpreters, person => (name_key(person.name), person))
  lost = missing_from(after, before).map(place => {
    is_free = people.get(name_key(place.interpreter)) is some(person)
      and not person.is_away(place.seat.when)
    Change { kind: if is_free { :released } else { :withdrawn }, place }
  })

  lost + missing_from(before, after).map(place => Change { kind: :added, place })
}

// Those of `places` that `others` doesn't have.
fn missing_from(others: [Place], places: [Place]) -> List<Place> {
  keys = Set.of(others.map(other => other.key()))
  places.filter(place => not keys.has(place.key()))
}

fn booked_places(booked: Bookings) -> List<Place> {
  booked.entries.flat_map(entry => entry.seats.map(seat => Place {
    interpreter: entry.interpreter,
    seat,
  }))
}

fn planned_places(plan: Plan) -> List<Place> {
  plan.sessions.flat_map(staffed => staffed.teams.flat_map(team => {
    seat = Seat.of(staffed.session, team.language)
    team.members.map(member => Place { interpreter: member.name, seat })
  }))
}
