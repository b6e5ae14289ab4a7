// How a plan differs from what was booked.
import ./bookings { Bookings, Seat, SeatKey }
import ./conference { Interpreter, Name, has_distinct_names, name_key }
import ./plan { Plan }
import ./timetable { Timetable }

// A person in a seat.
pub data Place { interpreter: Name, seat: Seat }

// A place as it was booked, and at the time that its session has now.
data HeldPlace { booked: Place, now: Place }

type PlaceKey = (Text, SeatKey)

spec fn has_key(place: Place, key: PlaceKey) -> Bool {
  key.0 == name_key(place.interpreter)
    and key.1.0 == name_key(place.seat.session)
    and key.1.1 == place.seat.when
    and key.1.2 == name_key(place.seat.booth.code)
}

fn Place.key(self) -> PlaceKey {
  claim has_key(self, result)

  (name_key(@interpreter), @seat.key())
}

pub type ChangeKind = withdrawn | released | retimed | added
pub data Change { kind: ChangeKind, place: Place }

// It's the same person in the same booth, in a session with the same name and time.
spec fn is_same(one: Place, other: Place) -> Bool {
  name_key(one.interpreter) == name_key(other.interpreter)
    and name_key(one.seat.session) == name_key(other.seat.session)
    and one.seat.when == other.seat.when
    and name_key(one.seat.booth.code) == name_key(other.seat.booth.code)
}

spec fn is_kept(place: Place, plan: Plan) -> Bool {
  any staffed in plan.sessions {
    any team in staffed.teams {
      any member in team.members {
        is_same(
          Place { interpreter: member.name, seat: Seat.of(staffed.session, team.language) },
          place,
        )
      }
    }
  }
}

spec fn was_booked(place: Place, booked: Bookings) -> Bool {
  any entry in booked.entries {
    any seat in entry.seats {
      is_same(Place { interpreter: entry.interpreter, seat }, place)
    }
  }
}

// They're no longer among the interpreters, or are away during any of the seat.
spec fn has_withdrawn(place: Place, interpreters: [Interpreter]) -> Bool {
  every person in interpreters {
    if name_key(person.name) == name_key(place.interpreter) {
      any absence in person.away { absence.overlaps(place.seat.when) }
    }
  }
}

// The lost seats in the order of the bookings. Then the retimed ones, and then the added ones, each
// in the order of the plan.
pub fn find(plan: Plan, interpreters: [Interpreter], booked: Bookings) -> List<Change> {
  // Every booked seat is kept or listed as lost.
  claim every entry in booked.entries {
    every seat in entry.seats {
      place = Place { interpreter: entry.interpreter, seat }
      is_kept(place, plan)
        or any change in result { change.place == place and change.kind != :added }
    }
  }

  // Nobody is seated without a booking unless that's listed.
  claim every staffed in plan.sessions {
    every team in staffed.teams {
      every member in team.members {
        place = Place { interpreter: member.name, seat: Seat.of(staffed.session, team.language) }
        was_booked(place, booked) or result.has(Change { kind: :added, place })
      }
    }
  }

  // Nothing else is listed.
  claim every change in result {
    is_kept(change.place, plan) == (change.kind is :added)
      and was_booked(change.place, booked) == (change.kind is not :added)
  }

  claim if has_distinct_names(interpreters) {
    every change in result {
      if change.kind is not :added {
        (change.kind is :withdrawn) == has_withdrawn(change.place, interpreters)
      }
    }
  }

  planned = planned_places(plan)
  held = held_places(booked, Timetable(plan.sessions.map(staffed => staffed.session)))
  losses(lost_places(planned, held), interpreters)
    + retimed_places(planned, held).map(place => Change { kind: :retimed, place })
    + added_places(planned, held).map(place => Change { kind: :added, place })
}

fn losses(lost: [Place], interpreters: [Interpreter]) -> List<Change> {
  claim result.size == lost.size
  claim every at, change in result { change.place == lost[at] and change.kind is not :added }
  claim if has_distinct_names(interpreters) {
    every change in result {
      (change.kind is :withdrawn) == has_withdrawn(change.place, interpreters)
    }
  }

  people = Map.of(interpreters, person => (name_key(person.name), person))
  lost.map(place => {
    is_available = people.get(name_key(place.interpreter)) is some(person)
      and not person.is_away(place.seat.when)
    Change { kind: if is_available { :released } else { :withdrawn }, place }
  })
}

fn lost_places(planned: [Place], held: [HeldPlace]) -> List<Place> {
  keys = Set.of(planned.map(place => place.key()))
  held.filter(one => not keys.has(one.now.key())).map(one => one.booked)
}

fn retimed_places(planned: [Place], held: [HeldPlace]) -> List<Place> {
  moved = held.filter(one => one.now.seat.when != one.booked.seat.when)
  keys = Set.of(moved.map(one => one.now.key()))
  planned.filter(place => keys.has(place.key()))
}

fn added_places(planned: [Place], held: [HeldPlace]) -> List<Place> {
  keys = Set.of(held.map(one => one.now.key()))
  planned.filter(place => not keys.has(place.key()))
}

fn held_places(booked: Bookings, timetable: Timetable) -> List<HeldPlace> {
  booked_places(booked).map(place => HeldPlace {
    booked: place,
    now: Place { ..place, seat: timetable.follow(place.seat) },
  })
}

fn booked_places(booked: Bookings) -> List<Place> {
  claim every place in result {
    any entry in booked.entries {
      entry.interpreter == place.interpreter and entry.seats.has(place.seat)
    }
  }

  claim every entry in booked.entries {
    every seat in entry.seats { result.has(Place { interpreter: entry.interpreter, seat }) }
  }

  booked.entries.flat_map(entry => entry.seats.map(seat => Place {
    interpreter: entry.interpreter,
    seat,
  }))
}

fn planned_places(plan: Plan) -> List<Place> {
  claim every place in result {
    any staffed in plan.sessions {
      any team in staffed.teams {
        place.seat == Seat.of(staffed.session, team.language)
          and any member in team.members { member.name == place.interpreter }
      }
    }
  }

  claim every staffed in plan.sessions {
    every team in staffed.teams {
      every member in team.members {
        result.has(Place {
          interpreter: member.name,
          seat: Seat.of(staffed.session, team.language),
        })
      }
    }
  }

  plan.sessions.flat_map(staffed => staffed.teams.flat_map(team => {
    seat = Seat.of(staffed.session, team.language)
    team.members.map(member => Place { interpreter: member.name, seat })
  }))
}
