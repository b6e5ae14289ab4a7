// How a plan differs from what was booked.
import ./bookings { Bookings, Seat, SeatKey }
import ./conference { Interpreter, Name, has_distinct_names, name_key }
import ./plan { Plan }
import ./commitments { Commitments, is_current_time, misses_both_times }

// A person in a seat.
pub data Place { interpreter: Name, seat: Seat }

// A place as it was booked, and at the time that its session has now.
data HeldPlace { booked: Place, now: Place }

type PlaceKey = (Text, SeatKey)

spec fn has_key(place: Place, key: PlaceKey) -> Bool {
  key.0 == name_key(place.interpreter)
    and key.1.0 == name_key(place.seat.session)
    and key.1.1 == place.seat.when
    and key.1.2 == name_key(place.seat.booth.code)
}

fn Place.key(self) -> PlaceKey {
  claim has_key(self, result)

  (name_key(@interpreter), @seat.key())
}

pub type ChangeKind = withdrawn | released | retimed | added
pub data Change { kind: ChangeKind, place: Place }

// It's the same person in the same booth, in a session with the same name and time.
spec fn is_same(one: Place, other: Place) -> Bool {
  name_key(one.interpreter) == name_key(other.interpreter)
    and name_key(one.seat.session) == name_key(other.seat.session)
    and one.seat.when == other.seat.when
    and name_key(one.seat.booth.code) == name_key(other.seat.booth.code)
}

// Sitting in `taken` keeps `held`: it's the same person and booth, in the session that it follows.
spec fn keeps(taken: Place, held: Place, plan: Plan, booked: Bookings) -> Bool {
  name_key(taken.interpreter) == name_key(held.interpreter)
    and name_key(taken.seat.session) == name_key(held.seat.session)
    and is_current_time(
      taken.seat.when,
      held.seat,
      plan.sessions.map(staffed => staffed.session),
      booked,
    )
    and name_key(taken.seat.booth.code) == name_key(held.seat.booth.code)
}

spec fn is_planned(place: Place, plan: Plan) -> Bool {
  any staffed in plan.sessions {
    any team in staffed.teams {
      place.seat == Seat.of(staffed.session, team.language)
        and any member in team.members { member.name == place.interpreter }
    }
  }
}

spec fn is_booked(place: Place, booked: Bookings) -> Bool {
  any entry in booked.entries {
    entry.interpreter == place.interpreter and entry.seats.has(place.seat)
  }
}

spec fn is_lost(place: Place, plan: Plan, booked: Bookings) -> Bool {
  is_booked(place, booked) and every taken: Place {
    not (is_planned(taken, plan) and keeps(taken, place, plan, booked))
  }
}

spec fn is_retimed(place: Place, plan: Plan, booked: Bookings) -> Bool {
  is_planned(place, plan) and any held: Place {
    is_booked(held, booked)
      and keeps(place, held, plan, booked)
      and held.seat.when != place.seat.when
  }
}

spec fn is_added(place: Place, plan: Plan, booked: Bookings) -> Bool {
  is_planned(place, plan) and every held: Place {
    not (is_booked(held, booked) and keeps(place, held, plan, booked))
  }
}

// They're no longer among the interpreters, or can make neither of the seat's times.
spec fn has_withdrawn(place: Place, interpreters: [Interpreter], commitments: Commitments) -> Bool {
  every person in interpreters {
    if name_key(person.name) == name_key(place.interpreter) {
      misses_both_times(person, place.seat, commitments)
    }
  }
}

// The lost seats in the order of the bookings. Then the retimed ones, and then the added ones, each
// in the order of the plan.
pub fn find(plan: Plan, interpreters: [Interpreter], commitments: Commitments) -> List<Change> {
  proved require commitments.is_for(plan)
  spec booked = commitments.booked

  // Every seat that's lost, retimed or added is listed as that, and nothing else is listed.
  claim every place: Place {
    (any change in result {
      change.place == place and change.kind is :withdrawn | :released
    }) == is_lost(place, plan, booked)
  }

  claim every place: Place {
    result.has(Change { kind: :retimed, place }) == is_retimed(place, plan, booked)
  }

  claim every place: Place {
    result.has(Change { kind: :added, place }) == is_added(place, plan, booked)
  }

  claim if has_distinct_names(interpreters) {
    every change in result {
      if change.kind is :withdrawn | :released {
        (change.kind is :withdrawn) == has_withdrawn(change.place, interpreters, commitments)
      }
    }
  }

  // Nobody is told that they've lost the very seat that they have, whatever else has moved.
  claim every change in result {
    if change.kind is :withdrawn | :released {
      every taken: Place {
        not (is_planned(taken, plan) and is_same(taken, change.place))
      }
    }
  }

  // Nobody is retimed into a session that anyone is booked for as it stands.
  claim every change in result {
    if change.kind is :retimed {
      not booked.has_seat_in(change.place.seat.session, change.place.seat.when)
    }
  }

  planned = planned_places(plan)
  held = held_places(commitments, plan)
  losses(lost_places(planned, held), interpreters, commitments)
    + retimed_places(planned, held).map(place => Change { kind: :retimed, place })
    + added_places(planned, held).map(place => Change { kind: :added, place })
}

fn losses(lost: [Place], interpreters: [Interpreter], commitments: Commitments) -> List<Change> {
  claim result.size == lost.size
  claim every at, change in result {
    change.place == lost[at] and change.kind is :withdrawn | :released
  }

  claim if has_distinct_names(interpreters) {
    every change in result {
      (change.kind is :withdrawn) == has_withdrawn(change.place, interpreters, commitments)
    }
  }

  people = Map.of(interpreters, person => (name_key(person.name), person))
  lost.map(place => {
    is_withdrawn = commitments.has_withdrawn(people.get(name_key(place.interpreter)), place.seat)
    Change { kind: if is_withdrawn { :withdrawn } else { :released }, place }
  })
}

fn lost_places(planned: [Place], held: [HeldPlace]) -> List<Place> {
  claim every place: Place {
    result.has(place) == any one in held {
      one.booked == place and every taken in planned { not is_same(taken, one.now) }
    }
  }

  keys = Set.of(planned.map(place => place.key()))
  held.filter(one => not keys.has(one.now.key())).map(one => one.booked)
}

fn retimed_places(planned: [Place], held: [HeldPlace]) -> List<Place> {
  claim every place: Place {
    result.has(place)
      == (planned.has(place) and any one in held {
        is_same(place, one.now) and one.booked.seat.when != place.seat.when
      })
  }

  moved = held.filter(one => one.now.seat.when != one.booked.seat.when)
  keys = Set.of(moved.map(one => one.now.key()))
  planned.filter(place => keys.has(place.key()))
}

fn added_places(planned: [Place], held: [HeldPlace]) -> List<Place> {
  claim every place: Place {
    result.has(place) == (planned.has(place) and every one in held { not is_same(place, one.now) })
  }

  keys = Set.of(held.map(one => one.now.key()))
  planned.filter(place => not keys.has(place.key()))
}

fn held_places(commitments: Commitments, plan: Plan) -> List<HeldPlace> {
  proved require commitments.is_for(plan)
  claim every place: Place {
    (any one in result { one.booked == place }) == is_booked(place, commitments.booked)
  }

  claim every one in result {
    every taken: Place {
      is_same(taken, one.now) == keeps(taken, one.booked, plan, commitments.booked)
    }
  }

  booked_places(commitments.booked).map(place => HeldPlace {
    booked: place,
    now: Place { ..place, seat: commitments.follow(place.seat) },
  })
}

fn booked_places(booked: Bookings) -> List<Place> {
  claim every place: Place { result.has(place) == is_booked(place, booked) }

  booked.entries.flat_map(entry => entry.seats.map(seat => Place {
    interpreter: entry.interpreter,
    seat,
  }))
}

fn planned_places(plan: Plan) -> List<Place> {
  claim every place: Place { result.has(place) == is_planned(place, plan) }

  plan.sessions.flat_map(staffed => staffed.teams.flat_map(team => {
    seat = Seat.of(staffed.session, team.language)
    team.members.map(member => Place { interpreter: member.name, seat })
  }))
}
