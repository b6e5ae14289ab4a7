import ./fixtures { booked, booking, period, person, seat, session }

fn booked_seat() -> Seat { seat(session("10:00-12:00", "en", "es"), "es") }

// Where that seat is now, if someone else is booked for `others`.
fn followed(sessions: [Session], others: [Seat] = []) -> Seat {
  held = [booking("Ana", 500, [booked_seat()]), booking("Blas", 500, others)]
  booked(Conference { sessions, interpreters: [] }, held).follow(booked_seat())
}

// The time of a seat that was booked for 10:00-12:00, once the hearings are at these times.
fn followed_to(times: Str) -> Text {
  hearings = times.words().map(one => session(one, "en", "es"))
  "{followed(hearings).when}".trim_prefix("2027-03-08 ")
}

test followed_to {
  "10:15-12:15"             => "10:15-12:15"
  "10:00-11:00"             => "10:00-11:00"
  "11:59-14:00"             => "11:59-14:00"
  "08:00-10:01"             => "08:00-10:01"
  "08:00-10:00 12:00-14:00" => "10:00-12:00"
  ""                        => "10:00-12:00"
  "08:00-10:59 11:00-12:00" => "11:00-12:00"
  "11:00-13:00 09:00-11:00" => "11:00-13:00"
  "09:00-11:00 11:00-13:00" => "09:00-11:00"
  "09:00-14:00 10:00-12:00" => "10:00-12:00"
}

test "a seat follows any spelling of its session's name, and keeps its own" {
  later = Session { ..session("10:15-12:15", "en", "es"), name: " HEARING" }
  expect followed([later]) == Seat { ..booked_seat(), when: later.when }
}

test "a seat doesn't follow another name, or to another date" {
  later = session("10:15-12:15", "en", "es")
  other = each(Session { ..later, name: "Ruling" }, Session { ..later, when: period("2027-03-09") })
  expect followed([other]) == booked_seat()
}

test "another session at the booked time doesn't hold a seat back" {
  ruling = Session { ..session("10:00-12:00", "en", "es"), name: "Ruling" }
  later = session("10:15-12:15", "en", "es")
  expect followed([ruling, later]).when == later.when
}

test "a seat follows its session whether or not that has the booth" {
  sessions = [session("11:00-13:00", "en", "es"), session("10:15-12:15", "en", "fr")]
  expect followed(sessions).when == sessions[1].when
}

test "a seat passes over a session that anyone is booked for, in any booth and any spelling" {
  sessions = [session("10:15-12:15", "en", "es"), session("11:00-13:00", "en", "es")]
  other = Seat { ..seat(sessions[0], each("es", "fr")), session: each("Hearing", " HEARING") }
  expect followed(sessions, [other]).when == sessions[1].when
  expect followed(sessions[..1], [other]) == booked_seat()
}

test "only a seat with the session's exact name and time keeps others out" {
  later = session("10:15-12:15", "en", "es")
  other = each(
    Seat { ..seat(later, "es"), session: "Ruling" },
    Seat { ..seat(later, "es"), when: period("2027-03-08 10:15-12:16") },
  )
  expect followed([later], [other]).when == later.when
}

test "someone has withdrawn from a seat if they've left, or are away for it" {
  hearing = session("10:00-12:00", "en", "es")
  commitments = booked(Conference { sessions: [hearing], interpreters: [] }, [])
  free = person("Ana", "en", "es")
  away = Interpreter { ..free, away: [hearing.when] }
  expect commitments.has_withdrawn(none, booked_seat())
  expect commitments.has_withdrawn(away, booked_seat())
  expect not commitments.has_withdrawn(free, booked_seat())
}
