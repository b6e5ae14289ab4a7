import ./bookings { Booking }
import ./conference { Conference, Session }
import ./fixtures { booked, booking, period, person, seat, session, team }
import ./plan { StaffedSession, approve }

fn hearing() -> Session { session("09:00-13:00", "en", "es") }

// Ana and Blas sit in the hearing's Spanish booth. Carmen is away for its last minute.
fn changes_from(take entries: List<Booking>) -> Text {
  seated = [person("Ana", "en", "es"), person("Blas", "en", "es")]
  carmen = Interpreter { ..person("Carmen", "en", "es"), away: [period("2027-03-08 12:59-14:00")] }
  conference = Conference { sessions: [hearing()], interpreters: [carmen] + seated }
  staffed = StaffedSession { session: hearing(), teams: [team("es", seated)] }
  approved = approve(conference, [staffed]) else panic("the teams keep the rules")
  changes = find(approved, conference.interpreters, booked(conference, entries))
  changes.map(change => "{change.kind.name} {change.place.interpreter}").join(", ")
}

fn changes_from_team(names: Str) -> Text {
  changes_from(names.words().map(name => booking(name, 500, [seat(hearing(), "es")])))
}

test changes_from_team {
  "BLAS ana"         => ""
  ""                 => "added Ana, added Blas"
  "Gone Blas CARMEN" => "withdrawn Gone, withdrawn CARMEN, added Ana"
}

test "a seat is kept only in the same booth, of the session that it follows" {
  same = Seat { ..seat(hearing(), "es"), session: " hearing" }
  other = each(
    seat(hearing(), "fr"),
    Seat { ..same, session: "Ruling" },
    Seat { ..same, when: period("2027-03-08 13:00-14:00") },
  )
  expect changes_from([booking("Ana", 500, [same, other])]) == "released Ana, added Blas"
  expect changes_from([booking("Ana", 500, [other])]) == "released Ana, added Ana, added Blas"
}

test "someone who is free for all of the booked time hasn't withdrawn" {
  earlier = seat(session("09:00-12:59", "en", "es"), "es")
  expect changes_from([booking("Carmen", 500, [earlier])]).starts_with("released Carmen, ")
}

// A booking for the hearing's Spanish booth, at each of these times.
fn booking_at(name: Str, times: Str) -> Booking {
  booking(name, 500, times.words().map(one => seat(session(one, "en", "es"), "es")))
}

test "a seat that's kept at a new time is retimed, after the lost seats and before the added" {
  expect changes_from([booking_at("BLAS", "09:00-12:59"), booking_at("Gone", "09:00-12:59")])
    == "withdrawn Gone, retimed Blas, added Ana"
}

test "retimed seats are in the plan's order" {
  expect changes_from([booking_at("Blas", "08:00-12:00"), booking_at("Ana", "10:00-14:00")])
    == "retimed Ana, retimed Blas"
}

test "seats that follow to the same booth are all kept, and share one row" {
  times = each("09:00-11:00 11:00-13:00", "09:00-13:01 09:00-12:59")
  expect changes_from([booking_at("Ana", times)]) == "retimed Ana, added Blas"
}

test "a seat doesn't follow to a session that its own holder is booked for" {
  expect changes_from([booking_at("Ana", "09:00-13:00 09:00-12:59")]) == "released Ana, added Blas"
}
