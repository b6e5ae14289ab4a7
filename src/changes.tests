import ./bookings { Booking }
import ./conference { Conference, Session }
import ./fixtures { booked, booking, period, person, seat, session, team }
import ./plan { StaffedSession, approve }

fn hearing() -> Session { session("09:00-13:00", "en", "es") }

// Ana and Blas sit in the hearing's Spanish booth. Carmen is away for its last minute.
fn changes_from(take entries: List<Booking>) -> Text {
  seated = [person("Ana", "en", "es"), person("Blas", "en", "es")]
  carmen = Interpreter { ..person("Carmen", "en", "es"), away: [period("2027-03-08 12:59-14:00")] }
  conference = Conference { sessions: [hearing()], interpreters: [carmen] + seated }
  staffed = StaffedSession { session: hearing(), teams: [team("es", seated)] }
  approved = approve(conference, [staffed]) else panic("the teams keep the rules")
  changes = find(approved, conference.interpreters, booked(entries))
  changes.map(change => "{change.kind.name} {change.place.interpreter}").join(", ")
}

fn changes_from_team(names: Str) -> Text {
  changes_from(names.words().map(name => booking(name, 500, [seat(hearing(), "es")])))
}

test changes_from_team {
  "BLAS ana"         => ""
  ""                 => "added Ana, added Blas"
  "Gone Blas CARMEN" => "withdrawn Gone, withdrawn CARMEN, added Ana"
}

test "a seat is kept only in the same booth, of a session with the same name and time" {
  same = Seat { ..seat(hearing(), "es"), session: " hearing" }
  other = each(
    seat(hearing(), "fr"),
    Seat { ..same, session: "Ruling" },
    Seat { ..same, when: period("2027-03-08 09:00-12:59") },
  )
  expect changes_from([booking("Ana", 500, [same, other])]) == "released Ana, added Blas"
  expect changes_from([booking("Ana", 500, [other])]) == "released Ana, added Ana, added Blas"
}

test "it's the booked time that says whether someone has withdrawn" {
  earlier = seat(session("09:00-12:59", "en", "es"), "es")
  expect changes_from([booking("Carmen", 500, [earlier])]).starts_with("released Carmen, ")
}
