// Short ways for tests to write their inputs. A list of languages is written as in "en fr".
import time
import ./bookings { Booking, Bookings, Seat }
import ./commitments { Commitments }
import ./conference { Booth, Conference, Headcount, Interpreter, Language, Price, Session }
import ./draft { Draft }
import ./period { Period }
import ./routes { Team }

pub fn language(code: Str) -> Language { Language { code } }

pub fn languages(codes: Str) -> List<Language> { codes.words().map(code => language(code)) }

pub fn period(text: Str) -> Period { Period.read(text) else panic("not a period") }

pub fn person(name: Str, understands: Str, speaks: Str, day_fee: Price = 500) -> Interpreter {
  Interpreter { name, understands: languages(understands), speaks: languages(speaks), day_fee }
}

// The same person, away at each of these times on 8 March 2027.
pub fn away(one: Interpreter, times: Str) -> Interpreter {
  Interpreter { ..one, away: times.words().map(hours => period("2027-03-08 {hours}")) }
}

pub fn team(code: Str, take members: List<Interpreter>) -> Team {
  Team { language: language(code), members }
}

fn march_8() -> time.Date { period("2027-03-08").date }

// A session on 8 March 2027, whose booths are all of one size.
pub fn session(times: Str, spoken: Str, booths: Str, people: Headcount = 2) -> Session {
  Session {
    name: "Hearing",
    when: period("2027-03-08 {times}"),
    spoken: languages(spoken),
    booths: languages(booths).map(code => Booth { language: code, people }),
  }
}

pub fn named_session(
  name: Str,
  times: Str,
  spoken: Str,
  booths: Str,
  people: Headcount = 2,
) -> Session {
  Session { ..session(times, spoken, booths, people), name }
}

pub fn seat(meeting: Session, booth: Str) -> Seat { Seat.of(meeting, language(booth)) }

// A booking for 8 March 2027.
pub fn booking(name: Str, fee: Price, take seats: List<Seat>) -> Booking {
  Booking { interpreter: name, date: march_8(), fee, seats }
}

pub fn booked(conference: Conference, take entries: List<Booking>) -> Commitments {
  held = Bookings.of(entries) catch e { panic("{e.message}") }
  Commitments(conference, held)
}

// An empty draft of 8 March 2027, where a relay costs 100.
pub fn draft_of(sessions: [Session], interpreters: [Interpreter], held: [Booking] = []) -> Draft {
  conference = Conference { sessions, interpreters }
  Draft(conference, march_8(), 100, booked(conference, held))
}
