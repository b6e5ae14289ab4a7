import ./bookings { Booking, Seat }
import ./conference { Interpreter, Session }
import ./fixtures { booked, booking, period, person, seat, session }
import ./model

// The names in each booth, as in "Ana Blas | Chloé Didier".
fn chosen(
  sessions: [Session],
  interpreters: [Interpreter],
  relay_cost: Price = 100,
  held: [Booking] = [],
) -> Text {
  conference = Conference { sessions, interpreters }
  plan = staff(conference, relay_cost, booked(conference, held))
  teams = plan.sessions.flat_map(staffed => staffed.teams)
  teams.map(team => team.members.map(member => member.name).join(" ")).join(" | ")
}

fn spanish_speakers() -> List<Interpreter> {
  [
    person("Ana", "en", "es", 700),
    person("Blas", "en", "es", 500),
    person("Carmen", "en", "es", 600),
  ]
}

test "the cheapest people are hired" {
  expect chosen([session("09:00-13:00", "en", "es")], spanish_speakers()) == "Blas Carmen"
}

test "covering a pair comes before any fee" {
  people = spanish_speakers() + [person("Dorota", "pl", "es", 9000)]
  expect chosen([session("09:00-13:00", "en pl", "es")], people) == "Blas Dorota"
}

test "someone who is away isn't hired" {
  var people = spanish_speakers()
  people[1].away = [period("2027-03-08 12:00-18:00")]
  expect chosen([session("09:00-13:00", "en", "es")], people) == "Ana Carmen"
}

test "a seat isn't filled with someone who can't take a turn" {
  people = [person("Ana", "en", "es"), person("Jun", "ja", "es", 1)]
  expect chosen([session("09:00-13:00", "en", "es")], people) == ""
}

test "a booth that can't be filled is left empty" {
  size = each(4, Int.max_value())
  expect chosen([session("09:00-13:00", "en", "es", size)], spanish_speakers()) == ""
}

test "sessions keep their order when their days are mixed" {
  next_day = Session { ..session("09:00-13:00", "en", "es", 1), when: period("2027-03-09") }
  sessions = [session("09:00-13:00", "en", "es", 3), next_day, session("14:00-15:00", "en", "es")]
  expect chosen(sessions, spanish_speakers()).starts_with("Ana Blas Carmen | Blas | ")
}

test "there may be no sessions, no booths or no people" {
  expect chosen([], spanish_speakers()) == ""
  expect chosen([session("09:00-13:00", "en", "")], spanish_speakers()) == ""
  expect chosen([session("09:00-13:00", "en", "es fr")], []) == " | "
}

test "someone is moved to make room, when the cheapest choice would leave a booth empty" {
  people = [person("Ana", "en", "es fr", 100), person("Blas", "en", "es", 900)]
  expect chosen([session("09:00-13:00", "en", "es fr", 1)], people) == "Blas | Ana"
}

test "one dearer person who can work all day beats two cheaper ones" {
  sessions = [session("09:00-13:00", "en", "es", 1), session("15:00-18:00", "fr", "es", 1)]
  people = [
    person("Ana", "en", "es", 500),
    person("Blas", "fr", "es", 500),
    person("Carmen", "en fr", "es", 900),
  ]
  expect chosen(sessions, people) == "Carmen | Carmen"
}

test "relay isn't used when a direct path costs no more than it's worth" {
  (relay_cost, direct_fee) = each((Price(0), Price(500)), (Price(100), Price(700)))
  people = [
    person("Ana", "pl", "es"),
    person("Emily", "es", "en", 500),
    person("Zofia", "pl", "en", direct_fee),
  ]
  expect chosen([session("09:00-13:00", "pl", "es en", 1)], people, relay_cost) == "Ana | Zofia"
}

test "a booked person isn't replaced to save money or relay" {
  hearing = session("09:00-13:00", "pl", "es en", 1)
  people = [person("Ana", "pl", "es"), person("Emily", "es", "en"), person("Zofia", "pl", "en", 0)]
  held = [booking("Emily", 500, [seat(hearing, "en")])]
  expect chosen([hearing], people, 5000, held) == "Ana | Emily"
}

test "a booked person is replaced to cover a pair" {
  hearing = session("09:00-13:00", "en pl", "es", 1)
  people = [person("Ana", "en", "es"), person("Dorota", "en pl", "es", 9000)]
  expect chosen([hearing], people, held: [booking("Ana", 500, [seat(hearing, "es")])]) == "Dorota"
}

test "someone who is owed the day is seated before anyone who would cost more" {
  hearing = session("09:00-13:00", "en", "es")
  expect chosen([hearing], spanish_speakers(), held: [booking("Ana", 9000, [])]) == "Ana Blas"
}

test "of three who are booked for a booth of two, two are kept" {
  hearing = session("09:00-13:00", "en", "es")
  people = spanish_speakers() + [person("Dario", "en", "es", 0)]
  held = spanish_speakers().map(one => booking(one.name, 500, [seat(hearing, "es")]))
  names = chosen([hearing], people, held: held)
  expect names.words().count() == 2 and not names.contains("Dario")
}

test "a booked person isn't replaced to save money or relay once their session has moved" {
  people = [person("Ana", "pl", "es"), person("Emily", "es", "en"), person("Zofia", "pl", "en", 0)]
  held = [booking("Emily", 500, [seat(session("09:00-13:00", "pl", "en"), "en")])]
  expect chosen([session("09:15-13:15", "pl", "es en", 1)], people, 5000, held) == "Ana | Emily"
  expect chosen([session("13:00-17:00", "pl", "es en", 1)], people, 5000, held) == "Ana | Zofia"
}

test "a seat is kept if its session has moved clear of an absence" {
  var people = spanish_speakers()
  people[0].away = [period("2027-03-08 09:00-09:30")]
  held = [booking("Ana", 500, [seat(session("09:00-13:00", "en", "es"), "es")])]
  expect chosen([session("09:30-13:00", "en", "es", 1)], people, held: held) == "Ana"
}

test "a seat isn't kept if its session has moved into an absence" {
  var people = spanish_speakers()
  people[0].away = [period("2027-03-08 13:00-14:00")]
  held = [booking("Ana", 500, [seat(session("09:00-13:00", "en", "es"), "es")])]
  expect chosen([session("09:15-13:15", "en", "es", 1)], people, held: held) == "Blas"
}

test "a seat doesn't follow to a session whose own team has left" {
  hearing = session("09:00-13:00", "en", "es", 1)
  ana = Interpreter { ..person("Ana", "en", "es", 700), away: [period("2027-03-08 14:00-15:00")] }
  dropped = booking("Ana", 500, [seat(session("12:00-15:00", "en", "es"), "es")])
  held = [dropped, booking("Gone", 500, [seat(hearing, "es")])]
  expect chosen([hearing], [ana, person("Blas", "en", "es")], held: held) == "Blas"
}

test "when sessions are merged, the person with two of their seats comes before one with one" {
  seats = ["09:00-10:00", "10:00-11:00", "11:00-12:00"].map(
    times => seat(session(times, "en", "es"), "es")
  )
  held = [booking("Ana", 500, [seats[0]]), booking("Carmen", 500, [seats[1], seats[2]])]
  merged = session("09:00-12:00", "en", "es", 1)
  expect chosen([merged], spanish_speakers(), held: held) == "Carmen"
}

// Everyone is booked at their day fee. `teams` has the names in each booth, as `chosen` gives them.
fn bookings_for(sessions: [Session], people: [Interpreter], teams: Str) -> List<Booking> {
  seats = sessions.flat_map(one => one.booths.map(booth => Seat.of(one, booth.language)))
  var held = List<Booking>()
  for at, names in teams.split('|').list() {
    for name in names.words() {
      one = people.first_where(other => other.name == name) else panic("nobody has that name")
      held.push(booking(name, one.day_fee, [seats[at]]))
    }
  }

  held
}

test "with few people to spare, no more seats are released than have to be" {
  rooms = [
    Session { ..session("15:00-18:00", "pl es it", "es fr de"), name: "A" },
    Session { ..session("15:00-18:00", "pl fr en", "es en fr de"), name: "B" },
    Session { ..session("15:00-18:00", "fr it pl", "es en de"), name: "C" },
  ]
  people = [
    person("Ana", "en", "fr", 700),
    person("Bea", "de", "es", 750),
    person("Carl", "fr es", "de fr", 450),
    person("Eva", "it", "de en", 550),
    person("Finn", "fr", "en", 650),
    person("Gil", "it fr", "de fr", 450),
    person("Hans", "en", "de", 650),
    person("Iria", "it", "es de", 500),
    person("Jan", "pl", "de fr", 600),
    person("Kai", "de", "es en", 550),
    person("Lena", "en", "de", 550),
    person("Max", "es", "de fr", 700),
    person("Olga", "de pl", "es", 600),
    person("Paul", "pl", "fr", 850),
    person("Quinn", "it", "en", 950),
    person("Rose", "de", "en", 550),
    person("Sara", "en de", "es", 450),
    person("Teo", "de", "es", 850),
    person("Ula", "de pl", "fr", 900),
    person("Vera", "pl es", "en", 550),
    person("Will", "it fr", "en", 900),
  ]
  gone = [person("Dora", "it", "fr", 950), person("Nuria", "fr", "es", 450)]
  held = bookings_for(
    rooms,
    people[..] + gone,
    "Bea Nuria | Dora Ula | Carl Eva | Kai Sara | Finn Rose | Ana Paul | Jan Lena"
      + " | Iria Olga | Vera Will | Gil Max",
  )

  // This releases five seats, and costs 12750.
  expect chosen(rooms, people, held: held)
    == "Bea Olga | Max Ula | Carl Eva | Kai Sara | Finn Vera | Ana Paul | Hans Lena"
      + " | Iria Teo | Rose Will | Gil Jan"
}

test "someone who works by relay isn't replaced, though their relay is dear and hard to find" {
  var people: List<Interpreter> = [
    person("Inés", "pl", "es", 600),
    person("Lucía", "pl", "es", 600),
    person("Mateo", "en", "es", 400),
    person("Emily", "es fr de", "en", 500),
    person("Tom", "es fr de", "en", 500),
    person("Pablo", "pl", "es", 650),
  ]
  for into in ["fr", "de"] {
    people += List.filled_by(3, at => person("{into}{at}", "es pl", into, 600))
  }

  people += List.filled_by(each(200, 2000), at => person("E{at}", "es", "en", 550))
  people.push(person("Marta", "es pl", "en", 1400))
  held = bookings_for(
    [session("09:30-13:00", "es pl", "fr en de es", 3)],
    people + [person("Zofia", "es pl", "en", 600)],
    "fr0 fr1 fr2 | Zofia Emily Tom | de0 de1 de2 | Inés Lucía Mateo",
  )

  // This keeps all eleven, and costs 7600.
  expect chosen([session("09:45-13:15", "es pl", "fr en de es", 3)], people, held: held)
    == "fr0 fr1 fr2 | Emily Tom Marta | de0 de1 de2 | Inés Lucía Mateo"
}

fn some_relay_cost(seed: Int) -> Price {
  Price.units([0, 100_00, 150_00, 5000_00][seed.floor_mod(4)])
}

fn is_best_possible(conference: Conference, held: [Booking], relay_cost: Price) -> Bool {
  var seatings = List<model.Seating>()
  for at, staffed in staff(conference, relay_cost, booked(conference, held)).sessions {
    for team in staffed.teams {
      seatings.push(model.Seating { session: at, language: team.language, members: team.members })
    }
  }

  model.badness(conference, held, seatings, relay_cost.units)
    == model.least_badness(conference, held, [], relay_cost.units)
}

test "for a small conference, no plan is better than the one that's chosen" (seed: Int) {
  set_time_limit(120s)
  expect is_best_possible(model.small_conference(seed), [], some_relay_cost(seed))
}

test "with bookings, no plan is better than the one that's chosen" (seed: Int) {
  set_time_limit(120s)
  conference = model.small_conference(seed)
  expect is_best_possible(conference, model.some_bookings(conference, seed), some_relay_cost(seed))
}

test "after sessions have moved, no plan is better than the one that's chosen" (seed: Int) {
  set_time_limit(120s)
  (conference, held) = model.rescheduled_conference(seed)
  expect is_best_possible(conference, held, some_relay_cost(seed))
}
