import ./conference { Interpreter, Session }
import ./fixtures { period, person, session }
import ./model

// The names in each booth, as in "Ana Blas | Chloé Didier".
fn chosen(sessions: [Session], interpreters: [Interpreter], relay_cost: Price = 100) -> Text {
  plan = staff(Conference { sessions, interpreters }, relay_cost)
  teams = plan.sessions.flat_map(staffed => staffed.teams)
  teams.map(team => team.members.map(member => member.name).join(" ")).join(" | ")
}

fn spanish_speakers() -> List<Interpreter> {
  [
    person("Ana", "en", "es", 700),
    person("Blas", "en", "es", 500),
    person("Carmen", "en", "es", 600),
  ]
}

test "the cheapest people are hired" {
  expect chosen([session("09:00-13:00", "en", "es")], spanish_speakers()) == "Blas Carmen"
}

test "covering a pair comes before any fee" {
  people = spanish_speakers() + [person("Dorota", "pl", "es", 9000)]
  expect chosen([session("09:00-13:00", "en pl", "es")], people) == "Blas Dorota"
}

test "someone who is away isn't hired" {
  var people = spanish_speakers()
  people[1].away = [period("2027-03-08 12:00-18:00")]
  expect chosen([session("09:00-13:00", "en", "es")], people) == "Ana Carmen"
}

test "a seat isn't filled with someone who can't take a turn" {
  people = [person("Ana", "en", "es"), person("Jun", "ja", "es", 1)]
  expect chosen([session("09:00-13:00", "en", "es")], people) == ""
}

test "a booth that can't be filled is left empty" {
  size = each(4, Int.max_value())
  expect chosen([session("09:00-13:00", "en", "es", size)], spanish_speakers()) == ""
}

test "sessions keep their order when their days are mixed" {
  next_day = Session { ..session("09:00-13:00", "en", "es", 1), when: period("2027-03-09") }
  sessions = [session("09:00-13:00", "en", "es", 3), next_day, session("14:00-15:00", "en", "es")]
  expect chosen(sessions, spanish_speakers()).starts_with("Ana Blas Carmen | Blas | ")
}

test "there may be no sessions, no booths or no people" {
  expect chosen([], spanish_speakers()) == ""
  expect chosen([session("09:00-13:00", "en", "")], spanish_speakers()) == ""
  expect chosen([session("09:00-13:00", "en", "es fr")], []) == " | "
}

test "someone is moved to make room, when the cheapest choice would leave a booth empty" {
  people = [person("Ana", "en", "es fr", 100), person("Blas", "en", "es", 900)]
  expect chosen([session("09:00-13:00", "en", "es fr", 1)], people) == "Blas | Ana"
}

test "one dearer person who can work all day beats two cheaper ones" {
  sessions = [session("09:00-13:00", "en", "es", 1), session("15:00-18:00", "fr", "es", 1)]
  people = [
    person("Ana", "en", "es", 500),
    person("Blas", "fr", "es", 500),
    person("Carmen", "en fr", "es", 900),
  ]
  expect chosen(sessions, people) == "Carmen | Carmen"
}

test "relay isn't used when a direct path costs no more than it's worth" {
  (relay_cost, direct_fee) = each((Price(0), Price(500)), (Price(100), Price(700)))
  people = [
    person("Ana", "pl", "es"),
    person("Emily", "es", "en", 500),
    person("Zofia", "pl", "en", direct_fee),
  ]
  expect chosen([session("09:00-13:00", "pl", "es en", 1)], people, relay_cost) == "Ana | Zofia"
}

fn is_best_possible(seed: Int) -> Bool {
  conference = model.small_conference(seed)
  relay_cost = Price.units([0, 100_00, 150_00, 5000_00][seed.floor_mod(4)])
  var seatings = List<model.Seating>()
  for at, staffed in staff(conference, relay_cost).sessions {
    for team in staffed.teams {
      seatings.push(model.Seating { session: at, language: team.language, members: team.members })
    }
  }

  model.badness(conference, seatings, relay_cost.units)
    == model.least_badness(conference, [], relay_cost.units)
}

test "for a small conference, no plan is better than the one that's chosen" (seed: Int) {
  set_time_limit(120s)
  expect is_best_possible(seed)
}
