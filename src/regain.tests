import ./conference { Interpreter, Session }
import ./fixtures { booking, draft_of, person, seat, session }

const ana = 0
const blas = 1

// Each booth is for one, and Ana is booked for the first session's Spanish. Starting from `teams`,
// it returns who sits in each once the simple moves have been tried, with no random steps.
fn after_simple_moves(sessions: [Session], people: [Interpreter], teams: [PersonId]) -> Text {
  day = draft_of(sessions, people, [booking("Ana", 500, [seat(sessions[0], "es")])])
  seated = teams.map(id => List.filled(1, id))
  outcome = best_run(WithoutPrices(day), day, seated, (edit search) => {
    search.undo_simple_losses()
    search.outcome()
  })

  outcome.teams.flat_map(team => team.map(id => people[id].name)).join(" ")
}

fn hearings(times: Str) -> List<Session> { times.words().map(one => session(one, "en", "es", 1)) }

fn equals() -> List<Interpreter> { [person("Ana", "en", "es"), person("Blas", "en", "es")] }

test "a booked person who is free is put back" {
  expect after_simple_moves(hearings("09:00-11:00"), equals(), [blas]) == "Ana"
}

test "two people trade just the seats that they have to" {
  sessions = hearings("09:00-11:00 10:00-12:00 11:00-13:00 12:00-14:00 15:00-16:00")
  expect after_simple_moves(sessions, equals(), [blas, ana, blas, ana, blas])
    == "Ana Blas Ana Blas Blas"
}

test "another newcomer makes way for whoever can give the booked person a relay" {
  hearing = session("09:00-11:00", "pl de", "es en", 1)
  people = [person("Ana", "en", "es"), person("Blas", "pl de", "es")][..]
    + List.filled_by(300, at => person("E{at}", "es", "en"))
    + [person("Marta", "pl de", "en", 9000)]
  expect after_simple_moves([hearing], people, [blas, 2]) == "Ana Marta"
}

test "a seat stays lost if winning it back would open a gap" {
  sessions = [session("09:00-11:00", "en", "es", 1), session("10:00-12:00", "en pl", "es", 1)]
  people = [person("Ana", "en pl", "es"), person("Blas", "en", "es")]
  expect after_simple_moves(sessions, people, [blas, ana]) == "Blas Ana"
}
