import ./fixtures { period, person, session, team }

fn people() -> List<Interpreter> {
  [
    person("Ana", "en", "es fr"),
    person("Blas", "en", "es"),
    person("Carmen", "en", "es"),
    person("Didier", "en", "fr"),
    person("Emma", "es", "fr es"),
    Interpreter { ..person("Fermín", "en", "es"), away: [period("2027-03-08 12:00-14:00")] },
  ]
}

fn named(names: Str) -> List<Interpreter> {
  names.words()
    .map(name => people().first_where(known => known.name == name) else person(name, "en", "es"))
}

// English is spoken, and the Spanish and French booths each need two people.
fn staffed(times: Str, spanish: Str, french: Str) -> StaffedSession {
  StaffedSession {
    session: session(times, "en", "es fr"),
    teams: [team("es", named(spanish)), team("fr", named(french))],
  }
}

fn is_approved(sessions: [StaffedSession]) -> Bool {
  conference = Conference { sessions: sessions.map(one => one.session), interpreters: people() }
  approve(conference, sessions) is not none
}

fn is_morning_approved(spanish: Str, french: Str) -> Bool {
  is_approved([staffed("09:00-13:00", spanish, french)])
}

test is_morning_approved {
  "Blas Carmen", "Ana Didier" => true
  "Ana Blas", ""              => true
  "Ana Blas", "Didier Emma"   => true   // Emma works from the Spanish booth.
  "", "Didier Emma"           => false  // Now she has nothing to work from.
  "Ana Emma", ""              => false  // She can't work from her own booth.
  "Ana", ""                   => false
  "Ana Blas Carmen", ""       => false
  "Ana Ana", ""               => false
  "Ana Blas", "Ana Didier"    => false
  "Ana Didier", ""            => false  // He doesn't list Spanish.
  "Ana Fermín", ""            => false  // He's away.
  "Ana Stranger", ""          => false
}

test "someone may work sessions back to back, but not ones that overlap" {
  morning = staffed("09:00-13:00", "Ana Blas", "")
  expect is_approved([morning, staffed("13:00-15:00", "", "Ana Didier")])
  expect not is_approved([morning, staffed("12:59-15:00", "", "Ana Didier")])
}

test "no session or booth can be left out" {
  morning = staffed("09:00-13:00", "Ana Blas", "")
  expect approve(Conference { sessions: [morning.session], interpreters: people() }, []) is none
  expect not is_approved([StaffedSession { ..morning, teams: [morning.teams[0]] }])
}
