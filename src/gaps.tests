import ./fixtures { language, person, session, team }

fn explained(staffed: StaffedSession, interpreters: [Interpreter]) -> List<Text> {
  find(staffed).map(gap => gap.explain(staffed.session, interpreters))
}

test "a pair that the only Polish speaker could have covered is told from one that nobody could" {
  people = [person("Ana", "en", "es"), person("Dorota", "pl", "es")]
  staffed = StaffedSession {
    session: session("09:00-13:00", "en pl ar", "es", 1),
    teams: [team("es", [people[0]])],
  }

  expect explained(staffed, people) == [
    "pl to es is uncovered: some available people have a path, but they couldn't be seated.",
    "ar to es is uncovered: the available people have no path with at most one relay.",
  ]
}

test "an empty booth says whether there are enough people" {
  ana = person("Ana", "en", "es")
  staffed = StaffedSession { session: session("09:00-13:00", "en", "es"), teams: [team("es", [])] }
  empty = "The es booth is empty: it needs 2, and"
  expect explained(staffed, [ana])[0] == "{empty} there are too few who work into es (1 available)."
  expect explained(staffed, [ana, person("Jun", "ja", "es")])[0]
    == "{empty} too few of the 2 available are free and can follow the session."
}

test "a full booth isn't reported, even beside an empty one or with a pair that it can't cover" {
  staffed = StaffedSession {
    session: session("09:00-13:00", "en pl", "es en", 1),
    teams: [team("es", [person("Ana", "en", "es")]), team("en", [])],
  }

  expect find(staffed) == [
    :uncovered_pair(language("pl"), language("es")),
    :empty_booth(staffed.session.booths[1]),
    :uncovered_pair(language("pl"), language("en")),
  ]
}
