import ./fixtures { language, period, person, session, team }

fn explained(staffed: StaffedSession, interpreters: [Interpreter]) -> List<Text> {
  find(staffed).map(gap => gap.explain(staffed.session, interpreters))
}

test "a pair that the only Polish speaker could have covered is told from one that nobody could" {
  people = [person("Ana", "en", "es"), person("Dorota", "pl", "es")]
  staffed = StaffedSession {
    session: session("09:00-13:00", "en pl ar", "es", 1),
    teams: [team("es", [people[0]])],
  }

  expect explained(staffed, people) == [
    "pl to es is uncovered: some available people have a path, but they couldn't be seated.",
    "ar to es is uncovered: the available people have no path with at most one relay.",
  ]
}

test "an empty booth says whether there are enough people" {
  ana = person("Ana", "en", "es")
  staffed = StaffedSession { session: session("09:00-13:00", "en", "es"), teams: [team("es", [])] }
  empty = "The es booth is empty: it needs 2, and"
  expect explained(staffed, [ana])[0] == "{empty} there are too few who work into es (1 available)."
  expect explained(staffed, [ana, person("Jun", "ja", "es")])[0]
    == "{empty} too few of the 2 available are free and can follow the session."
}

test "a full booth isn't reported, even beside an empty one or with a pair that it can't cover" {
  staffed = StaffedSession {
    session: session("09:00-13:00", "en pl", "es en", 1),
    teams: [team("es", [person("Ana", "en", "es")]), team("en", [])],
  }

  expect find(staffed) == [
    :uncovered_pair(language("pl"), language("es")),
    :empty_booth(staffed.session.booths[1]),
    :uncovered_pair(language("pl"), language("en")),
  ]
}

// The reasons for the gaps of a morning that's left unstaffed, if its only interpreter is away
// then.
fn reasons_if_away(absence: Str) -> List<Text> {
  ana = Interpreter { ..person("Ana", "en", "es"), away: [period(absence)] }
  morning = session("09:00-13:00", "en", "es", 1)
  explained(StaffedSession { session: morning, teams: [team("es", [])] }, [ana])
}

test "someone who is away for any part of the session isn't available" {
  expect reasons_if_away(each("2027-03-08", "2027-03-08 08:00-09:01", "2027-03-08 12:59-14:00"))
    == [
      "The es booth is empty: it needs 1, and there are too few who work into es (0 available).",
      "en to es is uncovered: the available people have no path with at most one relay.",
    ]
}

test "someone who is away at another time is still available" {
  expect reasons_if_away(each("2027-03-09", "2027-03-08 08:00-09:00", "2027-03-08 13:00-14:00"))
    == [
      "The es booth is empty: it needs 1, and too few of the 1 available are free and can follow the session.",
      "en to es is uncovered: some available people have a path, but they couldn't be seated.",
    ]
}

test "a relay is possible unless the person on one of its legs is away" {
  var people = [person("Ana", "pl", "es"), person("Chloé", "es", "fr")]
  morning = session("09:00-13:00", "pl", "es fr", 1)
  gap = Gap.uncovered_pair(language("pl"), language("fr"))
  expect not gap.is_certain(morning, people)

  people[each(0, 1)].away = [period("2027-03-08")]
  expect gap.is_certain(morning, people)
}
