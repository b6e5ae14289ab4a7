import ./fixtures { person, session, team }

test "a booth is offered as a source only if it's a single relay that the person needs" {
  staffed = StaffedSession {
    session: session("09:00-13:00", "pl", "es fr de it", 1),
    teams: [
      team("es", [person("Ana", "pl", "es")]),
      team("fr", [person("Chloé", "es", "fr")]),
      team("de", [person("Dirk", "fr es", "de")]),
      team("it", [person("Elio", "pl es", "it")]),
    ],
  }

  shown = staffed.teams.map(one => sources(one.members[0], one.language, staffed))
  expect shown == ["pl", "the es booth", "the es booth", "pl"]
}
