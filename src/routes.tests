import ./fixtures { language, person, team }

// Polish reaches Spanish, Spanish reaches French, and French reaches German. The Italian booth is
// empty.
fn route_in_chain(source: Str, target: Str) -> Route {
  teams = [
    team("es", [person("Ana", "pl", "es"), person("Blas", "en", "es")]),
    team("fr", [person("Chloé", "es en", "fr de")]),
    team("de", [person("Dirk", "fr it", "de")]),
    team("it", []),
  ]
  route(teams, language(source), language(target))
}

test route_in_chain {
  "es", "es" => :floor
  "it", "it" => :floor
  "pl", "es" => :direct
  "en", "fr" => :direct
  "pl", "fr" => :relay(language("es"))
  "es", "de" => :relay(language("fr"))
  "pl", "de" => :uncovered  // It would take two relays.
  "fr", "es" => :uncovered
  "en", "it" => :uncovered
}

test "a relay goes through the booth where more people can take turns" {
  teams = [
    team("es", [person("Ana", "pl", "es"), person("Blas", "en", "es")]),
    team("en", [person("Eve", "pl", "en"), person("Finn", "pl", "en")]),
    team("fr", [person("Chloé", "es en", "fr"), person("Guy", "es en", "fr")]),
  ]
  expect route(teams, language("pl"), language("fr")) == :relay(language("en"))
}

test "a relay is judged by its weaker leg, whichever leg that is" {
  // Through Spanish the legs have 3 and 1 people, through German 1 and 3, and through English 2
  // and 2.
  teams = [
    team("es", ["Ana", "Blas", "Carmen"].map(name => person(name, "pl", "es"))),
    team("de", [person("Dirk", "pl", "de")]),
    team("en", ["Eve", "Finn"].map(name => person(name, "pl", "en"))),
    team("fr", [
      person("Guy", "de es", "fr"),
      person("Ida", "de en", "fr"),
      person("Luc", "de en", "fr"),
    ]),
  ]
  expect route(teams, language("pl"), language("fr")) == :relay(language("en"))
}
