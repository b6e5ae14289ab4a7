import ./fixtures { draft_of, person, session }

// Four people for five seats at once, so every step has to leave some booth empty.
fn short_day() -> Draft {
  sessions = [session("09:00-11:00", "pl", "es en"), session("10:00-12:00", "pl", "es", 1)]
  people = [
    person("Ana", "pl", "es en"),
    person("Blas", "pl", "es"),
    person("Emily", "es", "en"),
    person("Tom", "es pl", "en es"),
  ]
  draft_of(sessions, people)
}

fn Search.sorted_teams(self) -> List<List<PersonId>> {
  @draft.booths.map(booth => booth.team.sorted())
}

test "a step leaves every booth full or empty and nobody idle, and can be undone" (seed: Int) {
  fillable: List<BoothId> = [0, 1, 2]
  var search = Search {
    strategy: WithPrices {},
    draft: short_day(),
    rng: random.new(seed),
    fillable,
  }

  for step in 0..20 {
    (score, teams) = (search.score(), search.sorted_teams())
    _ = search.take_step(fillable)
    expect search.draft.booths.all(booth => booth.team.is_empty() or booth.vacancies() == 0)
    expect search.draft.booth_with_idle_person() is none
    if step % 2 == 0 { continue }
    search.undo()
    expect search.score() == score and search.sorted_teams() == teams
  }
}
