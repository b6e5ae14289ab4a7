// Chooses the teams for one day.
import random { Rng }
import ./draft { BoothId, Draft, PersonId, Score }

// Returns a team for each booth, which is full or empty.
pub fn choose_teams(take draft: Draft) -> List<List<PersonId>> {
  var search = Search { draft, rng: random.new(0) }
  search.repair()
  search.draft.booths.map(booth => booth.team)
}

type Search { draft: Draft, rng: Rng }

// Fills the booths that can be filled, and empties the rest.
fn Search.repair(edit self) {
  var unfilled = List<BoothId>()
  for id, booth in @draft.booths {
    if booth.vacancies() > 0 { unfilled.push(id) }
  }

  @rng.shuffle(edit unfilled)
  for booth in unfilled { @fill_or_empty(booth) }

  // Emptying a booth can take the work from those who relayed from it.
  while @draft.booth_with_idle_person() is some(booth) { @empty(booth) }
}

fn Search.fill_or_empty(edit self, booth: BoothId) {
  var free = @draft.booths[booth].candidates.filter(person => @draft.clash(person, booth) is none)
  if free.size < @draft.booths[booth].vacancies() { return @empty(booth) }

  while @draft.booths[booth].vacancies() > 0 {
    @draft.seat(free.swap_remove(@find_best(free, booth)), booth)
  }
}

// Someone with no work comes last, but isn't ruled out, as a booth that's filled later may give
// them a relay.
fn Search.find_best(edit self, free: [PersonId], booth: BoothId) -> Size {
  ranks = free.map(person => (not @draft.has_work(person, booth), @draft.score_with(person, booth)))
  ranks.find_min_by(rank => rank) else panic("there's someone for each vacancy")
}

fn Search.empty(edit self, booth: BoothId) {
  while @draft.booths[booth].team.last() is some(person) { @draft.unseat(person, booth) }
}
