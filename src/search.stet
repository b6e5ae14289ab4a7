// Chooses the teams for one day, with two searches. climb.stet looks for the best teams, and if
// those lose a booked seat, regain.stet tries to win it back. strategy.stet says how the two judge
// teams and choose people.
//
// This file runs them, and has the step that both take: it disturbs a few seats and repairs the
// damage. Scores are only ever compared, so gaps and euros need no common scale. Plans depend on
// the order of the random draws, so adding or moving a draw changes them.
part climb, regain

import parallel
import random { Rng }
import ./draft { BoothId, Draft, PersonId, Score }
import ./strategy { Strategy, WithPrices, WithoutPrices, pick }

// On generated days of 6 to 120 booths, four times the patience and ten times the climb's history
// saved under 1% of the cost.
const runs = 4
const patience_per_booth = 1000  // A run ends after this many steps per booth with no new best.

// A booth that's been left empty can seldom be filled a step later, so a step tries only this many
// of them again. Otherwise a day with many gaps would spend nearly all of its time on them.
const retries_per_step = 8

data Outcome { score: Score, teams: List<List<PersonId>> }

// One change to the draft, which is kept so that it can be undone.
type Edit = seated(PersonId, BoothId) | unseated(PersonId, BoothId)

fn Edit.booth(self) -> BoothId {
  match self {
    :seated(_, booth) | :unseated(_, booth) => booth
  }
}

type Search<S: Strategy> {
  strategy: S,
  draft: Draft,
  rng: Rng,
  fillable: List<BoothId>,  // The booths with enough candidates. The others stay empty.
  edits: List<Edit> = [],   // What this step has done so far.
}

// Returns a team for each booth, which is full or empty. The seeds are fixed, so the same input
// always gives the same teams.
pub fn choose_teams(draft: Draft) -> List<List<PersonId>> {
  var best = best_run(WithPrices {}, draft, [], (edit search) => {
    search.seat_booked_people()
    search.climb(search.fillable)
  })

  // Prices steer the climb away from dear people, even those who would save a booked seat. So teams
  // that lose a seat only stand once a search without prices has failed to do better.
  while best.score.lost_seats > 0 {
    unpriced = WithoutPrices(draft)
    regained = best_run(unpriced, draft, best.teams, (edit search) => search.regain_seats())
    if regained.score >= unpriced.weigh(best.score) { break }
    best = best_run(WithPrices {}, draft, regained.teams, (edit search) => {
      // A booth that's just as it was booked has nothing to save.
      search.climb(search.fillable.filter(booth => not search.draft.booths[booth].is_as_booked()))
    })
  }

  best.teams
}

// Each run has its own seed, and starts with `teams` seated in the empty draft.
fn best_run<S: Strategy + Copy>(
  strategy: S,
  draft: Draft,
  teams: [List<PersonId>],
  run: fn(edit Search<S>) -> Outcome,
) -> Outcome {
  var fillable = List<BoothId>()
  for id, booth in draft.booths {
    if booth.candidates.size >= booth.headcount { fillable.push(id) }
  }

  outcomes = parallel.filled_by(runs, seed => {
    var search = Search { strategy, draft, rng: random.new(seed), fillable }
    for booth, team in teams {
      for person in team { search.draft.seat(person, booth) }
    }

    run(edit search)
  })

  outcomes.min_by(outcome => outcome.score) else panic("there's at least one run")
}

fn Search.score(edit self) -> Score { @strategy.weigh(@draft.score()) }

fn Search.outcome(edit self) -> Outcome {
  Outcome { score: @score(), teams: @draft.booths.map(booth => booth.team) }
}

// Disturbs a few seats, beginning in one of `starts`, and repairs the damage. Returns the new
// score, and the caller then keeps the step or calls `undo`.
fn Search.take_step(edit self, starts: [BoothId]) -> Score {
  @edits.clear()
  @disturb(@pick(starts))
  @repair()
  @score()
}

// Makes one or more random changes, each near the one before it.
fn Search.disturb(edit self, start: BoothId) {
  var booth = start
  loop {
    match @rng.below(8) {
      0 => @empty(booth)
      1 => @dismiss_one(booth)
      else => if @force_someone_into(booth) is some(robbed) and @rng.chance(0.5) {
        booth = robbed
        continue
      }
    }

    if @rng.chance(0.5) { return }
    if @rng.chance(0.7) {
      booth = @pick(@draft.booths_beside(booth).filter(id => @fillable.has(id)))
    }
  }
}

// Seats any candidate, however busy or expensive. Returns a booth that they had to leave.
fn Search.force_someone_into(edit self, booth: BoothId) -> BoothId? {
  displaced = @draft.booths[booth].displaced()
  is_return = not displaced.is_empty() and @rng.chance(0.5)
  person = if is_return {
    @pick(displaced)
  } else {
    @strategy.draw_candidate(@draft, booth, edit @rng)
  }

  @move(person, booth)
}

// Seats the person, after taking them out of any booths that clash, and dismissing someone if this
// one is full. Returns a booth that they had to leave.
fn Search.move(edit self, person: PersonId, booth: BoothId) -> BoothId? {
  var robbed: BoothId? = none
  while @draft.clash(person, booth) is some(other) {
    @unseat(person, other)
    robbed = other
  }

  if @draft.booths[booth].vacancies() == 0 { @dismiss_one(booth) }
  @seat(person, booth)
  robbed
}

// A fee is only saved once all of a person's seats are given up, so half the time they all are.
fn Search.dismiss_one(edit self, booth: BoothId) {
  person = @rng.choice(@draft.booths[booth].team) else return
  @unseat(person, booth)
  if @rng.chance(0.5) {
    while @draft.people[person].booths.last() is some(other) { @unseat(person, other) }
  }
}

// Leaves every booth full or empty.
fn Search.repair(edit self) {
  unfilled = @booths_to_fill()
  for booth in unfilled { @fill(booth) }

  // Someone who had no work may now have a relay, from a booth that was filled after theirs.
  for booth in unfilled {
    if @draft.booths[booth].vacancies() > 0 { @fill(booth) }
    if @draft.booths[booth].vacancies() > 0 { @empty(booth) }
  }

  // Emptying a booth can take the work from those who relayed from it.
  while @draft.booth_with_idle_person() is some(booth) { @empty(booth) }
}

// The booths that this step has left short, and a few that were empty before it, in random order.
fn Search.booths_to_fill(edit self) -> List<BoothId> {
  var unfilled = @fillable.filter(booth => @draft.booths[booth].vacancies() > 0)
  @rng.shuffle(edit unfilled)

  var retries = 0
  unfilled.retain(booth => {
    if @edits.any(done => done.booth() == booth) { return true }
    retries += 1
    retries <= retries_per_step
  })

  unfilled
}

// Seats only people who have work, so it may leave vacancies. If too few people are free to ever
// fill them, it empties the booth instead.
fn Search.fill(edit self, booth: BoothId) {
  // One copy is quicker than `filter`, which would grow a long list many times.
  var free = copy @draft.booths[booth].candidates
  free.retain(person => @draft.clash(person, booth) is none)
  if free.size < @draft.booths[booth].vacancies() { return @empty(booth) }

  free.retain(person => @draft.has_work(person, booth))
  while @draft.booths[booth].vacancies() > 0 and not free.is_empty() {
    @seat(free.swap_remove(@find_best(free, booth)), booth)
  }
}

fn Search.find_best(edit self, free: [PersonId], booth: BoothId) -> Size {
  ideal = @draft.score_with_ideal_person(booth)
  var best = 0, best_score = @strategy.rank(edit @draft, free[0], booth)
  for at in 1..free.size {
    // Unless they're booked here, most people's fees rule them out, whatever they understand.
    at_best =
      @strategy.weigh(Score { ..ideal, cents: ideal.cents + @draft.extra_fee_cents(free[at]) })
    if at_best >= best_score and not @draft.booths[booth].booked.has(free[at]) { continue }

    score = @strategy.rank(edit @draft, free[at], booth)
    if score < best_score { (best, best_score) = (at, score) }
  }

  best
}

fn Search.pick(edit self, ids: [Size]) -> Size { pick(ids, edit @rng) }

fn Search.empty(edit self, booth: BoothId) {
  while @draft.booths[booth].team.last() is some(person) { @unseat(person, booth) }
}

fn Search.seat(edit self, person: PersonId, booth: BoothId) {
  @draft.seat(person, booth)
  @edits.push(:seated(person, booth))
}

fn Search.unseat(edit self, person: PersonId, booth: BoothId) {
  @draft.unseat(person, booth)
  @edits.push(:unseated(person, booth))
}

fn Search.undo(edit self) {
  while @edits.pop() is some(done) {
    match done {
      :seated(person, booth) => @draft.unseat(person, booth)
      :unseated(person, booth) => @draft.seat(person, booth)
    }
  }
}
