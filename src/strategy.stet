// How the two searches judge teams and choose people. They share the draft and the steps, and ask
// their strategy wherever they differ.
import random { Rng }
import ./draft { BoothId, Draft, PersonId, Score }

pub trait Strategy {
  // The part of a score that counts.
  weigh(self, score: Score) -> Score

  // Ranks someone who could fill a vacancy, where lower is better. It leaves the draft as it was.
  rank(self, edit draft: Draft, person: PersonId, booth: BoothId) -> Score

  // Draws one of the booth's candidates, for a step to force into it.
  draw_candidate(self, draft: Draft, booth: BoothId, edit rng: Rng) -> PersonId
}

// For the climb, which pursues every aim.
pub data WithPrices {}

pub WithPrices is Strategy {
  fn weigh(self, score: Score) -> Score { score }

  fn rank(self, edit draft: Draft, person: PersonId, booth: BoothId) -> Score {
    draft.score_with(person, booth)
  }

  fn draw_candidate(self, draft: Draft, booth: BoothId, edit rng: Rng) -> PersonId {
    pick(draft.booths[booth].candidates, edit rng)
  }
}

// For regaining seats, where only the gaps and the lost seats count.
pub type WithoutPrices {
  kinds: List<List<List<PersonId>>>,  // For each booth, its candidates in groups that are alike.
}

pub fn WithoutPrices.new(draft: Draft) -> WithoutPrices {
  WithoutPrices { kinds: draft.booths.map(booth => draft.group_candidates(booth)) }
}

pub WithoutPrices is Strategy {
  fn weigh(self, score: Score) -> Score { Score { ..score, cents: 0, relays: 0 } }

  // Someone who gives a booked person a relay comes before someone who doesn't.
  fn rank(self, edit draft: Draft, person: PersonId, booth: BoothId) -> Score {
    var score = @weigh(draft.score_with(person, booth))
    score.lost_seats += draft.count_stranded_with(person, booth)
    score
  }

  // Each kind gets an equal chance, so a rare one isn't lost in a long list.
  fn draw_candidate(self, _draft: Draft, booth: BoothId, edit rng: Rng) -> PersonId {
    kind = rng.below(@kinds[booth].size)
    pick(@kinds[booth][kind], edit rng)
  }
}

pub fn pick(ids: [Size], edit rng: Rng) -> Size { ids[rng.below(ids.size)] }
