// Wins back booked seats that the climb has lost. It runs `WithoutPrices`, so only the gaps and the
// lost seats count.
part of search

// After the simple moves, it takes random steps that start where a seat might be won, and keeps
// each one that's no worse. So the newcomers drift, however dear, until they suit a booked person.
fn Search.regain_seats(edit self) -> Outcome {
  @undo_simple_losses()
  var current = @score(), booths = @booths_to_improve(), steps_since_gain = 0
  while steps_since_gain < patience_per_booth * booths.size {
    score = @take_step(booths)
    steps_since_gain = if score < current { 0 } else { steps_since_gain + 1 }
    if score <= current { (current, booths) = (score, @booths_to_improve()) } else { @undo() }
  }

  @outcome()
}

fn Search.booths_to_improve(self) -> List<BoothId> {
  @fillable.filter(booth => @draft.booths[booth].could_keep_more())
}

// Leaves no lost seat that putting one person back, or swapping two, would win back with no more
// gaps and no other seat lost. The climb may well miss those, so they're all tried here.
fn Search.undo_simple_losses(edit self) {
  loop {
    var has_gained = false
    for booth in copy @fillable {
      for person in @draft.booths[booth].displaced() {
        if @win_back(person, booth) { has_gained = true }
      }
    }

    if not has_gained { return }
  }
}

// Returns whether it found better teams, and otherwise leaves them as they were.
fn Search.win_back(edit self, person: PersonId, booth: BoothId) -> Bool {
  before = @score()
  @edits.clear()
  if @draft.booths[booth].team.is_empty() {
    _ = @move(person, booth)
    return @keep_if_better(before)
  }

  for other in @draft.booths[booth].newcomers() {
    @unseat(other, booth)
    _ = @move(person, booth)
    if @keep_if_better(before) { return true }

    // They may need a relay, or leave a pair uncovered, unless another newcomer is replaced too.
    // The repair looks for that replacement among everyone who's free.
    for beside in @draft.booths_beside(booth) {
      for third in @draft.booths[beside].newcomers().filter(id => id != other) {
        @unseat(third, beside)
        @unseat(other, booth)
        _ = @move(person, booth)
        if @keep_if_better(before) { return true }
      }
    }

    // Any swap of their seats is made up of these. It can only be better if one of them is.
    for start in @draft.people[person].booths + @draft.people[other].booths {
      @swap(person, other, start)
      if @keep_if_better(before) { return true }
    }
  }

  false
}

fn Search.keep_if_better(edit self, before: Score) -> Bool {
  @repair()
  is_better = @score() < before
  if not is_better { @undo() }
  is_better
}

// Two people trade their seats in `start`, and just the others that would then clash. A seat that
// the other can't take is left vacant.
fn Search.swap(edit self, one: PersonId, other: PersonId, start: BoothId) {
  held = @draft.people[one].booths + @draft.people[other].booths
  var traded: List<BoothId> = [start]
  while held.first_where(next => {
    not traded.has(next) and traded.any(booth => @draft.overlap(booth, next))
  }) is some(next) {
    traded.push(next)
  }

  var handovers = List<(PersonId, BoothId)>()
  for (giver, taker) in [(one, other), (other, one)] {
    for booth in @draft.people[giver].booths.filter(id => traded.has(id)) {
      @unseat(giver, booth)
      handovers.push((taker, booth))
    }
  }

  for (taker, booth) in handovers {
    if @draft.booths[booth].candidates.has(taker) { @seat(taker, booth) }
  }
}
