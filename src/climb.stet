// Looks for the best teams by late acceptance hill climbing. It runs `WithPrices`. A step is kept
// if the score is no worse than it is now, or than it was some steps ago, which lets the search
// back out of a dead end.
part of search

const history_size = 500

// The climb starts from the bookings, so it ends with them unless it finds something better.
fn Search.seat_booked_people(edit self) {
  for booth in copy @fillable {
    for person in copy @draft.booths[booth].booked {
      if @draft.booths[booth].vacancies() > 0 and @draft.clash(person, booth) is none {
        @seat(person, booth)
      }
    }
  }

  if not @edits.is_empty() { @repair() }
}

// Each step begins at one of `starts`, and may spread from there.
fn Search.climb(edit self, starts: [BoothId]) -> Outcome {
  var best = @outcome(), current = best.score, history = List.filled(history_size, current)
  var step = 0, last_gain = 0
  while step - last_gain < patience_per_booth * starts.size {
    score = @take_step(starts)
    slot = step % history_size
    if score <= current or score < history[slot] { current = score } else { @undo() }
    history[slot] = min(history[slot], current)
    if current < best.score {
      best = @outcome()
      last_gain = step
    }

    step += 1
  }

  best
}
