import ./fixtures { booking, draft_of, person, seat, session }

// Booths 0 and 1 are the morning's Spanish and French, 2 overlaps them, and 3 comes after them.
fn empty_day() -> Draft {
  sessions = [
    session("09:00-13:00", "en pl", "es fr"),
    session("12:00-14:00", "en", "es"),
    session("13:00-15:00", "en", "es"),
  ]
  people = [person("Ana", "en pl", "es", 600), person("Blaise", "es", "fr", 400)]
  draft_of(sessions, people)
}

const ana = 0
const blaise = 1

test "the score counts empty booths, uncovered pairs, relay and each fee once" {
  var draft = empty_day()
  expect draft.score() == Score { empty_booths: 4, uncovered_pairs: 6 }

  draft.seat(ana, 0)
  draft.seat(ana, 3)
  expect draft.score() == Score { empty_booths: 2, uncovered_pairs: 3, cents: 600_00 }

  // Two pairs are relayed, and Blaise can work only by relay.
  draft.seat(blaise, 1)
  expect draft.score() == Score { empty_booths: 1, uncovered_pairs: 1, cents: 1300_00, relays: 3 }

  draft.unseat(blaise, 1)
  draft.unseat(ana, 0)
  expect draft.score() == Score { empty_booths: 3, uncovered_pairs: 5, cents: 600_00 }
}

test "a seat clashes with those at the same time" {
  var draft = empty_day()
  draft.seat(ana, 0)
  expect draft.clash(ana, each(0..3)) == 0
  expect draft.clash(ana, 3) is none
}

test "someone who needs relay has work only once the other booth has a team" {
  var draft = empty_day()
  expect draft.has_work(ana, 0) and not draft.has_work(blaise, 1)
  draft.seat(ana, 0)
  expect draft.has_work(blaise, 1)
}

test "nobody scores better than the ideal person, and asking changes nothing" {
  var draft = empty_day()
  draft.seat(ana, 0)
  before = draft.score()
  expect draft.score_with_ideal_person(1) == Score {}
  expect draft.score_with(blaise, 1) == Score { cents: 700_00, relays: 3 }
  draft.unseat(ana, 0)
  draft.seat(ana, 0)
  expect draft.score() == before
}

test "a booked seat is lost until its holder sits in it, and an owed day costs nothing more" {
  morning = session("09:00-13:00", "en", "es fr", 1)
  owed = booking("Ana", 900, [seat(morning, "fr")])
  var draft = draft_of([morning], [person("Ana", "en", "es fr", 600)], [owed])
  draft.seat(ana, 0)
  expect draft.score() == Score { empty_booths: 1, uncovered_pairs: 1, lost_seats: 1 }

  draft.unseat(ana, 0)
  draft.seat(ana, 1)
  expect draft.score() == Score { empty_booths: 1, uncovered_pairs: 1 }
}
