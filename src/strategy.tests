import ./fixtures { booking, draft_of, person, seat, session }

const ana = 0

test "without prices, fees and relay count for nothing" {
  sessions = [
    session("09:00-13:00", "en pl", "es fr"),
    session("12:00-14:00", "en", "es"),
    session("13:00-15:00", "en", "es"),
  ]
  people = [person("Ana", "en pl", "es", 600), person("Blaise", "es", "fr", 400)]
  var draft = draft_of(sessions, people)
  draft.seat(ana, 0)
  draft.seat(1, 1)
  score = draft.score()
  expect WithPrices {}.weigh(score)
    == Score { empty_booths: 2, uncovered_pairs: 2, cents: 1300_00, relays: 3 }
  expect WithoutPrices(draft).weigh(score) == Score { empty_booths: 2, uncovered_pairs: 2 }
}

test "without prices, a hire who gives a booked person a relay comes before one who doesn't" {
  hearing = session("09:00-13:00", "pl", "es en")
  people = [
    person("Ana", "en", "es"),
    person("Inés", "pl", "es"),
    person("Emily", "es", "en"),
    person("Tom", "es ja", "en"),
    person("Marta", "pl", "en"),
  ]
  var draft = draft_of([hearing], people, [booking("Ana", 500, [seat(hearing, "es")])])
  draft.seat(ana, 0)
  draft.seat(1, 0)
  unpriced = WithoutPrices(draft)
  expect unpriced.rank(edit draft, 2, 1) == Score { lost_seats: 1 }
  expect unpriced.rank(edit draft, 4, 1) == Score {}

  // Japanese plays no part in the session, so Tom is like Emily.
  expect unpriced.kinds[1].map(kind => kind.size) == [2, 1]
}
