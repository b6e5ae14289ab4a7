import ./conference { Conference, Session }
import ./fixtures { booked, booking, period, person, seat, session }
import ./staffing

test "a fee is paid once for each day worked" {
  morning = session("09:00-13:00", "en", "es", 1)
  afternoon = session("15:00-18:00", "en", "es", 1)
  next_day = Session { ..morning, when: period("2027-03-09 09:00-13:00") }
  ana = person("Ana", "en", "es", 600.25)
  didier = person("Didier", "en", "fr")
  conference = Conference { sessions: [morning, next_day, afternoon], interpreters: [ana, didier] }
  commitments = Commitments(conference, none)
  plan = staffing.staff(conference, 100, commitments)
  expect fee_of(ana, plan, commitments) == Fee { days: 2, cents: 1200_50 }
  expect fee_of(didier, plan, commitments) == Fee { days: 0, cents: 0 }
}

// Ana now charges 700, and was booked at 600 for some of the morning and the afternoon. The only
// session that's left is in the evening.
fn anas_fee(booked_times: Str, away_times: Str, has_evening: Bool) -> Fee {
  var ana = person("Ana", "en", "es", 700)
  ana.away = away_times.words().map(times => period("2027-03-08 {times}"))
  seats = booked_times.words().map(times => seat(session(times, "en", "es"), "es"))
  sessions = [session("19:00-21:00", "en", "es", 1)].filter(_ => has_evening)
  conference = Conference { sessions, interpreters: [ana] }
  commitments = booked(conference, [booking(" ANA", 600, seats)])
  fee_of(ana, staffing.staff(conference, 100, commitments), commitments)
}

test anas_fee {
  "09:00-13:00", "", false                        => Fee { days: 1, cents: 600_00 }
  "09:00-13:00", "", true                         => Fee { days: 1, cents: 600_00 }
  "09:00-13:00", "13:00-14:00", false             => Fee { days: 1, cents: 600_00 }
  "09:00-13:00", "12:59-14:00", false             => Fee { days: 0, cents: 0 }
  "09:00-13:00", "12:59-14:00", true              => Fee { days: 1, cents: 700_00 }
  "09:00-13:00 15:00-18:00", "09:00-13:00", false => Fee { days: 1, cents: 600_00 }
  "09:00-13:00 15:00-18:00", "12:00-16:00", false => Fee { days: 0, cents: 0 }
  "", "00:00-24:00", false                        => Fee { days: 1, cents: 600_00 }
}

// A seat that's booked for 17:00-20:00 follows to the evening.
test anas_fee {
  "17:00-20:00", "17:00-19:00", true             => Fee { days: 1, cents: 600_00 }
  "17:00-20:00", "20:00-21:00", true             => Fee { days: 1, cents: 600_00 }
  "17:00-20:00", "17:00-19:01", true             => Fee { days: 0, cents: 0 }
  "17:00-20:00", "17:00-17:01 20:59-21:00", true => Fee { days: 0, cents: 0 }
  "17:00-20:00", "17:00-19:00", false            => Fee { days: 0, cents: 0 }
}
