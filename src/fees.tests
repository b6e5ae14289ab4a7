import ./conference { Conference, Session }
import ./fixtures { period, person, session }
import ./staffing

test "a fee is paid once for each day worked" {
  morning = session("09:00-13:00", "en", "es", 1)
  afternoon = session("15:00-18:00", "en", "es", 1)
  next_day = Session { ..morning, when: period("2027-03-09 09:00-13:00") }
  ana = person("Ana", "en", "es", 600.25)
  didier = person("Didier", "en", "fr")
  conference = Conference { sessions: [morning, next_day, afternoon], interpreters: [ana, didier] }
  plan = staffing.staff(conference, 100)
  expect fee_of(ana, plan) == Fee { days: 2, cents: 1200_50 }
  expect fee_of(didier, plan) == Fee { days: 0, cents: 0 }
}
