// A slow and obvious planner, which tries every way to seat a conference's people. It's written
// from the rules in README.md and NOTES.md, and calls none of the program's code.
import random
import time
import ./bookings { Booking, Seat }
import ./conference { Conference, Interpreter, Language, Price, Session }
import ./fixtures { period, person, session }
import ./period as periods { Period }

// The people in the booth of one language, in one session.
pub data Seating { session: Size, language: Language, members: List<Interpreter> }

// Empty booths, uncovered pairs, booked seats lost, cents, and uses of relay.
pub type Badness = (Int, Int, Int, Int, Int)

fn is_direct(seatings: [Seating], at: Size, source: Language, target: Language) -> Bool {
  seatings.any(booth => {
    booth.session == at
      and booth.language == target
      and booth.members.any(member => member.understands.has(source))
  })
}

// Returns none if somebody has no work.
pub fn badness(
  conference: Conference,
  booked: [Booking],
  seatings: [Seating],
  relay_cents: Int,
) -> Badness? {
  var uncovered = 0, relays = 0
  for booth in seatings {
    sources = conference.sessions[booth.session].spoken.filter(source => source != booth.language)
    others = seatings.filter_map(other => {
      if other.session == booth.session and other.language != booth.language {
        other.language
      } else {
        none
      }
    })

    var has_work =
      booth.members.map(member => sources.any(source => member.understands.has(source)))
    relays += has_work.count(directly => not directly)
    for source in sources {
      pivots = others.filter(pivot => is_direct(seatings, booth.session, source, pivot))
      for at, member in booth.members {
        if pivots.any(pivot => member.understands.has(pivot)) { has_work[at] = true }
      }

      if is_direct(seatings, booth.session, source, booth.language) { continue }
      is_relayed = pivots.any(pivot => is_direct(seatings, booth.session, pivot, booth.language))
      if is_relayed { relays += 1 } else { uncovered += 1 }
    }

    if has_work.has(false) { return none }
  }

  fees = conference.interpreters.sum(one => cents_paid(conference, booked, seatings, one))
  lost = booked.sum(entry => entry.seats.count(seat => not seatings.any(booth => {
    booth.language == seat.booth
      and booth.members.any(member => member.name == entry.interpreter)
      and session_of(seat, conference.sessions, booked) == booth.session
  })))

  empty = seatings.count(booth => booth.members.is_empty())
  (empty, uncovered, lost, fees + relays * relay_cents, relays)
}

// The position of the session with the seat's name and time, or else of the one that it follows.
fn session_of(seat: Seat, sessions: [Session], booked: [Booking]) -> Size? {
  if sessions.find_where(one => one.name == seat.session and one.when == seat.when) is some(at) {
    return at
  }

  seats = booked.flat_map(entry => entry.seats)
  shared = sessions.map(one => {
    if seats.any(other => other.session == one.name and other.when == one.when) { return 0 }
    if one.name != seat.session or are_apart(one.when, seat.when) { return 0 }
    ends = [one.when.start, one.when.end, seat.when.start, seat.when.end].sorted()
    ends[2] - ends[1]
  })

  most = try shared.max()
  if most == 0 { none } else { shared.find(most) }
}

pub fn cents_paid(
  conference: Conference,
  booked: [Booking],
  seatings: [Seating],
  one: Interpreter,
) -> Int {
  var dates = List<time.Date>()
  for booth in seatings {
    if booth.members.has(one) {
      dates.push_unique(conference.sessions[booth.session].when.date)
    }
  }

  var cents = 0
  for entry in booked {
    if entry.interpreter != one.name { continue }
    withdrawn = entry.seats.count(seat => {
      at = session_of(seat, conference.sessions, booked)
      times = [seat.when, at.map(found => conference.sessions[found].when) else seat.when]
      not times.any(when => one.away.all(absence => are_apart(absence, when)))
    })

    if withdrawn > 0 and withdrawn == entry.seats.size { continue }
    cents += entry.fee.units
    dates.retain(date => date != entry.date)
  }

  cents + one.day_fee.units * dates.size
}

pub fn are_apart(first: Period, second: Period) -> Bool {
  first.date != second.date or first.end <= second.start or second.end <= first.start
}

// The least badness of any plan that begins with these booths.
pub fn least_badness(
  conference: Conference,
  booked: [Booking],
  seatings: [Seating],
  relay_cents: Int,
) -> Badness? {
  for at, meeting in conference.sessions {
    booth = meeting.booths.get(seatings.count(done => done.session == at)) else continue
    able = conference.interpreters.filter(one => {
      busy = seatings
        .filter(done => done.members.has(one))
        .map(done => conference.sessions[done.session].when)
      one.speaks.has(booth.language)
        and (busy + one.away).all(other => are_apart(other, meeting.when))
    })

    teams = subsets(able).filter(members => members.size == 0 or members.size == booth.people)
    return teams
      .filter_map(members => {
        next = Seating { session: at, language: booth.language, members }
        least_badness(conference, booked, seatings + [next], relay_cents)
      })
      .min()
  }

  badness(conference, booked, seatings, relay_cents)
}

fn subsets(people: [Interpreter]) -> List<List<Interpreter>> {
  var all: List<List<Interpreter>> = [[]]
  for one in people { all += all.map(subset => subset + [one]) }
  all
}

// Up to five booths and ten people, who are often in short supply. Half the time it has one date,
// and otherwise up to three, in any order.
pub fn small_conference(seed: Int) -> Conference {
  var rng = random.new(seed), sessions = List<Session>(), interpreters = List<Interpreter>()
  dates = ["2027-03-08", "2027-03-09", "2028-03-08"].first_items([1, 1, 2, 3][rng.below(4)])
  var booths_left = rng.between(2, 5)
  while booths_left > 0 {
    booths = rng.between(1, min(booths_left, 4))
    booths_left -= booths
    sessions.push(Session { ..some_session(edit rng, dates, booths), name: "S{sessions.size}" })
  }

  for number in 0..rng.between(5, 10) {
    understands = some_languages(edit rng, rng.between(1, 2))
    speaks = some_languages(edit rng, rng.between(2, 3))
    var one = person("P{number}", understands, speaks)
    one.day_fee = Price.units(rng.below(10) * 100_00)
    while rng.chance(0.15) { one.away.push(some_period(edit rng, dates)) }
    interpreters.push(one)
  }

  Conference { sessions, interpreters }
}

// Bookings as someone might write them by hand, with no regard for who can sit where, or how many.
// Some are for people or sessions that aren't in the conference.
pub fn some_bookings(conference: Conference, seed: Int) -> List<Booking> {
  var rng = random.new(seed +% 1), booked = List<Booking>()
  chance = [0.1, 0.3, 0.6][rng.below(3)]
  for name in conference.interpreters.map(one => one.name) + ["Gone"] {
    for date, sessions in conference.sessions.group_by(meeting => meeting.when.date) {
      if rng.chance(0.3) { continue }
      var seats = List<Seat>()
      for meeting in sessions {
        for booth in meeting.booths {
          if not rng.chance(chance) { continue }
          title = if rng.chance(0.1) { "Dropped {meeting.name}" } else { meeting.name }
          seats.push(Seat { session: title, when: meeting.when, booth: booth.language })
        }
      }

      booked.push(Booking {
        interpreter: name,
        date,
        fee: Price.units(rng.below(10) * 100_00),
        seats,
      })
    }
  }

  booked
}

// A small conference whose times have changed since it was booked. Its sessions often share a name,
// so a seat may have several to choose from, and several seats may follow to one.
pub fn rescheduled_conference(seed: Int) -> (Conference, List<Booking>) {
  var rng = random.new(seed +% 2), conference = small_conference(seed)
  for at in 0..conference.sessions.size {
    when = conference.sessions[at].when
    if rng.chance(0.7) and is_unused("Plenary", when, conference.sessions) {
      conference.sessions[at].name = "Plenary"
    }
  }

  booked = some_bookings(conference, seed)
  for at in 0..conference.sessions.size {
    start = rng.between(8, 12) * 60
    when = Period { ..conference.sessions[at].when, start, end: start + rng.between(1, 4) * 60 }
    if rng.chance(0.8) and is_unused(conference.sessions[at].name, when, conference.sessions) {
      conference.sessions[at].when = when
    }
  }

  (conference, booked)
}

// An input is refused if it has two sessions of the same name and time.
fn is_unused(name: Str, when: Period, sessions: [Session]) -> Bool {
  sessions.all(one => one.name != name or one.when != when)
}

fn some_session(edit rng: random.Rng, dates: [Str], booth_count: Size) -> Session {
  // An input is refused if it has a booth for the only spoken language.
  spoken = some_languages(edit rng, rng.between(if booth_count == codes.size { 2 } else { 1 }, 4))
  booths = rng.sample(codes.filter(code => code != spoken), booth_count).join(" ")
  var meeting = session("09:00-11:00", spoken, booths)
  meeting.when = some_period(edit rng, dates)
  for edit booth in meeting.booths { booth.people = [1, 1, 2, 2, 3][rng.below(5)] }
  meeting
}

fn some_period(edit rng: random.Rng, dates: [Str]) -> Period {
  date = dates[rng.below(dates.size)]
  times = ["09:00-11:00", "10:00-12:00", "11:00-13:00"][rng.below(3)]
  if rng.chance(0.1) { period(date) } else { period("{date} {times}") }
}

const codes = ["es", "en", "fr", "pl"]

fn some_languages(edit rng: random.Rng, count: Size) -> Text { rng.sample(codes, count).join(" ") }
