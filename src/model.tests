// A slow and obvious planner, which tries every way to seat the people of one day. It's written
// from the rules in NOTES.md, and calls none of the program's code.
import random
import ./conference { Conference, Interpreter, Language, Price, Session }
import ./fixtures { period, person, session }

// The people in the booth of one language, in one session.
pub data Seating { session: Size, language: Language, members: List<Interpreter> }

// Empty booths, uncovered pairs, and cents.
pub type Badness = (Int, Int, Int)

fn is_direct(day: [Seating], at: Size, source: Language, target: Language) -> Bool {
  day.any(booth => {
    booth.session == at
      and booth.language == target
      and booth.members.any(member => member.understands.has(source))
  })
}

// Returns none if somebody has no work.
pub fn badness(conference: Conference, day: [Seating], relay_cents: Int) -> Badness? {
  var uncovered = 0, relays = 0
  for booth in day {
    sources = conference.sessions[booth.session].spoken.filter(source => source != booth.language)
    others = day.filter_map(other => {
      if other.session == booth.session and other.language != booth.language {
        other.language
      } else {
        none
      }
    })

    var has_work =
      booth.members.map(member => sources.any(source => member.understands.has(source)))
    relays += has_work.count(directly => not directly)
    for source in sources {
      pivots = others.filter(pivot => is_direct(day, booth.session, source, pivot))
      for at, member in booth.members {
        if pivots.any(pivot => member.understands.has(pivot)) { has_work[at] = true }
      }

      if is_direct(day, booth.session, source, booth.language) { continue }
      is_relayed = pivots.any(pivot => is_direct(day, booth.session, pivot, booth.language))
      if is_relayed { relays += 1 } else { uncovered += 1 }
    }

    if has_work.has(false) { return none }
  }

  hired = conference.interpreters.filter(one => day.any(booth => booth.members.has(one)))
  cents = hired.sum(one => one.day_fee.units) + relays * relay_cents
  (day.count(booth => booth.members.is_empty()), uncovered, cents)
}

// The least badness of any day that begins with these booths.
pub fn least_badness(conference: Conference, day: [Seating], relay_cents: Int) -> Badness? {
  for at, meeting in conference.sessions {
    booth = meeting.booths.get(day.count(done => done.session == at)) else continue
    able = conference.interpreters.filter(one => {
      busy = day
        .filter(done => done.members.has(one))
        .map(done => conference.sessions[done.session].when)
      one.speaks.has(booth.language)
        and (busy + one.away).all(
          other => other.end <= meeting.when.start or meeting.when.end <= other.start
        )
    })

    teams = subsets(able).filter(members => members.size == 0 or members.size == booth.people)
    return teams
      .filter_map(members => {
        next = Seating { session: at, language: booth.language, members }
        least_badness(conference, day + [next], relay_cents)
      })
      .min()
  }

  badness(conference, day, relay_cents)
}

fn subsets(people: [Interpreter]) -> List<List<Interpreter>> {
  var all: List<List<Interpreter>> = [[]]
  for one in people { all += all.map(subset => subset + [one]) }
  all
}

// One day with up to five booths and ten people, who are often in short supply.
pub fn small_conference(seed: Int) -> Conference {
  var rng = random.new(seed), sessions = List<Session>(), interpreters = List<Interpreter>()
  times = ["09:00-11:00", "10:00-12:00", "11:00-13:00"]
  var booths_left = rng.between(2, 5)
  while booths_left > 0 {
    booths = rng.between(1, min(booths_left, 4))
    booths_left -= booths
    spoken = some_languages(edit rng, rng.between(2, 4))
    var meeting = session(times[rng.below(3)], spoken, some_languages(edit rng, booths))
    for edit booth in meeting.booths { booth.people = [1, 1, 2, 2, 3][rng.below(5)] }
    sessions.push(meeting)
  }

  for number in 0..rng.between(5, 10) {
    understands = some_languages(edit rng, rng.between(1, 2))
    speaks = some_languages(edit rng, rng.between(2, 3))
    var one = person("P{number}", understands, speaks)
    one.day_fee = Price.units(rng.below(10) * 100_00)
    if rng.chance(0.15) { one.away.push(period("2027-03-08 {times[rng.below(3)]}")) }
    interpreters.push(one)
  }

  Conference { sessions, interpreters }
}

fn some_languages(edit rng: random.Rng, count: Size) -> Text {
  rng.sample(["es", "en", "fr", "pl"], count).join(" ")
}
