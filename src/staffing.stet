// Turns a conference into a plan. Fees are by the day and no session passes midnight, so each day
// is a problem of its own.
import time
import ./bookings { Booking, Bookings }
import ./conference { Conference, Price, has_distinct_names }
import ./draft { Draft, PersonId }
import ./plan { Plan, StaffedSession, approve, belongs_to }
import ./routes { Team }
import ./search
import ./commitments { Commitments }

// `relay_cost` is the most that's worth paying to avoid one use of relay.
pub fn staff(conference: Conference, relay_cost: Price, booked: Bookings) -> Plan {
  // The rules of a plan and its fees tell people apart by name.
  proved require has_distinct_names(conference.interpreters)
  claim belongs_to(conference, result.sessions)

  // These don't rely on `belongs_to`, so they would catch a mistake in it.
  claim result.sessions.size == conference.sessions.size
  claim every at, staffed in result.sessions {
    staffed.session == conference.sessions[at] and every team in staffed.teams {
      every member in team.members { conference.interpreters.has(member) }
    }
  }

  approve(conference, propose(conference, relay_cost, booked))
    else panic("the chosen teams break a rule")
}

fn propose(conference: Conference, relay_cost: Price, booked: Bookings) -> List<StaffedSession> {
  var held_by_date = Map<time.Date, Map<PersonId, Booking>>()
  for id, person in conference.interpreters {
    for entry in booked.held_by(person) {
      held_by_date.get_or_insert(entry.date, Map())[id] = entry
    }
  }

  commitments = Commitments(conference.sessions, booked)
  var proposal = conference.sessions.map(session => StaffedSession { session, teams: [] })
  for date, sessions in conference.sessions.group_by(session => session.when.date) {
    held = held_by_date.swap_remove(date) else Map<PersonId, Booking>()
    day = Draft(sessions, conference.interpreters, relay_cost, held, commitments)
    teams = search.choose_teams(day)
    var booth_id = 0
    for edit staffed in proposal {
      if staffed.session.when.date != date { continue }
      for booth in staffed.session.booths {
        members = teams[booth_id].sorted().map(id => conference.interpreters[id])
        staffed.teams.push(Team { language: booth.language, members })
        booth_id += 1
      }
    }
  }

  proposal
}
