// Turns a conference into a plan. Fees are by the day and no session passes midnight, so each day
// is a problem of its own.
import ./commitments { Commitments }
import ./conference { Conference, Price, has_distinct_names }
import ./draft { Draft }
import ./plan { Plan, StaffedSession, approve, belongs_to }
import ./routes { Team }
import ./search

// `relay_cost` is the most that's worth paying to avoid one use of relay.
pub fn staff(conference: Conference, relay_cost: Price, commitments: Commitments) -> Plan {
  // The rules of a plan and its fees tell people apart by name.
  proved require has_distinct_names(conference.interpreters)
  claim belongs_to(conference, result.sessions)

  // These don't rely on `belongs_to`, so they would catch a mistake in it.
  claim result.sessions.size == conference.sessions.size
  claim every at, staffed in result.sessions {
    staffed.session == conference.sessions[at] and every team in staffed.teams {
      every member in team.members { conference.interpreters.has(member) }
    }
  }

  approve(conference, propose(conference, relay_cost, commitments))
    else panic("the chosen teams break a rule")
}

fn propose(
  conference: Conference,
  relay_cost: Price,
  commitments: Commitments,
) -> List<StaffedSession> {
  var proposal = conference.sessions.map(session => StaffedSession { session, teams: [] })
  for date in Set.of(conference.sessions.map(session => session.when.date)) {
    teams = search.choose_teams(Draft(conference, date, relay_cost, commitments))
    var booth_id = 0
    for edit staffed in proposal {
      if staffed.session.when.date != date { continue }
      for booth in staffed.session.booths {
        members = teams[booth_id].sorted().map(id => conference.interpreters[id])
        staffed.teams.push(Team { language: booth.language, members })
        booth_id += 1
      }
    }
  }

  proposal
}
