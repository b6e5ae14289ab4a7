// The rules that every plan follows. Only `approve` can make a Plan, so the search that proposes
// the teams doesn't have to be trusted.
import time
import ./conference {
  Booth, Conference, Interpreter, Language, Session, has_distinct_names, name_key,
}
import ./period { is_during }
import ./routes { Team, count_able, is_interpreted }

// There's a team for each of the session's booths, in the same order.
pub data StaffedSession { session: Session, teams: List<Team> }

pub type Plan { pub readonly sessions: List<StaffedSession> }
  claim every staffed in @sessions { follows_session_rules(staffed) }
  claim has_no_double_booking(@sessions)

spec fn follows_session_rules(staffed: StaffedSession) -> Bool {
  staffed.teams.size == staffed.session.booths.size
    and (every at, team in staffed.teams { is_full_or_empty(team, staffed.session.booths[at]) })
    and every team in staffed.teams {
      every member in team.members {
        member.speaks.has(team.language)
          and (every absence in member.away { not absence.overlaps(staffed.session.when) })
          and has_work(member, team.language, staffed)
          and staffed.count_seats(member.name) == 1
      }
    }
}

spec fn is_full_or_empty(team: Team, booth: Booth) -> Bool {
  team.language == booth.language and (team.members.size == 0 or team.members.size == booth.people)
}

// The person understands a speaker, or another booth that works straight from a speaker.
spec fn has_work(person: Interpreter, target: Language, staffed: StaffedSession) -> Bool {
  any source in staffed.session.spoken {
    source != target and any heard in person.understands {
      heard == source or (heard != target and is_interpreted(staffed.teams, source, heard))
    }
  }
}

spec fn has_no_double_booking(sessions: [StaffedSession]) -> Bool {
  every at, later in sessions {
    every earlier in sessions[..at] {
      if earlier.session.when.overlaps(later.session.when) {
        every team in earlier.teams {
          every member in team.members { later.count_seats(member.name) == 0 }
        }
      }
    }
  }
}

pub fn StaffedSession.count_seats(self, name: Str) -> Int {
  @teams.sum(team => team.members.count(member => member.name == name))
}

// Returns none if the teams break a rule, or aren't this conference's sessions and people.
pub fn approve(conference: Conference, sessions: [StaffedSession]) -> Plan? {
  claim (result is not none)
    == (belongs_to(conference, sessions)
      and (every staffed in sessions { follows_session_rules(staffed) })
      and has_no_double_booking(sessions))
  claim if result is some(plan) { plan.sessions == sessions }

  if not belongs_to(conference, sessions) { return none }
  if not sessions.all(staffed => staffed.is_valid()) { return none }
  for at, later in sessions {
    if sessions[..at].any(earlier => earlier.clashes_with(later)) { return none }
  }

  Plan { sessions }
}

pub fn belongs_to(conference: Conference, sessions: [StaffedSession]) -> Bool {
  sessions.map(staffed => staffed.session) == conference.sessions and sessions.all(staffed => {
    staffed.teams.all(team => team.members.all(member => conference.interpreters.has(member)))
  })
}

fn StaffedSession.is_valid(self) -> Bool {
  claim result == follows_session_rules(self)

  if @teams.size != @session.booths.size { return false }
  for at, team in @teams {
    booth = @session.booths[at]
    if team.language != booth.language { return false }
    if not team.members.is_empty() and team.members.size != booth.people { return false }
  }

  @teams.all(team => team.members.all(member => {
    member.can_work(team.language, @session.when)
      and @can_take_turn(member, team.language)
      and @count_seats(member.name) == 1
  }))
}

fn StaffedSession.can_take_turn(self, person: Interpreter, target: Language) -> Bool {
  claim result == has_work(person, target, self)

  @session.spoken.any(
    source => source != target and person.understands.any(heard => {
      heard == source or (heard != target and count_able(@teams, source, heard) > 0)
    })
  )
}

fn StaffedSession.clashes_with(self, other: StaffedSession) -> Bool {
  @session.when.overlaps(other.session.when)
    and @teams.any(team => team.members.any(member => other.count_seats(member.name) != 0))
}

pub spec fn sits_in(staffed: StaffedSession, name: Str) -> Bool {
  any team in staffed.teams {
    any member in team.members { member.name == name }
  }
}

// This and the next don't rely on `overlaps`, so they would catch a mistake in it.
pub proof fn nobody_is_in_two_sessions_at_once(
  plan: Plan,
  name: Str,
  date: time.Date,
  minute: Int,
) {
  claim every at, later in plan.sessions {
    every earlier in plan.sessions[..at] {
      if is_during(earlier.session.when, date, minute)
          and is_during(later.session.when, date, minute) {
        not (sits_in(earlier, name) and sits_in(later, name))
      }
    }
  }
}

pub proof fn nobody_works_while_away(plan: Plan, date: time.Date, minute: Int) {
  claim every staffed in plan.sessions {
    if is_during(staffed.session.when, date, minute) {
      every team in staffed.teams {
        every member in team.members {
          every absence in member.away { not is_during(absence, date, minute) }
        }
      }
    }
  }
}

// This doesn't rely on `count_seats`, so it would catch a mistake in that.
pub proof fn nobody_has_two_seats_in_one_session(plan: Plan) {
  claim every staffed in plan.sessions {
    every first_booth, first_team in staffed.teams {
      every second_booth, second_team in staffed.teams {
        every first_seat, first in first_team.members {
          every second_seat, second in second_team.members {
            if first.name == second.name {
              first_booth == second_booth and first_seat == second_seat
            }
          }
        }
      }
    }
  }
}

// The rules above compare names exactly. That's enough, as nobody is seated under two spellings of
// a name, and no two people are seated under one.
pub proof fn a_name_stands_for_one_person(conference: Conference, plan: Plan, person: Interpreter) {
  require has_distinct_names(conference.interpreters), conference.interpreters.has(person)
  require belongs_to(conference, plan.sessions)
  claim every staffed in plan.sessions {
    every team in staffed.teams {
      every member in team.members {
        if name_key(member.name) == name_key(person.name) { member == person }
      }
    }
  }
}
