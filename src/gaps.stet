// What a plan leaves undone, and what the agency could do about it.
import ./conference { Booth, Conference, Interpreter, Language, Session }
import ./plan { Plan, StaffedSession, belongs_to, nobody_has_two_seats_in_one_session }
import ./routes { Team, has_path, is_interpreted, route }

pub type Gap = empty_booth(Booth) | uncovered_pair(source: Language, target: Language)

pub spec fn is_gap(gap: Gap, staffed: StaffedSession) -> Bool {
  match gap {
    :empty_booth(booth) => any at, team in staffed.teams {
      team.members.is_empty() and staffed.session.booths.get(at) == booth
    }
    :uncovered_pair(source, target) => staffed.session.spoken.has(source)
      and (any booth in staffed.session.booths { booth.language == target })
      and not has_path(staffed.teams, source, target)
  }
}

// Every booth has people in it, and every audience can follow every speaker.
pub spec fn is_complete(staffed: StaffedSession) -> Bool {
  (every team in staffed.teams { not team.members.is_empty() })
    and every booth in staffed.session.booths {
      every source in staffed.session.spoken { has_path(staffed.teams, source, booth.language) }
    }
}

pub fn find(staffed: StaffedSession) -> List<Gap> {
  require staffed.teams.size == staffed.session.booths.size

  claim every at, booth in staffed.session.booths {
    if staffed.teams[at].members.is_empty() { result.has(:empty_booth(booth)) }
  }

  claim every booth in staffed.session.booths {
    every source in staffed.session.spoken {
      result.has(:uncovered_pair(source, booth.language))
        == (route(staffed.teams, source, booth.language) is :uncovered)
    }
  }

  // Nothing else is reported: no booth that has people in it, and no pair that nobody asked for.
  claim every gap in result { is_gap(gap, staffed) }
  claim result.is_empty() == is_complete(staffed)

  var gaps = List<Gap>()
  for at, booth in staffed.session.booths {
    if staffed.teams[at].members.is_empty() { gaps.push(:empty_booth(booth)) }
    for source in staffed.session.spoken {
      if route(staffed.teams, source, booth.language) is :uncovered {
        gaps.push(:uncovered_pair(source, booth.language))
      }
    }
  }

  gaps
}

// Tells a gap that only new people can close from one where the people are just spread too thin.
pub fn Gap.is_certain(self, session: Session, interpreters: [Interpreter]) -> Bool {
  match self {
    :empty_booth(booth) =>
      everyone_available(booth, session, interpreters).members.size < booth.people
    :uncovered_pair(source, target) =>
      route(everyone_in_every_booth(session, interpreters), source, target) is :uncovered
  }
}

pub fn Gap.explain(self, session: Session, interpreters: [Interpreter]) -> Text {
  is_certain = @is_certain(session, interpreters)
  match self {
    :empty_booth(booth) => {
      available = everyone_available(booth, session, interpreters).members.size
      shortage = if is_certain {
        "there are too few who work into {booth.language} ({available} available)"
      } else {
        "too few of the {available} available are free and can follow the session"
      }

      "The {booth.language} booth is empty: it needs {booth.people}, and {shortage}."
    }
    :uncovered_pair(source, target) => {
      reason = if is_certain {
        "the available people have no path with at most one relay"
      } else {
        "some available people have a path, but they couldn't be seated"
      }

      "{source} to {target} is uncovered: {reason}."
    }
  }
}

fn everyone_in_every_booth(session: Session, interpreters: [Interpreter]) -> List<Team> {
  session.booths.map(booth => everyone_available(booth, session, interpreters))
}

fn everyone_available(booth: Booth, session: Session, interpreters: [Interpreter]) -> Team {
  members = interpreters.filter(person => person.can_work(booth.language, session.when))
  Team { language: booth.language, members }
}

// This and the next are about every plan that follows the rules, and not just the one that's found.
pub proof fn no_plan_fills_a_booth_that_is_certain_to_be_empty(conference: Conference, plan: Plan) {
  require belongs_to(conference, plan.sessions)
  claim every staffed in plan.sessions {
    every at, booth in staffed.session.booths {
      if Gap.empty_booth(booth).is_certain(staffed.session, conference.interpreters) {
        staffed.teams[at].members.is_empty()
      }
    }
  } by {
    // A team's people are all available and all different, so it's no larger than their number.
    teams_are_available(conference, plan)
    nobody_has_two_seats_in_one_session(plan)
    pigeonhole(
      staffed.teams[at].members,
      member => member,
      everyone_available(booth, staffed.session, conference.interpreters).members,
    )
  }
}

pub proof fn no_plan_covers_a_pair_that_is_certain_to_be_uncovered(
  conference: Conference,
  plan: Plan,
  source: Language,
  target: Language,
) {
  require belongs_to(conference, plan.sessions)
  claim every staffed in plan.sessions {
    if Gap.uncovered_pair(source, target).is_certain(staffed.session, conference.interpreters) {
      not has_path(staffed.teams, source, target)
    }
  } by {
    teams_are_available(conference, plan)
    more_people_lose_no_path(
      staffed.teams,
      everyone_in_every_booth(staffed.session, conference.interpreters),
      source,
      target,
    )
  }
}

spec fn is_within(teams: [Team], larger: [Team]) -> Bool {
  teams.size == larger.size and every at, team in teams {
    team.language == larger[at].language
      and every member in team.members { larger[at].members.has(member) }
  }
}

proof fn teams_are_available(conference: Conference, plan: Plan) {
  require belongs_to(conference, plan.sessions)
  claim every staffed in plan.sessions {
    is_within(staffed.teams, everyone_in_every_booth(staffed.session, conference.interpreters))
  }
}

proof fn more_people_lose_no_path(
  teams: [Team],
  larger: [Team],
  source: Language,
  target: Language,
) {
  require is_within(teams, larger)
  claim if has_path(teams, source, target) { has_path(larger, source, target) }
}
