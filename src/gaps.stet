// What a plan leaves undone, and what the agency could do about it.
import ./conference { Booth, Interpreter, Language, Session }
import ./plan { StaffedSession }
import ./routes { Team, has_path, route }

pub type Gap = empty_booth(Booth) | uncovered_pair(source: Language, target: Language)

pub spec fn is_gap(gap: Gap, staffed: StaffedSession) -> Bool {
  match gap {
    :empty_booth(booth) => any at, team in staffed.teams {
      team.members.is_empty() and staffed.session.booths.get(at) == booth
    }
    :uncovered_pair(source, target) => staffed.session.spoken.has(source)
      and (any booth in staffed.session.booths { booth.language == target })
      and not has_path(staffed.teams, source, target)
  }
}

pub fn find(staffed: StaffedSession) -> List<Gap> {
  require staffed.teams.size == staffed.session.booths.size

  claim every at, booth in staffed.session.booths {
    if staffed.teams[at].members.is_empty() { result.has(:empty_booth(booth)) }
  }

  claim every booth in staffed.session.booths {
    every source in staffed.session.spoken {
      result.has(:uncovered_pair(source, booth.language))
        == (route(staffed.teams, source, booth.language) is :uncovered)
    }
  }

  // Nothing else is reported: no booth that has people in it, and no pair that nobody asked for.
  claim every gap in result { is_gap(gap, staffed) }

  var gaps = List<Gap>()
  for at, booth in staffed.session.booths {
    if staffed.teams[at].members.is_empty() { gaps.push(:empty_booth(booth)) }
    for source in staffed.session.spoken {
      if route(staffed.teams, source, booth.language) is :uncovered {
        gaps.push(:uncovered_pair(source, booth.language))
      }
    }
  }

  gaps
}

// Tells a gap that only new people can close from one where the people are just spread too thin.
pub fn Gap.explain(self, session: Session, interpreters: [Interpreter]) -> Text {
  match self {
    :empty_booth(booth) => {
      available = everyone_available(booth, session, interpreters).members.size
      shortage = if available < booth.people {
        "there are too few who work into {booth.language} ({available} available)"
      } else {
        "too few of the {available} available are free and can follow the session"
      }

      "The {booth.language} booth is empty: it needs {booth.people}, and {shortage}."
    }
    :uncovered_pair(source, target) => {
      everyone = session.booths.map(booth => everyone_available(booth, session, interpreters))
      reason = if route(everyone, source, target) is :uncovered {
        "the available people have no path with at most one relay"
      } else {
        "some available people have a path, but they couldn't be seated"
      }

      "{source} to {target} is uncovered: {reason}."
    }
  }
}

fn everyone_available(booth: Booth, session: Session, interpreters: [Interpreter]) -> Team {
  members = interpreters.filter(person => person.can_work(booth.language, session.when))
  Team { language: booth.language, members }
}
