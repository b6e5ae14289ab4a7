// How a spoken language reaches an audience, once the booths of a session have their teams.
import ./conference { Interpreter, Language }

// The people in one booth. There are none if it couldn't be filled.
pub data Team { language: Language, members: List<Interpreter> }

pub type Route =
  | floor  // The audience listens to the speaker.
  | direct
  | relay(Language)  // The audience's booth works from the booth of this language.
  | uncovered

// Someone in the room puts `source` into `target`.
pub spec fn is_interpreted(teams: [Team], source: Language, target: Language) -> Bool {
  any team in teams {
    team.language == target and any member in team.members { member.understands.has(source) }
  }
}

// The audience hears `source` from the floor, directly or through one relay.
pub spec fn has_path(teams: [Team], source: Language, target: Language) -> Bool {
  source == target or is_interpreted(teams, source, target) or any team in teams {
    is_interpreted(teams, source, team.language) and is_interpreted(teams, team.language, target)
  }
}

// Everyone in the `target` booth who understands `source`.
pub spec fn people_able(teams: [Team], source: Language, target: Language) -> [Interpreter] {
  teams
    .filter(team => team.language == target)
    .flat_map(team => team.members)
    .filter(member => member.understands.has(source))
}

// The number of people on the weaker leg of a relay.
pub spec fn weaker_leg(teams: [Team], source: Language, pivot: Language, target: Language) -> Int {
  min(people_able(teams, source, pivot).size, people_able(teams, pivot, target).size)
}

pub fn route(teams: [Team], source: Language, target: Language) -> Route {
  claim (result is :floor) == (source == target)
  claim (result is :direct) == (source != target and is_interpreted(teams, source, target))
  claim if result is :relay(pivot) {
    is_interpreted(teams, source, pivot) and is_interpreted(teams, pivot, target)
  }

  claim (result is :uncovered) == not has_path(teams, source, target)

  // No audience is told that it's uncovered when there's a language that it could relay through.
  claim if result is :uncovered {
    every pivot: Language {
      not (is_interpreted(teams, source, pivot) and is_interpreted(teams, pivot, target))
    }
  }

  // Of several relays, the best is the one that leaves the most people to take turns.
  claim if result is :relay(pivot) {
    every other: Language {
      weaker_leg(teams, source, other, target) <= weaker_leg(teams, source, pivot, target)
    }
  }

  if source == target { return :floor }
  if count_able(teams, source, target) > 0 { return :direct }

  pivot = teams
      .filter_map(team => if count_able_by_relay(teams, source, team.language, target) > 0 {
        team.language
      } else {
        none
      })
      .max_by(language => count_able_by_relay(teams, source, language, target))
    else return :uncovered
  :relay(pivot)
}

// How many people can take turns at putting `source` straight into `target`.
pub fn count_able(teams: [Team], source: Language, target: Language) -> Int {
  claim result == people_able(teams, source, target).size
  claim (result > 0) == is_interpreted(teams, source, target)

  teams.sum(team => if team.language == target {
    team.members.count(member => member.understands.has(source))
  } else {
    0
  })
}

// How many people can take turns on the weaker leg of a relay.
pub fn count_able_by_relay(
  teams: [Team],
  source: Language,
  pivot: Language,
  target: Language,
) -> Int {
  claim result == weaker_leg(teams, source, pivot, target)

  min(count_able(teams, source, pivot), count_able(teams, pivot, target))
}
