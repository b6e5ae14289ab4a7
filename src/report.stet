// Writes a plan out for the person who books the interpreters.
import printf
import unicode
import ./changes { Change }
import ./conference { Interpreter, Language }
import ./fees { is_paid }
import ./gaps
import ./plan { Plan, StaffedSession }
import ./routes {
  Route, Team, count_able, count_able_by_relay, has_path, people_able, route, weaker_leg,
}
import ./commitments { Commitments }

pub fn write(plan: Plan, interpreters: [Interpreter], commitments: Commitments) -> Text {
  proved require commitments.is_for(plan)

  var sections = List<Text>()
  for staffed in plan.sessions {
    sections.push(heading("{staffed.session.name}, {staffed.session.when}"))
    sections.push(unicode.format_table(booth_rows(staffed), []))
    sections.push(unicode.format_table(route_rows(staffed), []))
    problems = gap_list(staffed, interpreters)
    if not problems.is_empty() { sections.push(problems) }
  }

  if commitments.is_replan {
    sections.push(heading("Changes"))
    sections.push(change_table(changes.find(plan, interpreters, commitments)))
  }

  sections.push(heading("Fees"))
  rows = fee_rows(plan, interpreters, commitments)
  sections.push(unicode.format_table(rows, [:left, :right, :right]))
  owed = days_without_seats(plan, interpreters, commitments)
  if not owed.is_empty() { sections.push(owed) }
  sections.push(summary(plan))
  sections.join("\n")
}

fn heading(title: Str) -> Text { "== {printf.replace_control_chars(title)} ==\n" }

spec fn shows_seat(row: [Text], team: Team, name: Str) -> Bool {
  row.size >= 2 and row[0] == team.language.code and row[1] == name
}

// After the headings, there's a row for each person and each empty booth, and no other.
fn booth_rows(staffed: StaffedSession) -> List<List<Text>> {
  claim result.size == 1 + staffed.teams.sum(team => max(1, team.members.size))
  claim every team in staffed.teams {
    every member in team.members {
      any row in result { shows_seat(row, team, member.name) }
    }
  }

  claim every team in staffed.teams {
    if team.members.is_empty() {
      any row in result { shows_seat(row, team, "EMPTY") }
    }
  }

  claim every at in 1..result.size {
    any team in staffed.teams {
      if team.members.is_empty() {
        shows_seat(result[at], team, "EMPTY")
      } else {
        any member in team.members { shows_seat(result[at], team, member.name) }
      }
    }
  }

  var rows: List<List<Text>> = [["Booth", "Interpreter", "Works from"]]
  for team in staffed.teams {
    if team.members.is_empty() { rows.push(["{team.language}", "EMPTY"]) }
    for member in team.members {
      rows.push(["{team.language}", member.name, sources(member, team.language, staffed)])
    }
  }

  rows
}

// The spoken languages that the person understands, and then any other booth that they could relay
// from. A booth that's itself working only by relay is of no use to them.
fn sources(person: Interpreter, target: Language, staffed: StaffedSession) -> Text {
  spoken = staffed.session.spoken
  from_floor = spoken.filter(source => source != target and person.understands.has(source))
  missed = spoken.filter(source => source != target and not person.understands.has(source))
  from_booths = staffed.teams.filter(team => {
    team.language != target
      and not spoken.has(team.language)
      and person.understands.has(team.language)
      and missed.any(source => count_able(staffed.teams, source, team.language) > 0)
  })

  names =
    from_floor.map(source => "{source}") + from_booths.map(team => "the {team.language} booth")
  names.join(", ")
}

// There's a row for each spoken language and a column for each booth, after their headings.
fn route_rows(staffed: StaffedSession) -> List<List<Text>> {
  claim result.size == 1 + staffed.session.spoken.size
  claim every row in result { row.size == 1 + staffed.teams.size }
  claim every column, team in staffed.teams { result[0][1 + column] == "To {team.language.code}" }
  claim every row, source in staffed.session.spoken {
    result[1 + row][0] == source.code and every column, team in staffed.teams {
      shows_route(result[1 + row][1 + column], staffed.teams, source, team.language)
    }
  }

  var header: List<Text> = ["Spoken"]
  header.extend(staffed.teams.map(team => "To {team.language}"))
  var rows: List<List<Text>> = [header]
  for source in staffed.session.spoken {
    var row: List<Text> = ["{source}"]
    row.extend(staffed.teams.map(team => route_cell(staffed.teams, source, team.language)))
    rows.push(row)
  }

  rows
}

// A path has a * just when there's one person on it whom nobody can relieve.
spec fn shows_route(cell: Text, teams: [Team], source: Language, target: Language) -> Bool {
  if source == target { return cell == "floor" }
  if not has_path(teams, source, target) { return cell == "UNCOVERED" }

  direct = people_able(teams, source, target).size
  if direct == 1 { return cell == "direct*" }
  if direct > 1 { return cell == "direct" }

  any team in teams {
    turns = weaker_leg(teams, source, team.language, target)
    turns > 0
      and cell
        == (if turns == 1 { "via {team.language.code}*" } else { "via {team.language.code}" })
      and every other: Language { weaker_leg(teams, source, other, target) <= turns }
  }
}

fn route_cell(teams: [Team], source: Language, target: Language) -> Text {
  claim shows_route(result, teams, source, target)

  match route(teams, source, target) {
    :floor => "floor"
    :direct => "direct{mark(count_able(teams, source, target))}"
    :relay(pivot) => "via {pivot}{mark(count_able_by_relay(teams, source, pivot, target))}"
    :uncovered => "UNCOVERED"
  }
}

fn mark(people_able: Int) -> Str {
  if people_able == 1 { "*" } else { "" }
}

fn gap_list(staffed: StaffedSession, interpreters: [Interpreter]) -> Text {
  proved require staffed.teams.size == staffed.session.booths.size
  claim if gaps.is_complete(staffed) { result.is_empty() } else { result.starts_with("! ") }

  explanations = gaps.find(staffed).map(gap => gap.explain(staffed.session, interpreters))
  explanations.map(line => "! {printf.replace_control_chars(line)}\n").join("")
}

fn change_table(found: [Change]) -> Text {
  if found.is_empty() { "No changes.\n" } else { unicode.format_table(change_rows(found), []) }
}

fn change_rows(found: [Change]) -> List<List<Text>> {
  claim result.size == 1 + found.size
  claim every at, change in found {
    row = result[1 + at]
    row.size == 4
      and row[0] == change.kind.name
      and row[1] == change.place.interpreter
      and row[2] == change.place.seat.booth.code
  }

  var rows: List<List<Text>> = [["Change", "Interpreter", "Booth", "Session"]]
  for change in found {
    seat = change.place.seat
    rows.push([
      change.kind.name,
      change.place.interpreter,
      "{seat.booth}",
      "{seat.session}, {seat.when}",
    ])
  }

  rows
}

fn fee_rows(plan: Plan, interpreters: [Interpreter], commitments: Commitments) -> List<List<Text>> {
  claim result.size == 2 + interpreters.count(person => is_paid(person, plan, commitments))
  claim every person in interpreters {
    if is_paid(person, plan, commitments) {
      fee = fees.fee_of(person, plan, commitments)
      any row in result {
        row.size == 3
          and row[0] == person.name
          and row[1] == "{fee.days}"
          and row[2] == euros(fee.cents)
      }
    }
  }

  claim any total: i128 {
    total == interpreters.sum(person => fees.fee_of(person, plan, commitments).cents)
      and result[result.size - 1][2] == euros(total)
  }

  var rows: List<List<Text>> = [["Interpreter", "Days", "EUR"]], total_cents = i128(0)
  for person in interpreters {
    fee = fees.fee_of(person, plan, commitments)
    if fee.days > 0 { rows.push([person.name, "{fee.days}", euros(fee.cents)]) }
    total_cents += fee.cents
  }

  rows.push(["Total", "", euros(total_cents)])
  rows
}

fn days_without_seats(plan: Plan, interpreters: [Interpreter], commitments: Commitments) -> Text {
  days = fees.bookings_of(plan, interpreters, commitments).filter(day => day.seats.is_empty())
  lines = days.map(day => {
    name = printf.replace_control_chars(day.interpreter)
    "{name} is owed {euros(day.fee.units)} for {day.date}, with no seat.\n"
  })

  lines.join("")
}

fn euros(cents: i128) -> Text { "{cents / 100}.{Int(cents % 100).zero_pad(2)}" }

fn summary(plan: Plan) -> Text {
  var all = List<Route>()
  for staffed in plan.sessions {
    for source in staffed.session.spoken {
      all.extend(staffed.teams.map(team => route(staffed.teams, source, team.language)))
    }
  }

  direct = all.count(found => found is :direct)
  relayed = all.count(found => found is :relay(_))
  uncovered = all.count(found => found is :uncovered)
  "Language pairs: {direct} direct, {relayed} by relay, {uncovered} uncovered.\n"
    + "A * marks a path that depends on one person.\n"
}
