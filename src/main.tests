// These tests run the real main on a simulated machine.
import json
import server/scenarios { CommandResult, read_file, run_command, write_file }
import ./bookings { Booking }
import ./conference { Conference, Interpreter, Session }
import ./fixtures { booking, named_session, seat }

pub const hearing: Str = embed "../examples/hearing.json"
pub const hearing_plan: Str = embed "../examples/hearing.txt"

pub fn with_tool(scene: fn()) {
  scenarios.run(main, autostart: false, files: [("hearing.json", hearing)], scene)
}

pub fn saved_bookings() -> Text { read_file("booked.json") else panic("nothing was saved") }

// The team of the example, as someone might book it by hand.
pub fn hearing_bookings() -> Text {
  witness = named_session("Witness hearing", "09:30-13:00", "es en pl", "es en")
  bookings.write([
    booking("Tom", 620, [seat(witness, "en")]),
    booking("Emily", 600, [seat(witness, "en")]),
    booking("Inés", 700, [seat(witness, "es")]),
    booking("Mateo", 550, [seat(witness, "es")]),
  ])
}

pub fn run_on(
  sessions: [Session],
  interpreters: [Interpreter],
  options: Str = "",
) -> CommandResult {
  run_command("{options} -", input: json.encode(Conference { sessions, interpreters }))
}

pub fn run_with_bookings(
  sessions: [Session],
  interpreters: [Interpreter],
  booked: [Booking],
) -> CommandResult {
  write_file("booked.json", bookings.write(booked))
  run_on(sessions, interpreters, "--booked booked.json")
}

test "a plan is printed from a file or from standard input" with scenarios {
  with_tool(() => {
    expect run_command("hearing.json") == CommandResult { stdout: hearing_plan }
    expect run_command("-", input: hearing) == CommandResult { stdout: hearing_plan }
  })
}

test "a higher price on relay buys a direct path" with scenarios {
  with_tool(() => {
    stdout = run_command("--relay-cost 300 hearing.json").stdout
    expect stdout.contains("en     Zofia        es, pl\n")
    expect stdout.contains("4 direct, 0 by relay, 0 uncovered")
  })
}

test "someone who works only by relay is shown with the booth that they follow" with scenarios {
  with_tool(() => {
    stdout = run_command(
      "-",
      input: hearing
        .replace(`["es", "en", "pl"]`, `["pl"]`)
        .replace("850", "8500")
        .replace(`["en"], "speaks": ["es"]`, `["pl"], "speaks": ["es"]`),
    ).stdout
    expect stdout.contains("en     Emily        the es booth\n")
    expect stdout.contains("pl      direct  via es\n")
  })
}

test "a plan with gaps is still printed, and exits with 1" with scenarios {
  with_tool(() => {
    result = run_command("-", input: hearing.replace(`"en", "people": 2`, `"en", "people": 4`))
    expect result.exit_code == 1
    expect result.stderr == "booths: the plan has gaps, which are on the lines that start with !\n"
    expect result.stdout.contains("en     EMPTY\n")
    expect result.stdout.contains("pl      direct*  UNCOVERED\n")
    expect result.stdout.contains("! The en booth is empty: it needs 4")
    expect result.stdout.contains("! pl to en is uncovered")
    expect result.stdout.contains("2 direct, 0 by relay, 2 uncovered")
  })
}

test "the largest fees add up exactly" with scenarios {
  with_tool(() => {
    largest = "92233720368547758.07"
    input = hearing.replace("700", largest).replace("600", largest).replace("620", largest)
    expect run_command("--relay-cost {largest} -", input: input).stdout
      .contains(" 184467440737096916.14\n")
  })
}

test "names can't send control characters to the terminal" with scenarios {
  with_tool(() => {
    input = hearing.replace("Witness", `\u001b[2J`).replace("Mateo", `\u001b[2J`)
    result = run_command("-", input: input)
    expect result.exit_code == 0 and not result.stdout.has(0x1b)
  })
}

// The example at another time, and without Zofia's absences.
fn hearing_at(times: Str) -> Text {
  hearing.replace("09:30-13:00", times).replace(`"2027-03-08 15:00-18:00", "2027-03-09"`, "")
}

fn hearing_plan_at(times: Str, changes: Str) -> Text {
  hearing_plan
    .replace("09:30-13:00", times)
    .replace("== Fees", "== Changes ==\n\n{changes}\n\n== Fees")
}

test "a team follows its session, and is saved at the new time" with scenarios {
  changes = """
    Change   Interpreter  Booth  Session
    retimed  Inés         es     Witness hearing, 2027-03-08 09:45-13:15
    retimed  Mateo        es     Witness hearing, 2027-03-08 09:45-13:15
    retimed  Emily        en     Witness hearing, 2027-03-08 09:45-13:15
    retimed  Tom          en     Witness hearing, 2027-03-08 09:45-13:15
    """
  input = hearing_at("09:45-13:15")
  with_tool(() => {
    write_file("booked.json", hearing_bookings())
    expect run_command("--relay-cost 1000 --booked booked.json --save booked.json -", input: input)
      == CommandResult { stdout: hearing_plan_at("09:45-13:15", changes) }
    expect saved_bookings().count("09:45-13:15") == 4 and not saved_bookings().contains("09:30")
    expect run_command("--relay-cost 1000 --booked booked.json -", input: input)
      == CommandResult { stdout: hearing_plan_at("09:45-13:15", "No changes.") }
  })
}

test "a lost seat shows its booked time, while the rest of its team is retimed" with scenarios {
  expected = """
    == Witness hearing, 2027-03-08 09:30-12:00 ==

    Booth  Interpreter  Works from
    es     Inés         en, pl
    es     Mateo        en
    en     Emily        es
    en     Zofia        es, pl

    Spoken  To es    To en
    es      floor    direct
    en      direct   floor
    pl      direct*  direct*

    == Changes ==

    Change     Interpreter  Booth  Session
    withdrawn  Tom          en     Witness hearing, 2027-03-08 09:30-13:00
    retimed    Inés         es     Witness hearing, 2027-03-08 09:30-12:00
    retimed    Mateo        es     Witness hearing, 2027-03-08 09:30-12:00
    retimed    Emily        en     Witness hearing, 2027-03-08 09:30-12:00
    added      Zofia        en     Witness hearing, 2027-03-08 09:30-12:00

    == Fees ==

    Interpreter  Days      EUR
    Inés            1   700.00
    Mateo           1   550.00
    Emily           1   600.00
    Zofia           1   850.00
    Total              2700.00

    Language pairs: 4 direct, 0 by relay, 0 uncovered.
    A * marks a path that depends on one person.

    """
  tom = `{"name": "Tom", "understands": ["es"], "speaks": ["en", "es"], "day_fee": 620},`
  with_tool(() => {
    write_file("booked.json", hearing_bookings())
    expect run_command("--booked booked.json -", input: hearing_at("09:30-12:00").replace(tom, ""))
      == CommandResult { stdout: expected }
  })
}

test "a session that shares no minute with its booked time loses its seats" with scenarios {
  changes = """
    Change    Interpreter  Booth  Session
    released  Tom          en     Witness hearing, 2027-03-08 09:30-13:00
    released  Emily        en     Witness hearing, 2027-03-08 09:30-13:00
    released  Inés         es     Witness hearing, 2027-03-08 09:30-13:00
    released  Mateo        es     Witness hearing, 2027-03-08 09:30-13:00
    added     Inés         es     Witness hearing, 2027-03-08 13:00-16:30
    added     Mateo        es     Witness hearing, 2027-03-08 13:00-16:30
    added     Emily        en     Witness hearing, 2027-03-08 13:00-16:30
    added     Tom          en     Witness hearing, 2027-03-08 13:00-16:30
    """
  with_tool(() => {
    write_file("booked.json", hearing_bookings())
    expect run_command("--booked booked.json -", input: hearing_at("13:00-16:30"))
      == CommandResult { stdout: hearing_plan_at("13:00-16:30", changes) }
  })
}

test "a kept seat is paid and saved at its agreed fee" with scenarios {
  changes = """
    Change   Interpreter  Booth  Session
    retimed  Inés         es     Witness hearing, 2027-03-08 09:45-13:15
    retimed  Mateo        es     Witness hearing, 2027-03-08 09:45-13:15
    retimed  Emily        en     Witness hearing, 2027-03-08 09:45-13:15
    retimed  Tom          en     Witness hearing, 2027-03-08 09:45-13:15
    """
  input = hearing_at("09:45-13:15").replace("620", `900, "away": ["2027-03-08 09:00-09:45"]`)
  with_tool(() => {
    write_file("booked.json", hearing_bookings())
    expect run_command("--booked booked.json --save booked.json -", input: input)
      == CommandResult { stdout: hearing_plan_at("09:45-13:15", changes) }
    expect run_command("--booked booked.json -", input: input)
      == CommandResult { stdout: hearing_plan_at("09:45-13:15", "No changes.") }
  })
}

test "only someone who can make neither time has withdrawn from a seat that moved" with scenarios {
  written = `
    {"bookings": [
      {"interpreter": "Ana", "date": "2027-03-08", "fee": 500, "seats": [
        {"session": "Hearing", "when": "2027-03-08 09:00-13:00", "booth": "en"}]},
      {"interpreter": "Bea", "date": "2027-03-08", "fee": 510, "seats": [
        {"session": "Hearing", "when": "2027-03-08 09:00-13:00", "booth": "en"}]},
      {"interpreter": "Carl", "date": "2027-03-08", "fee": 520, "seats": [
        {"session": "Hearing", "when": "2027-03-08 09:00-13:00", "booth": "en"}]},
      {"interpreter": "Dora", "date": "2027-03-08", "fee": 530, "seats": [
        {"session": "Hearing", "when": "2027-03-08 09:00-13:00", "booth": "fr"}]},
      {"interpreter": "Eva", "date": "2027-03-08", "fee": 540, "seats": [
        {"session": "Hearing", "when": "2027-03-08 09:00-13:00", "booth": "fr"}]}]}
    `
  input = `
    {"sessions": [
      {"name": "Hearing", "when": "2027-03-08 10:00-14:00", "spoken": ["es"],
       "booths": [{"language": "en", "people": 1}]}],
     "interpreters": [
      {"name": "Ana", "understands": ["es"], "speaks": ["en"], "day_fee": 500},
      {"name": "Bea", "understands": ["es"], "speaks": ["en"], "day_fee": 900,
       "away": ["2027-03-08 09:00-10:01"]},
      {"name": "Carl", "understands": ["es"], "speaks": ["en"], "day_fee": 900,
       "away": ["2027-03-08 13:00-14:00"]},
      {"name": "Dora", "understands": ["es"], "speaks": ["fr"], "day_fee": 900,
       "away": ["2027-03-08 09:00-10:00"]},
      {"name": "Eva", "understands": ["es"], "speaks": ["en"], "day_fee": 900,
       "away": ["2027-03-08 09:00-09:30", "2027-03-08 13:30-14:00"]}]}
    `
  expected = """
    == Hearing, 2027-03-08 10:00-14:00 ==

    Booth  Interpreter  Works from
    en     Ana          es

    Spoken  To en
    es      direct*

    == Changes ==

    Change     Interpreter  Booth  Session
    withdrawn  Bea          en     Hearing, 2027-03-08 09:00-13:00
    released   Carl         en     Hearing, 2027-03-08 09:00-13:00
    released   Dora         fr     Hearing, 2027-03-08 09:00-13:00
    withdrawn  Eva          fr     Hearing, 2027-03-08 09:00-13:00
    retimed    Ana          en     Hearing, 2027-03-08 10:00-14:00

    == Fees ==

    Interpreter  Days      EUR
    Ana             1   500.00
    Carl            1   520.00
    Dora            1   530.00
    Total              1550.00

    Carl is owed 520.00 for 2027-03-08, with no seat.
    Dora is owed 530.00 for 2027-03-08, with no seat.

    Language pairs: 1 direct, 0 by relay, 0 uncovered.
    A * marks a path that depends on one person.

    """
  with_tool(() => {
    write_file("booked.json", written)
    expect run_command("--booked booked.json -", input: input) == CommandResult { stdout: expected }
  })
}

test "someone who can make just one of a session's times is owed the booked fee" with scenarios {
  with_tool(() => {
    write_file("booked.json", hearing_bookings())
    input = hearing_at("10:00-13:30")

    away_later = input.replace("620", `999, "away": ["2027-03-08 13:00-14:00"]`)
    released = run_command("--booked booked.json -", input: away_later).stdout
    expect released.contains(
      "released  Tom          en     Witness hearing, 2027-03-08 09:30-13:00"
    )
    expect released.contains("Tom is owed 620.00 for 2027-03-08, with no seat.")

    away_earlier = input.replace("620", `999, "away": ["2027-03-08 09:00-10:00"]`)
    kept = run_command("--booked booked.json -", input: away_earlier).stdout
    expect kept.contains("retimed  Tom          en     Witness hearing, 2027-03-08 10:00-13:30")
    expect kept.contains("Tom             1   620.00")
  })
}

// Two sessions of one name, which Ada and Ben can both work in.
fn namesakes(name: Str, first_times: Str, second_times: Str) -> Text {
  input = `
    {"sessions": [
      {"name": "NAME", "when": "2027-03-08 FIRST", "spoken": ["es", "pl"],
       "booths": [{"language": "en", "people": 1}]},
      {"name": "NAME", "when": "2027-03-08 SECOND", "spoken": ["es", "pl"],
       "booths": [{"language": "en", "people": 1}]}],
     "interpreters": [
      {"name": "Ada", "understands": ["es", "pl"], "speaks": ["en"], "day_fee": 600},
      {"name": "Ben", "understands": ["es", "pl"], "speaks": ["en"], "day_fee": 650}]}
    `
  input.replace("NAME", name).replace("FIRST", first_times).replace("SECOND", second_times)
}

test "a seat follows the session of its name that shares the most minutes with it" with scenarios {
  written = `
    {"bookings": [
      {"interpreter": "ada", "date": "2027-03-08", "fee": 600, "seats": [
        {"session": "PLENARY", "when": "2027-03-08 11:00-13:00", "booth": "en"}]},
      {"interpreter": "Ben", "date": "2027-03-08", "fee": 650, "seats": [
        {"session": "plenary", "when": "2027-03-08 09:00-11:00", "booth": "en"}]}]}
    `
  input = namesakes("Plenary", "09:15-11:15", "11:15-13:15")
  expected = """
    == Plenary, 2027-03-08 09:15-11:15 ==

    Booth  Interpreter  Works from
    en     Ben          es, pl

    Spoken  To en
    es      direct*
    pl      direct*

    == Plenary, 2027-03-08 11:15-13:15 ==

    Booth  Interpreter  Works from
    en     Ada          es, pl

    Spoken  To en
    es      direct*
    pl      direct*

    == Changes ==

    Change   Interpreter  Booth  Session
    retimed  Ben          en     Plenary, 2027-03-08 09:15-11:15
    retimed  Ada          en     Plenary, 2027-03-08 11:15-13:15

    == Fees ==

    Interpreter  Days      EUR
    Ada             1   600.00
    Ben             1   650.00
    Total              1250.00

    Language pairs: 4 direct, 0 by relay, 0 uncovered.
    A * marks a path that depends on one person.

    """
  with_tool(() => {
    write_file("booked.json", written)
    expect run_command("--booked booked.json -", input: input) == CommandResult { stdout: expected }
  })
}

test "on a tie, it follows the first in the input" with scenarios {
  written = `
    {"bookings": [
      {"interpreter": "Ben", "date": "2027-03-08", "fee": 650, "seats": [
        {"session": "Plenary", "when": "2027-03-08 10:00-12:00", "booth": "en"}]}]}
    `
  input = namesakes("Plenary", "11:00-13:00", "09:00-11:00")
  expected = """
    == Plenary, 2027-03-08 11:00-13:00 ==

    Booth  Interpreter  Works from
    en     Ben          es, pl

    Spoken  To en
    es      direct*
    pl      direct*

    == Plenary, 2027-03-08 09:00-11:00 ==

    Booth  Interpreter  Works from
    en     Ben          es, pl

    Spoken  To en
    es      direct*
    pl      direct*

    == Changes ==

    Change   Interpreter  Booth  Session
    retimed  Ben          en     Plenary, 2027-03-08 11:00-13:00
    added    Ben          en     Plenary, 2027-03-08 09:00-11:00

    == Fees ==

    Interpreter  Days     EUR
    Ben             1  650.00
    Total              650.00

    Language pairs: 4 direct, 0 by relay, 0 uncovered.
    A * marks a path that depends on one person.

    """
  with_tool(() => {
    write_file("booked.json", written)
    expect run_command("--booked booked.json -", input: input) == CommandResult { stdout: expected }
  })
}

test "it stays in a session that still has its name and time" with scenarios {
  written = `
    {"bookings": [
      {"interpreter": "Ben", "date": "2027-03-08", "fee": 650, "seats": [
        {"session": "Workshop", "when": "2027-03-08 10:00-12:00", "booth": "en"}]}]}
    `
  input = namesakes("Workshop", "09:00-14:00", "10:00-12:00")
  expected = """
    == Workshop, 2027-03-08 09:00-14:00 ==

    Booth  Interpreter  Works from
    en     Ada          es, pl

    Spoken  To en
    es      direct*
    pl      direct*

    == Workshop, 2027-03-08 10:00-12:00 ==

    Booth  Interpreter  Works from
    en     Ben          es, pl

    Spoken  To en
    es      direct*
    pl      direct*

    == Changes ==

    Change  Interpreter  Booth  Session
    added   Ada          en     Workshop, 2027-03-08 09:00-14:00

    == Fees ==

    Interpreter  Days      EUR
    Ada             1   600.00
    Ben             1   650.00
    Total              1250.00

    Language pairs: 4 direct, 0 by relay, 0 uncovered.
    A * marks a path that depends on one person.

    """
  with_tool(() => {
    write_file("booked.json", written)
    expect run_command("--booked booked.json -", input: input) == CommandResult { stdout: expected }
  })
}

test "a team keeps its session when another of that name is dropped" with scenarios {
  written = `
    {"bookings": [
      {"interpreter": "Tom", "date": "2027-03-08", "fee": 620, "seats": [
        {"session": "Hearing", "when": "2027-03-08 12:45-16:00", "booth": "en"}]},
      {"interpreter": "Zoe", "date": "2027-03-08", "fee": 620, "seats": [
        {"session": "Hearing", "when": "2027-03-08 09:00-13:00", "booth": "en"}]}]}
    `
  input = `
    {"sessions": [
      {"name": "Hearing", "when": "2027-03-08 09:00-13:00", "spoken": ["es"],
       "booths": [{"language": "en", "people": 1}]}],
     "interpreters": [
      {"name": "Tom", "understands": ["es"], "speaks": ["en"], "day_fee": 620},
      {"name": "Zoe", "understands": ["es"], "speaks": ["en"], "day_fee": 620}]}
    `
  expected = """
    == Hearing, 2027-03-08 09:00-13:00 ==

    Booth  Interpreter  Works from
    en     Zoe          es

    Spoken  To en
    es      direct*

    == Changes ==

    Change    Interpreter  Booth  Session
    released  Tom          en     Hearing, 2027-03-08 12:45-16:00

    == Fees ==

    Interpreter  Days      EUR
    Tom             1   620.00
    Zoe             1   620.00
    Total              1240.00

    Tom is owed 620.00 for 2027-03-08, with no seat.

    Language pairs: 1 direct, 0 by relay, 0 uncovered.
    A * marks a path that depends on one person.

    """
  with_tool(() => {
    write_file("booked.json", written)
    expect run_command("--booked booked.json -", input: input) == CommandResult { stdout: expected }
  })
}

test "when one of two parallel sessions slips, each keeps its team" with scenarios {
  written = `
    {"bookings": [
      {"interpreter": "Ana", "date": "2027-03-08", "fee": 500, "seats": [
        {"session": "Workshop", "when": "2027-03-08 09:00-11:00", "booth": "en"}]},
      {"interpreter": "Bea", "date": "2027-03-08", "fee": 500, "seats": [
        {"session": "Workshop", "when": "2027-03-08 09:00-11:00", "booth": "en"}]},
      {"interpreter": "Carl", "date": "2027-03-08", "fee": 500, "seats": [
        {"session": "Workshop", "when": "2027-03-08 09:00-12:00", "booth": "en"}]},
      {"interpreter": "Dora", "date": "2027-03-08", "fee": 500, "seats": [
        {"session": "Workshop", "when": "2027-03-08 09:00-12:00", "booth": "en"}]}]}
    `
  input = `
    {"sessions": [
      {"name": "Workshop", "when": "2027-03-08 09:00-12:00", "spoken": ["es"],
       "booths": [{"language": "en", "people": 2}]},
      {"name": "Workshop", "when": "2027-03-08 09:15-11:15", "spoken": ["es"],
       "booths": [{"language": "en", "people": 2}]}],
     "interpreters": [
      {"name": "Ana", "understands": ["es"], "speaks": ["en"], "day_fee": 500},
      {"name": "Bea", "understands": ["es"], "speaks": ["en"], "day_fee": 500},
      {"name": "Carl", "understands": ["es"], "speaks": ["en"], "day_fee": 500},
      {"name": "Dora", "understands": ["es"], "speaks": ["en"], "day_fee": 500}]}
    `
  expected = """
    == Workshop, 2027-03-08 09:00-12:00 ==

    Booth  Interpreter  Works from
    en     Carl         es
    en     Dora         es

    Spoken  To en
    es      direct

    == Workshop, 2027-03-08 09:15-11:15 ==

    Booth  Interpreter  Works from
    en     Ana          es
    en     Bea          es

    Spoken  To en
    es      direct

    == Changes ==

    Change   Interpreter  Booth  Session
    retimed  Ana          en     Workshop, 2027-03-08 09:15-11:15
    retimed  Bea          en     Workshop, 2027-03-08 09:15-11:15

    == Fees ==

    Interpreter  Days      EUR
    Ana             1   500.00
    Bea             1   500.00
    Carl            1   500.00
    Dora            1   500.00
    Total              2000.00

    Language pairs: 2 direct, 0 by relay, 0 uncovered.
    A * marks a path that depends on one person.

    """
  with_tool(() => {
    write_file("booked.json", written)
    expect run_command("--booked booked.json -", input: input) == CommandResult { stdout: expected }
  })
}
