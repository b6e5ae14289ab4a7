// These tests run the real main on a simulated machine. This file has those of a fresh plan, and
// the helpers for the rest, which are in refusing.tests, saving.tests, replanning.tests and
// following.tests.
import json
import server/scenarios { CommandResult, read_file, run_command, write_file }
import ./bookings { Booking }
import ./conference { Conference, Interpreter, Session }
import ./expected { Report, direct_session }
import ./fixtures { booking, named_session, period, person, seat }

pub const hearing: Str = embed "../examples/hearing.json"
pub const hearing_plan: Str = embed "../examples/hearing.txt"

pub fn with_tool(scene: fn()) {
  scenarios.run(main, autostart: false, files: [("hearing.json", hearing)], scene)
}

pub fn saved_bookings() -> Text { read_file("booked.json") else panic("nothing was saved") }

// The team of the example, as someone might book it by hand.
pub fn hearing_bookings() -> Text {
  witness = named_session("Witness hearing", "09:30-13:00", "es en pl", "es en")
  bookings.write([
    booking("Tom", 620, [seat(witness, "en")]),
    booking("Emily", 600, [seat(witness, "en")]),
    booking("Inés", 700, [seat(witness, "es")]),
    booking("Mateo", 550, [seat(witness, "es")]),
  ])
}

pub fn run_on(
  sessions: [Session],
  interpreters: [Interpreter],
  options: Str = "",
) -> CommandResult {
  run_command("{options} -", input: json.encode(Conference { sessions, interpreters }))
}

pub fn run_with_bookings(
  sessions: [Session],
  interpreters: [Interpreter],
  booked: [Booking],
) -> CommandResult {
  write_file("booked.json", bookings.write(booked))
  run_on(sessions, interpreters, "--booked booked.json")
}

// Planning again from `booked` prints just this report, and exits with 0.
pub fn expect_report(
  sessions: [Session],
  interpreters: [Interpreter],
  booked: [Booking],
  report: Report,
) {
  with_tool(() => {
    expect run_with_bookings(sessions, interpreters, booked)
      == CommandResult { stdout: report.text() }
  })
}

test "a plan is printed from a file or from standard input" with scenarios {
  with_tool(() => {
    expect run_command("hearing.json") == CommandResult { stdout: hearing_plan }
    expect run_command("-", input: hearing) == CommandResult { stdout: hearing_plan }
  })
}

test "a higher price on relay buys a direct path" with scenarios {
  with_tool(() => {
    stdout = run_command("--relay-cost 300 hearing.json").stdout
    expect stdout.contains("en     Zofia        es, pl\n")
    expect stdout.contains("4 direct, 0 by relay, 0 uncovered")
  })
}

test "a relay is avoided for a cost of up to --relay-cost each use, to the cent" with scenarios {
  sessions = [named_session("Hearing", "09:30-13:00", "pl", "es en", 1)]
  people = [
    person("Inés", "pl", "es", 700),
    person("Emily", "es", "en", 600),
    person("Zofia", "pl", "en", 850.5),
  ]
  with_zofia = """
    == Hearing, 2027-03-08 09:30-13:00 ==

    Booth  Interpreter  Works from
    es     Inés         pl
    en     Zofia        pl

    Spoken  To es    To en
    pl      direct*  direct*
    """
  with_emily = """
    == Hearing, 2027-03-08 09:30-13:00 ==

    Booth  Interpreter  Works from
    es     Inés         pl
    en     Emily        the es booth

    Spoken  To es    To en
    pl      direct*  via es*
    """
  direct = Report {
    sessions: [with_zofia],
    fees: [("Inés", 1, "700.00"), ("Zofia", 1, "850.50")],
    total: "1550.50",
    direct: 2,
  }

  relayed = Report {
    sessions: [with_emily],
    fees: [("Inés", 1, "700.00"), ("Emily", 1, "600.00")],
    total: "1300.00",
    direct: 1,
    relayed: 1,
  }

  // Emily saves 250.50, but brings two uses of relay: her pair and her seat.
  with_tool(() => {
    expect run_on(sessions, people, "--relay-cost 125.25")
      == CommandResult { stdout: direct.text() }
    expect run_on(sessions, people, "--relay-cost 125.24")
      == CommandResult { stdout: relayed.text() }
  })
}

test "someone who works only by relay is shown with the booth that they follow" with scenarios {
  with_tool(() => {
    stdout = run_command(
      "-",
      input: hearing
        .replace(`["es", "en", "pl"]`, `["pl"]`)
        .replace("850", "8500")
        .replace(`["en"], "speaks": ["es"]`, `["pl"], "speaks": ["es"]`),
    ).stdout
    expect stdout.contains("en     Emily        the es booth\n")
    expect stdout.contains("pl      direct  via es\n")
  })
}

test "a plan with gaps is still printed, and exits with 1" with scenarios {
  with_tool(() => {
    result = run_command("-", input: hearing.replace(`"en", "people": 2`, `"en", "people": 4`))
    expect result.exit_code == 1
    expect result.stderr == "booths: the plan has gaps, which are on the lines that start with !\n"
    expect result.stdout.contains("en     EMPTY\n")
    expect result.stdout.contains("pl      direct*  UNCOVERED\n")
    expect result.stdout.contains("! The en booth is empty: it needs 4")
    expect result.stdout.contains("! pl to en is uncovered")
    expect result.stdout.contains("2 direct, 0 by relay, 2 uncovered")
  })
}

test "a pair that would need two relays is uncovered" with scenarios {
  sessions = [named_session("Hearing", "09:00-13:00", "pl fr", "es en de", 1)]
  people = [
    person("Ana", "pl fr", "es", 600),
    person("Emily", "es", "en", 500),
    person("Dirk", "en fr", "de", 550),
  ]
  hearing_part = """
    == Hearing, 2027-03-08 09:00-13:00 ==

    Booth  Interpreter  Works from
    es     Ana          pl, fr
    en     Emily        the es booth
    de     Dirk         fr

    Spoken  To es    To en    To de
    pl      direct*  via es*  UNCOVERED
    fr      direct*  via es*  direct*

    ! pl to de is uncovered: the available people have no path with at most one relay.
    """
  report = Report {
    sessions: [hearing_part],
    fees: [("Ana", 1, "600.00"), ("Emily", 1, "500.00"), ("Dirk", 1, "550.00")],
    total: "1650.00",
    direct: 3,
    relayed: 2,
    uncovered: 1,
  }

  with_tool(() => {
    result = run_on(sessions, people)
    expect result.exit_code == 1 and result.stdout == report.text()
  })
}

test "one minute of overlap or absence keeps someone out, but sessions may touch" with scenarios {
  sessions = [
    named_session("Opening", "09:00-11:00", "en", "es", 1),
    named_session("Panel", "11:00-13:01", "en fr", "es", 1),
    named_session("Dinner", "13:00-24:00", "de", "es", 1),
    Session { ..named_session("Visit", "00:00-24:00", "en", "es", 1), when: period("2027-03-09") },
  ]
  people = [
    person("Ana", "en fr de", "es", 700.25),
    person("Blas", "de", "es", 400),
    Interpreter { ..person("Carmen", "en", "es", 300), away: [period("2027-03-09 23:59-24:00")] },
  ]
  report = Report {
    sessions: [
      direct_session("Opening, 2027-03-08 09:00-11:00", "en", "es", ["Ana"]),
      direct_session("Panel, 2027-03-08 11:00-13:01", "en fr", "es", ["Ana"]),
      direct_session("Dinner, 2027-03-08 13:00-24:00", "de", "es", ["Blas"]),
      direct_session("Visit, 2027-03-09", "en", "es", ["Ana"]),
    ],
    fees: [("Ana", 2, "1400.50"), ("Blas", 1, "400.00")],
    total: "1800.50",
    direct: 5,
  }

  with_tool(() => {
    expect run_on(sessions, people) == CommandResult { stdout: report.text() }
  })
}

test "the largest fees add up exactly" with scenarios {
  with_tool(() => {
    largest = "92233720368547758.07"
    input = hearing.replace("700", largest).replace("600", largest).replace("620", largest)
    expect run_command("--relay-cost {largest} -", input: input).stdout
      .contains(" 184467440737096916.14\n")
  })
}

test "names can't send control characters to the terminal" with scenarios {
  with_tool(() => {
    input = hearing.replace("Witness", `\u001b[2J`).replace("Mateo", `\u001b[2J`)
    result = run_command("-", input: input)
    expect result.exit_code == 0 and not result.stdout.has(0x1b)
  })
}
