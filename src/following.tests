// What the command prints when a session has moved since it was booked.
import server/scenarios { CommandResult, run_command, write_file }
import ./bookings { Booking }
import ./conference { Interpreter, Price, Session }
import ./expected { Report, direct_session }
import ./fixtures { away, booking, named_session, person, seat }
import ./main { expect_report, hearing, hearing_bookings, hearing_plan, saved_bookings, with_tool }

// The example at another time, and without Zofia's absences.
fn hearing_at(times: Str) -> Text {
  hearing.replace("09:30-13:00", times).replace(`"2027-03-08 15:00-18:00", "2027-03-09"`, "")
}

fn hearing_plan_at(times: Str, changes: Str) -> Text {
  hearing_plan
    .replace("09:30-13:00", times)
    .replace("== Fees", "== Changes ==\n\n{changes}\n\n== Fees")
}

const all_retimed = """
  Change   Interpreter  Booth  Session
  retimed  Inés         es     Witness hearing, 2027-03-08 09:45-13:15
  retimed  Mateo        es     Witness hearing, 2027-03-08 09:45-13:15
  retimed  Emily        en     Witness hearing, 2027-03-08 09:45-13:15
  retimed  Tom          en     Witness hearing, 2027-03-08 09:45-13:15
  """

// A booking with one seat.
fn booked_for(name: Str, fee: Price, session: Str, times: Str, booth: Str = "en") -> Booking {
  booking(name, fee, [seat(named_session(session, times, "es", booth), booth)])
}

test "a team follows its session, and is saved at the new time" with scenarios {
  input = hearing_at("09:45-13:15")
  with_tool(() => {
    write_file("booked.json", hearing_bookings())
    expect run_command("--relay-cost 1000 --booked booked.json --save booked.json -", input: input)
      == CommandResult { stdout: hearing_plan_at("09:45-13:15", all_retimed) }
    expect saved_bookings().count("09:45-13:15") == 4 and not saved_bookings().contains("09:30")
    expect run_command("--relay-cost 1000 --booked booked.json -", input: input)
      == CommandResult { stdout: hearing_plan_at("09:45-13:15", "No changes.") }
  })
}

test "a seat that's kept at a new time is paid and saved at its agreed fee" with scenarios {
  input = hearing_at("09:45-13:15").replace("620", `900, "away": ["2027-03-08 09:00-09:45"]`)
  with_tool(() => {
    write_file("booked.json", hearing_bookings())
    expect run_command("--booked booked.json --save booked.json -", input: input)
      == CommandResult { stdout: hearing_plan_at("09:45-13:15", all_retimed) }
    expect run_command("--booked booked.json -", input: input)
      == CommandResult { stdout: hearing_plan_at("09:45-13:15", "No changes.") }
  })
}

test "a lost seat shows its booked time, while the rest of its team is retimed" with scenarios {
  hearing_part = """
    == Witness hearing, 2027-03-08 09:30-12:00 ==

    Booth  Interpreter  Works from
    es     Inés         en, pl
    es     Mateo        en
    en     Emily        es
    en     Zofia        es, pl

    Spoken  To es    To en
    es      floor    direct
    en      direct   floor
    pl      direct*  direct*
    """
  report = Report {
    sessions: [hearing_part],
    changes: """
      Change     Interpreter  Booth  Session
      withdrawn  Tom          en     Witness hearing, 2027-03-08 09:30-13:00
      retimed    Inés         es     Witness hearing, 2027-03-08 09:30-12:00
      retimed    Mateo        es     Witness hearing, 2027-03-08 09:30-12:00
      retimed    Emily        en     Witness hearing, 2027-03-08 09:30-12:00
      added      Zofia        en     Witness hearing, 2027-03-08 09:30-12:00
      """,
    fees: [
      ("Inés", 1, "700.00"),
      ("Mateo", 1, "550.00"),
      ("Emily", 1, "600.00"),
      ("Zofia", 1, "850.00"),
    ],
    total: "2700.00",
    direct: 4,
  }

  tom = `{"name": "Tom", "understands": ["es"], "speaks": ["en", "es"], "day_fee": 620},`
  with_tool(() => {
    write_file("booked.json", hearing_bookings())
    expect run_command("--booked booked.json -", input: hearing_at("09:30-12:00").replace(tom, ""))
      == CommandResult { stdout: report.text() }
  })
}

test "a session that shares no minute with its booked time loses its seats" with scenarios {
  changes = """
    Change    Interpreter  Booth  Session
    released  Tom          en     Witness hearing, 2027-03-08 09:30-13:00
    released  Emily        en     Witness hearing, 2027-03-08 09:30-13:00
    released  Inés         es     Witness hearing, 2027-03-08 09:30-13:00
    released  Mateo        es     Witness hearing, 2027-03-08 09:30-13:00
    added     Inés         es     Witness hearing, 2027-03-08 13:00-16:30
    added     Mateo        es     Witness hearing, 2027-03-08 13:00-16:30
    added     Emily        en     Witness hearing, 2027-03-08 13:00-16:30
    added     Tom          en     Witness hearing, 2027-03-08 13:00-16:30
    """
  with_tool(() => {
    write_file("booked.json", hearing_bookings())
    expect run_command("--booked booked.json -", input: hearing_at("13:00-16:30"))
      == CommandResult { stdout: hearing_plan_at("13:00-16:30", changes) }
  })
}

test "someone who can make just one of a session's times is owed the booked fee" with scenarios {
  with_tool(() => {
    write_file("booked.json", hearing_bookings())
    input = hearing_at("10:00-13:30")

    away_later = input.replace("620", `999, "away": ["2027-03-08 13:00-14:00"]`)
    released = run_command("--booked booked.json -", input: away_later).stdout
    expect released.contains(
      "released  Tom          en     Witness hearing, 2027-03-08 09:30-13:00"
    )
    expect released.contains("Tom is owed 620.00 for 2027-03-08, with no seat.")

    away_earlier = input.replace("620", `999, "away": ["2027-03-08 09:00-10:00"]`)
    kept = run_command("--booked booked.json -", input: away_earlier).stdout
    expect kept.contains("retimed  Tom          en     Witness hearing, 2027-03-08 10:00-13:30")
    expect kept.contains("Tom             1   620.00")
  })
}

test "only someone who can make neither time has withdrawn from a seat that moved" with scenarios {
  booked = [
    booked_for("Ana", 500, "Hearing", "09:00-13:00"),
    booked_for("Bea", 510, "Hearing", "09:00-13:00"),
    booked_for("Carl", 520, "Hearing", "09:00-13:00"),
    booked_for("Dora", 530, "Hearing", "09:00-13:00", "fr"),
    booked_for("Eva", 540, "Hearing", "09:00-13:00", "fr"),
  ]
  people = [
    person("Ana", "es", "en", 500),
    away(person("Bea", "es", "en", 900), "09:00-10:01"),
    away(person("Carl", "es", "en", 900), "13:00-14:00"),
    away(person("Dora", "es", "fr", 900), "09:00-10:00"),
    away(person("Eva", "es", "en", 900), "09:00-09:30 13:30-14:00"),
  ]
  sessions = [named_session("Hearing", "10:00-14:00", "es", "en", 1)]
  expect_report(sessions, people, booked, Report {
    sessions: [direct_session("Hearing, 2027-03-08 10:00-14:00", "es", "en", ["Ana"])],
    changes: """
      Change     Interpreter  Booth  Session
      withdrawn  Bea          en     Hearing, 2027-03-08 09:00-13:00
      released   Carl         en     Hearing, 2027-03-08 09:00-13:00
      released   Dora         fr     Hearing, 2027-03-08 09:00-13:00
      withdrawn  Eva          fr     Hearing, 2027-03-08 09:00-13:00
      retimed    Ana          en     Hearing, 2027-03-08 10:00-14:00
      """,
    fees: [("Ana", 1, "500.00"), ("Carl", 1, "520.00"), ("Dora", 1, "530.00")],
    total: "1550.00",
    owed: [
      "Carl is owed 520.00 for 2027-03-08, with no seat.",
      "Dora is owed 530.00 for 2027-03-08, with no seat.",
    ],
    direct: 1,
  })
}

// Sessions of one name, which Ada and Ben can both work in.
fn namesakes(name: Str, times: Str) -> List<Session> {
  times.words().map(one => named_session(name, one, "es pl", "en", 1))
}

fn ada_and_ben() -> List<Interpreter> {
  [person("Ada", "es pl", "en", 600), person("Ben", "es pl", "en", 650)]
}

test "a seat follows the session of its name that shares the most minutes with it" with scenarios {
  booked = [
    booked_for("ada", 600, "PLENARY", "11:00-13:00"),
    booked_for("Ben", 650, "plenary", "09:00-11:00"),
  ]
  expect_report(namesakes("Plenary", "09:15-11:15 11:15-13:15"), ada_and_ben(), booked, Report {
    sessions: [
      direct_session("Plenary, 2027-03-08 09:15-11:15", "es pl", "en", ["Ben"]),
      direct_session("Plenary, 2027-03-08 11:15-13:15", "es pl", "en", ["Ada"]),
    ],
    changes: """
      Change   Interpreter  Booth  Session
      retimed  Ben          en     Plenary, 2027-03-08 09:15-11:15
      retimed  Ada          en     Plenary, 2027-03-08 11:15-13:15
      """,
    fees: [("Ada", 1, "600.00"), ("Ben", 1, "650.00")],
    total: "1250.00",
    direct: 4,
  })
}

test "a seat follows the first in the input of two sessions that share as much" with scenarios {
  booked = [booked_for("Ben", 650, "Plenary", "10:00-12:00")]
  expect_report(namesakes("Plenary", "11:00-13:00 09:00-11:00"), ada_and_ben(), booked, Report {
    sessions: [
      direct_session("Plenary, 2027-03-08 11:00-13:00", "es pl", "en", ["Ben"]),
      direct_session("Plenary, 2027-03-08 09:00-11:00", "es pl", "en", ["Ben"]),
    ],
    changes: """
      Change   Interpreter  Booth  Session
      retimed  Ben          en     Plenary, 2027-03-08 11:00-13:00
      added    Ben          en     Plenary, 2027-03-08 09:00-11:00
      """,
    fees: [("Ben", 1, "650.00")],
    total: "650.00",
    direct: 4,
  })
}

test "a seat stays in a session that still has its name and time" with scenarios {
  booked = [booked_for("Ben", 650, "Workshop", "10:00-12:00")]
  expect_report(namesakes("Workshop", "09:00-14:00 10:00-12:00"), ada_and_ben(), booked, Report {
    sessions: [
      direct_session("Workshop, 2027-03-08 09:00-14:00", "es pl", "en", ["Ada"]),
      direct_session("Workshop, 2027-03-08 10:00-12:00", "es pl", "en", ["Ben"]),
    ],
    changes: """
      Change  Interpreter  Booth  Session
      added   Ada          en     Workshop, 2027-03-08 09:00-14:00
      """,
    fees: [("Ada", 1, "600.00"), ("Ben", 1, "650.00")],
    total: "1250.00",
    direct: 4,
  })
}

test "a team keeps its session when another of that name is dropped" with scenarios {
  booked = [
    booked_for("Tom", 620, "Hearing", "12:45-16:00"),
    booked_for("Zoe", 620, "Hearing", "09:00-13:00"),
  ]
  people = [person("Tom", "es", "en", 620), person("Zoe", "es", "en", 620)]
  expect_report([named_session("Hearing", "09:00-13:00", "es", "en", 1)], people, booked, Report {
    sessions: [direct_session("Hearing, 2027-03-08 09:00-13:00", "es", "en", ["Zoe"])],
    changes: """
      Change    Interpreter  Booth  Session
      released  Tom          en     Hearing, 2027-03-08 12:45-16:00
      """,
    fees: [("Tom", 1, "620.00"), ("Zoe", 1, "620.00")],
    total: "1240.00",
    owed: ["Tom is owed 620.00 for 2027-03-08, with no seat."],
    direct: 1,
  })
}

test "when one of two parallel sessions slips, each keeps its team" with scenarios {
  booked = [
    booked_for("Ana", 500, "Workshop", "09:00-11:00"),
    booked_for("Bea", 500, "Workshop", "09:00-11:00"),
    booked_for("Carl", 500, "Workshop", "09:00-12:00"),
    booked_for("Dora", 500, "Workshop", "09:00-12:00"),
  ]
  sessions = ["09:00-12:00", "09:15-11:15"].map(one => named_session("Workshop", one, "es", "en"))
  people = ["Ana", "Bea", "Carl", "Dora"].map(name => person(name, "es", "en", 500))
  expect_report(sessions, people, booked, Report {
    sessions: [
      direct_session("Workshop, 2027-03-08 09:00-12:00", "es", "en", ["Carl", "Dora"]),
      direct_session("Workshop, 2027-03-08 09:15-11:15", "es", "en", ["Ana", "Bea"]),
    ],
    changes: """
      Change   Interpreter  Booth  Session
      retimed  Ana          en     Workshop, 2027-03-08 09:15-11:15
      retimed  Bea          en     Workshop, 2027-03-08 09:15-11:15
      """,
    fees: people.map(one => (one.name, 1, "500.00")),
    total: "2000.00",
    direct: 2,
  })
}

test "when sessions are merged, two seats outweigh one and share a retimed row" with scenarios {
  parts = ["09:00-10:00", "10:00-11:00", "11:00-12:00"]
  seats = parts.map(times => seat(named_session("Plenary", times, "en", "es"), "es"))
  booked = [booking("Ana", 500, [seats[0]]), booking("Carmen", 600, [seats[1], seats[2]])]
  people = [person("Ana", "en", "es", 500), person("Carmen", "en", "es", 600)]
  expect_report([named_session("Plenary", "09:00-12:00", "en", "es", 1)], people, booked, Report {
    sessions: [direct_session("Plenary, 2027-03-08 09:00-12:00", "en", "es", ["Carmen"])],
    changes: """
      Change    Interpreter  Booth  Session
      released  Ana          es     Plenary, 2027-03-08 09:00-10:00
      retimed   Carmen       es     Plenary, 2027-03-08 09:00-12:00
      """,
    fees: [("Ana", 1, "500.00"), ("Carmen", 1, "600.00")],
    total: "1100.00",
    owed: ["Ana is owed 500.00 for 2027-03-08, with no seat."],
    direct: 1,
  })
}
