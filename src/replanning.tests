// What the command prints with --booked: the changes, and the days that are owed.
import server/scenarios { CommandResult, run_command, write_file }
import ./conference { Interpreter, Session }
import ./expected { Report, direct_session }
import ./fixtures { away, booking, named_session, period, person, seat }
import ./main { expect_report, hearing, hearing_plan, run_on, run_with_bookings, with_tool }

test "the changes come just before the fees" with scenarios {
  with_tool(() => {
    _ = run_command("--save booked.json hearing.json")
    expect run_command("--booked booked.json hearing.json").stdout
      == hearing_plan.replace("== Fees", "== Changes ==\n\nNo changes.\n\n== Fees")

    changes = """
      == Changes ==

      Change     Interpreter  Booth  Session
      withdrawn  Tom          en     Witness hearing, 2027-03-08 09:30-13:00
      added      Tim          en     Witness hearing, 2027-03-08 09:30-13:00

      == Fees
      """
    expect run_command("--booked booked.json -", input: hearing.replace("Tom", "Tim"))
      == CommandResult { stdout: hearing_plan.replace("Tom", "Tim").replace("== Fees", changes) }
  })
}

test "booked names match in any case, spacing or punctuation, but accents count" with scenarios {
  cross = named_session("Cross-examination", "09:00-13:00", "es", "en")
  booked = [
    booking("MARY  O’Neil", 620, [seat(Session { ..cross, name: "Cross–examination" }, "EN")]),
    booking("Ines", 600, [seat(cross, "en")]),
  ]
  people = [
    person("Mary O'Neil", "es", "en", 700),
    person("Inés", "es", "en", 650),
    person("Ben", "es", "en", 400),
  ]
  title = "Cross-examination, 2027-03-08 09:00-13:00"
  expect_report([cross], people, booked, Report {
    sessions: [direct_session(title, "es", "en", ["Mary O'Neil", "Ben"])],
    changes: """
      Change     Interpreter  Booth  Session
      withdrawn  Ines         en     Cross-examination, 2027-03-08 09:00-13:00
      added      Ben          en     Cross-examination, 2027-03-08 09:00-13:00
      """,
    fees: [("Mary O'Neil", 1, "620.00"), ("Ben", 1, "400.00")],
    total: "1020.00",
    direct: 1,
  })
}

test "names in the bookings can't send control characters to the terminal" with scenarios {
  with_tool(() => {
    input = hearing.replace("Witness", `\u001b[2J`).replace("Mateo", `\u001b[2J`)
    _ = run_command("--save booked.json -", input: input)
    result = run_command("--booked booked.json -", input: input.replace("03-08 09", "03-07 09"))
    expect result.stdout.contains("[2J is owed 550.00") and not result.stdout.has(0x1b)
  })
}

test "someone cancels, and then a session is dropped" with scenarios {
  witness = named_session("Witness hearing", "09:30-13:00", "es en pl", "es en")
  ruling = Session {
    ..named_session("Ruling", "10:00-12:00", "es", "en", 1),
    when: period("2027-03-09 10:00-12:00"),
  }

  ines = person("Inés", "en pl", "es", 700)
  mateo = person("Mateo", "en", "es", 550)
  emily = person("Emily", "es", "en", 600)
  tom = person("Tom", "es", "en", 620)
  pilar = person("Pilar", "en", "es", 580)

  // The hearing has the same team as in the example.
  with_mateo = hearing_plan.cut_text("\n\n== Fees").0
  with_pilar = with_mateo.replace("Mateo", "Pilar")
  ruling_part = direct_session("Ruling, 2027-03-09 10:00-12:00", "es", "en", ["Emily"])
  first = Report {
    sessions: [with_mateo, ruling_part],
    fees: [
      ("Inés", 1, "700.00"),
      ("Mateo", 1, "550.00"),
      ("Emily", 2, "1200.00"),
      ("Tom", 1, "620.00"),
    ],
    total: "3070.00",
    direct: 4,
    relayed: 1,
  }

  // Mateo is away, Emily's fee has gone up, and Ben would be cheaper than her.
  later_people = [
    ines,
    away(mateo, "00:00-24:00"),
    Interpreter { ..emily, day_fee: 650 },
    tom,
    pilar,
    person("Ben", "es pl", "en", 400),
  ]
  cancelled = Report {
    ..first,
    sessions: [with_pilar, ruling_part],
    changes: """
      Change     Interpreter  Booth  Session
      withdrawn  Mateo        es     Witness hearing, 2027-03-08 09:30-13:00
      added      Pilar        es     Witness hearing, 2027-03-08 09:30-13:00
      """,
    fees: [
      ("Inés", 1, "700.00"),
      ("Emily", 2, "1200.00"),
      ("Tom", 1, "620.00"),
      ("Pilar", 1, "580.00"),
    ],
    total: "3100.00",
  }

  dropped = Report {
    ..cancelled,
    sessions: [with_pilar],
    changes: """
      Change    Interpreter  Booth  Session
      released  Emily        en     Ruling, 2027-03-09 10:00-12:00
      """,
    owed: ["Emily is owed 600.00 for 2027-03-09, with no seat."],
    direct: 3,
  }

  with_tool(() => {
    again = "--booked booked.json --save booked.json"
    expect run_on([witness, ruling], [ines, mateo, emily, tom, pilar], "--save booked.json")
      == CommandResult { stdout: first.text() }
    expect run_on([witness, ruling], later_people, again)
      == CommandResult { stdout: cancelled.text() }
    expect run_on([witness], later_people, again) == CommandResult { stdout: dropped.text() }
    expect run_on([witness], later_people, "--booked booked.json")
      == CommandResult { stdout: Report { ..dropped, changes: "No changes." }.text() }
  })
}

test "a booked person is moved to close a gap" with scenarios {
  room_a = named_session("Room A", "09:30-13:00", "en pl", "es")
  room_b = named_session("Room B", "09:30-13:00", "en", "es")
  booked = [
    booking("Inés", 700, [seat(room_a, "es")]),
    booking("Mateo", 550, [seat(room_a, "es")]),
    booking("olga", 750, [seat(Session { ..room_b, name: "ROOM B" }, "ES")]),
    booking("PILAR", 580, [seat(Session { ..room_b, name: "room b" }, "es")]),
  ]
  people = [
    person("Mateo", "en", "es", 550),
    person("Olga", "en pl", "es", 750),
    person("Pilar", "en", "es", 580),
    person("Raúl", "en", "es", 640),
    person("Sara", "en", "es", 660),
  ]
  room_a_part = """
    == Room A, 2027-03-08 09:30-13:00 ==

    Booth  Interpreter  Works from
    es     Mateo        en
    es     Olga         en, pl

    Spoken  To es
    en      direct
    pl      direct*
    """
  report = Report {
    sessions: [
      room_a_part,
      direct_session("Room B, 2027-03-08 09:30-13:00", "en", "es", ["Pilar", "Raúl"]),
    ],
    changes: """
      Change     Interpreter  Booth  Session
      withdrawn  Inés         es     Room A, 2027-03-08 09:30-13:00
      released   olga         es     ROOM B, 2027-03-08 09:30-13:00
      added      Olga         es     Room A, 2027-03-08 09:30-13:00
      added      Raúl         es     Room B, 2027-03-08 09:30-13:00
      """,
    fees: [
      ("Mateo", 1, "550.00"),
      ("Olga", 1, "750.00"),
      ("Pilar", 1, "580.00"),
      ("Raúl", 1, "640.00"),
    ],
    total: "2520.00",
    direct: 3,
  }

  expect_report([room_a, room_b], people, booked, report)
}

test "an owed day is paid, listed and saved, though it has no seat" with scenarios {
  with_tool(() => {
    written = `
      {"bookings": [
        {"interpreter": "zofia", "date": "2027-03-10", "fee": 0.05, "seats": []},
        {"interpreter": "Gone", "date": "2027-03-10", "fee": 900, "seats": []},
        {"interpreter": "Zofia", "date": "2026-12-31", "fee": 800, "seats": []},
        {"interpreter": "Tom", "date": "2027-03-09", "fee": 500, "seats": []}]}
      `
    write_file("booked.json", written)
    expected = """
      Tom             2  1120.00
      Zofia           2   800.05
      Total              3770.05

      Tom is owed 500.00 for 2027-03-09, with no seat.
      Zofia is owed 800.00 for 2026-12-31, with no seat.
      Zofia is owed 0.05 for 2027-03-10, with no seat.

      Language pairs:
      """
    for _ in 0..3 {
      result = run_command("--booked booked.json --save booked.json hearing.json")
      expect result.exit_code == 0 and result.stdout.contains(expected)
    }
  })
}

test "a day is owed unless the person has withdrawn from all of its seats" with scenarios {
  var morning = named_session("Hearing", "09:30-13:00", "pl", "es fr")
  morning.booths[1].people = 1
  closing = named_session("Closing", "15:00-18:00", "es", "en", 1)
  briefing = named_session("Briefing", "09:00-10:00", "es", "fr")
  booked = [
    booking("Inés", 700, [seat(morning, "es")]),
    booking("Olga", 750, [seat(morning, "es")]),
    booking("Luc", 590.5, [seat(morning, "fr")]),
    booking("Tom", 620, [seat(briefing, "fr"), seat(closing, "fr")]),
  ]
  people = [
    person("Inés", "pl", "es", 700),
    away(person("Olga", "pl", "es", 750), "09:30-13:00"),
    person("Luc", "es", "fr en", 610),
    person("Ben", "es", "en", 400),
    away(person("Tom", "es", "fr", 620), "09:30-13:00"),
  ]
  morning_part = """
    == Hearing, 2027-03-08 09:30-13:00 ==

    Booth  Interpreter  Works from
    es     EMPTY
    fr     EMPTY

    Spoken  To es      To fr
    pl      UNCOVERED  UNCOVERED

    ! The es booth is empty: it needs 2, and there are too few who work into es (1 available).
    ! pl to es is uncovered: some available people have a path, but they couldn't be seated.
    ! The fr booth is empty: it needs 1, and too few of the 1 available are free and can follow the session.
    ! pl to fr is uncovered: some available people have a path, but they couldn't be seated.
    """
  report = Report {
    sessions: [
      morning_part,
      direct_session("Closing, 2027-03-08 15:00-18:00", "es", "en", ["Luc"]),
    ],
    changes: """
      Change     Interpreter  Booth  Session
      released   Inés         es     Hearing, 2027-03-08 09:30-13:00
      withdrawn  Olga         es     Hearing, 2027-03-08 09:30-13:00
      released   Luc          fr     Hearing, 2027-03-08 09:30-13:00
      withdrawn  Tom          fr     Briefing, 2027-03-08 09:00-10:00
      released   Tom          fr     Closing, 2027-03-08 15:00-18:00
      added      Luc          en     Closing, 2027-03-08 15:00-18:00
      """,
    fees: [("Inés", 1, "700.00"), ("Luc", 1, "590.50"), ("Tom", 1, "620.00")],
    total: "1910.50",
    owed: [
      "Inés is owed 700.00 for 2027-03-08, with no seat.",
      "Tom is owed 620.00 for 2027-03-08, with no seat.",
    ],
    direct: 1,
    uncovered: 2,
  }

  with_tool(() => {
    result = run_with_bookings([morning, closing], people, booked)
    expect result.exit_code == 1 and result.stdout == report.text()
  })
}

test "work on a lapsed day is paid at day_fee, and a seatless day outlasts absence" with scenarios {
  morning = named_session("Hearing", "09:00-13:00", "es", "en", 1)
  reception = named_session("Reception", "19:00-21:00", "pl", "en", 1)
  booked = [
    booking("Tom", 620, [seat(morning, "en")]),
    booking("Ben", 450, []),
    booking("Gone", 900, []),
  ]
  people = [
    away(person("Tom", "es pl", "en", 700), "12:59-14:00"),
    person("Emily", "es", "en", 600),
    away(person("Ben", "es", "en", 400), "00:00-24:00"),
  ]
  expect_report([morning, reception], people, booked, Report {
    sessions: [
      direct_session("Hearing, 2027-03-08 09:00-13:00", "es", "en", ["Emily"]),
      direct_session("Reception, 2027-03-08 19:00-21:00", "pl", "en", ["Tom"]),
    ],
    changes: """
      Change     Interpreter  Booth  Session
      withdrawn  Tom          en     Hearing, 2027-03-08 09:00-13:00
      added      Emily        en     Hearing, 2027-03-08 09:00-13:00
      added      Tom          en     Reception, 2027-03-08 19:00-21:00
      """,
    fees: [("Tom", 1, "700.00"), ("Emily", 1, "600.00"), ("Ben", 1, "450.00")],
    total: "1750.00",
    owed: ["Ben is owed 450.00 for 2027-03-08, with no seat."],
    direct: 2,
  })
}
