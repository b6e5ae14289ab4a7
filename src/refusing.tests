// What the command does with bad input, bad bookings and bad options.
import server/scenarios { CommandResult, read_file, run_command, write_file }
import ./bookings
import ./fixtures { booking, named_session, seat }
import ./main { hearing, hearing_bookings, run_on, saved_bookings, with_tool }

test "bad input prints no plan, and exits with 2" with scenarios {
  with_tool(() => {
    expect run_command("x")
      == CommandResult { exit_code: 2, stderr: "booths: \"x\": no such file or folder\n" }
    expect run_command("-", input: hearing.replace("Emily", "Tom"))
      == CommandResult { exit_code: 2, stderr: "booths: two interpreters are named Tom\n" }
    expect run_command("--relay-cost -1 hearing.json").exit_code == 2
  })
}

test "a misspelled field prints no plan, and is named" with scenarios {
  with_tool(() => {
    result = run_command("-", input: hearing.replace(`"away"`, `"awya"`))
    expect result.exit_code == 2 and result.stdout == "" and result.stderr.contains("awya")
  })
}

test "an option that's given twice is refused, and nothing is printed or saved" with scenarios {
  (options, name) = each(
    ("--booked booked.json --booked other.json --save booked.json", "--booked"),
    ("--booked=booked.json --save booked.json --booked booked.json", "--booked"),
    ("--save other.json --save=booked.json", "--save"),
    ("--save=booked.json --save=booked.json", "--save"),
    ("--relay-cost 100 --save booked.json --relay-cost=100", "--relay-cost"),
  )
  with_tool(() => {
    write_file("booked.json", hearing_bookings())
    write_file("other.json", `{"bookings": []}`)
    result = run_command(each("{options} hearing.json", "hearing.json {options}"))
    expect result.exit_code == 2 and result.stdout == ""
    expect result.stderr.contains("{name} was given twice")
    expect saved_bookings() == hearing_bookings() and read_file("other.json") == `{"bookings": []}`
  })
}

test "bad bookings print no plan, save nothing and exit with 2" with scenarios {
  with_tool(() => {
    command = "--booked booked.json --save booked.json hearing.json"
    expect run_command(command)
      == CommandResult { exit_code: 2, stderr: "booths: \"booked.json\": no such file or folder\n" }
    expect read_file("booked.json") is none

    write_file("booked.json", hearing)
    result = run_command(command)
    expect result.exit_code == 2 and result.stdout == ""
    expect result.stderr.starts_with("booths: in the bookings, ")
    expect saved_bookings() == hearing
  })
}

test "a date that's booked twice is refused by name" with scenarios {
  hearing_seat = seat(named_session("Witness hearing", "09:30-13:00", "es", "en"), "en")
  booked = [booking("Tom", 620, [hearing_seat]), booking("Tom", 500, [])]
  with_tool(() => {
    write_file("booked.json", bookings.write(booked))
    expect run_command("--booked booked.json hearing.json") == CommandResult {
      exit_code: 2,
      stderr: "booths: in the bookings, Tom on 2027-03-08: the date is given twice\n",
    }
  })
}

test "a session that's listed twice is refused by name" with scenarios {
  sessions =
    ["Ruling two", "Ruling  Two"].map(name => named_session(name, "10:00-12:00", "es", "en", 1))
  with_tool(() => {
    expect run_on(sessions, []) == CommandResult {
      exit_code: 2,
      stderr: "booths: two sessions at 2027-03-08 10:00-12:00 are named Ruling  Two\n",
    }
  })
}
