// These tests run the real main on a simulated machine.
import json
import server/scenarios { CommandResult, check_all_or_nothing, read_file, run_command, write_file }

const hearing: Str = embed "../examples/hearing.json"
const hearing_plan: Str = embed "../examples/hearing.txt"

fn with_tool(scene: fn()) {
  scenarios.run(main, autostart: false, files: [("hearing.json", hearing)], scene)
}

test "a plan is printed from a file or from standard input" with scenarios {
  with_tool(() => {
    expect run_command("hearing.json") == CommandResult { stdout: hearing_plan }
    expect run_command("-", input: hearing) == CommandResult { stdout: hearing_plan }
  })
}

test "a higher price on relay buys a direct path" with scenarios {
  with_tool(() => {
    stdout = run_command("--relay-cost 300 hearing.json").stdout
    expect stdout.contains("en     Zofia        es, pl\n")
    expect stdout.contains("4 direct, 0 by relay, 0 uncovered")
  })
}

test "someone who works only by relay is shown with the booth that they follow" with scenarios {
  with_tool(() => {
    stdout = run_command(
      "-",
      input: hearing
        .replace(`["es", "en", "pl"]`, `["pl"]`)
        .replace("850", "8500")
        .replace(`["en"], "speaks": ["es"]`, `["pl"], "speaks": ["es"]`),
    ).stdout
    expect stdout.contains("en     Emily        the es booth\n")
    expect stdout.contains("pl      direct  via es\n")
  })
}

test "a plan with gaps is still printed, and exits with 1" with scenarios {
  with_tool(() => {
    result = run_command("-", input: hearing.replace(`"en", "people": 2`, `"en", "people": 4`))
    expect result.exit_code == 1
    expect result.stderr == "booths: the plan has gaps, which are on the lines that start with !\n"
    expect result.stdout.contains("en     EMPTY\n")
    expect result.stdout.contains("pl      direct*  UNCOVERED\n")
    expect result.stdout.contains("! The en booth is empty: it needs 4")
    expect result.stdout.contains("! pl to en is uncovered")
    expect result.stdout.contains("2 direct, 0 by relay, 2 uncovered")
  })
}

test "the largest fees add up exactly" with scenarios {
  with_tool(() => {
    largest = "92233720368547758.07"
    input = hearing.replace("700", largest).replace("600", largest).replace("620", largest)
    expect run_command("--relay-cost {largest} -", input: input).stdout
      .contains(" 184467440737096916.14\n")
  })
}

test "names can't send control characters to the terminal" with scenarios {
  with_tool(() => {
    input = hearing.replace("Witness", `\u001b[2J`).replace("Mateo", `\u001b[2J`)
    result = run_command("-", input: input)
    expect result.exit_code == 0 and not result.stdout.has(0x1b)
  })
}

test "bad input prints no plan, and exits with 2" with scenarios {
  with_tool(() => {
    expect run_command("x")
      == CommandResult { exit_code: 2, stderr: "booths: \"x\": no such file or folder\n" }
    expect run_command("-", input: hearing.replace("Emily", "Tom"))
      == CommandResult { exit_code: 2, stderr: "booths: two interpreters are named Tom\n" }
    expect run_command("--relay-cost -1 hearing.json").exit_code == 2
  })
}

fn saved_bookings() -> Text { read_file("booked.json") else panic("nothing was saved") }

test "the bookings are saved with an entry for each person and day" with scenarios {
  with_tool(() => {
    input = `
      {"sessions": [
        {"name": "Ruling", "when": "2027-03-09", "spoken": ["es"],
         "booths": [{"language": "EN", "people": 1}]},
        {"name": "Closing", "when": "2027-03-08 15:00-18:00", "spoken": ["en"],
         "booths": [{"language": "es", "people": 2}]},
        {"name": "Opening", "when": "2027-03-08 09:00-10:00", "spoken": ["es"],
         "booths": [{"language": "en", "people": 1}]}],
       "interpreters": [
        {"name": "Tom", "understands": ["es", "en"], "speaks": ["en", "es"], "day_fee": 620},
        {"name": "Luc", "understands": ["es"], "speaks": ["fr"], "day_fee": 100},
        {"name": "Inés", "understands": ["en"], "speaks": ["es"], "day_fee": 700.5}]}
      `
    expect run_command("--save booked.json -", input: input) == run_command("-", input: input)
    expected = `
      {"bookings": [
        {"interpreter": "Tom", "date": "2027-03-08", "fee": 620.00, "seats": [
          {"session": "Closing", "when": "2027-03-08 15:00-18:00", "booth": "es"},
          {"session": "Opening", "when": "2027-03-08 09:00-10:00", "booth": "en"}]},
        {"interpreter": "Tom", "date": "2027-03-09", "fee": 620.00, "seats": [
          {"session": "Ruling", "when": "2027-03-09", "booth": "en"}]},
        {"interpreter": "Inés", "date": "2027-03-08", "fee": 700.50, "seats": [
          {"session": "Closing", "when": "2027-03-08 15:00-18:00", "booth": "es"}]}]}
      `
    expect json.equals(saved_bookings(), expected)
  })
}

test "a plan with gaps is saved too, but bad input saves nothing" with scenarios {
  with_tool(() => {
    expect run_command("--save booked.json -", input: "[]").exit_code == 2
    expect read_file("booked.json") is none

    input = hearing.replace(`"en", "people": 2`, `"en", "people": 4`)
    expect run_command("--save booked.json -", input: input).exit_code == 1
    expect saved_bookings().count(`"booth": "es"`) == 2
  })
}

test "if the bookings can't be saved, the plan is still printed, and it exits with 3"
    with scenarios {
  with_tool(() => {
    write_file("booked.json", "old")
    scenarios.main_host().edit_disk(disk => disk.free_bytes = 10)
    result = run_command("--save booked.json hearing.json")
    expect result.exit_code == 3 and result.stdout == hearing_plan
    expect result.stderr.starts_with("booths: the bookings weren't saved: ")
    expect saved_bookings() == "old"
  })
}

test "a crash or a failing disk leaves the old bookings or the new ones" with scenarios {
  with_tool(() => {
    write_file("booked.json", `{"bookings": []}`)
    check_all_or_nothing("--save booked.json hearing.json")
  })
}

test "an owed day is paid, listed and saved, though it has no seat" with scenarios {
  with_tool(() => {
    written = `
      {"bookings": [
        {"interpreter": "zofia", "date": "2027-03-10", "fee": 0.05, "seats": []},
        {"interpreter": "Gone", "date": "2027-03-10", "fee": 900, "seats": []},
        {"interpreter": "Zofia", "date": "2026-12-31", "fee": 800, "seats": []},
        {"interpreter": "Tom", "date": "2027-03-09", "fee": 500, "seats": []}]}
      `
    write_file("booked.json", written)
    expected = """
      Tom             2  1120.00
      Zofia           2   800.05
      Total              3770.05

      Tom is owed 500.00 for 2027-03-09, with no seat.
      Zofia is owed 800.00 for 2026-12-31, with no seat.
      Zofia is owed 0.05 for 2027-03-10, with no seat.

      Language pairs:
      """
    for _ in 0..3 {
      result = run_command("--booked booked.json --save booked.json hearing.json")
      expect result.exit_code == 0 and result.stdout.contains(expected)
    }
  })
}

test "bad bookings print no plan, save nothing and exit with 2" with scenarios {
  with_tool(() => {
    command = "--booked booked.json --save booked.json hearing.json"
    expect run_command(command)
      == CommandResult { exit_code: 2, stderr: "booths: \"booked.json\": no such file or folder\n" }
    expect read_file("booked.json") is none

    write_file("booked.json", hearing)
    result = run_command(command)
    expect result.exit_code == 2 and result.stdout == ""
    expect result.stderr.starts_with("booths: in the bookings, ")
    expect saved_bookings() == hearing
  })
}

test "the changes come just before the fees" with scenarios {
  with_tool(() => {
    _ = run_command("--save booked.json hearing.json")
    expect run_command("--booked booked.json hearing.json").stdout
      == hearing_plan.replace("== Fees", "== Changes ==\n\nNo changes.\n\n== Fees")

    changes = """
      == Changes ==

      Change     Interpreter  Booth  Session
      withdrawn  Tom          en     Witness hearing, 2027-03-08 09:30-13:00
      added      Tim          en     Witness hearing, 2027-03-08 09:30-13:00

      == Fees
      """
    expect run_command("--booked booked.json -", input: hearing.replace("Tom", "Tim"))
      == CommandResult { stdout: hearing_plan.replace("Tom", "Tim").replace("== Fees", changes) }
  })
}

test "names in the bookings can't send control characters to the terminal" with scenarios {
  with_tool(() => {
    input = hearing.replace("Witness", `\u001b[2J`).replace("Mateo", `\u001b[2J`)
    _ = run_command("--save booked.json -", input: input)
    result = run_command("--booked booked.json -", input: input.replace("03-08 09", "03-07 09"))
    expect result.stdout.contains("[2J is owed 550.00") and not result.stdout.has(0x1b)
  })
}
