// What the command saves with --save.
import json
import server/scenarios { check_all_or_nothing, read_file, run_command, write_file }
import ./main { hearing, hearing_plan, saved_bookings, with_tool }

test "the bookings are saved with an entry for each person and day" with scenarios {
  with_tool(() => {
    input = `
      {"sessions": [
        {"name": "Ruling", "when": "2027-03-09", "spoken": ["es"],
         "booths": [{"language": "EN", "people": 1}]},
        {"name": "Closing", "when": "2027-03-08 15:00-18:00", "spoken": ["en"],
         "booths": [{"language": "es", "people": 2}]},
        {"name": "Opening", "when": "2027-03-08 09:00-10:00", "spoken": ["es"],
         "booths": [{"language": "en", "people": 1}]}],
       "interpreters": [
        {"name": "Tom", "understands": ["es", "en"], "speaks": ["en", "es"], "day_fee": 620},
        {"name": "Luc", "understands": ["es"], "speaks": ["fr"], "day_fee": 100},
        {"name": "Inés", "understands": ["en"], "speaks": ["es"], "day_fee": 700.5}]}
      `
    expect run_command("--save booked.json -", input: input) == run_command("-", input: input)
    expected = `
      {"bookings": [
        {"interpreter": "Tom", "date": "2027-03-08", "fee": 620.00, "seats": [
          {"session": "Closing", "when": "2027-03-08 15:00-18:00", "booth": "es"},
          {"session": "Opening", "when": "2027-03-08 09:00-10:00", "booth": "en"}]},
        {"interpreter": "Tom", "date": "2027-03-09", "fee": 620.00, "seats": [
          {"session": "Ruling", "when": "2027-03-09", "booth": "en"}]},
        {"interpreter": "Inés", "date": "2027-03-08", "fee": 700.50, "seats": [
          {"session": "Closing", "when": "2027-03-08 15:00-18:00", "booth": "es"}]}]}
      `
    expect json.equals(saved_bookings(), expected)
  })
}

test "a plan with gaps is saved too, but bad input saves nothing" with scenarios {
  with_tool(() => {
    expect run_command("--save booked.json -", input: "[]").exit_code == 2
    expect read_file("booked.json") is none

    input = hearing.replace(`"en", "people": 2`, `"en", "people": 4`)
    expect run_command("--save booked.json -", input: input).exit_code == 1
    expect saved_bookings().count(`"booth": "es"`) == 2
  })
}

test "if the bookings can't be saved, the plan is still printed, and it exits with 3"
    with scenarios {
  with_tool(() => {
    write_file("booked.json", "old")
    scenarios.main_host().edit_disk(disk => disk.free_bytes = 10)
    result = run_command("--save booked.json hearing.json")
    expect result.exit_code == 3 and result.stdout == hearing_plan
    expect result.stderr.starts_with("booths: the bookings weren't saved: ")
    expect saved_bookings() == "old"
  })
}

test "a crash or a failing disk leaves the old bookings or the new ones" with scenarios {
  with_tool(() => {
    write_file("booked.json", `{"bookings": []}`)
    check_all_or_nothing("--save booked.json hearing.json")
  })
}
