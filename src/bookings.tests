import ./fixtures { session }

const two_days = `
  {"bookings": [
    {"interpreter": "Tom", "date": "2027-03-08", "fee": 620.5, "seats": [
      {"session": "Opening", "when": "2027-03-08 09:00-10:00", "booth": "EN"},
      {"session": "Closing", "when": "2027-03-08 09:00-10:00", "booth": "en"}]},
    {"interpreter": "TOM", "date": "2027-03-09", "fee": 0, "seats": []}]}
  `

// What the user is told once a part of the file has been replaced.
fn complaint(part: Str, replacement: Str) -> Text {
  _ = parse(two_days.replace(part, replacement)) catch e { return e.message }
  "accepted"
}

test "bookings are read, even if they can't all be kept" {
  entries = parse(two_days).entries
  expect entries.map(entry => "{entry.interpreter} {entry.date} {entry.fee} {entry.seats.size}")
    == ["Tom 2027-03-08 620.50 2", "TOM 2027-03-09 0.00 0"]
  expect parse(write(entries)).entries == entries
  expect parse(two_days.replace("Closing", "Opening").replace("EN", "fr")) succeeds
  expect parse(`{"bookings": []}`).entries.is_empty()
}

test "a malformed file is refused" {
  expect parse(each("", "[]", "\{}", `{"bookings": null}`)) fails InvalidInput { .. }
  expect complaint("620.5", "-1") == `"bookings[0].fee": can't be negative`
  expect complaint("Opening", " ") == `"bookings[0].seats[0].session": can't be blank`
  expect complaint("03-09", each("02-30", "03-09 09:00-10:00")).starts_with(`"bookings[1].date"`)
  expect complaint(`, "seats": []`, "").contains("seats")
  expect complaint(`"fee": 0`, `"fee": 0, "paid": true`)
    == `"bookings[1]": line 5: the name at column 58 isn't allowed here`
}

test "a date or a seat that's given twice, or a seat on another date, is refused by name" {
  expect complaint("03-09", "03-08") == "TOM on 2027-03-08: the date is given twice"
  expect complaint("Closing", "OPENING")
    == "Tom on 2027-03-08: the en seat in OPENING (2027-03-08 09:00-10:00) is given twice"
  expect complaint("03-08 09", "03-09 09")
    == "Tom on 2027-03-08: the seat in Opening (2027-03-09 09:00-10:00) is on another date"
}

fn survives_saving(code: Str) -> Bool {
  booth = Language.read(code) else return true
  seat = Seat.of(session("09:00-13:00", "en", ""), booth)
  booking = Booking { interpreter: "Tom", date: seat.when.date, fee: 1, seats: [seat] }
  parse(write([booking])).entries[0].seats[0].key() == seat.key()
}

test "a seat is the same once it's saved and read back" (code: Text) {
  expect survives_saving(code)
}

// These are all the characters whose key has another key.
test "a seat survives saving even if its language's code changes when it's read again" {
  expect survives_saving(each("\u{149}", "\u{1fef}", "\u{207b}", "\u{208b}", "\u{ff40}"))
}
